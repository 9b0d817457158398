// Reduces lines of text to a stream of words that doesn't depend on where the lines were broken.
//
// A line break is treated exactly as a space is, so turning one into the other changes nothing.
// Lines are also broken where there was no space, and three more rules undo that:
// - Space beside a dash or a slash is dropped, as is space after a soft hyphen.
// - A hyphen between two letters is dropped, since a typesetter may have put it there.
// - In a script that's written without spaces, such as Chinese or Thai, each letter is a word.
import masks
import unicode

// A range of line numbers, which count from 1 and include both ends.
pub data Lines { first: Int, last: Int }

pub fn Lines.text(self) -> Text {
  if @first == @last { "line {@first}" } else { "lines {@first}-{@last}" }
}

// `text` is UTF-8 in NFC, and has no spaces. A number is any word that has a figure in it.
pub data Word { text: [u8], lines: Lines, is_number: Bool }

type Kind =
  | space
  | invisible
  | soft_hyphen
  | hyphen
  | dash
  | letter
  | unspaced_letter
  | accent
  | figure
  | other

// Covers the Latin, Greek and Cyrillic alphabets.
const common_kinds: List<Kind> =
  List.filled_by(0x500, code => kind_of(Char.of(u32(code)) else panic("it's below the surrogates")))

fn kind_of(c: Char) -> Kind {
  if c.is_space() { return :space }
  match c {
    '\u{200b}' => :space  // A zero-width space is a place where a line may break.
    '\u{2060}' | '\u{feff}' => :invisible
    '\u{ad}' => :soft_hyphen
    '-' | '\u{2010}' | '\u{2011}' => :hyphen
    '/' | '\u{2212}' => :dash
    '%' | '‰' | '§' => :figure
    else => match kind_of_category(unicode.category(c)) {
      :letter if is_unspaced(c) => :unspaced_letter
      // A line may break beside Chinese and Japanese punctuation, as it may beside a dash.
      :other if c is '\u{3001}'..='\u{30ff}' | '\u{ff01}'..='\u{ff65}' => :dash
      kind => kind
    }
  }
}

fn is_unspaced(letter: Char) -> Bool {
  // Unicode gives no one script to some Japanese letters, such as the long vowel mark ー.
  if letter is '\u{3001}'..='\u{30ff}' | '\u{ff66}'..='\u{ff9f}' { return true }
  letter >= '\u{e00}'
    and unicode.script(letter) is :han | :hiragana | :katakana | :thai | :lao | :khmer | :myanmar
      | :tibetan
}

fn kind_of_category(category: unicode.Category) -> Kind {
  match category {
    :uppercase_letter | :lowercase_letter | :titlecase_letter => :letter
    :modifier_letter | :other_letter => :letter
    :nonspacing_mark | :spacing_mark | :enclosing_mark => :accent
    :decimal_number | :letter_number | :other_number | :currency_symbol => :figure
    :dash_punctuation => :dash
    else => :other
  }
}

// How the word so far ends, which decides whether a hyphen is dropped.
type Ending = letter | letter_and_hyphen | other

// What the next character does to the word so far. A word is `held` open across any space.
// After an unspaced letter, there's an `implied` space before anything but an accent.
type Gap = no_space | space | implied | held

// A word is only passed on once the next one starts, since a dash could still continue it.
pub type Splitter {
  text: Text = "",
  lines: Lines = Lines { first: 0, last: 0 },
  is_number: Bool = false,
  ending: Ending = :other,
  gap: Gap = :no_space,
}

pub fn Splitter.new() -> Splitter { Splitter {} }

pub fn Splitter.add_line(edit self, text: Str, line: Int, emit: fn(Word)) {
  var rest = text.bytes
  while not rest.is_empty() {
    if @gap is :space and rest[0] != ' ' { rest = rest[@add_plain_words(rest, line, emit)..] }
    (c, size) = rest.decode_char(0) else panic("plain words end between characters")
    @add_char(c, line, emit)
    rest = rest[size..]
  }

  @add_space()
}

// Most words are ASCII, with no dash in or beside them. This passes on those at the start of `text`
// without copying them, and returns how many bytes it used. It always leaves the last one, since a
// dash may come next.
inline fn Splitter.add_plain_words(edit self, text: [u8], line: Int, emit: fn(Word)) -> Int {
  var (starts, ends, figures) = find_plain_words(text)
  if starts == 0 { return 0 }
  @end_word(emit)
  loop {
    start = masks.first_set_bit(starts)
    starts = masks.clear_first_set_bit(starts)
    if starts == 0 { return start }
    end = masks.first_set_bit(ends)
    ends = masks.clear_first_set_bit(ends)
    is_number = (figures & ((u64(1) << end) - 1)) >> start != 0
    emit(Word { text: text[start..end], lines: Lines { first: line, last: line }, is_number })
  }
}

// Looks at up to 64 bytes, as far as the first that needs `add_char`. Returns masks with a bit for
// each word's first byte, for the byte after each word, and for each figure.
simd fn find_plain_words(text: [u8]) -> (u64, u64, u64) {
  var block = [u8(0); 64]
  size = min(text.size, 64)
  block[..size].copy_from(text[..size])
  special = masks.bitmask_x64(
    k => (block[k] < ' ') | (block[k] > '~') | (block[k] == '-') | (block[k] == '/')
  )
  spaces = masks.bitmask_x64(k => block[k] == ' ')
  figures = masks.bitmask_x64(k => (block[k] -% '0' < 10) | (block[k] == '$') | (block[k] == '%'))
  in_words = ~spaces & ~special & (special -% 1)
  (in_words & ~(in_words <<% 1), ~in_words & (in_words <<% 1), figures)
}

// Passes on the word so far, if there is one. Call it after the last line.
pub fn Splitter.end_word(edit self, emit: fn(Word)) {
  if @text.is_empty() { return }
  if @text.is_ascii() {
    emit(Word { text: @text.bytes, lines: @lines, is_number: @is_number })
  } else {
    text = normalize(@text)
    emit(Word { text: text.bytes, lines: @lines, is_number: @is_number })
  }

  @text.clear()
  @is_number = false
  @ending = :other
}

fn Splitter.add_space(edit self) {
  if @gap is not :held { @gap = :space }
}

fn Splitter.add_char(edit self, c: Char, line: Int, emit: fn(Word)) {
  kind = if Int(c) < common_kinds.size { common_kinds[Int(c)] } else { kind_of(c) }
  match kind {
    :space => @add_space()
    :invisible => {}
    :soft_hyphen => if @gap is :no_space { @gap = :held }
    :hyphen => {
      @append('-', line)
      @ending = if @ending is :letter { :letter_and_hyphen } else { :other }
      @gap = :held
    }
    :dash => {
      @append(c, line)
      @ending = :other
      @gap = :held
    }
    :letter | :unspaced_letter | :accent | :figure | :other => {
      if starts_word(@gap, kind) { @end_word(emit) }
      if kind is :letter and @ending is :letter_and_hyphen { @text.truncate(@text.size - 1) }
      @append(c, line)
      if kind is :figure { @is_number = true }
      is_letter = kind is :letter or (kind is :accent and @ending is :letter)
      @ending = if is_letter { :letter } else { :other }
      has_implied_space = kind is :unspaced_letter or (kind is :accent and @gap is :implied)
      @gap = if has_implied_space { :implied } else { :no_space }
    }
  }
}

table starts_word(gap: Gap, next: Kind) -> Bool {
  :held     | _                => false
  :space    | _                => true
  :implied  | :accent          => false
  :implied  | _                => true
  :no_space | :unspaced_letter => true
  :no_space | _                => false
}

fn Splitter.append(edit self, c: Char, line: Int) {
  if @text.is_empty() { @lines.first = line }
  @lines.last = line
  @text.push_char(c)
}

// Gives each accented letter one spelling, and undoes ligatures such as "ﬁ", which hyphenation can
// split. NFKC isn't used for the rest, because it would turn 10² into 102.
fn normalize(word: Str) -> Text {
  var plain = ""
  for c in word.chars {
    if c is '\u{fb00}'..='\u{fb06}' { plain.add(unicode.nfkc("{c}")) } else { plain.push_char(c) }
  }

  unicode.nfc(plain)
}
