// Reduces lines of text to a stream of words that doesn't depend on where the lines were broken.
//
// A line break is treated exactly as a space is, so turning one into the other changes nothing.
// Lines are also broken where there was no space, and six more rules undo that:
// - Space beside a dash or a slash is dropped, as is space after a soft hyphen.
// - Space between a closing bracket and an opening one is dropped, as in "12(b) (6)".
// - A hyphen between two letters is dropped, since a typesetter may have put it there.
// - In a script that's written without spaces, such as Chinese or Thai, each letter is a word.
// - In Chinese and Japanese, space after a quotation mark or a similar sign is dropped.
// - From a letter of a script without spaces until the next space that counts, space after any
//   punctuation mark or sign is dropped, except in a number such as "1, 250".
part word_rules, word_laws, proofs/words, proofs/word_laws

import masks
import unicode

// A range of line numbers, which count from 1 and include both ends.
pub data Lines { first: Int, last: Int }

// `text` is UTF-8 in NFC, and has no spaces. A number is any word that has a figure in it.
pub data Word { text: [u8], lines: Lines, is_number: Bool }

type Kind =
  | space
  | invisible
  | soft_hyphen
  | hyphen
  | dash
  | letter
  | unspaced_letter
  | accent
  | figure
  | other

// Covers the Latin, Greek and Cyrillic alphabets.
const common_kinds: List<Kind> =
  List.filled_by(0x500, code => kind_of(Char.of(u32(code)) else panic("it's below the surrogates")))

inline fn look_up_kind(c: Char) -> Kind {
  claim result == kind_of(c)

  if Int(c) < common_kinds.size { common_kinds[Int(c)] } else { kind_of(c) }
}

fn kind_of(c: Char) -> Kind {
  claim never panics
  claim terminates

  if c.is_space() { return :space }
  match c {
    '\u{200b}' => :space  // A zero-width space is a place where a line may break.
    '\u{2060}' | '\u{feff}' => :invisible
    '\u{ad}' => :soft_hyphen
    '-' | '\u{2010}' | '\u{2011}' => :hyphen
    '\u{58a}' | '\u{1806}' | '\u{2e17}' => :hyphen  // These are Armenian, Mongolian and Fraktur.
    '/' | '\u{2212}' => :dash
    '\u{2329}' | '\u{232a}' => :dash  // These are an older encoding of the Chinese angle brackets.
    '%' | '‰' | '§' => :figure
    else => match kind_of_category(unicode.category(c)) {
      :letter if is_unspaced(c) => :unspaced_letter
      // A line may break beside Chinese and Japanese punctuation, as it may beside a dash.
      :other if c is '\u{3001}'..='\u{30ff}' | '\u{ff01}'..='\u{ff65}' => :dash
      kind => kind
    }
  }
}

fn is_unspaced(letter: Char) -> Bool {
  // Unicode gives no one script to some Japanese letters, such as the long vowel mark ー.
  if letter is '\u{3001}'..='\u{30ff}' | '\u{ff66}'..='\u{ff9f}' { return true }
  letter >= '\u{e00}'
    and unicode.script(letter) is :han | :hiragana | :katakana | :thai | :lao | :khmer | :myanmar
      | :tibetan
}

fn kind_of_category(category: unicode.Category) -> Kind {
  match category {
    :uppercase_letter | :lowercase_letter | :titlecase_letter => :letter
    :modifier_letter | :other_letter => :letter
    :nonspacing_mark | :spacing_mark | :enclosing_mark => :accent
    :decimal_number | :letter_number | :other_number | :currency_symbol => :figure
    :dash_punctuation => :dash
    else => :other
  }
}

// Whether it's in one of the blocks of Chinese and Japanese letters and punctuation.
fn is_cjk(c: Char) -> Bool {
  c is '\u{3001}'..='\u{9fff}' | '\u{f900}'..='\u{faff}' | '\u{ff01}'..='\u{ff9f}'
    | '\u{20000}'..='\u{3ffff}' | '\u{2329}' | '\u{232a}'
}

// Chinese and Japanese share these marks with English, but put no space after them. The shapes
// stand for names that are withheld. Their zero is like them, since it's a figure and not a letter.
fn is_tight(c: Char, ending: Ending) -> Bool {
  c == '〇'
    or (ending is :cjk
      and c is '‘' | '’' | '“' | '”' | '‥' | '…' | '※' | '×' | '■'..='◿' | '★' | '☆')
}

fn joins_brackets(ending: Ending, next: Char) -> Bool {
  ending is :closing_bracket and next is '(' | '['
}

// How the text so far ends, which decides whether a hyphen or a space after it is dropped.
type Ending = letter | letter_and_hyphen | cjk | closing_bracket | other

// How the text ends after `c`, unless that's a letter or is in Chinese or Japanese.
fn ending_of_sign(c: Char) -> Ending {
  if c is ')' | ']' { :closing_bracket } else { :other }
}

// What the next character does to the word so far. A word is `held` open across any space.
// After an unspaced letter, there's an `implied` space before anything but an accent. After a
// `tight` mark, the word goes on as if there were no space.
type Gap = no_space | space | implied | held | tight

// An unspaced run goes from a letter of a script without spaces to the next space that counts. This
// is how it ends so far, apart from accents. Space after a `sign` is dropped.
type Run = outside | unspaced_letter | digit | sign | other

// `gap` is what comes before `c`, which isn't blank.
inline fn Run.after(self, gap: Gap, c: Char, kind: Kind) -> Run {
  if kind is :unspaced_letter {
    :unspaced_letter
  } else if self is :outside or (gap is :space and space_counts(self, kind)) {
    :outside
  } else if kind is :accent {
    self
  } else if is_sign(c) {
    if self is :digit and c is '.' | ',' | ':' { :other } else { :sign }
  } else if unicode.is_digit(c) {
    :digit
  } else {
    :other
  }
}

// Whether Unicode classes it as punctuation or as a symbol.
fn is_sign(c: Char) -> Bool { unicode.category(c).label[0] is 'P' | 'S' }

table space_counts(run: Run, next: Kind) -> Bool {
  _                | :hyphen or :dash => false
  _                | :accent          => true
  :unspaced_letter | _                => false
  _                | _                => true
}

// A word is only passed on once the next one starts, since a dash or a bracket may continue it.
pub type Splitter {
  text: Text = "",
  lines: Lines = Lines { first: 0, last: 0 },
  is_number: Bool = false,
  ending: Ending = :other,
  gap: Gap = :no_space,
  run: Run = :outside,
  pub readonly input: ProofOnly<List<Char>> = proof_only([]),        // All the lines so far.
  // Each word that `emit` has been given.
  passed: ProofOnly<List<Spelling>> = proof_only([]),                // The words that have ended.
  pub readonly emitted: ProofOnly<List<Spelling>> = proof_only([]),  // What `emit` got for them.
}
  claim @reading().is_sound()
  claim @emitted == normalized(@passed)

pub fn Splitter.new() -> Splitter {
  claim result.is_reading() and result.input.is_empty() and result.emitted.is_empty()

  Splitter {}
}

pub fn Splitter.add_line(edit self, text: Str, line: Int, emit: fn(Word)) {
  // It follows the word rules, and the end of a line is a space.
  claim @reading() == (old self).reading().after(chars_of(text)).next('\n')
  claim @input == old @input + (chars_of(text) + ['\n'])
  claim if (old self).is_reading() { @is_reading() }

  var rest = text.bytes
  while not rest.is_empty() {
    invariant is_utf8(rest)
    invariant @reading().after(chars_of(rest)) == (old self).reading().after(chars_of(text))
    decreases rest.size

    if @gap is :space and @run is :outside and rest[0] != ' ' {
      rest = rest[@add_plain_words(rest, line, emit)..]
    }

    prove @reading().after(chars_of(rest)) == (old self).reading().after(chars_of(text))
    spec before = @reading()
    (c, size) = rest.decode_char(0) else never
    proof utf8_rest(rest)
    prove before.after(chars_of(rest)) == before.next(c).after(chars_of(rest[size..]))
    @add_char(c, line, emit)
    prove @reading() == before.next(c)
    rest = rest[size..]
  }

  @add_space()
  proof read_line(@input, chars_of(text))
  @input = proof_only(@input + (chars_of(text) + ['\n']))
}

// Most words are ASCII, with no dash in or beside them. This passes on those at the start of `text`
// without copying them, and returns how many bytes it used. It always leaves the last one, since a
// dash may come next, and it stops at one that brackets join to another.
inline fn Splitter.add_plain_words(edit self, text: [u8], line: Int, emit: fn(Word)) -> Int {
  proved require @gap is :space and @run is :outside and not text.is_empty() and text[0] != ' '
  claim 0 <= result < text.size and every at in 0..result { text[at] < 128 }
  claim @reading().after(chars_of(text[result..])) == (old self).reading().after(chars_of(text))

  var (starts, ends, figures) = find_plain_words(text)
  if starts == 0 or joins_brackets(@ending, Char(text[0])) { return 0 }
  proof plain_byte_ends_word(@reading(), text)
  @end_word(emit)
  spec var from = 0
  loop {
    invariant starts_plain_word(text, from)
    invariant every k in 0..64 {
      has_bit(starts, k) == (k >= from and starts_plain_word(text, k))
    }

    invariant every k in 0..64 { has_bit(ends, k) == (k > from and ends_plain_word(text, k)) }
    invariant @gap is :space and @text.is_empty() and @emitted == normalized(@passed)
    invariant @reading().after(chars_of(text[from..])) == (old self).reading().after(chars_of(text))

    start = masks.first_set_bit(starts)
    prove start == from
    starts = masks.clear_first_set_bit(starts)
    if starts == 0 { return start }
    end = masks.first_set_bit(ends)
    next = masks.first_set_bit(starts)
    proof one_plain_word(text, start, end, next)
    if joins_brackets(ending_of_sign(Char(text[end - 1])), Char(text[next])) { return start }
    ends = masks.clear_first_set_bit(ends)
    is_number = has_bit_between(figures, start, end)
    proof plain_word_is_read_whole(@reading(), text, start, end, next, is_number)
    word = Word { text: text[start..end], lines: Lines { first: line, last: line }, is_number }
    pass_on(word, edit @passed, edit @emitted, proof_only(word.text), emit)
    spec from = next
  }
}

inline fn has_bit_between(mask: u64, start: Int, end: Int) -> Bool {
  require 0 <= start <= end < 64
  claim result == any k in 0..64 { start <= k < end and has_bit(mask, k) }

  (mask & ((u64(1) << end) - 1)) >> start != 0
}

// Looks at up to 64 bytes, as far as the first that needs `add_char`. Returns masks with a bit for
// each word's first byte, for the byte after each word, and for each figure.
simd fn find_plain_words(text: [u8]) -> (u64, u64, u64) {
  claim every k in 0..64 { has_bit(result.0, k) == starts_plain_word(text, k) }
  claim every k in 0..64 { has_bit(result.1, k) == ends_plain_word(text, k) }
  claim every k in 0..plain_size(text) { has_bit(result.2, k) == is_plain_figure(text[k]) }

  var block = [u8(0); 64]
  size = min(text.size, 64)
  block[..size].copy_from(text[..size])
  special = masks.bitmask_x64(
    k => (block[k] < ' ') | (block[k] > '~') | (block[k] == '-') | (block[k] == '/')
  )
  spaces = masks.bitmask_x64(k => block[k] == ' ')
  figures = masks.bitmask_x64(k => (block[k] -% '0' < 10) | (block[k] == '$') | (block[k] == '%'))
  in_words = ~spaces & ~special & (special -% 1)
  prove masks.first_set_bit(special) == plain_size(text)
  proof bits_below_first(special)
  prove every k in 0..64 { has_bit(in_words, k) == is_in_plain_word(text, k) }
  (in_words & ~(in_words <<% 1), ~in_words & (in_words <<% 1), figures)
}

// Passes on the word so far, if there is one. Call it after the last line.
pub fn Splitter.end_word(edit self, emit: fn(Word)) {
  claim @reading() == (old self).reading().ended()
  claim if (old self).is_reading() { @emitted == normalized(words_of(@input)) }

  if @text.is_empty() { return }
  if @text.is_ascii() {
    word = Word { text: @text.bytes, lines: @lines, is_number: @is_number }
    pass_on(word, edit @passed, edit @emitted, proof_only(@text.bytes), emit)
  } else {
    text = normalize(@text)
    word = Word { text: text.bytes, lines: @lines, is_number: @is_number }
    pass_on(word, edit @passed, edit @emitted, proof_only(@text.bytes), emit)
  }

  @text.clear()
  @is_number = false
  @ending = :other
}

// A claim can't see the calls of `emit`, so they're all made here, and recorded for the proofs.
inline fn pass_on(
  word: Word,
  edit passed: ProofOnly<List<Spelling>>,
  edit emitted: ProofOnly<List<Spelling>>,
  spelled: ProofOnly<List<u8>>,
  emit: fn(Word),
) {
  proved require word.text == normal_form(spelled) and emitted == normalized(passed)
  claim emitted == normalized(passed)
  claim passed == old passed + [Spelling { text: spelled, is_number: word.is_number }]

  emit(word)
  emitted = proof_only(emitted + [Spelling { text: word.text, is_number: word.is_number }])
  passed = proof_only(passed + [Spelling { text: spelled, is_number: word.is_number }])
}

fn Splitter.add_space(edit self) {
  if @gap is not :held | :tight and @run is not :sign { @gap = :space }
}

fn Splitter.add_char(edit self, c: Char, line: Int, emit: fn(Word)) {
  claim @reading() == (old self).reading().next(c)

  kind = look_up_kind(c)
  if kind is not :space | :invisible | :soft_hyphen { @run = @run.after(@gap, c, kind) }
  match kind {
    :space => @add_space()
    :invisible => {}
    :soft_hyphen => if @gap is :no_space { @gap = :held }
    :hyphen => {
      append('-', line, edit @text, edit @lines)
      @ending = if @ending is :letter { :letter_and_hyphen } else { :other }
      @gap = :held
    }
    :dash => {
      append(c, line, edit @text, edit @lines)
      @ending = if is_cjk(c) { :cjk } else { :other }
      @gap = :held
    }
    :letter | :unspaced_letter | :accent | :figure | :other => {
      before = @ending
      if starts_word(@gap, kind) and not joins_brackets(before, c) { @end_word(emit) }
      if kind is :letter and @ending is :letter_and_hyphen { @text.truncate(@text.size - 1) }
      append(c, line, edit @text, edit @lines)
      if kind is :figure { @is_number = true }
      is_letter = kind is :letter or (kind is :accent and @ending is :letter)
      is_in_cjk = if kind is :accent { before is :cjk } else { is_cjk(c) or is_tight(c, before) }
      @ending = if is_letter { :letter } else if is_in_cjk { :cjk } else { ending_of_sign(c) }
      has_implied_space = kind is :unspaced_letter or (kind is :accent and @gap is :implied)
      @gap = if has_implied_space {
        :implied
      } else if is_tight(c, before) {
        :tight
      } else {
        :no_space
      }
    }
  }
}

table starts_word(gap: Gap, next: Kind) -> Bool {
  :held               | _                => false
  :space              | _                => true
  :implied            | :accent          => false
  :implied            | _                => true
  :no_space or :tight | :unspaced_letter => true
  :no_space or :tight | _                => false
}

fn append(c: Char, line: Int, edit text: Text, edit lines: Lines) {
  if text.is_empty() { lines.first = line }
  lines.last = line
  text.push_char(c)
}

// Whether the line has nothing that would be part of a word.
pub fn is_blank_line(line: Str) -> Bool {
  claim result == line.chars.all(c => not is_wording(c) and not is_hyphen(c))

  line.chars.all(c => is_blank_char(c))
}

inline fn is_blank_char(c: Char) -> Bool { look_up_kind(c) is :space | :invisible | :soft_hyphen }

pub fn is_space(c: Char) -> Bool {
  claim result == (c.is_space() or c == '\u{200b}')

  look_up_kind(c) is :space
}

// Returns all that comes before the line's first word.
pub fn indentation(line: Str) -> Str {
  claim line.starts_with(result) and every byte in result.bytes { not byte.is_digit() }

  var size = 0
  for c in line.chars {
    invariant 0 <= size <= line.size and _rest.bytes == line.bytes[size..]

    if not is_blank_char(c) { break }
    size += c.utf8_size()
  }

  line[..size]
}

// Spells a whole line as its words would be spelled, but keeps each space and hyphen, in ASCII.
pub fn plain_spelling(line: Str) -> Text {
  var plain = ""
  for c in line.chars {
    match look_up_kind(c) {
      :space => plain.push(' ')
      :hyphen => plain.push('-')
      :invisible | :soft_hyphen => {}
      else => plain.push_char(c)
    }
  }

  normalize(plain)
}

// Gives each accented letter one spelling, and undoes ligatures such as "ﬁ", which hyphenation can
// split. NFKC isn't used for the rest, because it would turn 10² into 102.
fn normalize(word: Str) -> Text {
  claim result == unicode.nfc_spec(utf8_chars(word).flat_map(code => without_ligature(code)))

  var plain = ""
  for c in word.chars {
    invariant plain.bytes + utf8_chars(_rest).flat_map(each => without_ligature(each))
      == utf8_chars(word).flat_map(each => without_ligature(each))

    if c is '\u{fb00}'..='\u{fb06}' { plain.add(unicode.nfkc("{c}")) } else { plain.push_char(c) }
  }

  unicode.nfc(plain)
}
