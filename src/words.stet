// Reduces lines of text to a stream of words that doesn't depend on where the lines were broken.
//
// A line break is treated exactly as a space is, so turning one into the other changes nothing.
// Lines are also broken where there was no space, and six more rules undo that:
// - Space beside a dash or a slash is dropped, as is space after a soft hyphen.
// - Space between a closing bracket and an opening one is dropped, as in "12(b) (6)".
// - A hyphen between two letters is dropped, since a typesetter may have put it there.
// - In a script that's written without spaces, such as Chinese or Thai, each letter is a word.
// - In Chinese and Japanese, space after a quotation mark or a similar sign is dropped.
// - From a letter of a script without spaces until the next space that counts, space after any
//   punctuation mark or sign is dropped, except in a number such as "1, 250".
//
// spacing.stet has the rules for space, and this file puts the words together.
part spacing, word_rules, word_laws, proofs/words, proofs/word_laws

import masks
import unicode

// A range of line numbers, which count from 1 and include both ends.
pub data Lines { first: Int, last: Int }

// `text` is UTF-8 in NFC, and has no spaces. A number is any word that has a figure in it.
pub data Word { text: [u8], lines: Lines, is_number: Bool }

type Kind =
  | space
  | invisible
  | soft_hyphen
  | hyphen
  | dash
  | letter
  | unspaced_letter
  | accent
  | figure
  | other

// Covers the Latin, Greek and Cyrillic alphabets.
const common_kinds: List<Kind> =
  List.filled_by(0x500, code => kind_of(Char.of(u32(code)) else panic("it's below the surrogates")))

inline fn look_up_kind(c: Char) -> Kind {
  claim result == kind_of(c)

  if Int(c) < common_kinds.size { common_kinds[Int(c)] } else { kind_of(c) }
}

fn kind_of(c: Char) -> Kind {
  claim never panics
  claim terminates

  if c.is_space() { return :space }
  match c {
    '\u{200b}' => :space  // A zero-width space is a place where a line may break.
    '\u{2060}' | '\u{feff}' => :invisible
    '\u{ad}' => :soft_hyphen
    '-' | '\u{2010}' | '\u{2011}' => :hyphen
    '\u{58a}' | '\u{1806}' | '\u{2e17}' => :hyphen  // These are Armenian, Mongolian and Fraktur.
    '/' | '\u{2212}' => :dash
    '\u{2329}' | '\u{232a}' => :dash  // These are an older encoding of the Chinese angle brackets.
    '%' | '‰' | '§' => :figure
    else => match kind_of_category(unicode.category(c)) {
      :letter if is_unspaced(c) => :unspaced_letter
      // A line may break beside Chinese and Japanese punctuation, as it may beside a dash.
      :other if c is '\u{3001}'..='\u{30ff}' | '\u{ff01}'..='\u{ff65}' => :dash
      kind => kind
    }
  }
}

fn is_unspaced(letter: Char) -> Bool {
  // Unicode gives no one script to some Japanese letters, such as the long vowel mark ー.
  if letter is '\u{3001}'..='\u{30ff}' | '\u{ff66}'..='\u{ff9f}' { return true }
  letter >= '\u{e00}'
    and unicode.script(letter) is :han | :hiragana | :katakana | :thai | :lao | :khmer | :myanmar
      | :tibetan
}

fn kind_of_category(category: unicode.Category) -> Kind {
  match category {
    :uppercase_letter | :lowercase_letter | :titlecase_letter => :letter
    :modifier_letter | :other_letter => :letter
    :nonspacing_mark | :spacing_mark | :enclosing_mark => :accent
    :decimal_number | :letter_number | :other_number | :currency_symbol => :figure
    :dash_punctuation => :dash
    else => :other
  }
}

// How the word so far ends, which shows whether a hyphen is between two letters.
type Ending = letter | letter_and_hyphen | other

table ending_after(ending: Ending, next: Kind) -> Ending {
  _       | :letter => :letter
  :letter | :accent => :letter
  :letter | :hyphen => :letter_and_hyphen
  _       | _       => :other
}

// A word is only passed on once the next one starts, since a dash or a bracket may continue it.
pub type Splitter {
  text: Text = "",
  lines: Lines = Lines { first: 0, last: 0 },
  is_number: Bool = false,
  ending: Ending = :other,
  spacing: Spacing = Spacing {},
  pub readonly input: ProofOnly<List<Char>> = proof_only([]),        // All the lines so far.
  passed: ProofOnly<List<Spelling>> = proof_only([]),                // The words that have ended.
  pub readonly emitted: ProofOnly<List<Spelling>> = proof_only([]),  // What `emit` got for them.
}
  claim @reading().is_sound()
  claim @emitted == normalized(@passed)

pub fn Splitter.new() -> Splitter {
  claim result.is_reading() and result.input.is_empty() and result.emitted.is_empty()

  Splitter {}
}

pub fn Splitter.add_line(edit self, text: Str, line: Int, emit: fn(Word)) {
  // It follows the word rules, and the end of a line is a space.
  claim @reading() == (old self).reading().after(chars_of(text)).next('\n')
  claim @input == old @input + (chars_of(text) + ['\n'])
  claim if (old self).is_reading() { @is_reading() }

  var rest = text.bytes
  while not rest.is_empty() {
    invariant is_utf8(rest)
    invariant @reading().after(chars_of(rest)) == (old self).reading().after(chars_of(text))
    decreases rest.size

    if @spacing.gap is :space and @spacing.phrase is :outside and rest[0] != ' ' {
      rest = rest[@add_plain_words(rest, line, emit)..]
    }

    prove @reading().after(chars_of(rest)) == (old self).reading().after(chars_of(text))
    spec before = @reading()
    (c, size) = rest.decode_char(0) else never
    proof utf8_rest(rest)
    prove before.after(chars_of(rest)) == before.next(c).after(chars_of(rest[size..]))
    @add_char(c, line, emit)
    prove @reading() == before.next(c)
    rest = rest[size..]
  }

  @spacing.add_space()
  proof read_line(@input, chars_of(text))
  @input = proof_only(@input + (chars_of(text) + ['\n']))
}

// Most words are ASCII, with no dash in or beside them. This passes on those at the start of `text`
// without copying them, and returns how many bytes it used. It always leaves the last one, since a
// dash may come next, and it stops at one that brackets join to another.
inline fn Splitter.add_plain_words(edit self, text: [u8], line: Int, emit: fn(Word)) -> Int {
  proved require @spacing.gap is :space
    and @spacing.phrase is :outside
    and not text.is_empty()
    and text[0] != ' '
  claim 0 <= result < text.size and every at in 0..result { text[at] < 128 }
  claim @reading().after(chars_of(text[result..])) == (old self).reading().after(chars_of(text))

  var (starts, ends, figures) = find_plain_words(text)
  if starts == 0 or (@spacing.is_after_bracket and is_opening_bracket(Char(text[0]))) { return 0 }
  proof plain_byte_ends_word(@reading(), text)
  @end_word(emit)
  @spacing = Spacing { gap: :space }
  spec var from = 0
  loop {
    invariant starts_plain_word(text, from)
    invariant every k in 0..64 {
      has_bit(starts, k) == (k >= from and starts_plain_word(text, k))
    }

    invariant every k in 0..64 { has_bit(ends, k) == (k > from and ends_plain_word(text, k)) }
    invariant @spacing == Spacing { gap: :space } and @text.is_empty()
    invariant @emitted == normalized(@passed)
    invariant @reading().after(chars_of(text[from..])) == (old self).reading().after(chars_of(text))

    start = masks.first_set_bit(starts)
    prove start == from
    starts = masks.clear_first_set_bit(starts)
    if starts == 0 { return start }
    end = masks.first_set_bit(ends)
    next = masks.first_set_bit(starts)
    proof one_plain_word(text, start, end, next)
    if is_closing_bracket(Char(text[end - 1])) and is_opening_bracket(Char(text[next])) {
      return start
    }

    ends = masks.clear_first_set_bit(ends)
    is_number = has_bit_between(figures, start, end)
    proof plain_word_is_read_whole(@reading(), text, start, end, next, is_number)
    word = Word { text: text[start..end], lines: Lines { first: line, last: line }, is_number }
    proof plain_word_is_normal(@passed, word.text, is_number)
    pass_on(word, edit @passed, edit @emitted, proof_only(word.text), emit)
    spec from = next
  }
}

inline fn has_bit_between(mask: u64, start: Int, end: Int) -> Bool {
  require 0 <= start <= end < 64
  claim result == any k in 0..64 { start <= k < end and has_bit(mask, k) }

  (mask & ((u64(1) << end) - 1)) >> start != 0
}

// Looks at up to 64 bytes, as far as the first that needs `add_char`. Returns masks with a bit for
// each word's first byte, for the byte after each word, and for each figure.
simd fn find_plain_words(text: [u8]) -> (u64, u64, u64) {
  claim every k in 0..64 { has_bit(result.0, k) == starts_plain_word(text, k) }
  claim every k in 0..64 { has_bit(result.1, k) == ends_plain_word(text, k) }
  claim every k in 0..plain_size(text) { has_bit(result.2, k) == is_plain_figure(text[k]) }

  var block = [u8(0); 64]
  size = min(text.size, 64)
  block[..size].copy_from(text[..size])
  special = masks.bitmask_x64(
    k => (block[k] < ' ') | (block[k] > '~') | (block[k] == '-') | (block[k] == '/')
  )
  spaces = masks.bitmask_x64(k => block[k] == ' ')
  figures = masks.bitmask_x64(k => (block[k] -% '0' < 10) | (block[k] == '$') | (block[k] == '%'))
  in_words = ~spaces & ~special & (special -% 1)
  prove masks.first_set_bit(special) == plain_size(text)
  proof bits_below_first(special)
  prove every k in 0..64 { has_bit(in_words, k) == is_in_plain_word(text, k) }
  (in_words & ~(in_words <<% 1), ~in_words & (in_words <<% 1), figures)
}

// Passes on the word so far, if there is one. Call it after the last line.
pub fn Splitter.end_word(edit self, emit: fn(Word)) {
  claim @reading() == (old self).reading().ended()
  claim if (old self).is_reading() { @emitted == normalized(words_of(@input)) }

  if @text.is_empty() { return }
  if @text.is_ascii() {
    word = Word { text: @text.bytes, lines: @lines, is_number: @is_number }
    pass_on(word, edit @passed, edit @emitted, proof_only(@text.bytes), emit)
  } else {
    text = normalize(@text)
    word = Word { text: text.bytes, lines: @lines, is_number: @is_number }
    pass_on(word, edit @passed, edit @emitted, proof_only(@text.bytes), emit)
  }

  @text.clear()
  @is_number = false
  @ending = :other
}

// A claim can't see the calls of `emit`, so they're all made here, and recorded for the proofs.
inline fn pass_on(
  word: Word,
  edit passed: ProofOnly<List<Spelling>>,
  edit emitted: ProofOnly<List<Spelling>>,
  spelled: ProofOnly<List<u8>>,
  emit: fn(Word),
) {
  proved require word.text == normal_form(spelled) and emitted == normalized(passed)
  claim emitted == normalized(passed)
  claim passed == old passed + [Spelling { text: spelled, is_number: word.is_number }]

  emit(word)
  emitted = proof_only(emitted + [Spelling { text: word.text, is_number: word.is_number }])
  passed = proof_only(passed + [Spelling { text: spelled, is_number: word.is_number }])
}

fn Splitter.add_char(edit self, c: Char, line: Int, emit: fn(Word)) {
  claim @reading() == (old self).reading().next(c)

  kind = look_up_kind(c)
  match kind {
    :space => @spacing.add_space()
    :soft_hyphen => @spacing.add_soft_hyphen()
    :invisible => {}
    :hyphen | :dash => {
      prove if kind is :hyphen { not is_cjk(c) }
      append(if kind is :hyphen { '-' } else { c }, line, edit @text, edit @lines)
      @ending = ending_after(@ending, kind)
      @spacing.add_dash(c, kind)
    }
    :letter | :unspaced_letter | :accent | :figure | :other => {
      proof letters_are_not_tight(c)
      if @spacing.starts_word(c, kind) { @end_word(emit) }
      if kind is :letter and @ending is :letter_and_hyphen { @text.truncate(@text.size - 1) }
      append(c, line, edit @text, edit @lines)
      if kind is :figure { @is_number = true }
      @ending = ending_after(@ending, kind)
      @spacing.add_other(c, kind)
    }
  }
}

inline fn append(c: Char, line: Int, edit text: Text, edit lines: Lines) {
  if text.is_empty() { lines.first = line }
  lines.last = line
  text.push_char(c)
}

// Whether the line has nothing that would be part of a word.
pub fn is_blank_line(line: Str) -> Bool {
  claim result == line.chars.all(c => not is_wording(c) and not is_hyphen(c))

  line.chars.all(c => is_blank_char(c))
}

inline fn is_blank_char(c: Char) -> Bool { look_up_kind(c) is :space | :invisible | :soft_hyphen }

pub fn is_space(c: Char) -> Bool {
  claim result == (c.is_space() or c == '\u{200b}')

  look_up_kind(c) is :space
}

// Returns all that comes before the line's first word.
pub fn indentation(line: Str) -> Str {
  claim line.starts_with(result) and every byte in result.bytes { not byte.is_digit() }

  var size = 0
  for c in line.chars {
    invariant 0 <= size <= line.size and _rest.bytes == line.bytes[size..]

    if not is_blank_char(c) { break }
    size += c.utf8_size()
  }

  line[..size]
}

// Spells a whole line as its words would be spelled, but keeps each space and hyphen, in ASCII.
pub fn plain_spelling(line: Str) -> Text {
  var plain = ""
  for c in line.chars {
    match look_up_kind(c) {
      :space => plain.push(' ')
      :hyphen => plain.push('-')
      :invisible | :soft_hyphen => {}
      else => plain.push_char(c)
    }
  }

  normalize(plain)
}

// Gives each accented letter one spelling, and undoes ligatures such as "ﬁ", which hyphenation can
// split. NFKC isn't used for the rest, because it would turn 10² into 102.
fn normalize(word: Str) -> Text {
  claim result == unicode.nfc_spec(utf8_chars(word).flat_map(code => without_ligature(code)))

  var plain = ""
  for c in word.chars {
    invariant plain.bytes + utf8_chars(_rest).flat_map(each => without_ligature(each))
      == utf8_chars(word).flat_map(each => without_ligature(each))

    if c is '\u{fb00}'..='\u{fb06}' { plain.add(unicode.nfkc("{c}")) } else { plain.push_char(c) }
  }

  unicode.nfc(plain)
}
