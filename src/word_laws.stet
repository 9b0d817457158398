// What the word rules promise, for any text. A line break is a space here, as it is to Splitter.
//
// Rewrapping is a series of the changes in the first eight, and none of them changes the words.
part of words

pub spec fn words_of(text: [Char]) -> [Spelling] { nothing_read().after(text).ended().words }

spec fn is_blank(text: [Char]) -> Bool {
  every c in text { c.is_space() }
}

spec fn is_hyphen(c: Char) -> Bool {
  c is '-' | '\u{58a}' | '\u{1806}' | '\u{2010}' | '\u{2011}' | '\u{2e17}'
}

// Whether the text ends with a character of this kind, and any accents that it has.
spec fn ends_with(text: [Char], kind: Kind) -> Bool {
  last = text.last() else return false
  kind_of(last) == kind or (kind_of(last) is :accent and ends_with(text[..text.size - 1], kind))
}

// Any space between words can be any other: a line break, blank lines or a margin.
pub proof fn spaces_are_alike(before: [Char], space: [Char], other: [Char], after: [Char]) {
  require is_blank(space) and is_blank(other) and not space.is_empty() and not other.is_empty()
  claim words_of(before + space + after) == words_of(before + other + after)

  read_in_turn(before, space, after)
  read_in_turn(before, other, after)
  read_blank(nothing_read().after(before), space)
}

// So can the space at the start and the end of a ruling.
pub proof fn outer_space_is_ignored(start: [Char], text: [Char], end: [Char]) {
  require is_blank(start) and is_blank(end)
  claim words_of(start + text + end) == words_of(text)

  read_in_turn(start, text, end)
  read_blank(nothing_read().after(start).after(text), end)
  first_gap_is_ignored(nothing_read().after(start).gap, :no_space, text)
}

// A line may break before a dash, a hyphen or a slash, or after one.
pub proof fn may_break_at_dash(
  before: [Char],
  left: [Char],
  dash: Char,
  right: [Char],
  after: [Char],
) {
  require kind_of(dash) is :dash | :hyphen
  require is_blank(left) and is_blank(right)
  claim words_of(before + (left + [dash] + right) + after) == words_of(before + [dash] + after)

  reading = nothing_read().after(before)
  read_in_turn(before, [dash], after)
  read_both(reading, left + [dash], right)
  read_one_more(reading, left, dash)
  read_blank(reading, left)
  read_blank(reading.next(dash), right)
}

// A line may break between a closing bracket and an opening one, as in "12(b)(6)".
pub proof fn may_break_between_brackets(
  before: [Char],
  closing: Char,
  space: [Char],
  opening: Char,
  after: [Char],
) {
  require closing is ')' | ']' and opening is '(' | '[' and is_blank(space)
  claim words_of(before + ([closing] + space + [opening]) + after)
    == words_of(before + [closing, opening] + after)

  reading = nothing_read().after(before)
  read_in_turn(before, [closing] + space + [opening], after)
  read_in_turn(before, [closing, opening], after)
  read_one_more(reading, [closing] + space, opening)
  read_one_more(reading, [closing], opening)
  read_blank(reading.next(closing), space)
  prove is_sign(closing)
  prove reading.next(closing).next(' ').next(opening) == reading.next(closing).next(opening)
}

// A word may be hyphenated between any two letters, with a hyphen or a soft one.
pub proof fn may_hyphenate(before: [Char], mark: Char, space: [Char], letter: Char, after: [Char]) {
  require ends_with(before, :letter) and kind_of(letter) is :letter
  require (is_hyphen(mark) or mark == '\u{ad}') and is_blank(space)
  claim words_of(before + ([mark] + space + [letter]) + after)
    == words_of(before + [letter] + after)

  reading = nothing_read().after(before)
  read_to_letter(before)
  read_in_turn(before, [mark] + space + [letter], after)
  read_in_turn(before, [letter], after)
  read_one_more(reading, [mark] + space, letter)
  read_both(reading, [mark], space)
  read_blank(reading.next(mark), space)
  prove reading.next(mark).next(letter) == reading.next(letter)
}

// A line may break before a letter of a script without spaces, or after one and its accents.
pub proof fn may_break_at_unspaced(before: [Char], space: [Char], next: Char, after: [Char]) {
  require kind_of(next) is :unspaced_letter
    or (ends_with(before, :unspaced_letter)
      and kind_of(next) is not :accent | :invisible | :soft_hyphen)
  require is_blank(space)
  claim words_of(before + (space + [next]) + after) == words_of(before + [next] + after)

  reading = nothing_read().after(before)
  read_to_letter(before)
  read_in_turn(before, space + [next], after)
  read_one_more(reading, space, next)
  read_blank(reading, space)
  prove reading.after(space).next(next) == reading.next(next)
}

// Whether the text ends with a Chinese or Japanese letter or punctuation, and any tight marks.
spec fn ends_in_cjk(text: [Char]) -> Bool {
  last = text.last() else return false
  (is_cjk(last) and kind_of(last) is :unspaced_letter | :dash)
    or (is_cjk_mark(last) and ends_in_cjk(text[..text.size - 1]))
}

spec fn is_cjk_mark(c: Char) -> Bool { c is '‘' | '’' | '“' | '”' | '…' | '×' | '○' | '〇' }

// In Chinese and Japanese, a line may break after a quotation mark, an ellipsis, a sign for a
// withheld name, or the zero.
pub proof fn may_break_after_cjk_mark(before: [Char], mark: Char, space: [Char], after: [Char]) {
  require ends_in_cjk(before) and is_cjk_mark(mark) and is_blank(space)
  claim words_of(before + ([mark] + space) + after) == words_of(before + [mark] + after)

  reading = nothing_read().after(before)
  read_to_cjk(before)
  read_in_turn(before, [mark] + space, after)
  cjk_mark_is_tight(reading, mark)
  read_blank(reading.next(mark), space)
}

// Whether the text has a letter of a script without spaces, and no space after it.
spec fn ends_in_unspaced(text: [Char]) -> Bool {
  last = text.last() else return false
  kind_of(last) is :unspaced_letter
    or (kind_of(last) is not :space and ends_in_unspaced(text[..text.size - 1]))
}

// Whether the text ends with a digit, apart from accents and characters that can't be seen.
spec fn ends_with_digit(text: [Char]) -> Bool {
  last = text.last() else return false
  if kind_of(last) is :accent | :invisible | :soft_hyphen {
    ends_with_digit(text[..text.size - 1])
  } else {
    unicode.is_digit(last)
  }
}

// After a letter of a script without spaces, a line may break after any punctuation mark or sign,
// except within a number such as "1,250". For several breaks, make the last one first.
pub proof fn may_break_after_sign(before: [Char], sign: Char, space: [Char], after: [Char]) {
  require ends_in_unspaced(before) and is_sign(sign) and is_blank(space)
  require not (ends_with_digit(before) and sign is '.' | ',' | ':')
  claim words_of(before + ([sign] + space) + after) == words_of(before + [sign] + after)

  reading = nothing_read().after(before)
  read_phrase(before)
  read_in_turn(before, [sign] + space, after)
  read_in_turn(before, [sign], after)
  kind_of_sign(sign)
  read_blank(reading.next(sign), space)
}

// Everything but spaces, hyphens and three characters that can't be seen.
spec fn is_wording(c: Char) -> Bool {
  not c.is_space() and not is_hyphen(c) and c is not '\u{200b}' | '\u{2060}' | '\u{feff}' | '\u{ad}'
}

spec fn bytes_of(text: [Char]) -> [u8] { text.flat_map(c => "{c}".bytes) }

spec fn without_hyphens(words: [Spelling]) -> [u8] {
  words.flat_map(word => word.text.filter(byte => byte != '-'))
}

// No accent, digit, letter or other mark is discarded, added or put out of order.
pub proof fn wording_is_kept(text: [Char]) {
  claim without_hyphens(words_of(text)) == bytes_of(text.filter(c => is_wording(c)))

  read_wording(text)
}

// Figures and the punctuation among them, such as "$1,250.00" or "2019-20", are kept whole and
// with their hyphens, in a word that counts as a number.
pub proof fn number_is_kept_whole(before: [Char], number: [Char], after: [Char]) {
  require every c in number { is_number_part(c) }
  require any c in number { kind_of(c) is :figure }
  claim any word in words_of(before + number + after) {
    word.is_number and any at in 0..=word.text.size { appears_at(word.text, bytes_of(number), at) }
  }

  read_in_turn(before, number, after)
  start = nothing_read().after(before)
  read_number(start, number)
  reading = start.after(number)
  word_is_only_extended(reading, reading.words.size, reading.text, after)
  word = reading.after(after).ended().words[reading.words.size]
  prove appears_at(word.text, bytes_of(number), reading.text.size - bytes_of(number).size)
}

spec fn is_number_part(c: Char) -> Bool { c == '-' or kind_of(c) is :figure | :other | :dash }

// The laws above speak of kinds, so this says which kinds the commonest characters have.
pub proof fn common_characters(c: Char) {
  claim if c is 'a'..='z' | 'A'..='Z' | 'à'..='ö' | 'а'..='я' { kind_of(c) is :letter }
  claim if c is '0'..='9' | '$' | '%' | '§' | '£' { kind_of(c) is :figure }
  claim if c is '\u{300}'..='\u{36f}' { kind_of(c) is :accent }
  claim if c is '.' | ',' | ':' | '(' | ')' | '+' | '\'' { kind_of(c) is :other }
  claim if c is '-' | '/' | '–' | '—' { kind_of(c) is :hyphen | :dash }
  claim if c is '.' | ',' | ':' | '+' | '=' | '×' | '÷' | '%' | '¥' | '”' | '་' { is_sign(c) }
}
