// Why taking plain words 64 bytes at a time gives the words of the rules.
part of words

spec fn is_plain(byte: u8) -> Bool { ' ' <= byte <= '~' and byte != '-' and byte != '/' }

spec fn is_plain_figure(byte: u8) -> Bool { byte is '0'..='9' | '$' | '%' }

// How many bytes `find_plain_words` looks at.
spec fn plain_size(text: [u8]) -> Int {
  claim 0 <= result <= min(text.size, 64) and every at in 0..result { is_plain(text[at]) }
  claim result == min(text.size, 64) or not is_plain(text[result])

  min(text.find_where(byte => not is_plain(byte)) else text.size, 64)
}

spec fn is_in_plain_word(text: [u8], at: Int) -> Bool {
  0 <= at < plain_size(text) and text[at] != ' '
}

spec fn starts_plain_word(text: [u8], at: Int) -> Bool {
  is_in_plain_word(text, at) and not is_in_plain_word(text, at - 1)
}

spec fn ends_plain_word(text: [u8], at: Int) -> Bool {
  is_in_plain_word(text, at - 1) and not is_in_plain_word(text, at)
}

proof fn bits_below_first(mask: u64) {
  claim every k in 0..64 {
    has_bit(~mask & (mask -% 1), k) == (k < masks.first_set_bit(mask))
  }
}

// Between one word's start and the next, there's just that word and then spaces.
proof fn one_plain_word(text: [u8], start: Int, end: Int, next: Int) {
  require starts_plain_word(text, start) and starts_plain_word(text, next) and start < next
  require every k in start + 1..next { not starts_plain_word(text, k) }
  require start < end and (end == 64 or ends_plain_word(text, end))
  require every k in start + 1..end { not ends_plain_word(text, k) }
  claim end < next
  claim every k in start..end { is_in_plain_word(text, k) }
  claim every k in end..next { not is_in_plain_word(text, k) }

  prove every k in start..end { is_in_plain_word(text, k) }
}

proof fn kind_of_plain(byte: u8) {
  require is_plain(byte)
  claim (kind_of(Char(byte)) is :space) == (byte == ' ')
  claim (kind_of(Char(byte)) is :figure) == is_plain_figure(byte)
  claim kind_of(Char(byte)) is :space | :figure | :letter | :other
}

proof fn ascii_is_one_char(text: [u8], at: Int) {
  require 0 <= at < text.size and text[at] < 128
  claim chars_of(text[at..]) == [Char(text[at])] + chars_of(text[at + 1..])
  claim "{Char(text[at])}".bytes == [text[at]]
}

proof fn plain_word_is_normal(words: [Spelling], text: [u8], is_number: Bool) {
  require every byte in text { byte < 128 }
  claim normalized(words + [Spelling { text, is_number }])
    == normalized(words) + [Spelling { text, is_number }]
}

spec fn between_words(words: List<Spelling>) -> Reading {
  Reading { ..nothing_read(), words, gap: :space }
}

// After a space, it makes no difference whether the word so far is ended now or by the next byte.
proof fn plain_byte_ends_word(reading: Reading, text: [u8]) {
  require reading.gap is :space and not text.is_empty() and is_plain(text[0]) and text[0] != ' '
  require reading.phrase is :outside and reading.is_sound()
  require not (reading.is_after_bracket and is_opening_bracket(Char(text[0])))
  claim between_words(reading.ended().words).after(chars_of(text)) == reading.after(chars_of(text))

  kind_of_plain(text[0])
}

proof fn plain_word_is_read_whole(
  reading: Reading,
  text: [u8],
  start: Int,
  end: Int,
  next: Int,
  is_number: Bool,
) {
  require reading == between_words(reading.words)
  require 0 <= start < end < next < text.size
  require every k in start..=next { is_plain(text[k]) and (text[k] == ' ') == (end <= k < next) }
  require not (is_closing_bracket(Char(text[end - 1])) and is_opening_bracket(Char(text[next])))
  require is_number == any k in start..end { is_plain_figure(text[k]) }
  claim reading.after(chars_of(text[start..]))
    == Reading {
      ..reading,
      words: reading.words + [Spelling { text: text[start..end], is_number }],
    }.after(chars_of(text[next..]))

  word = reading_of_word(reading, text, start, end)
  word_is_read(reading, text, start, end)
  spaces_are_read(word, text, end, next)
  plain_byte_ends_word(Reading { ..word, gap: :space }, text[next..])
}

spec fn reading_of_word(reading: Reading, text: [u8], start: Int, end: Int) -> Reading {
  require 0 <= start < end <= text.size and text[end - 1] < 128

  last = Char(text[end - 1])
  Reading {
    words: reading.words,
    text: text[start..end],
    is_number: any k in start..end { is_plain_figure(text[k]) },
    ending: if kind_of(last) is :letter { :letter } else { :other },
    gap: :no_space,
    phrase: :outside,
    is_after_bracket: is_closing_bracket(last),
    is_after_cjk: false,
  }
}

proof fn word_is_read(reading: Reading, text: [u8], start: Int, end: Int) {
  require reading == between_words(reading.words)
  require 0 <= start < end <= text.size
  require every k in start..end { is_plain(text[k]) and text[k] != ' ' }
  claim reading.after(chars_of(text[start..]))
    == reading_of_word(reading, text, start, end).after(chars_of(text[end..]))
  decreases end

  ascii_is_one_char(text, end - 1)
  kind_of_plain(text[end - 1])
  if end > start + 1 {
    word_is_read(reading, text, start, end - 1)
    prove reading_of_word(reading, text, start, end - 1).next(Char(text[end - 1]))
      == reading_of_word(reading, text, start, end)
  } else {
    prove reading.next(Char(text[start])) == reading_of_word(reading, text, start, end)
  }
}

proof fn spaces_are_read(reading: Reading, text: [u8], start: Int, end: Int) {
  require reading.gap is not :held | :tight and reading.phrase is :outside
  require 0 <= start < end <= text.size
  require every k in start..end { text[k] == ' ' }
  claim reading.after(chars_of(text[start..]))
    == Reading { ..reading, gap: :space }.after(chars_of(text[end..]))
  decreases end

  ascii_is_one_char(text, end - 1)
  if end > start + 1 { spaces_are_read(reading, text, start, end - 1) }
}
