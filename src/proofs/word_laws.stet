// The lemmas behind the laws in word_laws.stet.
part of words

proof fn read_both(reading: Reading, first: [Char], second: [Char]) {
  claim reading.after(first + second) == reading.after(first).after(second)
  decreases first.size

  if first.is_empty() { return }
  read_both(reading.next(first[0]), first[1..], second)
}

proof fn read_one_more(reading: Reading, text: [Char], c: Char) {
  claim reading.after(text + [c]) == reading.after(text).next(c)
}

proof fn read_in_turn(first: [Char], second: [Char], third: [Char]) {
  claim nothing_read().after(first + second + third)
    == nothing_read().after(first).after(second).after(third)

  read_both(nothing_read(), first + second, third)
}

proof fn read_line(before: [Char], line: [Char]) {
  claim nothing_read().after(before + (line + ['\n']))
    == nothing_read().after(before).after(line).next('\n')

  read_both(nothing_read(), before, line + ['\n'])
  read_one_more(nothing_read().after(before), line, '\n')
}

proof fn read_blank(reading: Reading, space: [Char]) {
  require is_blank(space)
  claim reading.after(space) == if space.is_empty() { reading } else { reading.next(' ') }
  decreases space.size

  if not space.is_empty() { read_blank(reading.next(space[0]), space[1..]) }
}

proof fn first_gap_is_ignored(gap: Gap, other: Gap, text: [Char]) {
  require gap is not :implied and other is not :implied
  claim Reading { ..nothing_read(), gap }.after(text).ended().words
    == Reading { ..nothing_read(), gap: other }.after(text).ended().words
  decreases text.size

  if text.is_empty() { return }
  one = Reading { ..nothing_read(), gap }.next(text[0])
  two = Reading { ..nothing_read(), gap: other }.next(text[0])
  if kind_of(text[0]) is :space | :invisible | :soft_hyphen {
    first_gap_is_ignored(one.gap, two.gap, text[1..])
  }
}

proof fn letters_are_not_tight(c: Char) {
  claim if is_tight(c, is_after_cjk: true) { kind_of(c) is :other | :figure }
}

proof fn read_to_letter(text: [Char]) {
  spec reading = nothing_read().after(text)
  claim if ends_with(text, :letter) { reading.ending is :letter and reading.gap is :no_space }
  claim if ends_with(text, :unspaced_letter) {
    reading.gap is :implied and reading.phrase is :unspaced_letter
  }

  decreases text.size

  last = text.last() else return
  rest = text[..text.size - 1]
  read_to_letter(rest)
  letters_are_not_tight(last)
  read_one_more(nothing_read(), rest, last)
}

proof fn cjk_mark_is_tight(reading: Reading, mark: Char) {
  require reading.is_after_cjk and is_cjk_mark(mark)
  claim reading.next(mark).gap is :tight and reading.next(mark).is_after_cjk
}

proof fn read_to_cjk(text: [Char]) {
  require ends_in_cjk(text)
  claim nothing_read().after(text).is_after_cjk
  decreases text.size

  last = text[text.size - 1]
  rest = text[..text.size - 1]
  read_one_more(nothing_read(), rest, last)
  if is_cjk_mark(last) and ends_in_cjk(rest) {
    read_to_cjk(rest)
    cjk_mark_is_tight(nothing_read().after(rest), last)
  }
}

proof fn kind_of_sign(sign: Char) {
  require is_sign(sign)
  claim kind_of(sign) is :hyphen | :dash | :figure | :other
}

proof fn read_phrase(text: [Char]) {
  spec reading = nothing_read().after(text)
  claim if ends_in_unspaced(text) { reading.phrase is not :outside and reading.gap is not :space }
  claim if ends_in_unspaced(text) and reading.phrase is :digit { ends_with_digit(text) }

  decreases text.size

  last = text.last() else return
  rest = text[..text.size - 1]
  read_phrase(rest)
  read_one_more(nothing_read(), rest, last)
}

proof fn read_soundly(reading: Reading, text: [Char]) {
  require reading.is_sound()
  claim reading.after(text).is_sound()
  decreases text.size

  if not text.is_empty() { read_soundly(reading.next(text[0]), text[1..]) }
}

spec fn Reading.wording(self) -> [u8] {
  without_hyphens(@words) + @text.filter(byte => byte != '-')
}

proof fn ending_keeps_wording(reading: Reading) {
  claim without_hyphens(reading.ended().words) == reading.wording()
  claim reading.ended().wording() == reading.wording()
}

proof fn read_wording(text: [Char]) {
  claim nothing_read().after(text).wording() == bytes_of(text.filter(c => is_wording(c)))
  decreases text.size

  last = text.last() else return
  rest = text[..text.size - 1]
  read_wording(rest)
  read_one_more(nothing_read(), rest, last)
  read_soundly(nothing_read(), rest)
  next_keeps_wording(nothing_read().after(rest), last)
}

proof fn next_keeps_wording(reading: Reading, c: Char) {
  require reading.is_sound()
  claim reading.next(c).wording()
    == reading.wording() + if is_wording(c) { "{c}".bytes } else { [] }

  prove is_wording(c) == (kind_of(c) is not :space | :invisible | :soft_hyphen | :hyphen)

  ending_keeps_wording(reading)
  if is_wording(c) { continuing_keeps_wording(reading, c, kind_of(c)) }
}

proof fn continuing_keeps_wording(reading: Reading, c: Char, kind: Kind) {
  require reading.is_sound() and every byte in "{c}".bytes { byte != '-' }
  claim reading.continued(c, kind).wording() == reading.wording() + "{c}".bytes
}

proof fn read_number(start: Reading, number: [Char]) {
  require not number.is_empty() and every c in number { is_number_part(c) }

  spec reading = start.after(number)
  spec size = bytes_of(number).size
  claim 0 < size <= reading.text.size
    and reading.text[reading.text.size - size..] == bytes_of(number)
  claim reading.gap is :no_space | :held | :tight and reading.ending is not :letter
  claim if (any c in number { kind_of(c) is :figure }) {
    reading.is_number and reading.ending is :other
  }

  decreases number.size

  last = number[number.size - 1]
  rest = number[..number.size - 1]
  prove number == rest + [last]
  read_one_more(start, rest, last)
  prove bytes_of(number) == bytes_of(rest) + "{last}".bytes
  if not rest.is_empty() {
    read_number(start, rest)
    prove reading.text == start.after(rest).text + "{last}".bytes
  }
}

// The word at this index is a number, and starts with `text`, of which no hyphen can be dropped.
spec fn Reading.has_number(self, index: Int, text: [u8]) -> Bool {
  if 0 <= index < @words.size {
    return @words[index].is_number and text.is_prefix_of(@words[index].text)
  }

  index == @words.size
    and @is_number
    and not text.is_empty()
    and text.is_prefix_of(@text)
    and (@ending is not :letter_and_hyphen or text.size < @text.size)
}

proof fn word_is_only_extended(reading: Reading, index: Int, text: [u8], after: [Char]) {
  require reading.has_number(index, text)

  spec words = reading.after(after).ended().words
  claim 0 <= index < words.size and words[index].is_number and text.is_prefix_of(words[index].text)

  decreases after.size

  if after.is_empty() { return }
  word_is_only_extended(reading.next(after[0]), index, text, after[1..])
}
