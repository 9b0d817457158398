// The lemmas behind the laws in word_laws.stet.
part of words

proof fn read_both(reading: Reading, first: [Char], second: [Char]) {
  claim reading.after(first + second) == reading.after(first).after(second)
  decreases first.size

  if first.is_empty() { return }
  read_both(reading.next(first[0]), first[1..], second)
  prove (first + second)[1..] == first[1..] + second
}

proof fn read_one_more(reading: Reading, text: [Char], c: Char) {
  claim reading.after(text + [c]) == reading.after(text).next(c)

  read_both(reading, text, [c])
}

proof fn read_in_turn(first: [Char], second: [Char], third: [Char]) {
  claim nothing_read().after(first + second + third)
    == nothing_read().after(first).after(second).after(third)

  read_both(nothing_read(), first + second, third)
  read_both(nothing_read(), first, second)
}

proof fn read_blank(reading: Reading, space: [Char]) {
  require is_blank(space)
  claim reading.after(space) == if space.is_empty() { reading } else { reading.next(' ') }
  decreases space.size

  if not space.is_empty() { read_blank(reading.next(space[0]), space[1..]) }
}

proof fn first_gap_is_ignored(gap: Gap, other: Gap, text: [Char]) {
  require gap is not :implied and other is not :implied
  claim Reading { ..nothing_read(), gap }.after(text).ended().words
    == Reading { ..nothing_read(), gap: other }.after(text).ended().words
  decreases text.size

  if text.is_empty() { return }
  one = Reading { ..nothing_read(), gap }.next(text[0])
  two = Reading { ..nothing_read(), gap: other }.next(text[0])
  if kind_of(text[0]) is :space | :invisible | :soft_hyphen {
    first_gap_is_ignored(one.gap, two.gap, text[1..])
  } else {
    prove one == two
  }
}

proof fn read_to_letter(text: [Char]) {
  spec reading = nothing_read().after(text)
  claim if ends_with(text, :letter) { reading.ending is :letter and reading.gap is :no_space }
  claim if ends_with(text, :unspaced_letter) { reading.gap is :implied }

  decreases text.size

  last = text.last() else return
  rest = text[..text.size - 1]
  read_to_letter(rest)
  prove text == rest + [last]
  read_one_more(nothing_read(), rest, last)
}
