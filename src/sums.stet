// The checksums that a sheet holds for each passage.
import crc
import ./passages

// The sum of a series of numbers, in order. Two of these can be joined without the numbers, so
// stretches of text can be compared even if they were divided into passages differently.
pub data NumberSum { sum: u32 = 0, count: Size = 0 }

// `wording` covers all of a passage's words, its numbers among them.
pub data Sums { wording: u32, word_count: Size, numbers: NumberSum }
  where numbers.count <= word_count <= passages.max_words

// The sum is a polynomial in this, with the numbers' CRCs as coefficients. It's odd, so multiplying
// by it loses nothing, and a change in any one CRC changes the sum.
const multiplier: u32 = 0x9e37_79b5

fn step(sum: u32, next: u32) -> u32 { sum *% multiplier +% next }

pub fn NumberSum.add(edit self, number: [u8]) {
  claim @sum == step(old @sum, crc.crc32c_of(0, number))
  claim @count == old @count + 1

  @sum = step(@sum, crc.crc32c(0, number))
  @count += 1
}

// Has the effect of adding each of the numbers in `next`.
pub fn NumberSum.append(edit self, next: NumberSum) {
  require @count + next.count <= Size.largest()
  claim @sum == shifted(old @sum, next.count) +% next.sum and @count == old @count + next.count

  for done in 0..next.count {
    invariant @sum == shifted(old @sum, done)

    @sum = @sum *% multiplier
  }

  @sum = @sum +% next.sum
  @count += next.count
}

pub fn count_words(stretch: [Sums]) -> Size {
  claim result == stretch.sum(sums => sums.word_count)

  var count: Size = 0
  for at, sums in stretch {
    // This is why it can't overflow.
    invariant count <= passages.max_words * at

    count += sums.word_count
  }

  count
}

pub fn join_numbers(stretch: [Sums]) -> NumberSum {
  claim result.count == stretch.sum(each => each.numbers.count)
  claim result.sum == joined_sum(stretch)

  var numbers = NumberSum {}
  for each in stretch { numbers.append(each.numbers) }

  numbers
}

// An amount that shifts to the next passage leaves the total as it was. So if each side has as many
// passages, they're compared in pairs.
pub fn numbers_differ(expected: [Sums], found: [Sums]) -> Bool {
  join_numbers(expected) != join_numbers(found)
    or (expected.size == found.size
      and any at, sums in expected { sums.numbers != found[at].numbers })
}

pub fn Sums.text(self) -> Text {
  wording = "{@wording.hex(8)}/{@word_count}"
  if @numbers.count == 0 { wording } else { "{wording} {@numbers.sum.hex(8)}/{@numbers.count}" }
}

// What `add` makes of `start`, once it's been given each of the numbers.
spec fn sum_after(start: u32, numbers: [List<u8>]) -> u32 {
  last = numbers.last() else return start
  step(sum_after(start, numbers[..numbers.size - 1]), crc.crc32c_of(0, last))
}

// Whether this is the sum of just these numbers, in this order.
pub spec fn NumberSum.is_sum_of(self, numbers: [List<u8>]) -> Bool {
  @count == numbers.size and @sum == sum_after(0, numbers)
}

spec fn shifted(sum: u32, places: Int) -> u32 {
  if places <= 0 { sum } else { shifted(sum, places - 1) *% multiplier }
}

// What `append` makes of the number sums of a stretch of passages.
pub spec fn joined_sum(stretch: [Sums]) -> u32 {
  last = stretch.last() else return 0
  shifted(joined_sum(stretch[..stretch.size - 1]), last.numbers.count) +% last.numbers.sum
}

// A stretch's joined sum is the sum of all its numbers, wherever the cuts between them fall.
pub proof fn joining_ignores_cuts(stretch: [Sums], numbers: [List<List<u8>>]) {
  require numbers.size == stretch.size
  require every at, sums in stretch { sums.numbers.is_sum_of(numbers[at]) }
  claim joined_sum(stretch) == sum_after(0, numbers.flat_map(each => each))

  last = numbers.last() else return
  rest = numbers[..numbers.size - 1]
  joining_ignores_cuts(stretch[..stretch.size - 1], rest)
  sum_of_both(rest.flat_map(each => each), last)
}

proof fn sum_of_both(first: [List<u8>], second: [List<u8>]) {
  claim sum_after(0, first + second)
    == shifted(sum_after(0, first), second.size) +% sum_after(0, second)

  last = second.last() else return
  rest = second[..second.size - 1]
  sum_of_both(first, rest)
  prove (first + second)[..first.size + rest.size] == first + rest
  step_distributes(
    shifted(sum_after(0, first), rest.size),
    sum_after(0, rest),
    crc.crc32c_of(0, last),
  )
}

proof fn step_distributes(a: u32, b: u32, next: u32) {
  claim step(a +% b, next) == a *% multiplier +% step(b, next)
}

// Miscopying one byte of one number, such as a digit or a decimal point, always changes the sum,
// whatever numbers come before and after it.
pub proof fn one_slip_changes_sum(
  before: u32,
  number: [u8],
  at: Size,
  byte: u8,
  after: [List<u8>],
) {
  require at < number.size, byte != number[at]
  claim sum_after(step(before, crc.crc32c_of(0, number)), after)
    != sum_after(step(before, crc.crc32c_of(0, number.with_item_at(at, byte))), after)

  // The two CRCs differ, so the sums differ after this number, and no later one brings them
  // together.
  crc.crc32c_shows_change(0, number, at, byte)
  right = step(before, crc.crc32c_of(0, number))
  wrong = step(before, crc.crc32c_of(0, number.with_item_at(at, byte)))
  sums_stay_apart(right, wrong, after)
}

proof fn sums_stay_apart(a: u32, b: u32, numbers: [List<u8>]) {
  require a != b
  claim sum_after(a, numbers) != sum_after(b, numbers)

  last = numbers.last() else return
  rest = numbers[..numbers.size - 1]
  sums_stay_apart(a, b, rest)
  step_keeps_apart(sum_after(a, rest), sum_after(b, rest), crc.crc32c_of(0, last))
}

proof fn step_keeps_apart(a: u32, b: u32, next: u32) {
  require a != b
  claim step(a, next) != step(b, next)
}
