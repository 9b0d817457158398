// The checksums that a sheet holds for each passage.
import crc

// The sum of a series of numbers, in order. Two of these can be joined without the numbers, so
// stretches of text can be compared even if they were divided into passages differently.
pub data NumberSum { sum: u32 = 0, count: Size = 0 }

// `wording` covers all of a passage's words, its numbers among them.
pub data Sums { wording: u32, word_count: Size, numbers: NumberSum }

// The sum is a polynomial in this, with the numbers' CRCs as coefficients. It's odd, so multiplying
// by it loses nothing, and a change in any one CRC changes the sum.
const multiplier: u32 = 0x9e37_79b5

pub fn NumberSum.add(edit self, number: [u8]) {
  @sum = @sum *% multiplier +% crc.crc32c(0, number)
  @count += 1
}

// Has the effect of adding each of the numbers in `next`.
pub fn NumberSum.append(edit self, next: NumberSum) {
  for _ in 0..next.count { @sum = @sum *% multiplier }
  @sum = @sum +% next.sum
  @count += next.count
}

pub fn Sums.text(self) -> Text {
  wording = "{@wording.hex(8)}/{@word_count}"
  if @numbers.count == 0 { wording } else { "{wording} {@numbers.sum.hex(8)}/{@numbers.count}" }
}
