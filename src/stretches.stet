// The terms that all the stages of a comparison share.
//
// In each of those, `expected` is the sheet's passages, and `found` is the copy's. An index or a
// span is `in_sheet` or `in_copy`.
import ./sums { Sums }

// An index on each side.
pub data Pair { in_sheet: Size, in_copy: Size }

// What two sides need as many of, for their cuts to meet.
pub type Measure = words | words_and_numbers

// Returns how many passages each side has, from one end, before their cuts first meet.
pub fn first_meeting(
  expected: [Sums],
  found: [Sums],
  measure: Measure,
  from_end: Bool = false,
) -> Pair? {
  claim if result is some(counts) {
    0 < counts.in_sheet <= expected.size and counts.in_copy <= found.size
  }

  var in_sheet: Size = 0, in_copy: Size = 0, lacking_words = 0, lacking_numbers = 0
  loop {
    invariant in_sheet <= expected.size and in_copy <= found.size
    decreases expected.size + found.size - in_sheet - in_copy

    if lacking_words <= 0 {
      sums = try expected.get(if from_end { expected.size - 1 - in_sheet } else { in_sheet })
      in_sheet += 1
      lacking_words += sums.word_count
      lacking_numbers += sums.numbers.count
    } else {
      sums = try found.get(if from_end { found.size - 1 - in_copy } else { in_copy })
      in_copy += 1
      lacking_words -= sums.word_count
      lacking_numbers -= sums.numbers.count
    }

    if lacking_words == 0 and (measure is :words or lacking_numbers == 0) {
      return Pair { in_sheet, in_copy }
    }
  }
}
