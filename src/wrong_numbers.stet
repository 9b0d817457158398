// Says when a copy's sums could come from wrong numbers alone. A number helps to decide where its
// passage ends, so a wrong one can move a few cuts. But it leaves every word in its place.
//
// `could_explain` is the rule for one piece of text, and `fit` applies it to a whole stretch.
import ./stretches { Pair }
import ./sums { Sums }

const max_piece_passages = 3

// Wrong numbers leave a piece with as many words and numbers, and another number sum.
pub fn could_explain(expected: [Sums], found: [Sums]) -> Bool {
  if sums.count_words(expected) != sums.count_words(found) { return false }
  (expected_numbers, found_numbers) = (sums.join_numbers(expected), sums.join_numbers(found))
  expected_numbers.count == found_numbers.count and expected_numbers.sum != found_numbers.sum
}

// Both sides are divided into pieces wherever their cuts meet, counting word for word. The sums fit
// if each piece is short, and wrong numbers could explain all those that differ.
pub fn fit(expected: [Sums], found: [Sums]) -> Bool { find_intact(expected, found) is not none }

// If the sums fit, returns the indexes of the passages that don't differ.
pub fn find_intact(expected: [Sums], found: [Sums]) -> List<Pair>? {
  claim if result is some(pairs) {
    every pair in pairs {
      pair.in_sheet <= expected.size and pair.in_copy <= found.size
    }
  }

  var intact = List<Pair>(), in_sheet: Size = 0, in_copy: Size = 0
  while in_sheet < expected.size or in_copy < found.size {
    decreases expected.size - in_sheet

    counts = try stretches.first_meeting(
      expected[in_sheet..].first_items(max_piece_passages),
      found[in_copy..].first_items(max_piece_passages),
      :words,
    )
    expected_piece = expected[in_sheet..in_sheet + counts.in_sheet]
    found_piece = found[in_copy..in_copy + counts.in_copy]
    if expected_piece == found_piece {
      intact.push(Pair { in_sheet, in_copy })
    } else if not could_explain(expected_piece, found_piece) {
      return none
    }

    in_sheet += counts.in_sheet
    in_copy += counts.in_copy
  }

  intact
}
