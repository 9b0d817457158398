// The rule for wrong numbers once more, from README.md, for a whole ruling at once.
import ./alignment { Span }
import ./sums { Sums }

// How many words come before each cut, counting the two ends.
fn cuts_of(all: [Sums]) -> List<Int> {
  List.filled_by(all.size + 1, at => all[..at].sum(each => each.word_count))
}

// If the sums fit wrong numbers, returns the sheet's passages for each finding.
pub fn plainly_fit(expected: [Sums], found: [Sums]) -> List<Span>? {
  (sheet_cuts, copy_cuts) = (cuts_of(expected), cuts_of(found))
  if sheet_cuts.last() != copy_cuts.last() { return none }
  meetings = sheet_cuts.filter_map(cut => (try sheet_cuts.find(cut), try copy_cuts.find(cut)))
  var spans = List<Span>()
  for at in 1..meetings.size {
    (start, end) = (meetings[at - 1], meetings[at])
    (expected_piece, found_piece) = (expected[start.0..end.0], found[start.1..end.1])
    if expected_piece == found_piece { continue }
    (expected_sum, found_sum) = (sums.join_numbers(expected_piece), sums.join_numbers(found_piece))
    if expected_piece.size > 3 or found_piece.size > 3 { return none }
    if expected_sum.count != found_sum.count or expected_sum.sum == found_sum.sum { return none }
    if edit spans.last() is some(last) and last.end == start.0 {
      last.end = end.0
    } else {
      spans.push(Span { start: start.0, end: end.0 })
    }
  }

  spans
}
