// The rule for when a lone passage hasn't moved, once more, from README.md and NOTES.md.
import ./alignment { Difference, Span }
import ./sums { Sums }

// Whether the place of one of the copy's passages would lack at least as many words without it.
pub fn would_be_lacking(at: Size, listed: [Difference], expected: [Sums], found: [Sums]) -> Bool {
  (in_sheet, in_copy) = (listed.map(each => each.in_sheet), listed.map(each => each.in_copy))
  moves = listed.filter(each => each.is_moved)
  moved_away = moves.map(each => each.in_sheet)
  moved_in = moves.map(each => each.in_copy).filter(span => span.size() > 1)
  place = place_of(at, in_copy)
  lacking = words_at(place, expected, in_sheet, moved_away)
    - words_at(place, found, in_copy, moved_in + [Span { start: at, end: at + 1 }])
  lacking >= found[at].word_count
}

fn is_in_any(spans: [Span], at: Int) -> Bool { spans.any(span => span.start <= at < span.end) }

// A passage's place is told by how many before it are in no finding.
fn place_of(at: Int, reported: [Span]) -> Int {
  List.filled_by(at, earlier => earlier).count(earlier => not is_in_any(reported, earlier))
}

// Counts one side's words at a place, apart from those in the `ignored` spans.
fn words_at(place: Int, all: [Sums], reported: [Span], ignored: [Span]) -> Int {
  var count = 0
  for at, sums in all {
    if place_of(at, reported) == place and is_in_any(reported, at) and not is_in_any(ignored, at) {
      count += sums.word_count
    }
  }

  count
}
