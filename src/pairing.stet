// Proposes which of a copy's passages are intact and in their places. The alignment checks each
// pair, so a mistake here can make a report longer but can't hide a change.
import diff
import ./passages
import ./sums { Sums }

// An index on the sheet and one in the copy.
pub data Pair { in_sheet: Size, in_copy: Size }

// Pairs passages that have the same sums, in order. A diff may pair any occurrence of a repeated
// passage, so those are paired again by where they lie between the passages that occur once.
pub fn propose(expected: [Sums], found: [Sums]) -> List<Pair> {
  var counts = Map<Sums, Int>()
  for sums in expected { counts.increment(sums) }

  var pairs = List<Pair>(), repeated = List<Pair>(), start = Pair { in_sheet: 0, in_copy: 0 }
  for change in diff.items(expected, found) {
    :same(in_sheet, in_copy) = change else continue
    if in_sheet >= expected.size or in_copy >= found.size { panic("the diff's indexes are valid") }
    pair = Pair { in_sheet, in_copy }
    if counts.get(expected[in_sheet]) == 1 {
      pairs.append(pair_again(replace(edit repeated, []), expected, found, start, pair))
      pairs.push(pair)
      start = Pair { in_sheet: in_sheet + 1, in_copy: in_copy + 1 }
    } else {
      repeated.push(pair)
    }
  }

  end = Pair { in_sheet: expected.size, in_copy: found.size }
  pairs + pair_again(repeated, expected, found, start, end)
}

// Walks both sides in step, and pairs passages that are about as many words after the last pair.
// That loses its way where text is missing or added, so the diff's pairs are kept if they're more.
fn pair_again(
  take from_diff: List<Pair>,
  expected: [Sums],
  found: [Sums],
  start: Pair,
  end: Pair,
) -> List<Pair> {
  require end.in_sheet <= expected.size and end.in_copy <= found.size

  var pairs = List<Pair>(), in_sheet = start.in_sheet, in_copy = start.in_copy, extra_words = 0
  while in_sheet < end.in_sheet and in_copy < end.in_copy {
    if expected[in_sheet] == found[in_copy] and extra_words.abs() < passages.min_words {
      pairs.push(Pair { in_sheet, in_copy })
      (in_sheet, in_copy, extra_words) = (in_sheet + 1, in_copy + 1, 0)
    } else if extra_words <= 0 {
      extra_words += expected[in_sheet].word_count
      in_sheet += 1
    } else {
      extra_words -= found[in_copy].word_count
      in_copy += 1
    }
  }

  if pairs.size >= from_diff.size { pairs } else { from_diff }
}
