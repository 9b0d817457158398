// A pass of pairing.stet. Fines that trade places can look like text that was added and then lost,
// with false pairs in between. Counting word for word shows them to be wrong numbers.
import ./stretches { Pair, Sides }
import ./sums { Sums }
import ./wrong_numbers

// A point that words can be counted from or to.
type Anchor = start | pair(Pair) | end

// Two anchors are level if each side has exactly as many words between them, and no pair that's
// already placed.
data Level { lacking_words: Int, placed_before: Pair }

// If the sums fit wrong numbers from one anchor to the next that's level with it, the passages that
// are then intact replace the pairs in between. It looks no further, so that a slip elsewhere has
// no effect.
pub fn prefer_wrong_numbers(pairs: [Pair], sides: Sides, placed: [Pair]) -> List<Pair> {
  anchors = anchors_of(pairs)
  next_level = find_next_level(anchors, sides, placed)
  var mended = List<Pair>(), done_until = 0
  for at, anchor in anchors {
    if at < done_until { continue }
    if anchor is :pair(pair) { mended.push(pair) }
    later = next_level[at] else continue
    stretch = sides.between(anchor.as_pair(), anchors[later].as_pair())
    intact = wrong_numbers.find_intact(stretch.expected, stretch.found) else continue
    Pair { in_sheet, in_copy } = stretch.start
    for pair in intact {
      mended.push(Pair { in_sheet: in_sheet + pair.in_sheet, in_copy: in_copy + pair.in_copy })
    }

    done_until = later
  }

  mended
}

fn anchors_of(pairs: [Pair]) -> List<Anchor> {
  var anchors: List<Anchor> = [:start]
  for pair in pairs { anchors.push(:pair(pair)) }

  anchors.push(:end)
  anchors
}

fn Anchor.as_pair(self) -> Pair? {
  if self is :pair(pair) { pair } else { none }
}

fn Anchor.indexes(self, sides: Sides) -> Pair {
  match self {
    :start => Pair { in_sheet: 0, in_copy: 0 }
    :pair(pair) => pair
    :end => sides.end()
  }
}

// For each anchor, returns the index of the next one that's level with it.
fn find_next_level(anchors: [Anchor], sides: Sides, placed: [Pair]) -> List<Size?> {
  claim result.size == anchors.size and every next in result {
    if next is some(later) { later < anchors.size }
  }

  (sheet_words, copy_words) = (words_before_each(sides.expected), words_before_each(sides.found))
  var next_level = List<Size?>.filled(anchors.size, none), latest = Map<Level, Size>()
  for at, anchor in anchors {
    invariant every _, earlier in latest { earlier < anchors.size }

    Pair { in_sheet, in_copy } = anchor.indexes(sides)
    expected_words = sheet_words.get(in_sheet) else panic("the pair is on the sheet")
    found_words = copy_words.get(in_copy) else panic("the pair is in the copy")
    placed_before = Pair {
      in_sheet: placed.partition_point(each => each.in_sheet < in_sheet),
      in_copy: placed.partition_point(each => each.in_copy < in_copy),
    }

    level = Level { lacking_words: expected_words - found_words, placed_before }
    if latest.get(level) is some(earlier) { next_level[earlier] = at }
    latest[level] = at
  }

  next_level
}

// The last item is for the end of the ruling.
fn words_before_each(all: [Sums]) -> List<Size> {
  var counts: List<Size> = [0], count: Size = 0
  for sums in all {
    count += sums.word_count
    counts.push(count)
  }

  counts
}
