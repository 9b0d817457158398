// The terms that all the stages of a comparison share.
//
// In each of those, `expected` is the sheet's passages, and `found` is the copy's. An index or a
// span is `in_sheet` or `in_copy`.
import ./sums { Sums }

// An index on each side.
pub data Pair { in_sheet: Size, in_copy: Size }

// Some passages in a row on each side, and the indexes at which they start.
pub data Stretch { start: Pair, expected: [Sums], found: [Sums] }
  where start.in_sheet + expected.size <= Size.largest()
    and start.in_copy + found.size <= Size.largest()

// All the passages of the body, or of the notes.
pub data Sides { expected: [Sums], found: [Sums] }

pub fn Sides.end(self) -> Pair { Pair { in_sheet: @expected.size, in_copy: @found.size } }

// Both of a pair's passages have these sums.
pub fn Sides.sums_of(self, pair: Pair) -> Sums {
  @expected.get(pair.in_sheet) else panic("the pair is on the sheet")
}

// Where there's no pair, the stretch runs to that end of the ruling.
pub fn Sides.between(self, before: Pair?, after: Pair?) -> Stretch {
  claim result.start.in_sheet + result.expected.size <= @expected.size
  claim result.start.in_copy + result.found.size <= @found.size

  (in_sheet, in_copy) = if before is some(pair) {
    (pair.in_sheet + 1, pair.in_copy + 1)
  } else {
    (0, 0)
  }

  end = after else @end()
  if not (in_sheet <= end.in_sheet <= @expected.size and in_copy <= end.in_copy <= @found.size) {
    panic("the pairs are in the ruling, and in order")
  }

  Stretch {
    start: Pair { in_sheet, in_copy },
    expected: @expected[in_sheet..end.in_sheet],
    found: @found[in_copy..end.in_copy],
  }
}

// The pairs that are in place divide the other passages into stretches, which are called places.
// This returns those that aren't empty, in order.
pub fn Sides.places_between(self, placed: [Pair]) -> List<Stretch> {
  var places = List<Stretch>(), before: Pair? = none
  for at in 0..=placed.size {
    after = placed.get(at)
    place = @between(before, after)
    if not (place.expected.is_empty() and place.found.is_empty()) { places.push(place) }
    before = after
  }

  places
}

// Returns the pairs that no neighbor has moved with. `pairs` is in the copy's order.
pub fn lone_among(pairs: [Pair]) -> Set<Pair> {
  var lone = Set<Pair>()
  for at, pair in pairs {
    has_neighbor = [-1, 1].any(step => {
      pairs.get(at + step) is some(neighbor)
        and neighbor.in_sheet - pair.in_sheet == step
        and neighbor.in_copy - pair.in_copy == step
    })

    if not has_neighbor { lone.add(pair) }
  }

  lone
}

// What two sides need as many of, for their cuts to meet.
pub type Measure = words | words_and_numbers

// Returns how many passages each side has, from one end, before their cuts first meet.
pub fn first_meeting(
  expected: [Sums],
  found: [Sums],
  measure: Measure,
  from_end: Bool = false,
) -> Pair? {
  claim if result is some(counts) {
    0 < counts.in_sheet <= expected.size and counts.in_copy <= found.size
  }

  var in_sheet: Size = 0, in_copy: Size = 0, lacking_words = 0, lacking_numbers = 0
  loop {
    invariant in_sheet <= expected.size and in_copy <= found.size
    decreases expected.size + found.size - in_sheet - in_copy

    if lacking_words <= 0 {
      sums = try expected.get(if from_end { expected.size - 1 - in_sheet } else { in_sheet })
      in_sheet += 1
      lacking_words += sums.word_count
      lacking_numbers += sums.numbers.count
    } else {
      sums = try found.get(if from_end { found.size - 1 - in_copy } else { in_copy })
      in_copy += 1
      lacking_words -= sums.word_count
      lacking_numbers -= sums.numbers.count
    }

    if lacking_words == 0 and (measure is :words or lacking_numbers == 0) {
      return Pair { in_sheet, in_copy }
    }
  }
}
