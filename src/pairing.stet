// Proposes which of a copy's passages are intact: first those `in_place`, and then those that
// `moved`. The alignment checks each pair, so a mistake here can make a report less clear but can't
// hide a change.
//
// Equal sums don't settle it, since a ruling repeats its stock sentences, and a miscopied one can
// match another. So each function starts with a guess, and then has a pass for each way that the
// guess can be wrong. A pass takes a list of pairs in the copy's order, and returns a better one.
import diff
import ./passages
import ./remnants
import ./stretches { Pair, Sides, Stretch }
import ./sums { Sums }
import ./word_for_word
import ./wrong_numbers

// Pairs passages that have the same sums, in order on both sides.
pub fn in_place(sides: Sides) -> List<Pair> {
  var pairs = pair_by_diff(sides)

  // `settle_traded` trusts each pair's neighbors, so the repeated ones have to be settled first.
  pairs = settle_repeated(pairs, sides)
  pairs = settle_traded(pairs, sides)

  // This comes last, since wrong numbers win over any other reading, even one with more pairs.
  word_for_word.prefer_wrong_numbers(pairs, sides, placed: [])
}

// Pairs passages that have the same sums, among those that `placed` leaves over.
pub fn moved(sides: Sides, placed: [Pair]) -> List<Pair> {
  places = sides.places_between(placed)
  var pairs = pair_leftovers(places)

  // `prefer_wrong_numbers` counts from pair to pair, so the doubtful ones have to go first.
  pairs = without_renumbered(pairs, places)
  pairs = word_for_word.prefer_wrong_numbers(pairs, sides, placed)

  // This comes last, since it counts the words that all the other moves bring and take away.
  remnants.leave_out(pairs, places, sides)
}

// A diff finds as many pairs as it can. But it doesn't know how long a passage is, so of two
// equally good pairings it may choose the unlikely one.
fn pair_by_diff(sides: Sides) -> List<Pair> {
  diff.items(sides.expected, sides.found).filter_map(change => {
    if change is :same(in_sheet, in_copy) { Pair { in_sheet, in_copy } } else { none }
  })
}

// The diff may pair any occurrence of a repeated passage, so those are paired again, between the
// passages that the sheet has only once.
fn settle_repeated(pairs: [Pair], sides: Sides) -> List<Pair> {
  var counts = Map<Sums, Int>()
  for sums in sides.expected { counts.increment(sums) }

  var settled = List<Pair>(), repeated = List<Pair>()
  for pair in pairs {
    if counts.get(sides.sums_of(pair)) == 1 {
      settled.append(pair_again(replace(edit repeated, []), sides.between(settled.last(), pair)))
      settled.push(pair)
    } else {
      repeated.push(pair)
    }
  }

  settled.append(pair_again(repeated, sides.between(settled.last(), none)))
  settled
}

// If two passages trade places, the diff may pair one of them instead of the passage between them.
// So each pair is made again, between its two neighbors.
fn settle_traded(pairs: [Pair], sides: Sides) -> List<Pair> {
  var settled = List<Pair>()
  for at, pair in pairs {
    settled.append(pair_again([pair], sides.between(settled.last(), pairs.get(at + 1))))
  }

  settled
}

// Walking abreast loses its way where text is missing or added, so it mustn't cost any pairs.
fn pair_again(take pairs: List<Pair>, stretch: Stretch) -> List<Pair> {
  abreast = pair_roughly_abreast(stretch, (expected, found) => expected == found)
  if abreast.size >= pairs.size { abreast } else { pairs }
}

// Gives each of the copy's leftover passages the first of the sheet's that has its sums. Nothing
// has moved to or from a place that fits wrong numbers.
fn pair_leftovers(places: [Stretch]) -> List<Pair> {
  unexplained = places.filter(place => not wrong_numbers.fit(place.expected, place.found))
  var unpaired = Map<Sums, List<Size>>()
  for place in reverse unexplained {
    for at, sums in reverse place.expected {
      unpaired.get_or_insert(sums, []).push(place.start.in_sheet + at)
    }
  }

  var pairs = List<Pair>()
  for place in unexplained {
    for at, sums in place.found {
      edit candidates = unpaired.get(sums) else continue
      in_sheet = candidates.pop() else continue
      pairs.push(Pair { in_sheet, in_copy: place.start.in_copy + at })
    }
  }

  pairs
}

// A stock sentence with a wrong number can match one from elsewhere, even in a place that doesn't
// fit wrong numbers as a whole. So a passage that may be one has only moved if a neighbor has too.
fn without_renumbered(pairs: [Pair], places: [Stretch]) -> List<Pair> {
  renumbered = places.flat_map(place => {
    pair_roughly_abreast(
      place,
      (expected, found) => wrong_numbers.could_explain([expected], [found]),
    )
  })

  doubtful_in_sheet = Set.of(renumbered.map(pair => pair.in_sheet))
  doubtful_in_copy = Set.of(renumbered.map(pair => pair.in_copy))
  lone = stretches.lone_among(pairs)
  pairs.filter(pair => {
    is_doubtful = doubtful_in_sheet.has(pair.in_sheet) or doubtful_in_copy.has(pair.in_copy)
    not (is_doubtful and lone.has(pair))
  })
}

// Walks both sides, and pairs passages that are alike if they're about as many words after the last
// pair. The two counts have to differ by less than the shortest passage.
fn pair_roughly_abreast(stretch: Stretch, are_alike: fn(Sums, Sums) -> Bool) -> List<Pair> {
  Stretch { start, expected, found } = stretch
  var pairs = List<Pair>(), in_sheet: Size = 0, in_copy: Size = 0, lacking_words = 0
  while in_sheet < expected.size and in_copy < found.size {
    if lacking_words.abs() < passages.min_words and are_alike(expected[in_sheet], found[in_copy]) {
      pairs.push(Pair { in_sheet: start.in_sheet + in_sheet, in_copy: start.in_copy + in_copy })
      (in_sheet, in_copy, lacking_words) = (in_sheet + 1, in_copy + 1, 0)
    } else if lacking_words <= 0 {
      lacking_words += expected[in_sheet].word_count
      in_sheet += 1
    } else {
      lacking_words -= found[in_copy].word_count
      in_copy += 1
    }
  }

  pairs
}
