// Proposes which of a copy's passages are intact, in their places or elsewhere. The alignment
// checks each pair, so a mistake here can make a report less clear but can't hide a change.
import diff
import ./passages
import ./stretches { Pair }
import ./sums { Sums }
import ./wrong_numbers

// The passages between two pairs on each side, and the indexes at which they start.
data Stretch { start: Pair, expected: [Sums], found: [Sums] }

// Where there's no pair, the stretch runs to that end of the ruling.
fn between(expected: [Sums], found: [Sums], before: Pair?, after: Pair?) -> Stretch {
  claim result.start.in_sheet + result.expected.size <= expected.size
  claim result.start.in_copy + result.found.size <= found.size

  (in_sheet, in_copy) = ((before?.in_sheet else -1) + 1, (before?.in_copy else -1) + 1)
  end = after else Pair { in_sheet: expected.size, in_copy: found.size }
  if not (in_sheet <= end.in_sheet <= expected.size and in_copy <= end.in_copy <= found.size) {
    panic("the pairs are in the ruling, and in order")
  }

  Stretch {
    start: Pair { in_sheet, in_copy },
    expected: expected[in_sheet..end.in_sheet],
    found: found[in_copy..end.in_copy],
  }
}

// Pairs passages that have the same sums, in order. A diff finds as many pairs as it can, but it
// doesn't know how long a passage is, so of two equally good pairings it may choose the unlikely
// one.
pub fn in_place(expected: [Sums], found: [Sums]) -> List<Pair> {
  var counts = Map<Sums, Int>()
  for sums in expected { counts.increment(sums) }

  // It may pair any occurrence of a repeated passage, so those are paired again between the others.
  var pairs = List<Pair>(), repeated = List<Pair>()
  for change in diff.items(expected, found) {
    :same(in_sheet, in_copy) = change else continue
    sums = expected.get(in_sheet) else panic("the diff's indexes are valid")
    pair = Pair { in_sheet, in_copy }
    if counts.get(sums) == 1 {
      pairs.append(pair_again(replace(edit repeated, []), expected, found, pairs.last(), pair))
      pairs.push(pair)
    } else {
      repeated.push(pair)
    }
  }

  pairs.append(pair_again(repeated, expected, found, pairs.last(), none))

  // If two passages trade places, it may pair one of them instead of the passage between them.
  var settled = List<Pair>()
  for at, pair in pairs {
    settled.append(pair_again([pair], expected, found, settled.last(), pairs.get(at + 1)))
  }

  pair_word_for_word(settled, expected, found, placed: [])
}

// Pairs the other passages that have the same sums. A stock sentence with the wrong number can
// match one from elsewhere, so a passage that may be one has only moved if a neighbor has too.
pub fn moved(expected: [Sums], found: [Sums], placed: [Pair]) -> List<Pair> {
  doubtful = renumbered(expected, found, placed)
  doubtful_on_sheet = Set.of(doubtful.map(pair => pair.in_sheet))
  doubtful_in_copy = Set.of(doubtful.map(pair => pair.in_copy))

  pairs = pair_the_rest(expected, found, placed)
  lone = lone_among(pairs)
  likely = pairs.filter(pair => {
    is_doubtful = doubtful_on_sheet.has(pair.in_sheet) or doubtful_in_copy.has(pair.in_copy)
    not (is_doubtful and lone.has(pair))
  })

  without_remnants(pair_word_for_word(likely, expected, found, placed), expected, found, placed)
}

// Returns the pairs that no neighbor has moved with. `pairs` is in the copy's order.
fn lone_among(pairs: [Pair]) -> Set<Pair> {
  var lone = Set<Pair>()
  for at, pair in pairs {
    has_neighbor = [-1, 1].any(step => {
      pairs.get(at + step) is some(other)
        and other.in_sheet - pair.in_sheet == step
        and other.in_copy - pair.in_copy == step
    })

    if not has_neighbor { lone.add(pair) }
  }

  lone
}

// What's left of a passage after an omission can have the sums of one that was lost elsewhere. So a
// lone passage hasn't moved if its new place would lack at least as many words without it. That's
// the same as the place having no extra words with it.
fn without_remnants(pairs: [Pair], expected: [Sums], found: [Sums], placed: [Pair]) -> List<Pair> {
  var places = List.filled_by(placed.size + 1, at => {
    stretch = between(expected, found, placed.get(at - 1), placed.get(at))
    Place { extra_words: sums.count_words(stretch.found) - sums.count_words(stretch.expected) }
  })

  // Words that moved away aren't lacking, and a run of passages that moved in makes up for none.
  lone = lone_among(pairs)
  for pair in pairs {
    (from, to) = places_of(pair, placed)
    places[from].add_words(word_count(pair, found))
    if lone.has(pair) {
      places[to].lone.push(pair)
    } else {
      places[to].add_words(-word_count(pair, found))
    }
  }

  var remnants = Set<Pair>(), pending = List<Pair>()
  for edit place in places { pending.append(place.take_remnants()) }

  // A passage that hasn't moved is lacking at its place on the sheet, so that's looked at again.
  while pending.pop() is some(pair) {
    remnants.add(pair)
    (from, _) = places_of(pair, placed)
    places[from].add_words(-word_count(pair, found))
    pending.append(places[from].take_remnants())
  }

  pairs.filter(pair => not remnants.has(pair))
}

// The stretch between two placed pairs: how many more words the copy has there than the sheet, and
// the lone passages that may have moved there.
type Place { extra_words: Int, lone: List<Pair> = [] }

fn Place.add_words(edit self, count: Int) {
  @extra_words = @extra_words.checked_add(count) else panic("no ruling has that many words")
}

fn Place.take_remnants(edit self) -> List<Pair> {
  if @extra_words <= 0 { replace(edit @lone, []) } else { [] }
}

fn word_count(pair: Pair, found: [Sums]) -> Size {
  found.get(pair.in_copy)?.word_count else panic("the pair is in the copy")
}

// Returns the index of the pair's place on the sheet, and of its place in the copy.
fn places_of(pair: Pair, placed: [Pair]) -> (Size, Size) {
  claim result.0 <= placed.size and result.1 <= placed.size

  (
    placed.partition_point(each => each.in_sheet < pair.in_sheet),
    placed.partition_point(each => each.in_copy < pair.in_copy),
  )
}

// Returns pairs in the copy's order. Nothing has moved to or from a stretch that fits wrong
// numbers.
fn pair_the_rest(expected: [Sums], found: [Sums], placed: [Pair]) -> List<Pair> {
  var rest = List<Stretch>()
  for at in 0..=placed.size {
    stretch = between(expected, found, placed.get(at - 1), placed.get(at))
    if not wrong_numbers.fit(stretch.expected, stretch.found) { rest.push(stretch) }
  }

  var unpaired = Map<Sums, List<Size>>()
  for stretch in reverse rest {
    for at, sums in reverse stretch.expected {
      unpaired.get_or_insert(sums, []).push(stretch.start.in_sheet + at)
    }
  }

  var pairs = List<Pair>()
  for stretch in rest {
    for at, sums in stretch.found {
      edit candidates = unpaired.get(sums) else continue
      in_sheet = candidates.pop() else continue
      pairs.push(Pair { in_sheet, in_copy: stretch.start.in_copy + at })
    }
  }

  pairs
}

// Fines that trade places can look like text that was added and then lost, with false pairs in
// between. So if the sums from one pair to a later one fit wrong numbers, this pairs the intact
// passages there instead. It only looks from pair to pair, so that a slip elsewhere has no effect.
fn pair_word_for_word(
  pairs: [Pair],
  expected: [Sums],
  found: [Sums],
  placed: [Pair],
) -> List<Pair> {
  next_in_step = find_next_in_step(pairs, expected, found, placed)
  var mended = List<Pair>(), done_until = -1
  for at in -1..pairs.size {
    if at < done_until { continue }
    if pairs.get(at) is some(pair) { mended.push(pair) }
    some(some(later)) = next_in_step.get(at + 1) else continue
    stretch = between(expected, found, pairs.get(at), pairs.get(later))
    intact = wrong_numbers.find_intact(stretch.expected, stretch.found) else continue
    Pair { in_sheet, in_copy } = stretch.start
    for pair in intact {
      mended.push(Pair { in_sheet: in_sheet + pair.in_sheet, in_copy: in_copy + pair.in_copy })
    }

    done_until = later
  }

  mended
}

// Two pairs are in step if both sides have as many words between them, and nothing that's `placed`.
// For each pair, this lists the index of the next one that's in step with it. The ruling's ends
// count as pairs, whose indexes are -1 and `pairs.size`, so the first item is for its start.
fn find_next_in_step(pairs: [Pair], expected: [Sums], found: [Sums], placed: [Pair]) -> List<Int?> {
  (sheet_words, copy_words) = (words_before_each(expected), words_before_each(found))
  start = Pair { in_sheet: 0, in_copy: 0 }
  end = Pair { in_sheet: expected.size, in_copy: found.size }
  var latest = Map<(Int, (Size, Size)), Int>(), next_in_step = List<Int?>()
  for at in reverse -1..=pairs.size {
    pair = pairs.get(at) else if at < 0 { start } else { end }
    on_sheet = sheet_words.get(pair.in_sheet) else panic("the pair is on the sheet")
    copied = copy_words.get(pair.in_copy) else panic("the pair is in the copy")
    step = (copied - on_sheet, places_of(pair, placed))
    next_in_step.push(latest.get(step))
    latest[step] = at
  }

  next_in_step.reverse()
  next_in_step
}

// The last item is for the end of the ruling.
fn words_before_each(all: [Sums]) -> List<Size> {
  var counts: List<Size> = [0], count: Size = 0
  for sums in all {
    count += sums.word_count
    counts.push(count)
  }

  counts
}

// Pairs passages that lie in the same place, and may differ only in what their numbers say.
fn renumbered(expected: [Sums], found: [Sums], placed: [Pair]) -> List<Pair> {
  var pairs = List<Pair>()
  for at in 0..=placed.size {
    pairs.append(pair_in_step(expected, found, placed.get(at - 1), placed.get(at), is_renumbered))
  }

  pairs
}

fn is_renumbered(expected: Sums, found: Sums) -> Bool {
  wrong_numbers.could_explain([expected], [found])
}

// Walking in step loses its way where text is missing or added, so it mustn't cost any pairs.
fn pair_again(
  take pairs: List<Pair>,
  expected: [Sums],
  found: [Sums],
  before: Pair?,
  after: Pair?,
) -> List<Pair> {
  in_step = pair_in_step(expected, found, before, after, (left, right) => left == right)
  if in_step.size >= pairs.size { in_step } else { pairs }
}

// Walks both sides between two pairs, or the ends of the ruling. It pairs passages that are alike,
// if they're about as many words after the last pair.
fn pair_in_step(
  expected: [Sums],
  found: [Sums],
  before: Pair?,
  after: Pair?,
  are_alike: fn(Sums, Sums) -> Bool,
) -> List<Pair> {
  stretch = between(expected, found, before, after)
  var in_sheet = stretch.start.in_sheet, in_copy = stretch.start.in_copy
  (sheet_end, copy_end) = (in_sheet + stretch.expected.size, in_copy + stretch.found.size)
  var pairs = List<Pair>(), extra_words = 0
  while in_sheet < sheet_end and in_copy < copy_end {
    if extra_words.abs() < passages.min_words and are_alike(expected[in_sheet], found[in_copy]) {
      pairs.push(Pair { in_sheet, in_copy })
      (in_sheet, in_copy, extra_words) = (in_sheet + 1, in_copy + 1, 0)
    } else if extra_words <= 0 {
      extra_words += expected[in_sheet].word_count
      in_sheet += 1
    } else {
      extra_words -= found[in_copy].word_count
      in_copy += 1
    }
  }

  pairs
}
