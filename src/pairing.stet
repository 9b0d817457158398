// Proposes which of a copy's passages are intact, in their places or elsewhere. The alignment
// checks each pair, so a mistake here can make a report less clear but can't hide a change.
import diff
import ./passages
import ./sums { Sums }

// An index on the sheet and one in the copy.
pub data Pair { in_sheet: Size, in_copy: Size }

// Pairs passages that have the same sums, in order. A diff finds as many pairs as it can, but it
// doesn't know how long a passage is, so of two equally good pairings it may choose the unlikely
// one.
pub fn in_place(expected: [Sums], found: [Sums]) -> List<Pair> {
  var counts = Map<Sums, Int>()
  for sums in expected { counts.increment(sums) }

  // It may pair any occurrence of a repeated passage, so those are paired again between the others.
  var pairs = List<Pair>(), repeated = List<Pair>()
  for change in diff.items(expected, found) {
    :same(in_sheet, in_copy) = change else continue
    sums = expected.get(in_sheet) else panic("the diff's indexes are valid")
    pair = Pair { in_sheet, in_copy }
    if counts.get(sums) == 1 {
      pairs.append(pair_again(replace(edit repeated, []), expected, found, pairs.last(), pair))
      pairs.push(pair)
    } else {
      repeated.push(pair)
    }
  }

  pairs.append(pair_again(repeated, expected, found, pairs.last(), none))

  // If two passages trade places, it may pair one of them instead of the passage between them.
  var settled = List<Pair>()
  for at, pair in pairs {
    settled.append(pair_again([pair], expected, found, settled.last(), pairs.get(at + 1)))
  }

  settled
}

// Pairs the other passages that have the same sums. A stock sentence with the wrong number can
// match one from elsewhere, so a passage that may be one has only moved if a neighbor has too.
pub fn moved(expected: [Sums], found: [Sums], placed: [Pair]) -> List<Pair> {
  doubtful = renumbered(expected, found, placed)
  doubtful_on_sheet = Set.of(doubtful.map(pair => pair.in_sheet))
  doubtful_in_copy = Set.of(doubtful.map(pair => pair.in_copy))

  pairs = pair_the_rest(expected, found, placed)
  paired = Set.of(pairs.map(pair => (Int(pair.in_sheet), Int(pair.in_copy))))
  pairs.filter(pair => {
    Pair { in_sheet, in_copy } = pair
    has_neighbor =
      paired.has((in_sheet - 1, in_copy - 1)) or paired.has((in_sheet + 1, in_copy + 1))
    has_neighbor or not (doubtful_on_sheet.has(in_sheet) or doubtful_in_copy.has(in_copy))
  })
}

fn pair_the_rest(expected: [Sums], found: [Sums], placed: [Pair]) -> List<Pair> {
  placed_on_sheet = Set.of(placed.map(pair => pair.in_sheet))
  placed_in_copy = Set.of(placed.map(pair => pair.in_copy))

  var unpaired = Map<Sums, List<Size>>()
  for in_sheet, sums in reverse expected {
    if not placed_on_sheet.has(in_sheet) { unpaired.get_or_insert(sums, []).push(in_sheet) }
  }

  var pairs = List<Pair>()
  for in_copy, sums in found {
    if placed_in_copy.has(in_copy) { continue }
    edit candidates = unpaired.get(sums) else continue
    if candidates.pop() is some(in_sheet) { pairs.push(Pair { in_sheet, in_copy }) }
  }

  pairs
}

// Pairs passages that lie in the same place, and may differ only in what their numbers say.
fn renumbered(expected: [Sums], found: [Sums], placed: [Pair]) -> List<Pair> {
  var pairs = List<Pair>()
  for at in 0..=placed.size {
    pairs.append(pair_in_step(expected, found, placed.get(at - 1), placed.get(at), is_renumbered))
  }

  pairs
}

fn is_renumbered(left: Sums, right: Sums) -> Bool {
  left.word_count == right.word_count
    and left.numbers.count == right.numbers.count
    and left.numbers.sum != right.numbers.sum
}

// Walking in step loses its way where text is missing or added, so it mustn't cost any pairs.
fn pair_again(
  take pairs: List<Pair>,
  expected: [Sums],
  found: [Sums],
  before: Pair?,
  after: Pair?,
) -> List<Pair> {
  in_step = pair_in_step(expected, found, before, after, (left, right) => left == right)
  if in_step.size >= pairs.size { in_step } else { pairs }
}

// Walks both sides between two pairs, or the ends of the ruling. It pairs passages that are alike,
// if they're about as many words after the last pair.
fn pair_in_step(
  expected: [Sums],
  found: [Sums],
  before: Pair?,
  after: Pair?,
  are_alike: fn(Sums, Sums) -> Bool,
) -> List<Pair> {
  end = after else Pair { in_sheet: expected.size, in_copy: found.size }
  if end.in_sheet > expected.size or end.in_copy > found.size { panic("the pair is in the ruling") }
  var in_sheet = (before?.in_sheet else -1) + 1, in_copy = (before?.in_copy else -1) + 1
  var pairs = List<Pair>(), extra_words = 0
  while in_sheet < end.in_sheet and in_copy < end.in_copy {
    if extra_words.abs() < passages.min_words and are_alike(expected[in_sheet], found[in_copy]) {
      pairs.push(Pair { in_sheet, in_copy })
      (in_sheet, in_copy, extra_words) = (in_sheet + 1, in_copy + 1, 0)
    } else if extra_words <= 0 {
      extra_words += expected[in_sheet].word_count
      in_sheet += 1
    } else {
      extra_words -= found[in_copy].word_count
      in_copy += 1
    }
  }

  pairs
}
