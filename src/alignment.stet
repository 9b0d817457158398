// Works out which of a copy's passages correspond to which of the sheet's, from their sums alone.
// stretches.stet has the terms.
part proofs/alignment

import ./pairing
import ./stretches { Pair, Sides }
import ./sums { Sums }
import ./wrong_numbers

// The passages from index `start` up to, but not including, `end`.
pub data Span { start: Size, end: Size } where start <= end

pub fn Span.size(self) -> Size { @end - @start }

// A stretch of the sheet, and what the copy has for it. An empty span marks a place between
// passages.
pub data Difference { in_sheet: Span, in_copy: Span, is_moved: Bool = false }

// The passage on the other side that has the same sums.
data Twin { index: Size, is_moved: Bool }

pub spec fn Difference.fits(self, sheet_size: Int, copy_size: Int) -> Bool {
  @in_sheet.end <= sheet_size and @in_copy.end <= copy_size
}

pub spec fn Span.has(self, at: Int) -> Bool { @start <= at < @end }

pub spec fn Difference.is_intact(self, expected: [Sums], found: [Sums]) -> Bool {
  @fits(expected.size, found.size)
    and expected[@in_sheet.start..@in_sheet.end] == found[@in_copy.start..@in_copy.end]
}

pub type Side = in_sheet | in_copy

pub spec fn Difference.span(self, side: Side) -> Span {
  if side is :in_sheet { @in_sheet } else { @in_copy }
}

// How many of the differences have the passage at this index.
pub spec fn covering(all: [Difference], side: Side, at: Int) -> Int {
  all.count(each => each.span(side).has(at))
}

// Those of the first `count` passages that no difference has.
pub spec fn uncovered(passages: [Sums], all: [Difference], side: Side, count: Int) -> [Sums] {
  if count <= 0 or count > passages.size { return [] }
  before = uncovered(passages, all, side, count - 1)
  if covering(all, side, count - 1) == 0 { before + [passages[count - 1]] } else { before }
}

// No passage is in two differences, and those in none are the same on both sides, in order.
pub spec fn account_for(all: [Difference], expected: [Sums], found: [Sums]) -> Bool {
  (every at: Int {
    covering(all, :in_sheet, at) <= 1 and covering(all, :in_copy, at) <= 1
  })
    and uncovered(expected, all, :in_sheet, expected.size)
      == uncovered(found, all, :in_copy, found.size)
}

// Returns differences that cover each passage which isn't intact and in its place, just once.
pub fn differences(expected: [Sums], found: [Sums]) -> List<Difference> {
  claim result.is_empty() == (expected == found)

  claim account_for(result, expected, found)
  claim every each in result { each.fits(expected.size, found.size) }

  // What's said to have moved is intact.
  claim every each in result {
    if each.is_moved { each.is_intact(expected, found) }
  }

  if expected == found {
    proof nothing_covered(expected, expected.size)
    return []
  }

  (sheet_twins, copy_twins) = find_twins(expected, found)
  var all = moves(copy_twins, proof_only(sheet_twins))
  sheet_gaps = gaps(expected, sheet_twins, found.size)
  copy_gaps = gaps(found, copy_twins, expected.size)
  stretches = pair_gaps(sheet_gaps, copy_gaps, proof_only((expected.size, found.size)))
  spec moved = all
  prove every each in all { each.is_intact(expected, found) } by {
    prove every at in each.in_copy.start..each.in_copy.end {
      found[at] == expected[each.in_sheet.start + at - each.in_copy.start]
    }
  }

  for index, stretch in stretches {
    invariant every side: Side {
      every at: Int {
        covering(all, side, at)
          == covering(moved, side, at) + covering(stretches[..index], side, at)
      }
    }

    invariant every each in all { each.fits(expected.size, found.size) }
    invariant every each in all {
      if each.is_moved { each.is_intact(expected, found) }
    }

    if stretch.has_only_wrong_numbers(expected, found) {
      all.push(stretch)
    } else {
      divide(stretch, expected, found, edit all)
    }
  }

  proof same_uncovered(expected, found, sheet_twins, copy_twins, all, expected.size, found.size)
  proof nothing_covered(expected, expected.size)
  proof nothing_covered(found, found.size)
  all
}

// Returns the twin of each of the sheet's passages, and of each of the copy's. As many as possible
// are paired in order first, so that a passage which a ruling repeats isn't taken to have moved.
fn find_twins(expected: [Sums], found: [Sums]) -> (List<Twin?>, List<Twin?>) {
  claim are_twins(result.0, expected, found) and are_twins(result.1, found, expected)
  claim are_mutual(result.0, result.1) and are_mutual(result.1, result.0)
  claim are_in_order(result.0)

  var sheet_twins = List<Twin?>.filled(expected.size, none)
  var copy_twins = List<Twin?>.filled(found.size, none)
  var next_in_sheet: Size = 0, next_in_copy: Size = 0
  sides = Sides { expected, found }
  in_place = pairing.in_place(sides)
  for pair in in_place {
    // Each pair is recorded on both sides, and comes after all the earlier ones.
    invariant are_mutual(sheet_twins, copy_twins) and are_mutual(copy_twins, sheet_twins)
    invariant point_below(sheet_twins, next_in_copy) and point_below(copy_twins, next_in_sheet)

    // Nothing is proved about the proposed pairs, so each is checked.
    Pair { in_sheet, in_copy } = pair
    if next_in_sheet <= in_sheet < expected.size
        and next_in_copy <= in_copy < found.size
        and expected[in_sheet] == found[in_copy] {
      sheet_twins[in_sheet] = Twin { index: in_copy, is_moved: false }
      copy_twins[in_copy] = Twin { index: in_sheet, is_moved: false }
      (next_in_sheet, next_in_copy) = (in_sheet + 1, in_copy + 1)
    }
  }

  for pair in pairing.moved(sides, in_place) {
    Pair { in_sheet, in_copy } = pair
    if sheet_twins.get(in_sheet) is some(none)
        and copy_twins.get(in_copy) is some(none)
        and expected[in_sheet] == found[in_copy] {
      sheet_twins[in_sheet] = Twin { index: in_copy, is_moved: true }
      copy_twins[in_copy] = Twin { index: in_sheet, is_moved: true }
    }
  }

  (sheet_twins, copy_twins)
}

// Passages that moved together are one difference.
fn moves(copy_twins: [Twin?], sheet_twins: ProofOnly<List<Twin?>>) -> List<Difference> {
  proved require are_mutual(copy_twins, sheet_twins) and are_mutual(sheet_twins, copy_twins)
  proved require sheet_twins.size <= Size.max_items()
  claim every each in result {
    each.fits(sheet_twins.size, copy_twins.size) and each.follows(copy_twins)
  }

  claim every at: Int {
    covering(result, :in_copy, at) == one_if(has_moved(copy_twins, at))
  }

  claim every at: Int {
    covering(result, :in_sheet, at) == one_if(has_moved(sheet_twins, at))
  }

  var moved = List<Difference>()
  for at, maybe in copy_twins {
    invariant every i: Int {
      covering(moved, :in_copy, i) == one_if(i < at and has_moved(copy_twins, i))
    }

    invariant every i: Int {
      covering(moved, :in_sheet, i)
        == one_if(sheet_twins.get(i) is some(some(twin)) and twin.is_moved and twin.index < at)
    }

    some(Twin { index, is_moved: true }) = maybe else continue
    if edit moved.last() is some(last) and last.in_copy.end == at and last.in_sheet.end == index {
      last.in_copy.end += 1
      last.in_sheet.end += 1
    } else {
      in_sheet = Span { start: index, end: index + 1 }
      moved.push(Difference { in_sheet, in_copy: Span { start: at, end: at + 1 }, is_moved: true })
    }
  }

  moved
}

// A run of passages that have no twins. `after` and `before` are the places on the other side that
// its two neighbors point to. An end of the ruling counts as a neighbor that hasn't moved.
data Gap { span: Span, word_count: Size, after: Twin, before: Twin }

fn gaps(passages: [Sums], twins: [Twin?], other_size: Size) -> List<Gap> {
  require twins.size == passages.size
  proved require point_below(twins, other_size)
  claim every gap in result { gap.fits(passages.size, other_size) }
  claim every at: Int {
    result.count(gap => gap.span.has(at)) == one_if(is_alone(twins, at))
  }

  var all = List<Gap>(), start: Size = 0, after = Twin { index: 0, is_moved: false }
  for end in 0..=twins.size {
    invariant start <= end and every at in start..end { is_alone(twins, at) }
    invariant every at: Int {
      all.count(gap => gap.span.has(at)) == one_if(at < start and is_alone(twins, at))
    }

    before = if end < twins.size {
      twins[end] else continue
    } else {
      Twin { index: other_size, is_moved: false }
    }

    if start < end {
      word_count = sums.count_words(passages[start..end])
      all.push(Gap { span: Span { start, end }, word_count, after, before })
    }

    if end == twins.size { break }
    start = end + 1
    after = Twin { ..before, index: before.index + 1 }
  }

  all
}

// Where a gap belongs on the other side, if nothing there corresponds to it.
fn Gap.place(self) -> Span {
  at = if @after.is_moved and not @before.is_moved { @before.index } else { @after.index }
  Span { start: at, end: at }
}

// How strongly a neighbor suggests that two gaps are the same stretch of text, strongest first.
table Evidence {
  both_neighbors
  neighbor_in_place
  moved_neighbor
}

// Two gaps that may be the same stretch of text, by their indexes.
data Candidate { in_sheet: Size, in_copy: Size, evidence: Evidence, words_apart: Int }

// Lists the gaps that have a neighbor in common, likeliest first. That finds a miscopied passage
// inside a moved one too. Where the evidence is equal, the gaps that are closest in size go first.
fn candidates_among(sheet_gaps: [Gap], copy_gaps: [Gap]) -> List<Candidate> {
  claim every each in result {
    each.in_sheet < sheet_gaps.size and each.in_copy < copy_gaps.size
  }

  var by_start = Map<Int, Size>(), by_end = Map<Int, Size>()
  for index, gap in sheet_gaps {
    by_start[gap.span.start] = index
    by_end[gap.span.end] = index
  }

  var candidates = List<Candidate>()
  for in_copy, gap in copy_gaps {
    first = by_start.get(gap.after.index)
    second = by_end.get(gap.before.index)
    for (maybe, neighbor) in [(first, gap.after), (second, gap.before)] {
      in_sheet = maybe else continue
      evidence: Evidence = if first == second {
        :both_neighbors
      } else if neighbor.is_moved {
        :moved_neighbor
      } else {
        :neighbor_in_place
      }

      words_apart = (sheet_gaps[in_sheet].word_count - gap.word_count).abs()
      candidates.push(Candidate { in_sheet, in_copy, evidence, words_apart })
    }
  }

  candidates.sort_by(each => (Int(each.evidence), each.words_apart))
  candidates
}

// Puts each gap in one difference, with the likeliest partner that's still free.
fn pair_gaps(
  sheet_gaps: [Gap],
  copy_gaps: [Gap],
  sizes: ProofOnly<(Size, Size)>,
) -> List<Difference> {
  proved require every gap in sheet_gaps { gap.fits(sizes.0, sizes.1) }
  proved require every gap in copy_gaps { gap.fits(sizes.1, sizes.0) }
  claim every each in result { each.fits(sizes.0, sizes.1) and not each.is_moved }
  claim every at: Int {
    covering(result, :in_sheet, at) == sheet_gaps.count(gap => gap.span.has(at))
  }

  claim every at: Int {
    covering(result, :in_copy, at) == copy_gaps.count(gap => gap.span.has(at))
  }

  var free: List<Gap?> = sheet_gaps.map(gap => some(gap))
  var partners = List<Gap?>.filled(copy_gaps.size, none)
  for each in candidates_among(sheet_gaps, copy_gaps) {
    invariant every maybe in free {
      if maybe is some(gap) { gap.fits(sizes.0, sizes.1) }
    }

    invariant every maybe in partners {
      if maybe is some(gap) { gap.fits(sizes.0, sizes.1) }
    }

    invariant every at: Int {
      holding(free, at) + holding(partners, at) == sheet_gaps.count(gap => gap.span.has(at))
    }

    if partners[each.in_copy] is none { partners[each.in_copy] = free[each.in_sheet].take() }
  }

  var paired = List<Difference>()
  for index, maybe in free {
    invariant every at: Int {
      covering(paired, :in_sheet, at) == holding(free[..index], at)
    }

    invariant every at: Int { covering(paired, :in_copy, at) == 0 }

    gap = maybe else continue
    paired.push(Difference { in_sheet: gap.span, in_copy: gap.place() })
  }

  for index, gap in copy_gaps {
    invariant every at: Int {
      covering(paired, :in_sheet, at) == holding(free, at) + holding(partners[..index], at)
    }

    paired.push(Difference { in_sheet: partners[index]?.span else gap.place(), in_copy: gap.span })
  }

  paired
}

// Such a stretch is one finding. But its pieces' sums could cancel out by chance, and then it has
// to be divided for them to be listed first.
fn Difference.has_only_wrong_numbers(self, expected: [Sums], found: [Sums]) -> Bool {
  proved require @fits(expected.size, found.size)

  expected_stretch = expected[@in_sheet.start..@in_sheet.end]
  found_stretch = found[@in_copy.start..@in_copy.end]
  wrong_numbers.fit(expected_stretch, found_stretch)
    and sums.numbers_differ(expected_stretch, found_stretch)
}

// Divides a stretch wherever both sides have a cut after equally many words and numbers, counting
// from either end, so that mistakes in neighboring passages are reported separately.
fn divide(stretch: Difference, expected: [Sums], found: [Sums], edit out: List<Difference>) {
  proved require stretch.fits(expected.size, found.size)
  proved require every each in out { each.fits(expected.size, found.size) }
  claim every each in out { each.fits(expected.size, found.size) }
  claim every each in out {
    if each.is_moved { stretch.is_moved or (old out).has(each) }
  }

  claim every side: Side {
    every at: Int {
      covering(out, side, at) == covering(old out, side, at) + one_if(stretch.span(side).has(at))
    }
  }

  var rest = stretch
  var front = rest.cut_pieces(expected, found, from_end: false)
  out.append(rest.cut_pieces(expected, found, from_end: true))
  if rest.in_sheet.size() + rest.in_copy.size() > 0 {
    // An extra word can push another over a cut, so the piece before the rest may only look even.
    if front.pop() is some(piece) {
      rest.in_sheet.start = piece.in_sheet.start
      rest.in_copy.start = piece.in_copy.start
    }

    out.push(rest)
  }

  out.append(front)
}

fn Difference.cut_pieces(
  edit self,
  expected: [Sums],
  found: [Sums],
  from_end: Bool,
) -> List<Difference> {
  proved require @fits(expected.size, found.size)
  claim @is_within(old self) and every piece in result { piece.is_within(old self) }
  claim if from_end {
    @in_sheet.start == old @in_sheet.start and @in_copy.start == old @in_copy.start
  }

  claim if not from_end and result.last() is some(piece) {
    piece.in_sheet.end == @in_sheet.start and piece.in_copy.end == @in_copy.start
  }

  claim every side: Side {
    every at: Int {
      covering(result, side, at) + one_if(@span(side).has(at))
        == one_if((old self).span(side).has(at))
    }
  }

  claim @is_moved == old @is_moved and every piece in result { not piece.is_moved }
  claim terminates

  var pieces = List<Difference>()
  loop {
    decreases @in_sheet.size()

    counts = stretches.first_meeting(
      expected[@in_sheet.start..@in_sheet.end],
      found[@in_copy.start..@in_copy.end],
      :words_and_numbers,
      from_end,
    ) else return pieces
    in_sheet = @in_sheet.cut_off(counts.in_sheet, from_end)
    pieces.push(Difference { in_sheet, in_copy: @in_copy.cut_off(counts.in_copy, from_end) })
  }
}

// Removes `count` passages from one end, and returns them.
fn Span.cut_off(edit self, count: Size, from_end: Bool) -> Span {
  require count <= @size()

  if from_end {
    @end -= count
    Span { start: @end, end: @end + count }
  } else {
    @start += count
    Span { start: @start - count, end: @start }
  }
}
