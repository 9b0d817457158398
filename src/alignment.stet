// Works out which of a copy's passages correspond to which of the sheet's, from their sums alone.
must only panic explicitly

import diff
import ./sums { Sums }

// The passages from index `start` up to, but not including, `end`.
pub data Span { start: Size, end: Size } where start <= end

pub fn Span.size(self) -> Size { @end - @start }

// A stretch of the sheet, and what the copy has for it. An empty span marks a place between
// passages.
pub data Difference { in_sheet: Span, in_copy: Span, is_moved: Bool = false }

// The passage on the other side that has the same sums.
data Twin { index: Size, is_moved: Bool }

pub spec fn Difference.fits(self, sheet_size: Int, copy_size: Int) -> Bool {
  @in_sheet.end <= sheet_size and @in_copy.end <= copy_size
}

// Each twin is a passage of the other side, and has the same sums.
spec fn are_twins(twins: [Twin?], own: [Sums], other: [Sums]) -> Bool {
  twins.size == own.size and every at, maybe in twins {
    if maybe is some(twin) { twin.index < other.size and other[twin.index] == own[at] }
  }
}

// Returns differences that cover each passage which isn't intact and in its place, just once.
pub fn differences(expected: [Sums], found: [Sums]) -> List<Difference> {
  claim result.is_empty() == (expected == found)
  claim every each in result { each.fits(expected.size, found.size) }

  if expected == found { return [] }
  (sheet_twins, copy_twins) = find_twins(expected, found)
  var all = moves(copy_twins, proof_only(expected.size))
  sheet_gaps = gaps(expected, sheet_twins, found.size)
  copy_gaps = gaps(found, copy_twins, expected.size)
  for stretch in pair_gaps(sheet_gaps, copy_gaps, proof_only((expected.size, found.size))) {
    invariant every each in all { each.fits(expected.size, found.size) }

    divide(stretch, expected, found, edit all)
  }

  if all.is_empty() { panic("the copy differs, but no difference was found") }
  all
}

// Returns the twin of each of the sheet's passages, and of each of the copy's. As many as possible
// are paired in order first, so that a passage which a ruling repeats isn't taken to have moved.
fn find_twins(expected: [Sums], found: [Sums]) -> (List<Twin?>, List<Twin?>) {
  claim are_twins(result.0, expected, found) and are_twins(result.1, found, expected)

  var sheet_twins = List<Twin?>.filled(expected.size, none)
  var copy_twins = List<Twin?>.filled(found.size, none)
  var next_in_sheet: Size = 0, next_in_copy: Size = 0
  for change in diff.items(expected, found) {
    invariant are_twins(sheet_twins, expected, found) and are_twins(copy_twins, found, expected)

    // Nothing is proved about the diff, so it only proposes pairs.
    :same(in_sheet, in_copy) = change else continue
    if next_in_sheet <= in_sheet < expected.size
        and next_in_copy <= in_copy < found.size
        and expected[in_sheet] == found[in_copy] {
      sheet_twins[in_sheet] = Twin { index: in_copy, is_moved: false }
      copy_twins[in_copy] = Twin { index: in_sheet, is_moved: false }
      (next_in_sheet, next_in_copy) = (in_sheet + 1, in_copy + 1)
    }
  }

  var unpaired = Map<Sums, List<Size>>()
  for in_sheet, sums in reverse expected {
    invariant every key, indexes in unpaired {
      every index in indexes { expected.get(index) == key }
    }

    if sheet_twins[in_sheet] is none { unpaired.get_or_insert(sums, []).push(in_sheet) }
  }

  for in_copy, sums in found {
    invariant are_twins(sheet_twins, expected, found) and are_twins(copy_twins, found, expected)
    invariant every key, indexes in unpaired {
      every index in indexes { expected.get(index) == key }
    }

    if copy_twins[in_copy] is not none { continue }
    edit candidates = unpaired.get(sums) else continue
    in_sheet = candidates.pop() else continue
    sheet_twins[in_sheet] = Twin { index: in_copy, is_moved: true }
    copy_twins[in_copy] = Twin { index: in_sheet, is_moved: true }
  }

  (sheet_twins, copy_twins)
}

// Passages that moved together are one difference.
fn moves(copy_twins: [Twin?], sheet_size: ProofOnly<Size>) -> List<Difference> {
  proved require point_below(copy_twins, sheet_size)
  claim every each in result { each.fits(sheet_size, copy_twins.size) }

  var found = List<Difference>()
  for at, maybe in copy_twins {
    some(Twin { index, is_moved: true }) = maybe else continue
    if edit found.last() is some(last) and last.in_copy.end == at and last.in_sheet.end == index {
      last.in_copy.end += 1
      last.in_sheet.end += 1
    } else {
      in_sheet = Span { start: index, end: index + 1 }
      found.push(Difference { in_sheet, in_copy: Span { start: at, end: at + 1 }, is_moved: true })
    }
  }

  found
}

// A run of passages that have no twins. `after` and `before` are the places on the other side that
// its two neighbors point to. An end of the ruling counts as a neighbor that hasn't moved.
data Gap { span: Span, word_count: Size, after: Twin, before: Twin }

spec fn Gap.fits(self, own_size: Int, other_size: Int) -> Bool {
  @span.end <= own_size and @after.index <= other_size and @before.index <= other_size
}

spec fn point_below(twins: [Twin?], size: Int) -> Bool {
  every maybe in twins {
    if maybe is some(twin) { twin.index < size }
  }
}

fn gaps(passages: [Sums], twins: [Twin?], other_size: Size) -> List<Gap> {
  require twins.size == passages.size
  proved require point_below(twins, other_size)
  claim every gap in result { gap.fits(passages.size, other_size) }

  var found = List<Gap>(), start: Size = 0, after = Twin { index: 0, is_moved: false }
  for end in 0..=twins.size {
    before = if end < twins.size {
      twins[end] else continue
    } else {
      Twin { index: other_size, is_moved: false }
    }

    if start < end {
      word_count = passages[start..end].sum(sums => sums.word_count)
      found.push(Gap { span: Span { start, end }, word_count, after, before })
    }

    if end == twins.size { break }
    start = end + 1
    after = Twin { ..before, index: before.index + 1 }
  }

  found
}

// Where a gap belongs on the other side, if nothing there corresponds to it.
fn Gap.place(self) -> Span {
  at = if @after.is_moved and not @before.is_moved { @before.index } else { @after.index }
  Span { start: at, end: at }
}

// How strongly a neighbor suggests that two gaps are the same stretch of text, strongest first.
table Evidence {
  both_neighbors
  neighbor_in_place
  moved_neighbor
}

// Two gaps that may be the same stretch of text, by their indexes.
data Candidate { in_sheet: Size, in_copy: Size, evidence: Evidence, words_apart: Int }

// Lists the gaps that have a neighbor in common, likeliest first. That finds a miscopied passage
// inside a moved one too. Where the evidence is equal, the gaps that are closest in size go first.
fn candidates_among(sheet_gaps: [Gap], copy_gaps: [Gap]) -> List<Candidate> {
  claim every each in result {
    each.in_sheet < sheet_gaps.size and each.in_copy < copy_gaps.size
  }

  var by_start = Map<Int, Size>(), by_end = Map<Int, Size>()
  for index, gap in sheet_gaps {
    by_start[gap.span.start] = index
    by_end[gap.span.end] = index
  }

  var candidates = List<Candidate>()
  for in_copy, gap in copy_gaps {
    first = by_start.get(gap.after.index)
    second = by_end.get(gap.before.index)
    for (maybe, neighbor) in [(first, gap.after), (second, gap.before)] {
      in_sheet = maybe else continue
      evidence: Evidence = if first == second {
        :both_neighbors
      } else if neighbor.is_moved {
        :moved_neighbor
      } else {
        :neighbor_in_place
      }

      words_apart = (sheet_gaps[in_sheet].word_count - gap.word_count).abs()
      candidates.push(Candidate { in_sheet, in_copy, evidence, words_apart })
    }
  }

  candidates.sort_by(each => (Int(each.evidence), each.words_apart))
  candidates
}

// Puts each gap in one difference, with the likeliest partner that's still free.
fn pair_gaps(
  sheet_gaps: [Gap],
  copy_gaps: [Gap],
  sizes: ProofOnly<(Size, Size)>,
) -> List<Difference> {
  proved require every gap in sheet_gaps { gap.fits(sizes.0, sizes.1) }
  proved require every gap in copy_gaps { gap.fits(sizes.1, sizes.0) }
  claim every each in result { each.fits(sizes.0, sizes.1) }

  var free: List<Gap?> = sheet_gaps.map(gap => some(gap))
  var partners = List<Gap?>.filled(copy_gaps.size, none)
  for each in candidates_among(sheet_gaps, copy_gaps) {
    invariant free.size == sheet_gaps.size and partners.size == copy_gaps.size
    invariant every maybe in free {
      if maybe is some(gap) { gap.fits(sizes.0, sizes.1) }
    }

    invariant every maybe in partners {
      if maybe is some(gap) { gap.fits(sizes.0, sizes.1) }
    }

    if partners[each.in_copy] is none { partners[each.in_copy] = free[each.in_sheet].take() }
  }

  var paired = List<Difference>()
  for maybe in free {
    invariant every each in paired { each.fits(sizes.0, sizes.1) }

    gap = maybe else continue
    paired.push(Difference { in_sheet: gap.span, in_copy: gap.place() })
  }

  for index, gap in copy_gaps {
    invariant every each in paired { each.fits(sizes.0, sizes.1) }

    paired.push(Difference { in_sheet: partners[index]?.span else gap.place(), in_copy: gap.span })
  }

  paired
}

// Divides a stretch wherever both sides have a cut after equally many words and numbers, counting
// from either end, so that mistakes in neighboring passages are reported separately.
fn divide(stretch: Difference, expected: [Sums], found: [Sums], edit out: List<Difference>) {
  proved require stretch.fits(expected.size, found.size)
  proved require every each in out { each.fits(expected.size, found.size) }
  claim every each in out { each.fits(expected.size, found.size) }

  var rest = stretch
  var front = rest.cut_pieces(expected, found, from_end: false)
  out.append(rest.cut_pieces(expected, found, from_end: true))
  if rest.in_sheet.size() + rest.in_copy.size() > 0 {
    // An extra word can push another over a cut, so the piece before the rest may only look even.
    if front.pop() is some(piece) {
      rest.in_sheet.start = piece.in_sheet.start
      rest.in_copy.start = piece.in_copy.start
    }

    out.push(rest)
  }

  out.append(front)
}

fn Difference.cut_pieces(
  edit self,
  expected: [Sums],
  found: [Sums],
  from_end: Bool,
) -> List<Difference> {
  proved require @fits(expected.size, found.size)
  claim @is_within(old self) and every piece in result { piece.is_within(old self) }
  claim if not from_end {
    every piece in result {
      piece.in_sheet.start <= @in_sheet.start and piece.in_copy.start <= @in_copy.start
    }
  }

  var pieces = List<Difference>()
  loop {
    left = expected[@in_sheet.start..@in_sheet.end]
    right = found[@in_copy.start..@in_copy.end]
    (left_count, right_count) = even_cut(left, right, from_end) else return pieces
    in_sheet = @in_sheet.cut_off(left_count, from_end)
    pieces.push(Difference { in_sheet, in_copy: @in_copy.cut_off(right_count, from_end) })
  }
}

spec fn Difference.is_within(self, outer: Difference) -> Bool {
  outer.in_sheet.start <= @in_sheet.start
    and @in_sheet.end <= outer.in_sheet.end
    and outer.in_copy.start <= @in_copy.start
    and @in_copy.end <= outer.in_copy.end
}

// Returns the fewest passages from one end of each list that have equally many words and numbers.
fn even_cut(left: [Sums], right: [Sums], from_end: Bool) -> (Size, Size)? {
  claim if result is some((a, b)) { 0 < a <= left.size and b <= right.size }

  var left_count: Size = 0, right_count: Size = 0, extra_words = 0, extra_numbers = 0
  loop {
    if extra_words <= 0 {
      sums = try left.get(if from_end { left.size - 1 - left_count } else { left_count })
      left_count += 1
      extra_words += sums.word_count
      extra_numbers += sums.numbers.count
    } else {
      sums = try right.get(if from_end { right.size - 1 - right_count } else { right_count })
      right_count += 1
      extra_words -= sums.word_count
      extra_numbers -= sums.numbers.count
    }

    if extra_words == 0 and extra_numbers == 0 { return (left_count, right_count) }
  }
}

// Removes `count` passages from one end, and returns them.
fn Span.cut_off(edit self, count: Size, from_end: Bool) -> Span {
  require count <= @size()

  if from_end {
    @end -= count
    Span { start: @end, end: @end + count }
  } else {
    @start += count
    Span { start: @start - count, end: @start }
  }
}
