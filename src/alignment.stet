// Works out which of a copy's passages correspond to which of the sheet's, from their sums alone.
import diff
import ./sums { Sums }

// The passages from index `start` up to, but not including, `end`.
pub data Span { start: Size, end: Size } where start <= end

pub fn Span.size(self) -> Size { @end - @start }

// A stretch of the sheet, and what the copy has for it. An empty span marks a place between
// passages.
pub data Difference { in_sheet: Span, in_copy: Span, is_moved: Bool = false }

// The passage on the other side that has the same sums.
data Twin { index: Size, is_moved: Bool }

// Returns differences that cover each passage which isn't intact and in its place, just once.
pub fn differences(expected: [Sums], found: [Sums]) -> List<Difference> {
  claim result.is_empty() == (expected == found)

  if expected == found { return [] }
  (sheet_twins, copy_twins) = find_twins(expected, found)
  var all = moves(copy_twins)
  sheet_gaps = gaps(expected, sheet_twins, found.size)
  copy_gaps = gaps(found, copy_twins, expected.size)
  for stretch in pair_gaps(sheet_gaps, copy_gaps) { divide(stretch, expected, found, edit all) }
  if all.is_empty() { panic("the copy differs, but no difference was found") }
  all
}

// Returns the twin of each of the sheet's passages, and of each of the copy's. As many as possible
// are paired in order first, so that a passage which a ruling repeats isn't taken to have moved.
fn find_twins(expected: [Sums], found: [Sums]) -> (List<Twin?>, List<Twin?>) {
  var sheet_twins = List<Twin?>.filled(expected.size, none)
  var copy_twins = List<Twin?>.filled(found.size, none)
  for change in diff.items(expected, found) {
    if change is :same(in_sheet, in_copy) {
      sheet_twins[in_sheet] = Twin { index: in_copy, is_moved: false }
      copy_twins[in_copy] = Twin { index: in_sheet, is_moved: false }
    }
  }

  var unpaired = Map<Sums, List<Size>>()
  for in_sheet, sums in reverse expected {
    if sheet_twins[in_sheet] is none { unpaired.get_or_insert(sums, []).push(in_sheet) }
  }

  for in_copy, sums in found {
    if copy_twins[in_copy] is not none { continue }
    edit candidates = unpaired.get(sums) else continue
    in_sheet = candidates.pop() else continue
    sheet_twins[in_sheet] = Twin { index: in_copy, is_moved: true }
    copy_twins[in_copy] = Twin { index: in_sheet, is_moved: true }
  }

  (sheet_twins, copy_twins)
}

// Passages that moved together are one difference.
fn moves(copy_twins: [Twin?]) -> List<Difference> {
  var found = List<Difference>()
  for at, maybe in copy_twins {
    some(Twin { index, is_moved: true }) = maybe else continue
    if edit found.last() is some(last) and last.in_copy.end == at and last.in_sheet.end == index {
      last.in_copy.end += 1
      last.in_sheet.end += 1
    } else {
      in_sheet = Span { start: index, end: index + 1 }
      found.push(Difference { in_sheet, in_copy: Span { start: at, end: at + 1 }, is_moved: true })
    }
  }

  found
}

// A run of passages that have no twins. `after` and `before` are the places on the other side that
// its two neighbors point to. An end of the ruling counts as a neighbor that hasn't moved.
data Gap { span: Span, word_count: Int, after: Twin, before: Twin }

fn gaps(passages: [Sums], twins: [Twin?], other_size: Size) -> List<Gap> {
  var found = List<Gap>(), start: Size = 0, after = Twin { index: 0, is_moved: false }
  for end in 0..=twins.size {
    before = if end < twins.size {
      twins[end] else continue
    } else {
      Twin { index: other_size, is_moved: false }
    }

    if start < end {
      word_count = passages[start..end].sum(sums => sums.word_count)
      found.push(Gap { span: Span { start, end }, word_count, after, before })
    }

    start = end + 1
    after = Twin { ..before, index: before.index + 1 }
  }

  found
}

// Where a gap belongs on the other side, if nothing there corresponds to it.
fn Gap.place(self) -> Span {
  at = if @after.is_moved and not @before.is_moved { @before.index } else { @after.index }
  Span { start: at, end: at }
}

// How strongly a neighbor suggests that two gaps are the same stretch of text, strongest first.
table Evidence {
  both_neighbors
  neighbor_in_place
  moved_neighbor
}

// Pairs gaps that have a neighbor in common. That finds a miscopied passage inside a moved one too.
// Where the evidence is equal, the gaps that are closest in size go together.
fn pair_gaps(sheet_gaps: [Gap], copy_gaps: [Gap]) -> List<Difference> {
  var by_start = Map<Int, Size>(), by_end = Map<Int, Size>()
  for index, gap in sheet_gaps {
    by_start[gap.span.start] = index
    by_end[gap.span.end] = index
  }

  var candidates = List<(Evidence, Size, Size)>()
  for in_copy, gap in copy_gaps {
    first = by_start.get(gap.after.index)
    second = by_end.get(gap.before.index)
    for (maybe, neighbor) in [(first, gap.after), (second, gap.before)] {
      in_sheet = maybe else continue
      evidence: Evidence = if first == second {
        :both_neighbors
      } else if neighbor.is_moved {
        :moved_neighbor
      } else {
        :neighbor_in_place
      }

      candidates.push((evidence, in_sheet, in_copy))
    }
  }

  candidates.sort_by(((evidence, in_sheet, in_copy)) => {
    (Int(evidence), (sheet_gaps[in_sheet].word_count - copy_gaps[in_copy].word_count).abs())
  })

  var is_taken = List.filled(sheet_gaps.size, false)
  var partners = List<Span?>.filled(copy_gaps.size, none)
  for (_, in_sheet, in_copy) in candidates {
    if is_taken[in_sheet] or partners[in_copy] is not none { continue }
    is_taken[in_sheet] = true
    partners[in_copy] = sheet_gaps[in_sheet].span
  }

  var paired = List<Difference>()
  for index, gap in sheet_gaps {
    if not is_taken[index] {
      paired.push(Difference { in_sheet: gap.span, in_copy: gap.place() })
    }
  }

  for index, gap in copy_gaps {
    paired.push(Difference { in_sheet: partners[index] else gap.place(), in_copy: gap.span })
  }

  paired
}

// Divides a stretch wherever both sides have a cut after equally many words and numbers, counting
// from either end, so that mistakes in neighboring passages are reported separately.
fn divide(stretch: Difference, expected: [Sums], found: [Sums], edit out: List<Difference>) {
  var rest = stretch
  var front = rest.cut_pieces(expected, found, from_end: false)
  out.append(rest.cut_pieces(expected, found, from_end: true))
  if rest.in_sheet.size() + rest.in_copy.size() > 0 {
    // An extra word can push another over a cut, so the piece before the rest may only look even.
    if front.pop() is some(piece) {
      rest.in_sheet.start = piece.in_sheet.start
      rest.in_copy.start = piece.in_copy.start
    }

    out.push(rest)
  }

  out.append(front)
}

fn Difference.cut_pieces(
  edit self,
  expected: [Sums],
  found: [Sums],
  from_end: Bool,
) -> List<Difference> {
  var pieces = List<Difference>()
  loop {
    left = expected[@in_sheet.start..@in_sheet.end]
    right = found[@in_copy.start..@in_copy.end]
    (left_count, right_count) = even_cut(left, right, from_end) else return pieces
    in_sheet = @in_sheet.cut_off(left_count, from_end)
    pieces.push(Difference { in_sheet, in_copy: @in_copy.cut_off(right_count, from_end) })
  }
}

// Returns the fewest passages from one end of each list that have equally many words and numbers.
fn even_cut(left: [Sums], right: [Sums], from_end: Bool) -> (Size, Size)? {
  var left_count: Size = 0, right_count: Size = 0, extra_words = 0, extra_numbers = 0
  loop {
    if extra_words <= 0 {
      sums = try left.get(if from_end { left.size - 1 - left_count } else { left_count })
      left_count += 1
      extra_words += sums.word_count
      extra_numbers += sums.numbers.count
    } else {
      sums = try right.get(if from_end { right.size - 1 - right_count } else { right_count })
      right_count += 1
      extra_words -= sums.word_count
      extra_numbers -= sums.numbers.count
    }

    if extra_words == 0 and extra_numbers == 0 { return (left_count, right_count) }
  }
}

// Removes `count` passages from one end, and returns them.
fn Span.cut_off(edit self, count: Size, from_end: Bool) -> Span {
  if from_end {
    @end -= count
    Span { start: @end, end: @end + count }
  } else {
    @start += count
    Span { start: @start - count, end: @start }
  }
}
