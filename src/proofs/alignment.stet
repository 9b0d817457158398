// The terms and lemmas that the alignment's proofs use. Those that speak of `own` and `other` are
// used both ways round.
part of alignment

spec fn stays(twins: [Twin?], at: Int) -> Bool {
  twins.get(at) is some(some(twin)) and not twin.is_moved
}

spec fn has_moved(twins: [Twin?], at: Int) -> Bool {
  twins.get(at) is some(some(twin)) and twin.is_moved
}

spec fn is_alone(twins: [Twin?], at: Int) -> Bool { 0 <= at < twins.size and twins[at] is none }

spec fn one_if(is_so: Bool) -> Int {
  if is_so { 1 } else { 0 }
}

// Each twin points back at its passage.
spec fn are_mutual(own: [Twin?], other: [Twin?]) -> Bool {
  every at, maybe in own {
    if maybe is some(twin) {
      twin.index < other.size
        and other[twin.index] is some(back)
        and back.index == at
        and back.is_moved == twin.is_moved
    }
  }
}

// The passages that haven't moved are in the same order as their twins.
spec fn are_in_order(twins: [Twin?]) -> Bool {
  every later in 0..twins.size {
    every earlier in 0..later {
      if twins[earlier] is some(a)
          and twins[later] is some(b)
          and not a.is_moved
          and not b.is_moved {
        a.index < b.index
      }
    }
  }
}

// Each twin is a passage of the other side, and has the same sums.
spec fn are_twins(twins: [Twin?], own: [Sums], other: [Sums]) -> Bool {
  twins.size == own.size and every at, maybe in twins {
    if maybe is some(twin) { twin.index < other.size and other[twin.index] == own[at] }
  }
}

spec fn Gap.fits(self, own_size: Int, other_size: Int) -> Bool {
  @span.end <= own_size and @after.index <= other_size and @before.index <= other_size
}

spec fn point_below(twins: [Twin?], size: Int) -> Bool {
  every maybe in twins {
    if maybe is some(twin) { twin.index < size }
  }
}

spec fn holding(gaps: [Gap?], at: Int) -> Int {
  gaps.count(maybe => maybe is some(gap) and gap.span.has(at))
}

spec fn Difference.is_within(self, outer: Difference) -> Bool {
  outer.in_sheet.start <= @in_sheet.start
    and @in_sheet.end <= outer.in_sheet.end
    and outer.in_copy.start <= @in_copy.start
    and @in_copy.end <= outer.in_copy.end
}

// Its passages in the copy are the twins of those in the sheet, one for one.
spec fn Difference.follows(self, copy_twins: [Twin?]) -> Bool {
  @in_sheet.size() == @in_copy.size() and every at in @in_copy.start..@in_copy.end {
    copy_twins.get(at) is some(some(twin)) and twin.index - @in_sheet.start == at - @in_copy.start
  }
}

proof fn nothing_covered(passages: [Sums], count: Int) {
  require 0 <= count <= passages.size
  claim every side: Side { uncovered(passages, [], side, count) == passages[..count] }

  if count > 0 { nothing_covered(passages, count - 1) }
}

// The passages that stay are the same on both sides, up to any two places that no pair of them
// crosses.
proof fn same_uncovered(
  expected: [Sums],
  found: [Sums],
  sheet_twins: [Twin?],
  copy_twins: [Twin?],
  all: [Difference],
  in_sheet: Int,
  in_copy: Int,
) {
  require are_twins(sheet_twins, expected, found) and copy_twins.size == found.size
  require are_mutual(sheet_twins, copy_twins) and are_mutual(copy_twins, sheet_twins)
  require are_in_order(sheet_twins)
  require every at in 0..expected.size {
    (covering(all, :in_sheet, at) == 0) == stays(sheet_twins, at)
  }

  require every at in 0..found.size { (covering(all, :in_copy, at) == 0) == stays(copy_twins, at) }
  require 0 <= in_sheet <= expected.size and 0 <= in_copy <= found.size
  require every at, maybe in sheet_twins {
    if maybe is some(twin) and not twin.is_moved { (at < in_sheet) == (twin.index < in_copy) }
  }

  claim uncovered(expected, all, :in_sheet, in_sheet) == uncovered(found, all, :in_copy, in_copy)
  decreases in_sheet + in_copy

  if in_sheet > 0 and not stays(sheet_twins, in_sheet - 1) {
    same_uncovered(expected, found, sheet_twins, copy_twins, all, in_sheet - 1, in_copy)
  } else if in_copy > 0 and not stays(copy_twins, in_copy - 1) {
    same_uncovered(expected, found, sheet_twins, copy_twins, all, in_sheet, in_copy - 1)
  } else if in_sheet > 0 or in_copy > 0 {
    // Both last passages stay, so any other twins of theirs would cross.
    prove sheet_twins.get(in_sheet - 1) is some(some(twin)) and twin.index == in_copy - 1
    same_uncovered(expected, found, sheet_twins, copy_twins, all, in_sheet - 1, in_copy - 1)
  }
}

pub proof fn order_is_ignored(
  all: [Difference],
  sorted: [Difference],
  expected: [Sums],
  found: [Sums],
) {
  require account_for(all, expected, found), is_permutation(sorted, all)
  claim account_for(sorted, expected, found)
}
