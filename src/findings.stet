// Says what each difference is and where it is in the copy, in the order that a clerk should look.
part proofs/findings

import ./alignment { Difference, Span }
import ./parts { Part, Parts }
import ./passages { Passage }
import ./sums { NumberSum, Sums }
import ./words { Lines }

pub type Kind = altered | missing | added | moved

// What a stretch of passages adds up to.
pub data Total { word_count: Size, numbers: NumberSum }

pub data Finding {
  part: Part,
  lines: Lines?,  // These are the copy's. There are none if it has no words at all.
  in_sheet: Span,
  in_copy: Span,
  expected: Total,
  found: Total,
  is_moved: Bool,
  numbers_differ: Bool,
}

// Text seldom goes missing exactly from one cut to another, so a stretch counts as missing once
// it has lost enough words to make a passage.
pub fn Finding.kind(self) -> Kind {
  lost = @expected.word_count - @found.word_count
  if @is_moved {
    :moved
  } else if @found.word_count == 0 or lost >= passages.min_words {
    :missing
  } else if @expected.word_count == 0 or -lost >= passages.min_words {
    :added
  } else {
    :altered
  }
}

// Compares body with body, and notes with notes.
pub fn compare(expected: Parts<Sums>, found: Parts<Passage>) -> List<Finding> {
  // There's nothing to report only if each part has the sheet's sums, in the sheet's order.
  claim result.is_empty()
    == (expected.body == found.body.map(passage => passage.sums)
      and expected.notes == found.notes.map(passage => passage.sums))

  // The findings under "Numbers differ" are just those whose number sums do, and they come first.
  claim every finding in result {
    finding.has_right_heading(expected.of(finding.part), found.of(finding.part))
  }

  claim every later in 0..result.size {
    every earlier in 0..later {
      result[earlier].numbers_differ or not result[later].numbers_differ
    }
  }

  // Under each heading they're in order of first line, with the body's first on a tie.
  claim every later in 0..result.size {
    every earlier in 0..later {
      result[earlier].numbers_differ != result[later].numbers_differ
        or result[earlier].may_precede(result[later])
    }
  }

  // In each part, no passage is named twice, and those that aren't named are the same on both
  // sides, in order.
  claim account_for(result.filter(finding => finding.part is :body), expected.body, found.body)
  claim account_for(result.filter(finding => finding.part is :notes), expected.notes, found.notes)

  claim every finding in result {
    finding.has_sums_of(expected.of(finding.part), found.of(finding.part))
      and finding.has_lines_of(found.of(finding.part), found.of(finding.part.other()))
  }

  var findings = compare_part(:body, expected.body, found.body, found.notes)
  spec in_body = findings
  in_notes = compare_part(:notes, expected.notes, found.notes, found.body)
  findings.extend(in_notes)
  findings.sort_by(finding => {
    (not finding.numbers_differ, finding.lines?.first else 0, finding.part is :notes)
  })

  proof sorting_keeps_parts(in_body, in_notes, findings, expected, found)
  findings
}

// `other_part` is the copy's.
fn compare_part(
  part: Part,
  expected: [Sums],
  found: [Passage],
  other_part: [Passage],
) -> List<Finding> {
  claim result.is_empty() == (expected == found.map(passage => passage.sums))
  claim account_for(result, expected, found)
  claim every finding in result {
    finding.part == part and finding.has_sums_of(expected, found)
  }

  claim every finding in result { finding.has_right_heading(expected, found) }
  claim every finding in result { finding.has_lines_of(found, other_part) }

  found_sums = found.map(passage => passage.sums)
  differences = alignment.differences(expected, found_sums)
  findings = differences.map(difference => {
    expected_stretch = expected[difference.in_sheet.start..difference.in_sheet.end]
    found_stretch = found_sums[difference.in_copy.start..difference.in_copy.end]
    Finding {
      part,
      lines: lines_of(difference.in_copy, found) else last_line_of(other_part),
      in_sheet: difference.in_sheet,
      in_copy: difference.in_copy,
      expected: total_of(expected_stretch),
      found: total_of(found_stretch),
      is_moved: difference.is_moved,
      numbers_differ: sums.numbers_differ(expected_stretch, found_stretch),
    }
  })

  findings
}

fn total_of(stretch: [Sums]) -> Total {
  claim result.is_total(stretch)

  Total { word_count: sums.count_words(stretch), numbers: sums.join_numbers(stretch) }
}

// The lines of an empty span run from the word before it to the word after it.
fn lines_of(span: Span, found: [Passage]) -> Lines? {
  require span.end <= found.size
  claim is_placed_at(result, span, found)
  claim if are_in_order(found) { shows_all(result, span, found) }

  if span.start < span.end {
    return Lines { first: found[span.start].lines.first, last: found[span.end - 1].lines.last }
  }

  before = found.get(span.start - 1)?.lines.last
  after = found.get(span.start)?.lines.first
  Lines { first: try (before else after), last: try (after else before) }
}

fn last_line_of(found: [Passage]) -> Lines? {
  line = try found.last()?.lines.last
  Lines { first: line, last: line }
}

spec fn account_for(listed: [Finding], expected: [Sums], found: [Passage]) -> Bool {
  found_sums = found.map(passage => passage.sums)
  alignment.account_for(listed.map(finding => finding.difference()), expected, found_sums)
}

// A finding's totals are those of the passages that it names, on the sheet and in the copy. What's
// said to have moved is intact, so a changed number can't pass for moved text.
spec fn Finding.has_sums_of(self, expected: [Sums], found: [Passage]) -> Bool {
  found_sums = found.map(passage => passage.sums)
  @expected.is_total_of(expected, @in_sheet)
    and @found.is_total_of(found_sums, @in_copy)
    and (not @is_moved or @difference().is_intact(expected, found_sums))
}

// Number sums differ if the totals do. With as many passages on each side, they also differ if
// those of any pair do, taken in order.
spec fn Finding.has_right_heading(self, expected: [Sums], found: [Passage]) -> Bool {
  if not @difference().fits(expected.size, found.size) { return false }
  expected_stretch = expected[@in_sheet.start..@in_sheet.end]
  found_stretch = found.map(passage => passage.sums)[@in_copy.start..@in_copy.end]
  @numbers_differ
    == (@expected.numbers != @found.numbers
      or (expected_stretch.size == found_stretch.size
        and any at, sums in expected_stretch { sums.numbers != found_stretch[at].numbers }))
}

// A finding's lines are those of the passages that it names in the copy. A clerk who reads them
// sees all of those passages, and never leaves the copy. If the copy has only the other part, the
// finding is where that ends.
spec fn Finding.has_lines_of(self, found: [Passage], other_part: [Passage]) -> Bool {
  if found.is_empty() and other_part.last() is some(last) {
    return @lines is some(lines) and lines.first == lines.last == last.lines.last
  }

  is_placed_at(@lines, @in_copy, found)
    and (not are_in_order(found) or shows_all(@lines, @in_copy, found))
}

spec fn Finding.may_precede(self, next: Finding) -> Bool {
  (line, next_line) = (@lines?.first else 0, next.lines?.first else 0)
  line < next_line or (line == next_line and (@part is :body or next.part is :notes))
}

spec fn Finding.difference(self) -> Difference {
  Difference { in_sheet: @in_sheet, in_copy: @in_copy, is_moved: @is_moved }
}

spec fn Total.is_total(self, stretch: [Sums]) -> Bool {
  @word_count == stretch.sum(each => each.word_count)
    and @numbers.count == stretch.sum(each => each.numbers.count)
    and @numbers.sum == sums.joined_sum(stretch)
}

spec fn Total.is_total_of(self, all: [Sums], span: Span) -> Bool {
  span.end <= all.size and @is_total(all[span.start..span.end])
}

spec fn is_placed_at(place: Lines?, span: Span, found: [Passage]) -> Bool {
  if span.end > found.size { return false }
  lines = place else return found.is_empty()
  if found.is_empty() {
    false
  } else if span.start < span.end {
    lines.first == found[span.start].lines.first and lines.last == found[span.end - 1].lines.last
  } else if span.start == 0 {
    lines.first == lines.last == found[0].lines.first
  } else if span.start == found.size {
    lines.first == lines.last == found[found.size - 1].lines.last
  } else {
    lines.first == found[span.start - 1].lines.last and lines.last == found[span.start].lines.first
  }
}

// No passage ends before it begins, or begins before an earlier one ends.
spec fn are_in_order(found: [Passage]) -> Bool {
  every at, passage in found {
    passage.lines.first <= passage.lines.last
      and every earlier in 0..at { found[earlier].lines.last <= passage.lines.first }
  }
}

spec fn shows_all(place: Lines?, span: Span, found: [Passage]) -> Bool {
  lines = place else return found.is_empty()
  not found.is_empty()
    and found[0].lines.first <= lines.first <= lines.last <= found[found.size - 1].lines.last
    and every at, passage in found {
      if span.has(at) {
        lines.first <= passage.lines.first and passage.lines.last <= lines.last
      }
    }
}
