// Says what each difference is and where it is in the copy, in the order that a clerk should look.
import ./alignment { Difference, Span }
import ./passages { Passage }
import ./sums { NumberSum, Sums }
import ./words { Lines }

pub type Kind = altered | missing | added | moved

// What a stretch of passages adds up to.
pub data Total { word_count: Size, numbers: NumberSum }

pub data Finding {
  lines: Lines?,  // These are the copy's. There are none if it has no words at all.
  in_sheet: Span,
  in_copy: Span,
  expected: Total,
  found: Total,
  is_moved: Bool,
}

pub fn Finding.numbers_differ(self) -> Bool { @expected.numbers != @found.numbers }

// Text seldom goes missing exactly from one cut to another, so a stretch counts as missing once
// it has lost enough words to make a passage.
pub fn Finding.kind(self) -> Kind {
  lost = @expected.word_count - @found.word_count
  if @is_moved {
    :moved
  } else if @found.word_count == 0 or lost >= passages.min_words {
    :missing
  } else if @expected.word_count == 0 or -lost >= passages.min_words {
    :added
  } else {
    :altered
  }
}

pub fn compare(entries: [Sums], checked: [Passage]) -> List<Finding> {
  // There's nothing to report only if the copy has the sheet's sums, in the sheet's order.
  claim result.is_empty() == (entries == checked.map(passage => passage.sums))

  // No finding whose number sums agree comes before one whose sums differ.
  claim every later in 0..result.size {
    every earlier in 0..later {
      result[earlier].expected.numbers != result[earlier].found.numbers
        or result[later].expected.numbers == result[later].found.numbers
    }
  }

  // A finding's totals are those of the passages that it names, on the sheet and in the copy.
  spec in_copy = checked.map(passage => passage.sums)
  claim every finding in result {
    finding.expected.is_total_of(entries, finding.in_sheet)
      and finding.found.is_total_of(in_copy, finding.in_copy)
  }

  // What's said to have moved is intact, so a changed number can't pass for moved text.
  claim every finding in result {
    if finding.is_moved { finding.difference().is_intact(entries, in_copy) }
  }

  // No passage is named twice, and those that aren't named are the same on both sides, in order.
  claim alignment.account_for(result.map(finding => finding.difference()), entries, in_copy)

  // A finding's lines are those of the passages that it names in the copy.
  claim every finding in result { is_placed_at(finding.lines, finding.in_copy, checked) }

  // A clerk who reads a finding's lines sees all of those passages, and never leaves the copy.
  claim if are_in_order(checked) {
    every finding in result { shows_all(finding.lines, finding.in_copy, checked) }
  }

  found = checked.map(passage => passage.sums)
  differences = alignment.differences(entries, found)
  var findings = differences.map(difference => {
    Finding {
      lines: lines_of(difference.in_copy, checked),
      in_sheet: difference.in_sheet,
      in_copy: difference.in_copy,
      expected: total_of(entries[difference.in_sheet.start..difference.in_sheet.end]),
      found: total_of(found[difference.in_copy.start..difference.in_copy.end]),
      is_moved: difference.is_moved,
    }
  })

  spec unsorted = findings
  findings.sort_by(finding => (not finding.numbers_differ(), finding.lines?.first else 0))
  prove unsorted.map(finding => finding.difference()) == differences
  proof alignment.order_is_ignored(
    differences,
    findings.map(finding => finding.difference()),
    entries,
    found,
  )
  findings
}

fn total_of(stretch: [Sums]) -> Total {
  claim result.is_total(stretch)

  var numbers = NumberSum {}
  for each in stretch { numbers.append(each.numbers) }

  Total { word_count: sums.count_words(stretch), numbers }
}

// The lines of an empty span run from the word before it to the word after it.
fn lines_of(span: Span, checked: [Passage]) -> Lines? {
  require span.end <= checked.size
  claim is_placed_at(result, span, checked)
  claim if are_in_order(checked) { shows_all(result, span, checked) }

  if span.start < span.end {
    return Lines { first: checked[span.start].lines.first, last: checked[span.end - 1].lines.last }
  }

  before = checked.get(span.start - 1)?.lines.last
  after = checked.get(span.start)?.lines.first
  Lines { first: try (before else after), last: try (after else before) }
}

spec fn Finding.difference(self) -> Difference {
  Difference { in_sheet: @in_sheet, in_copy: @in_copy, is_moved: @is_moved }
}

spec fn Total.is_total(self, stretch: [Sums]) -> Bool {
  @word_count == stretch.sum(each => each.word_count)
    and @numbers.count == stretch.sum(each => each.numbers.count)
    and @numbers.sum == sums.joined_sum(stretch)
}

spec fn Total.is_total_of(self, all: [Sums], span: Span) -> Bool {
  span.end <= all.size and @is_total(all[span.start..span.end])
}

spec fn is_placed_at(place: Lines?, span: Span, checked: [Passage]) -> Bool {
  if span.end > checked.size { return false }
  lines = place else return checked.is_empty()
  if checked.is_empty() {
    false
  } else if span.start < span.end {
    lines.first == checked[span.start].lines.first
      and lines.last == checked[span.end - 1].lines.last
  } else if span.start == 0 {
    lines.first == lines.last == checked[0].lines.first
  } else if span.start == checked.size {
    lines.first == lines.last == checked[checked.size - 1].lines.last
  } else {
    lines.first == checked[span.start - 1].lines.last
      and lines.last == checked[span.start].lines.first
  }
}

// No passage ends before it begins, or begins before an earlier one ends.
spec fn are_in_order(checked: [Passage]) -> Bool {
  every at, passage in checked {
    passage.lines.first <= passage.lines.last
      and every earlier in 0..at { checked[earlier].lines.last <= passage.lines.first }
  }
}

spec fn shows_all(place: Lines?, span: Span, checked: [Passage]) -> Bool {
  lines = place else return checked.is_empty()
  not checked.is_empty()
    and checked[0].lines.first <= lines.first <= lines.last <= checked[checked.size - 1].lines.last
    and every at, passage in checked {
      if span.has(at) {
        lines.first <= passage.lines.first and passage.lines.last <= lines.last
      }
    }
}
