// Says what each difference is and where it is in the copy, in the order that a clerk should look.
import ./alignment { Difference, Span }
import ./passages { Passage }
import ./sums { NumberSum, Sums }
import ./words { Lines }

pub type Kind = altered | missing | added | moved

// What a stretch of passages adds up to.
pub data Total { word_count: Size, numbers: NumberSum }

pub data Finding {
  lines: Lines?,  // These are the copy's. There are none if it has no words at all.
  in_sheet: Span,
  expected: Total,
  found: Total,
  is_moved: Bool,
}

pub fn Finding.numbers_differ(self) -> Bool { @expected.numbers != @found.numbers }

// Text seldom goes missing exactly from one cut to another, so a stretch counts as missing once
// it has lost enough words to make a passage.
pub fn Finding.kind(self) -> Kind {
  lost = @expected.word_count - @found.word_count
  if @is_moved {
    :moved
  } else if @found.word_count == 0 or lost >= passages.min_words {
    :missing
  } else if @expected.word_count == 0 or -lost >= passages.min_words {
    :added
  } else {
    :altered
  }
}

pub fn compare(entries: [Sums], checked: [Passage]) -> List<Finding> {
  // There's nothing to report only if the copy has the sheet's sums, in the sheet's order.
  claim result.is_empty() == (entries == checked.map(passage => passage.sums))

  // No finding whose number sums agree comes before one whose sums differ.
  claim every later in 0..result.size {
    every earlier in 0..later {
      result[earlier].expected.numbers != result[earlier].found.numbers
        or result[later].expected.numbers == result[later].found.numbers
    }
  }

  // Findings have lines unless the copy is empty, and they're lines of the copy's own passages.
  claim every finding in result { is_placed_in(finding.lines, checked) }

  found = checked.map(passage => passage.sums)
  var findings = alignment.differences(entries, found).map(difference => {
    Finding {
      lines: lines_of(difference.in_copy, checked),
      in_sheet: difference.in_sheet,
      expected: total_of(entries[difference.in_sheet.start..difference.in_sheet.end]),
      found: total_of(found[difference.in_copy.start..difference.in_copy.end]),
      is_moved: difference.is_moved,
    }
  })

  findings.sort_by(finding => (not finding.numbers_differ(), finding.lines?.first else 0))
  findings
}

fn total_of(stretch: [Sums]) -> Total {
  var total = Total { word_count: 0, numbers: NumberSum {} }
  for sums in stretch {
    total.word_count += sums.word_count
    total.numbers.append(sums.numbers)
  }

  total
}

// The lines of an empty span run from the word before it to the word after it.
fn lines_of(span: Span, checked: [Passage]) -> Lines? {
  require span.end <= checked.size
  claim is_placed_in(result, checked)

  if span.start < span.end {
    return Lines { first: checked[span.start].lines.first, last: checked[span.end - 1].lines.last }
  }

  before = checked.get(span.start - 1)?.lines.last
  after = checked.get(span.start)?.lines.first
  Lines { first: try (before else after), last: try (after else before) }
}

spec fn is_placed_in(place: Lines?, checked: [Passage]) -> Bool {
  lines = place else return checked.is_empty()
  is_edge(lines.first, checked) and is_edge(lines.last, checked)
}

spec fn is_edge(line: Int, checked: [Passage]) -> Bool {
  any passage in checked { line == passage.lines.first or line == passage.lines.last }
}
