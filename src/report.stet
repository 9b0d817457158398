// Words the result of a check.
import ./alignment { Span }
import ./findings { Finding, Total }
import ./parts { Part }
import ./runs { Runs }

// Keeps the findings in the order that they're given.
pub fn write(listed: [Finding], runs: Runs, sheet_code: Str, copy_code: Str) -> Text {
  if listed.is_empty() {
    return "The copy matches the sheet. Its code is {copy_code}.\n"
  }

  var report = ""
  for index, finding in listed {
    if index == 0 or finding.numbers_differ != listed[index - 1].numbers_differ {
      report.add(
        if finding.numbers_differ { "Numbers differ:\n" } else { "Wording or order differs:\n" }
      )
    }

    report.add("  {describe(finding, runs)}\n")
  }

  count = listed.size.with_noun("difference", "differences")
  report + "{count}. The sheet's code is {sheet_code}, and the copy's is {copy_code}.\n"
}

fn describe(finding: Finding, runs: Runs) -> Text {
  var place = ""
  match finding.lines {
    some(lines) => runs.write_range(finding.part, lines, edit place)
    none => place.add("the whole copy")
  }

  name = name_passages(finding.part, finding.in_sheet)
  "{place}: {finding.kind().name}, {name}{count_changes(finding.expected, finding.found)}"
}

pub table passage_noun(part: Part) -> Str {
  :body  => "passage"
  :notes => "note passage"
}

fn name_passages(part: Part, span: Span) -> Text {
  match span.size() {
    0 if part is :notes => "not in the sheet's notes"
    0 => "not on the sheet"
    1 => "{passage_noun(part)} {span.end}"
    else => "{passage_noun(part)}s {span.start + 1}-{span.end}"
  }
}

fn count_changes(expected: Total, found: Total) -> Text {
  var changes = List<Text>()
  words = found.word_count - expected.word_count
  numbers = found.numbers.count - expected.numbers.count
  if words != 0 { changes.push(count_change(words, "word", "words")) }
  if numbers != 0 { changes.push(count_change(numbers, "number", "numbers")) }
  if changes.is_empty() { "" } else { " ({changes.join(", ")})" }
}

fn count_change(change: Int, one: Str, several: Str) -> Text {
  require change > Int.min_value()

  "{change.abs().with_noun(one, several)} {if change < 0 { "fewer" } else { "more" }}"
}
