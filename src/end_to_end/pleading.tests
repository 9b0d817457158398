// Declaring the margin numbers of pleading paper, with --line-numbers.
import random
import server/scenarios { CommandResult, run_command, write_file }
import ../main { run_check, sheet_of, with_tool }
import ../parts { Style }
import ../printer { lay_out_notes, mixed_words, number_lines }

const plain_order = "The respondent changed the locks without an order of the court. "
  + "The lease says so itself: no entry shall be made without notice. "
  + "The respondent shall pay $4,500.00 within thirty days. It is so ordered.\n"

const order_sheet = """
  rulingsum sheet 3
  fc8c611a/16
  4206bc9c/7
  b3484381/8 3b3fbb4a/1
  1f0b31ce/4
  code 2851-93e1-b0f4-da5b

  """

const pleading = """
  ORDER Page 1
  1  The respondent changed the locks with-
  2  out an order of the court. The lease says so itself:
         no entry shall be made
  3      without notice.
  4  The respon-
  - 1 -
  \u{c}ORDER Page 2
  1  dent shall pay $4,500.00
  2\twithin thirty days.
  3  It is so ordered.
  4
  - 2 -
  \u{c}

  """

const as_pleading = "--line-numbers 4 --top 'ORDER Page #' --bottom '- # -'"

test "pleading paper has the sheet of plain paper, once it's declared" with scenarios {
  text = """
     1
     2  The respondent changed the
     3  locks without an order of
     4  the court. The lease says so
     5  itself: no entry shall be
     6  made without notice.
     7
     8  The respondent shall pay
     9  $4,500.00 within thirty
    10  days. It is so ordered.
    11
    12

    """
  with_tool(() => {
    expect run_command("sheet - --line-numbers 12", input: text)
      == CommandResult { stdout: order_sheet }
    expect run_command("sheet -", input: text)
      == run_command("sheet -", input: text.replace("\n", " "))
  })
}

test "a copy on pleading paper matches, and its slips are on the file's lines" with scenarios {
  stderr = "rulingsum: skipped 4 header lines\n"
  with_tool(() => {
    expect run_check(order_sheet, pleading, as_pleading) == CommandResult {
      stdout: "The copy matches the sheet. Its code is 2851-93e1-b0f4-da5b.\n",
      stderr,
    }

    miscopied = pleading.replace("4,500", "4,800")
    expect run_check(order_sheet, miscopied, as_pleading) == CommandResult {
      exit_code: 1,
      stdout: "Numbers differ:\n  lines 6-11: altered, passages 3-4\n1 difference. "
        + "The sheet's code is 2851-93e1-b0f4-da5b, and the copy's is 165a-b692-9751-f4a3.\n",
      stderr,
    }
  })
}

test "headers and separators are matched without their margin numbers" with scenarios {
  text = """
    1  DRAFT
    2  The appeal is allowed.[1] The respon-
    3  ______
       [1] No order of the court
    4  was ever sought.
    \u{c}1
    2  DRAFT
    3  dent shall bear the costs.
    4

    """
  stdout = """
    passage 1, lines 2, 8: b1451480/10 a0bd0c29/1
      The appeal is allowed.[1] The respondent shall bear the costs.
    note passage 1, lines 4-5: fd00942a/9 b83dbc6b/1
      [1] No order of the court was ever sought.

    """
  stderr = "rulingsum: skipped 2 header lines\nrulingsum: read 2 lines of notes\n"
  with_tool(() => {
    expect run_command("passages - --line-numbers 4 --top DRAFT --footnotes '___*'", input: text)
      == CommandResult { stdout, stderr }
  })
}

test "a page may have from 1 to 99 margin numbers" with scenarios {
  count = each(1, 28, 99)
  text = List.filled_by(count, at => "{at + 1}").join("\n") + " {plain_order}"
  with_tool(() => {
    expect run_command("sheet - --line-numbers {count}", input: text).stdout == order_sheet
    plain = run_command("sheet - --line-numbers {count}", input: plain_order)
    expect plain.exit_code == 2 and plain.stdout == "" and plain.stderr.contains("margin numbers")
  })
}

test "a count of margin numbers that isn't from 1 to 99 is refused" with scenarios {
  count = each("0", "100", "-1", "1.0", "one", "''", "", "99999999999999999999")
  with_tool(() => {
    refused = run_command("sheet - --line-numbers {count}", input: "1 {plain_order}")
    expect refused.exit_code == 2 and refused.stdout == ""
    expect refused.stderr.contains("--line-numbers")
  })
}

test "a page whose margin numbers can't be made out is refused, by its first line" with scenarios {
  command = each("sheet -", "passages -", "check s -")
  (text, trouble) = each(
    (pleading.replace("3  It is", "   It is"), "line 8: 3 is missing"),
    (pleading.replace("no entry", "3 entries"), "line 1: lines 4 and 5 both begin with 3"),
    (pleading.replace("\u{c}", ""), "line 1: lines 6 and 12 both begin with 4"),
    (pleading + " \n1\n2\n3", "line 16: 4 is missing"),
    (pleading + "ORDER Page 3", "line 15: 1 is missing"),
    (copy plain_order, "line 1: 1 is missing"),
  )
  stderr = "rulingsum: -: can't make out the margin numbers of the page at {trouble}\n"
  with_tool(() => {
    write_file("s", order_sheet)
    expect run_command("{command} {as_pleading}", input: text)
      == CommandResult { exit_code: 2, stderr }
  })
}

test "pages 1 and 28 may have bare page numbers, like any others" with scenarios {
  (edge, place) = each(("--top", 0), ("--bottom", 28))
  var pages = List<Text>()
  for number in 1..=30 {
    var page = List.filled_by(28, at => "{at + 1}".pad_start(2) + "  The fine is $500.")
    page.insert(place, "          {number}")
    pages.push(page.join("\n"))
  }

  with_tool(() => {
    plain = sheet_of("The fine is $500. ".repeat(30 * 28))
    expect run_command("sheet - --line-numbers 28 {edge} '#'", input: pages.join("\n\u{c}"))
      == CommandResult { stdout: plain, stderr: "rulingsum: skipped 30 header lines\n" }
  })
}

test "a declared page number may stand straight above margin number 1" with scenarios {
  text = "          1\n1  The appeal is\n2  dismissed.\n\u{c}          2\n1  The fine is $500.\n2\n"
  with_tool(() => {
    expect run_command("sheet - --line-numbers 2 --top '#'", input: text) == CommandResult {
      stdout: "rulingsum sheet 3\n075a9148/8 7bd4e6cb/1\ncode 8f62-7160-30af-cec1\n",
      stderr: "rulingsum: skipped 2 header lines\n",
    }
  })
}

test "a line that has no header's place isn't set aside as the page's number" with scenarios {
  (edge, text, trouble) = each(
    ("--top", "ORDER\n    1 The term is\n1 year and\n2 no more.\n3\n", "2 and 3 both begin with 1"),
    ("--bottom", "1 The fine is\n2 due in\n3 days.\n   3\nPage 1\n", "3 and 4 both begin with 3"),
  )
  stderr =
    "rulingsum: -: can't make out the margin numbers of the page at line 1: lines {trouble}\n"
  with_tool(() => {
    expect run_command("sheet - {edge} '*' --line-numbers 3", input: text)
      == CommandResult { exit_code: 2, stderr }
  })
}

test "margin numbers never change a sheet, and only a copy in doubt is refused" (
  seed: u32,
  style: Style,
) with scenarios {
  var rng = random.new(seed)
  count = rng.between(1, 12)
  var body = mixed_words(edit rng, rng.between(1, 100))
  for _ in 0..rng.below(40) {
    body.insert(rng.below(body.size + 1), "{rng.below(count + 2)}")
  }

  notes = mixed_words(edit rng, rng.below(30))
  printing = lay_out_notes(edit rng, body, notes, style)
  paper = number_lines(edit rng, printing, count)
  ending = ["\n", "\r\n", "\r"][rng.below(3)]
  options = "- {printing.options()} --{style.name} '___*'"
  with_tool(() => {
    for command in ["sheet", "passages"] {
      numbered = paper.numbered.replace("\n", ending)
      answer = run_command("{command} {options} --line-numbers {count}", input: numbered)
      if paper.is_in_doubt and answer.exit_code == 2 {
        expect answer.stdout == "" and answer.stderr.contains(" both begin with ")
      } else if command == "sheet" or not paper.is_in_doubt {
        // Of two bare numbers in a row, either line may be the one that's listed.
        expect answer == run_command("{command} {options}", input: paper.plain)
      }
    }
  })
}
