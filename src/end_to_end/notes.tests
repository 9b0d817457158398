// Declaring notes, with --footnotes and --endnotes.
import random
import server/scenarios { CommandResult, run_command, write_file }
import ../helpers { sketched_lines }
import ../main { report_of, run_check, sheet_of, with_tool }
import ../parts { Style }
import ../printer { lay_out_notes, mixed_words }

const footnoted = """
  The appellant rented a workshop under a lease.[1] The roof
  failed in the winter, and the respon-
  ________
  [1] The lease is dated 3 March 2019. It fixes the rent at
  $950 a month, payable in ad-
  - 1 -
  \u{c}dent changed the locks.[2] The appeal is allowed with costs.
  ________
  vance on the first day.
  [2] No order of the court was ever sought.
  - 2 -

  """

const endnoted = """
  The appellant rented a workshop under a
  lease.[1] The roof failed in the winter, and
  the respondent changed the locks.[2] The
  appeal is allowed with costs.

  NOTES
  [1] The lease is dated 3 March 2019. It fixes
  \u{c}REPORTS 212
  the rent at $950 a month, payable in advance
  on the first day.
  [2] No order of the court was ever sought.

  """

const sheet_with_notes = """
  rulingsum sheet 3
  6f9f5b2b/12 00d27db3/1
  97aba785/14 8b3f5a34/1
  notes
  a60f97fb/8 a8212a41/3
  914d6ce5/6 c513e603/1
  e47814ed/18 8cda14f2/1
  code edb8-e83a-c551-fadc

  """

const as_footnoted = "--bottom '- # -' --footnotes '___*'"
const as_endnoted = "--top 'REPORTS #' --endnotes NOTES"

fn counts_of(skipped: Str, notes: Str) -> Text {
  "rulingsum: skipped {skipped}\nrulingsum: read {notes} of notes\n"
}

test "footnotes and endnotes have the same sheet" with scenarios {
  (text, options, skipped) =
    each((footnoted, as_footnoted, "2 header lines"), (endnoted, as_endnoted, "1 header line"))
  stderr = counts_of(skipped, "4 lines")
  with_tool(() => {
    expect run_command("sheet - {options}", input: text)
      == CommandResult { stdout: sheet_with_notes, stderr }
    expect run_check(sheet_with_notes, text, options) == CommandResult {
      stdout: "The copy matches the sheet. Its code is edb8-e83a-c551-fadc.\n",
      stderr,
    }
  })
}

test "notes without words leave a sheet as it was, and notes alone get one" with scenarios {
  option = each("--footnotes", "--endnotes")
  with_tool(() => {
    plain = sheet_of("No jurisdiction.")
    command = "sheet - {option} NOTES {option} '---*'"
    expect run_command(command, input: "No jurisdiction.\nNOTES\n \n")
      == CommandResult { stdout: plain, stderr: "rulingsum: read 0 lines of notes\n" }
    all_notes = run_command(command, input: "-----\n\nNo jurisdiction.")
    expect all_notes.stdout.starts_with("rulingsum sheet 3\nnotes\n35798ff7/2\ncode ")
    expect all_notes.stderr == "rulingsum: read 1 line of notes\n"
  })
}

fn sums_on(printed: Str) -> Str {
  printed.trim_prefix("rulingsum sheet 3\n").cut_text("code ").0
}

test "no layout of the notes changes the sheet" (seed: u32, style: Style) with scenarios {
  var rng = random.new(seed)
  body = mixed_words(edit rng, rng.between(1, 150))
  notes = mixed_words(edit rng, rng.between(1, 80))
  printing = lay_out_notes(edit rng, body, notes, style)
  text = printing.lines.join(["\n", "\r\n", "\r"][rng.below(3)])
  options = "{printing.options()} --{style.name} '___*'"
  with_tool(() => {
    whole = sheet_of(text, options)
    alone = [body, notes].map(part => sheet_of(part.join(" ")))
    expect sums_on(whole) == "{sums_on(alone[0])}notes\n{sums_on(alone[1])}"
    expect run_check(whole, text, options).exit_code == 0
  })
}

test "an exact separator leaves a blank citation in the body" with scenarios {
  text = """
    The appeal fails.[1] See Roe,
    ___ U.S. ___ (2026). The fine is $500.
    ________
    [1] No order was sought.

    """
  stdout = """
    passage 1, lines 1-2: 3c1184a1/7 0306fecc/1
      The appeal fails.[1] See Roe, ___ U.S.
    passage 2, line 2: 1435781e/6 3c4c7bac/2
      ___ (2026). The fine is $500.
    note passage 1, line 4: 4c8f35b1/5 b83dbc6b/1
      [1] No order was sought.

    """
  with_tool(() => {
    expect run_command("passages - --footnotes ________", input: text)
      == CommandResult { stdout, stderr: "rulingsum: read 1 line of notes\n" }
  })
}

test "both kinds of notes can't be declared at once" with scenarios {
  command = each("sheet -", "passages -", "check s -")
  with_tool(() => {
    write_file("s", sheet_with_notes)
    message = "--footnotes and --endnotes can't be given together"
    expect run_command("{command} {as_footnoted} {as_endnoted}", input: footnoted)
      == CommandResult { exit_code: 2, stderr: "rulingsum: {message}\n" }
  })
}

test "a sheet with notes needs the copy's to be declared, and its own in place" with scenarios {
  with_tool(() => {
    undeclared = "s has notes, so declare the copy's with --footnotes or --endnotes"
    expect run_check(sheet_with_notes, footnoted, "--bottom '- # -'")
      == CommandResult { exit_code: 2, stderr: "rulingsum: {undeclared}\n" }

    first = "a60f97fb/8 a8212a41/3\n"
    misplaced = sheet_with_notes.replace("notes\n{first}", "{first}notes\n")
    damaged =
      "s can't be used as a sheet: its sums don't add up to its code, so it has been damaged"
    expect run_check(misplaced, footnoted, as_footnoted)
      == CommandResult { exit_code: 2, stderr: "rulingsum: {damaged}\n" }
  })
}

test "the body's passages are listed first, and each has only its own part's lines" with scenarios {
  with_tool(() => {
    expect run_command("passages - {as_footnoted}", input: footnoted).stdout == """
      passage 1, lines 1-2: 6f9f5b2b/12 00d27db3/1
        The appellant rented a workshop under a lease.[1] The roof failed in
      passage 2, lines 2, 7: 97aba785/14 8b3f5a34/1
        the winter, and the respondent changed the locks.[2] The appeal is allowed with costs.
      note passage 1, line 4: a60f97fb/8 a8212a41/3
        [1] The lease is dated 3 March 2019.
      note passage 2, lines 4-5: 914d6ce5/6 c513e603/1
        It fixes the rent at $950
      note passage 3, lines 5, 9-10: e47814ed/18 8cda14f2/1
        a month, payable in advance on the first day. [2] No order of the court was ever sought.

      """
  })
}

test "a range is split by the other part's wording, and by nothing else" with scenarios {
  (sketch, places) = each(
    ("a|___||- 1 -|^b", "lines 1-5"),
    ("a||___|x|^|b", "lines 1, 6; line 4"),
    ("___|x|- 1 -|^___|y", "lines 2-5"),
    ("a^___|x^b^___|y^c", "lines 1, 2, 3; lines 2, 3"),
  )
  with_tool(() => {
    input = sketched_lines(sketch).join("\n")
    listing = run_command("passages - {as_footnoted}", input: input).stdout
    expect listing.lines().filter_map(line => line.cut(':').0.cut_text(", ").1).join("; ") == places
  })
}

test "slips in both parts are listed together, each on its own part's lines" with scenarios {
  listed = """
    Numbers differ:
      line 4: altered, note passage 1
    Wording or order differs:
      lines 2, 7: altered, passage 2
      lines 5, 9-10: altered, note passage 3
    3 differences.
    """
  text =
    footnoted.replace("winter", "summer").replace("3 March", "8 March").replace("first", "last")
  with_tool(() => {
    stderr = counts_of("2 header lines", "4 lines")
    expect run_check(sheet_with_notes, text, as_footnoted)
      == report_of(listed, "edb8-e83a-c551-fadc", "5046-a434-8368-df03", stderr)
  })
}

test "missing text is placed by the words on each side of it in its own part" with scenarios {
  with_tool(() => {
    text = footnoted
      .replace(" It fixes the rent at\n$950 a month, payable in ad-", "\n")
      .replace("vance", "a month, payable in advance")
    expect run_check(sheet_with_notes, text, as_footnoted).stdout
      .starts_with("Numbers differ:\n  lines 4, 9: missing, note passage 2 (")
  })
}

test "a note that went into the body is added there, and missing from the notes" with scenarios {
  note = "[1] The lease is dated 3 March 2019."
  listed = """
    Numbers differ:
      lines 2-6: added, passage 2 (8 words more, 3 numbers more)
      line 8: missing, note passage 1 (8 words fewer, 3 numbers fewer)
    2 differences.
    """
  text = endnoted.replace("NOTES\n{note} ", "{note}\nNOTES\n")
  with_tool(() => {
    stderr = counts_of("1 header line", "4 lines")
    expect run_check(sheet_with_notes, text, as_endnoted)
      == report_of(listed, "edb8-e83a-c551-fadc", "f390-b304-6403-4fff", stderr)
  })
}

test "notes that were all left out are missing where the body ends" with scenarios {
  listed = """
    Numbers differ:
      line 4: missing, note passages 1-3 (32 words fewer, 5 numbers fewer)
    1 difference.
    """
  text = endnoted.cut_text("\nNOTES").0
  with_tool(() => {
    stderr = counts_of("0 header lines", "0 lines")
    expect run_check(sheet_with_notes, text, as_endnoted)
      == report_of(listed, "edb8-e83a-c551-fadc", "7ef6-05dd-3342-0056", stderr)
  })
}
