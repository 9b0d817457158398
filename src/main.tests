// These tests run the real main on a simulated machine.
import random
import server/scenarios { CommandResult, run_command, write_file }
import ./parts { Part, Style }
import ./printer { lay_out, lay_out_notes, mixed_words, number_lines }

fn with_tool(scene: fn()) { scenarios.run(main, autostart: false, scene) }

test "passages are listed with their lines, codes and words" with scenarios {
  with_tool(() => {
    expect run_command("passages -", input: "No juris-\r\ndiction.").stdout
      == "passage 1, lines 1-2: 35798ff7/2\n  No jurisdiction.\n"
  })
}

test "another encoding is refused, since its accents would be lost" with scenarios {
  with_tool(() => {
    expect run_command("passages -", input: ['a', '\n', 0xe9])
      == CommandResult { exit_code: 2, stderr: "rulingsum: -: line 2 isn't UTF-8\n" }
  })
}

test "two layouts have the same sheet, and two wordings don't" with scenarios {
  with_tool(() => {
    first = run_command("sheet -", input: "The appellant shall pay $1,250.\n")
    expect first.exit_code == 0 and first.stdout.starts_with("rulingsum sheet 3\n")
    expect run_command("sheet -", input: "  The appel-\nlant shall\npay  $1,250.") == first
    expect run_command("sheet -", input: "The appellant shall pay $1.250.\n").stdout != first.stdout
  })
}

test "there's no sheet for a file that's missing or has no words" with scenarios {
  with_tool(() => {
    expect run_command("sheet x")
      == CommandResult { exit_code: 2, stderr: "rulingsum: x: no such file or folder\n" }
    expect run_command("sheet -", input: " \n")
      == CommandResult { exit_code: 2, stderr: "rulingsum: -: there's no wording in it\n" }
  })
}

test "declared headers don't change the sheet, even inside a word" with scenarios {
  with_tool(() => {
    plain = run_command("sheet -", input: "No jurisdiction since 1984").stdout
    paged = "ORTEGA\nNo juris-\n-1-\n\u{c}ORTEGA\ndiction since\n1984\n-2-\n"
    expect run_command("sheet - --top ORTEGA --bottom -#-", input: paged)
      == CommandResult { stdout: plain, stderr: "rulingsum: skipped 4 header lines\n" }
    expect run_command("sheet - --header OR* --header -#-", input: paged).stdout == plain
    expect run_command("sheet - --header ORTEGA", input: paged).stdout != plain
    expect run_command("sheet - --header=", input: paged).exit_code == 2
  })
}

test "a header is found despite a ligature or a character that can't be seen" with scenarios {
  header = each(
    "Oﬃcial Reports 2-1",
    "Official Reports 2\u{2011}1",
    "Offi\u{ad}cial Reports 2-1",
    "\u{feff}Official Reports 2-1",
    "\u{200b}\nOfficial Reports 2-1",
  )
  with_tool(() => {
    plain = run_command("sheet -", input: "Appeal dismissed.").stdout
    paged = "Appeal\n\u{c}{header}\ndismissed."
    expect run_command("sheet - --top 'Official Reports #-#'", input: paged)
      == CommandResult { stdout: plain, stderr: "rulingsum: skipped 1 header line\n" }
  })
}

test "a copy in any layout matches, once its headers are declared" (seed: u32) with scenarios {
  var rng = random.new(seed)
  spellings = mixed_words(edit rng, rng.between(1, 150))
  printing = lay_out(edit rng, spellings)
  text = printing.lines.join(["\n", "\r\n", "\r"][rng.below(3)])
  options = printing.options()
  with_tool(() => {
    plain = run_command("sheet -", input: spellings.join(" ")).stdout
    write_file("sheet", plain)
    expect run_command("sheet - {options}", input: text).stdout == plain
    checked = run_command("check sheet - {options}", input: text)
    expect checked.exit_code == 0 and checked.stdout.starts_with("The copy matches the sheet.")
  })
}

test "LF, CR LF and CR each end one line, and a form feed doesn't" with scenarios {
  with_tool(() => {
    listing = run_command("passages -", input: "\u{feff}\n\r\na\u{c}b\rc").stdout
    expect listing.starts_with("passage 1, lines 3-4: ") and listing.ends_with("  a b c\n")
  })
}

test "a check exits with 0 for a match, 1 for a difference and 2 for a bad sheet" with scenarios {
  with_tool(() => {
    good = run_command("sheet -", input: "The fine is $1,250.").stdout
    write_file("sheet", good)
    same = run_command("check sheet -", input: "The fine\nis $1,250.")
    expect same.exit_code == 0 and same.stdout.starts_with("The copy matches the sheet.")

    other = run_command("check sheet - --top #", input: "7\n\nThe fine is $1,520.")
    expect other.exit_code == 1
    expect other.stdout.starts_with("Numbers differ:\n  line 3: altered, passage 1\n1 difference.")

    write_file("sheet", good.replace("/4", "/5"))
    message =
      "sheet can't be used as a sheet: its sums don't add up to its code, so it has been damaged"
    expect run_command("check sheet -", input: "The fine is $1,250.")
      == CommandResult { exit_code: 2, stderr: "rulingsum: {message}\n" }
  })
}

test "a copy whose numbers are all right exits with 1 for any other difference" with scenarios {
  first = "Count one concerns the cheque that was drawn on Monday.\n"
  second = "Count two concerns the cheque that was drawn on Tuesday.\n"
  (kind, miscopied) = each(
    ("altered", first + second.replace("cheque", "chèque")),
    ("missing", copy first),
    ("added", first + second + second),
    ("moved", second + first),
  )
  with_tool(() => {
    write_file("sheet", run_command("sheet -", input: first + second).stdout)
    checked = run_command("check sheet -", input: miscopied)
    expect checked.exit_code == 1 and checked.stdout.starts_with("Wording or order differs:\n")
    expect checked.stdout.contains(": {kind}, ") and checked.stdout.contains("\n1 difference.")
  })
}

test "a wrong fine is found above a footer that's declared twice" with scenarios {
  with_tool(() => {
    options = "--bottom '*' --header 'Page #'"
    right = "The appeal is dismissed.\nThe fine is $500.\nPage 1\n"
    write_file("sheet", run_command("sheet - {options}", input: right).stdout)
    expect run_command("check sheet - {options}", input: right.replace("$500", "$900"))
      == CommandResult {
        exit_code: 1,
        stdout: "Numbers differ:\n  lines 1-2: altered, passage 1\n1 difference. "
          + "The sheet's code is 8f62-7160-30af-cec1, and the copy's is 464f-a2d3-f200-4d7c.\n",
        stderr: "rulingsum: skipped 1 header line\n",
      }
  })
}

test "a citation may be broken between its brackets, even at a page's end" with scenarios {
  with_tool(() => {
    right = "The motion under Rule 12(b)(6) is denied.\n"
    write_file("sheet", run_command("sheet -", input: right).stdout)
    paged = "Page 1\nThe motion under Rule 12(b)\n\u{c}Page 2\n(6) is denied.\n"
    expect run_command("check sheet - --top 'Page #'", input: paged) == CommandResult {
      stdout: "The copy matches the sheet. Its code is e848-3695-658d-0ad9.\n",
      stderr: "rulingsum: skipped 2 header lines\n",
    }

    expect run_command("passages -", input: "See CPLR 3211[a]\n[7] and Roe (1999) (per curiam).\n")
      == CommandResult {
        stdout: "passage 1, lines 1-2: 4fb9065b/7 99e530ff/2\n"
          + "  See CPLR 3211[a][7] and Roe (1999)(per curiam).\n",
      }
  })
}

test "a citation with a wrong part, or with other space in it, is a changed number" with scenarios {
  (right, wrong, report) = each(
    (
      "The claim under section 1681(a)(2)(A) fails.\n",
      "The claim under section 1681(a)(2)\n(B) fails.\n",
      "lines 1-2: altered, passage 1\n1 difference. "
        + "The sheet's code is 4c82-9a0a-7460-9ac3, and the copy's is f3ef-19e9-3a3c-7ea9.\n",
    ),
    (
      "The motion under Rule 12(b)(6) is denied.\n",
      "The motion under Rule 12 (b)(6) is denied.\n",
      "line 1: altered, passage 1 (1 word more, 1 number more)\n1 difference. "
        + "The sheet's code is e848-3695-658d-0ad9, and the copy's is 9d8d-656e-6f77-c57b.\n",
    ),
  )
  with_tool(() => {
    write_file("sheet", run_command("sheet -", input: right).stdout)
    expect run_command("check sheet -", input: wrong)
      == CommandResult { exit_code: 1, stdout: "Numbers differ:\n  {report}" }
  })
}

test "an older sheet is refused, whether or not its sums still hold" with scenarios {
  (older, faithful) = each(
    (
      "rulingsum sheet 1\n816d279e/5 910293a3/1\ncode 54e9-7577-7d60-4735\n",
      "See Roe (1999) (per curiam).\n",
    ),
    (
      "rulingsum sheet 1\n624e478f/7 d0f2839f/1\ncode e848-3695-658d-0ad9\n",
      "The motion under Rule 12(b)(6) is denied.\n",
    ),
    (
      """
        rulingsum sheet 2
        3d56ee38/7
        06af58d1/7 7bd4e6cb/1
        cbe98d6a/7
        1aa5e15b/14 c4b3c54a/1
        8bc90ac4/7 f6b2b4de/1
        code 9de0-73ac-d4eb-7abf

        """,
      three_fines(500, 700, 900),
    ),
  )
  with_tool(() => {
    write_file("s", older)
    message = "s can't be used as a sheet: it was made under older rules and must be made again"
    expect run_command("check s -", input: faithful)
      == CommandResult { exit_code: 2, stderr: "rulingsum: {message}\n" }
  })
}

test "a new sheet is of version 3, in the same form" with scenarios {
  with_tool(() => {
    paged = "The appeal is dismissed.\nThe fine is $500.\n- 1 -\nDRAFT\n"
    expect run_command("sheet - --bottom '- # -' --header DRAFT", input: paged) == CommandResult {
      stdout: "rulingsum sheet 3\n075a9148/8 7bd4e6cb/1\ncode 8f62-7160-30af-cec1\n",
      stderr: "rulingsum: skipped 2 header lines\n",
    }
  })
}

const footnoted = """
  The appellant rented a workshop under a lease.[1] The roof
  failed in the winter, and the respon-
  ________
  [1] The lease is dated 3 March 2019. It fixes the rent at
  $950 a month, payable in ad-
  - 1 -
  \u{c}dent changed the locks.[2] The appeal is allowed with costs.
  ________
  vance on the first day.
  [2] No order of the court was ever sought.
  - 2 -

  """

const endnoted = """
  The appellant rented a workshop under a
  lease.[1] The roof failed in the winter, and
  the respondent changed the locks.[2] The
  appeal is allowed with costs.

  NOTES
  [1] The lease is dated 3 March 2019. It fixes
  \u{c}REPORTS 212
  the rent at $950 a month, payable in advance
  on the first day.
  [2] No order of the court was ever sought.

  """

const sheet_with_notes = """
  rulingsum sheet 3
  6f9f5b2b/12 00d27db3/1
  97aba785/14 8b3f5a34/1
  notes
  a60f97fb/8 a8212a41/3
  914d6ce5/6 c513e603/1
  e47814ed/18 8cda14f2/1
  code edb8-e83a-c551-fadc

  """

const as_footnoted = "--bottom '- # -' --footnotes '___*'"
const as_endnoted = "--top 'REPORTS #' --endnotes NOTES"

test "footnotes and endnotes have the same sheet" with scenarios {
  (text, options, skipped) =
    each((footnoted, as_footnoted, "2 header lines"), (endnoted, as_endnoted, "1 header line"))
  stderr = "rulingsum: skipped {skipped}\nrulingsum: read 4 lines of notes\n"
  with_tool(() => {
    expect run_command("sheet - {options}", input: text)
      == CommandResult { stdout: sheet_with_notes, stderr }
    write_file("s", sheet_with_notes)
    expect run_command("check s - {options}", input: text) == CommandResult {
      stdout: "The copy matches the sheet. Its code is edb8-e83a-c551-fadc.\n",
      stderr,
    }
  })
}

test "notes without words leave a sheet as it was, and notes alone get one" with scenarios {
  option = each("--footnotes", "--endnotes")
  with_tool(() => {
    plain = run_command("sheet -", input: "No jurisdiction.").stdout
    command = "sheet - {option} NOTES {option} '---*'"
    expect run_command(command, input: "No jurisdiction.\nNOTES\n \n")
      == CommandResult { stdout: plain, stderr: "rulingsum: read 0 lines of notes\n" }
    all_notes = run_command(command, input: "-----\n\nNo jurisdiction.")
    expect all_notes.stdout.starts_with("rulingsum sheet 3\nnotes\n35798ff7/2\ncode ")
    expect all_notes.stderr == "rulingsum: read 1 line of notes\n"
  })
}

test "both kinds of notes can't be declared at once" with scenarios {
  command = each("sheet -", "passages -", "check s -")
  with_tool(() => {
    write_file("s", sheet_with_notes)
    message = "--footnotes and --endnotes can't be given together"
    expect run_command("{command} {as_footnoted} {as_endnoted}", input: footnoted)
      == CommandResult { exit_code: 2, stderr: "rulingsum: {message}\n" }
  })
}

test "a sheet with notes needs the copy's to be declared, and its own in place" with scenarios {
  with_tool(() => {
    write_file("s", sheet_with_notes)
    undeclared = "s has notes, so declare the copy's with --footnotes or --endnotes"
    expect run_command("check s - --bottom '- # -'", input: footnoted)
      == CommandResult { exit_code: 2, stderr: "rulingsum: {undeclared}\n" }

    first = "a60f97fb/8 a8212a41/3\n"
    write_file("s", sheet_with_notes.replace("notes\n{first}", "{first}notes\n"))
    damaged =
      "s can't be used as a sheet: its sums don't add up to its code, so it has been damaged"
    expect run_command("check s - {as_footnoted}", input: footnoted)
      == CommandResult { exit_code: 2, stderr: "rulingsum: {damaged}\n" }
  })
}

fn expect_report(text: Str, options: Str, listed: Str, code: Str) {
  write_file("s", sheet_with_notes)
  checked = run_command("check s - {options}", input: text)
  expect checked.exit_code == 1
  expect checked.stdout
    == "{listed} The sheet's code is edb8-e83a-c551-fadc, and the copy's is {code}.\n"
}

test "a note that went into the body is added there, and missing from the notes" with scenarios {
  note = "[1] The lease is dated 3 March 2019."
  listed = """
    Numbers differ:
      lines 2-6: added, passage 2 (8 words more, 3 numbers more)
      line 8: missing, note passage 1 (8 words fewer, 3 numbers fewer)
    2 differences.
    """
  text = endnoted.replace("NOTES\n{note} ", "{note}\nNOTES\n")
  with_tool(() => expect_report(text, as_endnoted, listed, "f390-b304-6403-4fff"))
}

test "notes that were all left out are missing where the body ends" with scenarios {
  listed = """
    Numbers differ:
      line 4: missing, note passages 1-3 (32 words fewer, 5 numbers fewer)
    1 difference.
    """
  text = endnoted.cut_text("\nNOTES").0
  with_tool(() => expect_report(text, as_endnoted, listed, "7ef6-05dd-3342-0056"))
}

test "the body's passages are listed first, and each has only its own part's lines" with scenarios {
  with_tool(() => {
    expect run_command("passages - {as_footnoted}", input: footnoted).stdout == """
      passage 1, lines 1-2: 6f9f5b2b/12 00d27db3/1
        The appellant rented a workshop under a lease.[1] The roof failed in
      passage 2, lines 2, 7: 97aba785/14 8b3f5a34/1
        the winter, and the respondent changed the locks.[2] The appeal is allowed with costs.
      note passage 1, line 4: a60f97fb/8 a8212a41/3
        [1] The lease is dated 3 March 2019.
      note passage 2, lines 4-5: 914d6ce5/6 c513e603/1
        It fixes the rent at $950
      note passage 3, lines 5, 9-10: e47814ed/18 8cda14f2/1
        a month, payable in advance on the first day. [2] No order of the court was ever sought.

      """
  })
}

test "slips in both parts are listed together, each on its own part's lines" with scenarios {
  listed = """
    Numbers differ:
      line 4: altered, note passage 1
    Wording or order differs:
      lines 2, 7: altered, passage 2
      lines 5, 9-10: altered, note passage 3
    3 differences.
    """
  text =
    footnoted.replace("winter", "summer").replace("3 March", "8 March").replace("first", "last")
  with_tool(() => expect_report(text, as_footnoted, listed, "5046-a434-8368-df03"))
}

test "missing text is placed by the words on each side of it in its own part" with scenarios {
  with_tool(() => {
    write_file("s", sheet_with_notes)
    text = footnoted
      .replace(" It fixes the rent at\n$950 a month, payable in ad-", "\n")
      .replace("vance", "a month, payable in advance")
    expect run_command("check s - {as_footnoted}", input: text).stdout
      .starts_with("Numbers differ:\n  lines 4, 9: missing, note passage 2 (")
  })
}

test "a range is split by the other part's wording, and by nothing else" with scenarios {
  (text, places) = each(
    ("a|___||- 1 -|^b", "lines 1-5"),
    ("a||___|x|^|b", "lines 1, 6; line 4"),
    ("___|x|- 1 -|^___|y", "lines 2-5"),
    ("a^___|x^b^___|y^c", "lines 1, 2, 3; lines 2, 3"),
  )
  with_tool(() => {
    input = text.replace("|", "\n").replace("^", "\u{c}")
    listing = run_command("passages - {as_footnoted}", input: input).stdout
    expect listing.lines().filter_map(line => line.cut(':').0.cut_text(", ").1).join("; ") == places
  })
}

test "no layout of the notes changes the sheet" (seed: u32, style: Style) with scenarios {
  var rng = random.new(seed)
  body = mixed_words(edit rng, rng.between(1, 150))
  notes = mixed_words(edit rng, rng.between(1, 80))
  printing = lay_out_notes(edit rng, body, notes, style)
  text = printing.lines.join(["\n", "\r\n", "\r"][rng.below(3)])
  options = "{printing.options()} --{style.name} '___*'"
  with_tool(() => {
    whole = run_command("sheet - {options}", input: text).stdout
    alone = [body, notes].map(part => run_command("sheet -", input: part.join(" ")).stdout)
    expect sums_on(whole) == "{sums_on(alone[0])}notes\n{sums_on(alone[1])}"
    write_file("s", whole)
    expect run_command("check s - {options}", input: text).exit_code == 0
  })
}

fn sums_on(printed: Str) -> Str {
  printed.trim_prefix("rulingsum sheet 3\n").cut_text("code ").0
}

// A line of wording that has just one word.
data ModelLine { word: Text, line: Int, part: Part }

// Returns a copy whose separators begin with =, and its wording.
fn draw_copy(edit rng: random.Rng, style: Style) -> (Text, List<ModelLine>) {
  var text = "", wording = List<ModelLine>(), line = 1, part = Part.body
  for at in 0..rng.below(150) {
    word: Text = ["w{at}.", "w{at}", "w{at}", "={at}", "=DRAFT", ""][rng.below(6)]
    if word != "" and word != "=DRAFT" {
      if part is :body and word.starts_with("=") {
        part = :notes
      } else {
        wording.push(ModelLine { word, line, part })
      }
    }

    ending = ["\n", "\n", "\n", "\n", "\n\u{c}", "\u{c}"][rng.below(6)]
    text.add(word + ending)
    if ending.has('\n') { line += 1 }
    if ending.has('\u{c}') and style is :footnotes { part = :body }
  }

  (text, wording)
}

fn model_place(stretch: [ModelLine]) -> Text {
  var pieces = List<Text>()
  for run in stretch.chunks_by(each => each.part) {
    if run[0].part != stretch[0].part { continue }
    (first, last) = (run[0].line, run[run.size - 1].line)
    pieces.push(if first == last { "{first}" } else { "{first}-{last}" })
  }

  numbers = pieces.join(", ")
  if numbers.to_int() is none { "lines {numbers}" } else { "line {numbers}" }
}

test "each line but a separator is in one part, at its place" (seed: u32, style: Style)
    with scenarios {
  var rng = random.new(seed)
  (text, wording) = draw_copy(edit rng, style)
  expected =
    wording.filter(each => each.part is :body) + wording.filter(each => each.part is :notes)
  with_tool(() => {
    listed = run_command("passages - --header =DRAFT --{style.name} '=*'", input: text)
    var done = 0
    for pair in listed.stdout.lines().chunks(2) {
      spellings = pair[1].words().map(word => copy word)
      own = expected[done..].first_items(spellings.size)
      expect spellings == own.map(each => each.word)
      expect pair[0].starts_with("note ") == (own[0].part is :notes)
      expect own.all(each => each.part == own[0].part)
      ends = [own[0], own[own.size - 1]].map(end => wording.find(end) else panic("it's wording"))
      expect pair[0].contains(", {model_place(wording[ends[0]..ends[1] + 1])}: ")
      done += own.size
    }

    expect done == wording.size
    expect listed.stderr.contains("read {wording.count(each => each.part is :notes)} line")
  })
}

const plain_order = "The respondent changed the locks without an order of the court. "
  + "The lease says so itself: no entry shall be made without notice. "
  + "The respondent shall pay $4,500.00 within thirty days. It is so ordered.\n"

const order_sheet = """
  rulingsum sheet 3
  fc8c611a/16
  4206bc9c/7
  b3484381/8 3b3fbb4a/1
  1f0b31ce/4
  code 2851-93e1-b0f4-da5b

  """

const pleading = """
  ORDER Page 1
  1  The respondent changed the locks with-
  2  out an order of the court. The lease says so itself:
         no entry shall be made
  3      without notice.
  4  The respon-
  - 1 -
  \u{c}ORDER Page 2
  1  dent shall pay $4,500.00
  2\twithin thirty days.
  3  It is so ordered.
  4
  - 2 -
  \u{c}

  """

const as_pleading = "--line-numbers 4 --top 'ORDER Page #' --bottom '- # -'"

test "pleading paper has the sheet of plain paper, once it's declared" with scenarios {
  text = """
     1
     2  The respondent changed the
     3  locks without an order of
     4  the court. The lease says so
     5  itself: no entry shall be
     6  made without notice.
     7
     8  The respondent shall pay
     9  $4,500.00 within thirty
    10  days. It is so ordered.
    11
    12

    """
  with_tool(() => {
    expect run_command("sheet - --line-numbers 12", input: text)
      == CommandResult { stdout: order_sheet }
    expect run_command("sheet -", input: text)
      == run_command("sheet -", input: text.replace("\n", " "))
  })
}

test "a copy on pleading paper matches, and its slips are on the file's lines" with scenarios {
  stderr = "rulingsum: skipped 4 header lines\n"
  with_tool(() => {
    write_file("s", order_sheet)
    expect run_command("check s - {as_pleading}", input: pleading) == CommandResult {
      stdout: "The copy matches the sheet. Its code is 2851-93e1-b0f4-da5b.\n",
      stderr,
    }

    miscopied = pleading.replace("4,500", "4,800")
    expect run_command("check s - {as_pleading}", input: miscopied) == CommandResult {
      exit_code: 1,
      stdout: "Numbers differ:\n  lines 6-11: altered, passages 3-4\n1 difference. "
        + "The sheet's code is 2851-93e1-b0f4-da5b, and the copy's is 165a-b692-9751-f4a3.\n",
      stderr,
    }
  })
}

test "headers and separators are matched without their margin numbers" with scenarios {
  text = """
    1  DRAFT
    2  The appeal is allowed.[1] The respon-
    3  ______
       [1] No order of the court
    4  was ever sought.
    \u{c}1
    2  DRAFT
    3  dent shall bear the costs.
    4

    """
  stdout = """
    passage 1, lines 2, 8: b1451480/10 a0bd0c29/1
      The appeal is allowed.[1] The respondent shall bear the costs.
    note passage 1, lines 4-5: fd00942a/9 b83dbc6b/1
      [1] No order of the court was ever sought.

    """
  stderr = "rulingsum: skipped 2 header lines\nrulingsum: read 2 lines of notes\n"
  with_tool(() => {
    expect run_command("passages - --line-numbers 4 --top DRAFT --footnotes '___*'", input: text)
      == CommandResult { stdout, stderr }
  })
}

test "a page whose margin numbers can't be made out is refused, by its first line" with scenarios {
  command = each("sheet -", "passages -", "check s -")
  (text, trouble) = each(
    (pleading.replace("3  It is", "   It is"), "line 8: 3 is missing"),
    (pleading.replace("no entry", "3 entries"), "line 1: lines 4 and 5 both begin with 3"),
    (pleading.replace("\u{c}", ""), "line 1: lines 6 and 12 both begin with 4"),
    (pleading + " \n1\n2\n3", "line 16: 4 is missing"),
    (pleading + "ORDER Page 3", "line 15: 1 is missing"),
    (copy plain_order, "line 1: 1 is missing"),
  )
  stderr = "rulingsum: -: can't make out the margin numbers of the page at {trouble}\n"
  with_tool(() => {
    write_file("s", order_sheet)
    expect run_command("{command} {as_pleading}", input: text)
      == CommandResult { exit_code: 2, stderr }
  })
}

test "a page may have from 1 to 99 margin numbers" with scenarios {
  count = each(1, 28, 99)
  text = List.filled_by(count, at => "{at + 1}").join("\n") + " {plain_order}"
  with_tool(() => {
    expect run_command("sheet - --line-numbers {count}", input: text).stdout == order_sheet
    plain = run_command("sheet - --line-numbers {count}", input: plain_order)
    expect plain.exit_code == 2 and plain.stdout == "" and plain.stderr.contains("margin numbers")
  })
}

test "any other count of margin numbers is refused" with scenarios {
  count = each("0", "100", "-1", "1.0", "one", "''", "", "99999999999999999999")
  with_tool(() => {
    refused = run_command("sheet - --line-numbers {count}", input: "1 {plain_order}")
    expect refused.exit_code == 2 and refused.stdout == ""
    expect refused.stderr.contains("--line-numbers")
  })
}

test "pages 1 and 28 may have bare page numbers, like any others" with scenarios {
  (edge, place) = each(("--top", 0), ("--bottom", 28))
  var pages = List<Text>()
  for number in 1..=30 {
    var page = List.filled_by(28, at => "{at + 1}".pad_start(2) + "  The fine is $500.")
    page.insert(place, "          {number}")
    pages.push(page.join("\n"))
  }

  with_tool(() => {
    plain = run_command("sheet -", input: "The fine is $500. ".repeat(30 * 28)).stdout
    expect run_command("sheet - --line-numbers 28 {edge} '#'", input: pages.join("\n\u{c}"))
      == CommandResult { stdout: plain, stderr: "rulingsum: skipped 30 header lines\n" }
  })
}

test "margin numbers never change a sheet, and only a copy in doubt is refused" (
  seed: u32,
  style: Style,
) with scenarios {
  var rng = random.new(seed)
  count = rng.between(1, 12)
  var body = mixed_words(edit rng, rng.between(1, 100))
  for _ in 0..rng.below(40) {
    body.insert(rng.below(body.size + 1), "{rng.below(count + 2)}")
  }

  notes = mixed_words(edit rng, rng.below(30))
  printing = lay_out_notes(edit rng, body, notes, style)
  paper = number_lines(edit rng, printing, count)
  ending = ["\n", "\r\n", "\r"][rng.below(3)]
  options = "- {printing.options()} --{style.name} '___*'"
  with_tool(() => {
    for command in ["sheet", "passages"] {
      numbered = paper.numbered.replace("\n", ending)
      answer = run_command("{command} {options} --line-numbers {count}", input: numbered)
      if paper.is_in_doubt and answer.exit_code == 2 {
        expect answer.stdout == "" and answer.stderr.contains(" both begin with ")
      } else if command == "sheet" or not paper.is_in_doubt {
        // Of two bare numbers in a row, either line may be the one that's listed.
        expect answer == run_command("{command} {options}", input: paper.plain)
      }
    }
  })
}

// Checks a copy against a ruling's sheet, and expects this report of its differences.
fn expect_differences(right: Str, wrong: Str, listed: Str, sheet_code: Str, copy_code: Str) {
  write_file("s", run_command("sheet -", input: right).stdout)
  stdout = "{listed} The sheet's code is {sheet_code}, and the copy's is {copy_code}.\n"
  expect run_command("check s -", input: wrong) == CommandResult { exit_code: 1, stdout }
}

fn order_to_pay(tenant: Str, landlord: Str) -> Text {
  "The tenant shall pay {tenant} for the repair of the roof.\n"
    + "The landlord shall pay {landlord} for the change of the locks.\n"
}

test "an amount that goes to the wrong party is a changed number" with scenarios {
  right = order_to_pay("$500", "nothing")
  wrong = order_to_pay("nothing", "$500")
  listed = "Numbers differ:\n  lines 1-2: altered, passages 1-2\n1 difference."
  with_tool(() => {
    expect_differences(right, wrong, listed, "9368-02eb-8086-f0db", "4acc-0883-300d-57c7")
  })
}

fn three_fines(grant: Int, baker: Int, clark: Int) -> Text {
  """
    The court finds Grant guilty of theft.
    The fine for that offence is ${grant}.
    The court finds Baker guilty of fraud.
    The fine for that offence is ${baker}.
    The court finds Clark guilty of arson.
    The fine for that offence is ${clark}.

    """
}

test "fines that trade places are changed numbers, even if the cuts move with them" with scenarios {
  (wrong, finding, code) = each(
    (three_fines(700, 500, 900), "lines 2-5: altered, passages 2-4", "61e0-ae17-d16f-16ae"),
    (three_fines(700, 900, 500), "lines 2-6: altered, passages 2-5", "4079-70ff-e09e-1f13"),
  )
  listed = "Numbers differ:\n  {finding}\n1 difference."
  with_tool(() => {
    expect_differences(three_fines(500, 700, 900), wrong, listed, "9de0-73ac-d4eb-7abf", code)
  })
}

test "two omissions aren't taken for a move of a sentence that the ruling has twice"
    with scenarios {
  adams = "The respondent shall pay Adams the sum of $300.\n"
  baker = "The respondent shall pay Baker the sum of $700.\n"
  leave = "Leave to appeal is refused in that matter.\n"
  payable = "The sum is payable within thirty days of this order.\n"
  right = adams + leave + payable + baker + leave + payable
  wrong = leave + payable + baker + payable
  listed = """
    Numbers differ:
      line 1: missing, passage 1 (9 words fewer, 1 number fewer)
    Wording or order differs:
      lines 3-4: missing, passage 4 (8 words fewer)
    2 differences.
    """
  with_tool(() => {
    expect_differences(right, wrong, listed, "a379-18db-168c-b729", "7fcf-e8dc-f895-77ab")
  })
}

test "a line that has no header's place isn't set aside as the page's number" with scenarios {
  (edge, text, trouble) = each(
    ("--top", "ORDER\n    1 The term is\n1 year and\n2 no more.\n3\n", "2 and 3 both begin with 1"),
    ("--bottom", "1 The fine is\n2 due in\n3 days.\n   3\nPage 1\n", "3 and 4 both begin with 3"),
  )
  stderr =
    "rulingsum: -: can't make out the margin numbers of the page at line 1: lines {trouble}\n"
  with_tool(() => {
    expect run_command("sheet - {edge} '*' --line-numbers 3", input: text)
      == CommandResult { exit_code: 2, stderr }
  })
}

test "a Chinese calculation may be broken after a sign or a quotation mark" with scenarios {
  broken = "误工费为3000元÷\n30天×15天=\n1500元。被告销售了标有“555”\n“999”商标的商品。\n"
  with_tool(() => {
    write_file("s", run_command("sheet -", input: broken.replace("\n", "")).stdout)
    expect run_command("check s -", input: broken)
      == CommandResult { stdout: "The copy matches the sheet. Its code is 3851-f901-ac51-a1d6.\n" }
  })
}

test "a break after the comma in a Chinese amount is still a changed number" with scenarios {
  (right, wrong) = ("罚款1,250元。\n", "罚款1,\n250元。\n")
  listed = """
    Numbers differ:
      lines 1-2: altered, passage 1 (1 word more, 1 number more)
    1 difference.
    """
  with_tool(() => {
    expect_differences(right, wrong, listed, "4d59-06d4-8a71-634d", "d114-95a9-a782-a342")
  })
}
