// Declaring headers and footers, with --top, --bottom and --header.
import random
import server/scenarios { CommandResult, run_command }
import ../main { run_check, sheet_of, with_tool }
import ../printer { lay_out, mixed_words }

test "declared headers don't change the sheet, even inside a word" with scenarios {
  with_tool(() => {
    plain = sheet_of("No jurisdiction since 1984")
    paged = "ORTEGA\nNo juris-\n-1-\n\u{c}ORTEGA\ndiction since\n1984\n-2-\n"
    expect run_command("sheet - --top ORTEGA --bottom -#-", input: paged)
      == CommandResult { stdout: plain, stderr: "rulingsum: skipped 4 header lines\n" }
    expect run_command("sheet - --header OR* --header -#-", input: paged).stdout == plain
    expect run_command("sheet - --header ORTEGA", input: paged).stdout != plain
    expect run_command("sheet - --header=", input: paged).exit_code == 2
  })
}

test "a header is found despite a ligature or a character that can't be seen" with scenarios {
  header = each(
    "Oﬃcial Reports 2-1",
    "Official Reports 2\u{2011}1",
    "Offi\u{ad}cial Reports 2-1",
    "\u{feff}Official Reports 2-1",
    "\u{200b}\nOfficial Reports 2-1",
  )
  with_tool(() => {
    plain = sheet_of("Appeal dismissed.")
    paged = "Appeal\n\u{c}{header}\ndismissed."
    expect run_command("sheet - --top 'Official Reports #-#'", input: paged)
      == CommandResult { stdout: plain, stderr: "rulingsum: skipped 1 header line\n" }
  })
}

test "wording that looks like a header is kept, once the header's places are used up"
    with scenarios {
  text = "[*1]\nThe court follows\n\u{c}ORTEGA v. MILL CO.\n[*2]\n"
    + "ORTEGA v. HALE, decided in\n1984.\n"
  with_tool(() => {
    expect run_command(`passages - --top 'ORTEGA v. *' --top '[\*#]'`, input: text)
      == CommandResult {
        stdout: "passage 1, lines 2-6: 59660637/9 d71f5b08/1\n"
          + "  The court follows ORTEGA v. HALE, decided in 1984.\n",
        stderr: "rulingsum: skipped 3 header lines\n",
      }
  })
}

test "a ruling that has only headers gets no sheet" with scenarios {
  stderr = "rulingsum: skipped 2 header lines\nrulingsum: -: there's no wording in it\n"
  with_tool(() => {
    expect run_command("sheet - --header 'Page #'", input: "Page 1\n\u{c}Page 2\n")
      == CommandResult { exit_code: 2, stderr }
  })
}

test "a wrong fine is found above a footer that's declared twice" with scenarios {
  with_tool(() => {
    options = "--bottom '*' --header 'Page #'"
    right = "The appeal is dismissed.\nThe fine is $500.\nPage 1\n"
    expect run_check(sheet_of(right, options), right.replace("$500", "$900"), options)
      == CommandResult {
        exit_code: 1,
        stdout: "Numbers differ:\n  lines 1-2: altered, passage 1\n1 difference. "
          + "The sheet's code is 8f62-7160-30af-cec1, and the copy's is 464f-a2d3-f200-4d7c.\n",
        stderr: "rulingsum: skipped 1 header line\n",
      }
  })
}

test "a copy in any layout matches, once its headers are declared" (seed: u32) with scenarios {
  var rng = random.new(seed)
  spellings = mixed_words(edit rng, rng.between(1, 150))
  printing = lay_out(edit rng, spellings)
  text = printing.lines.join(["\n", "\r\n", "\r"][rng.below(3)])
  options = printing.options()
  with_tool(() => {
    plain = sheet_of(spellings.join(" "))
    expect sheet_of(text, options) == plain
    checked = run_check(plain, text, options)
    expect checked.exit_code == 0 and checked.stdout.starts_with("The copy matches the sheet.")
  })
}
