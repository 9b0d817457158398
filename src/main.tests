// These tests run the real main on a simulated machine, and try each command in its simplest form.
// Those in end_to_end/ use the same helpers, and have a file for each subject.
import server/scenarios { CommandResult, run_command, write_file }

pub fn with_tool(scene: fn()) { scenarios.run(main, autostart: false, scene) }

pub fn sheet_of(text: Str, options: Str = "") -> Text {
  run_command("sheet - {options}", input: text).stdout
}

// The sheet goes in a file named s.
pub fn run_check(printed_sheet: Str, text: Str, options: Str = "") -> CommandResult {
  write_file("s", printed_sheet)
  run_command("check s - {options}", input: text)
}

// What a check answers if the copy differs. `listed` is its report, as far as the codes.
pub fn report_of(listed: Str, sheet_code: Str, copy_code: Str, stderr: Str = "") -> CommandResult {
  stdout = "{listed} The sheet's code is {sheet_code}, and the copy's is {copy_code}.\n"
  CommandResult { exit_code: 1, stdout, stderr }
}

test "two layouts have the same sheet, and two wordings don't" with scenarios {
  with_tool(() => {
    first = run_command("sheet -", input: "The appellant shall pay $1,250.\n")
    expect first.exit_code == 0 and first.stdout.starts_with("rulingsum sheet 3\n")
    expect run_command("sheet -", input: "  The appel-\nlant shall\npay  $1,250.") == first
    expect sheet_of("The appellant shall pay $1.250.\n") != first.stdout
  })
}

test "there's no sheet for a file that's missing or has no words" with scenarios {
  with_tool(() => {
    expect run_command("sheet x")
      == CommandResult { exit_code: 2, stderr: "rulingsum: x: no such file or folder\n" }
    expect run_command("sheet -", input: " \n")
      == CommandResult { exit_code: 2, stderr: "rulingsum: -: there's no wording in it\n" }
  })
}

test "a check exits with 0 for a match, 1 for a difference and 2 for a bad sheet" with scenarios {
  with_tool(() => {
    good = sheet_of("The fine is $1,250.")
    same = run_check(good, "The fine\nis $1,250.")
    expect same.exit_code == 0 and same.stdout.starts_with("The copy matches the sheet.")

    other = run_check(good, "7\n\nThe fine is $1,520.", "--top #")
    expect other.exit_code == 1
    expect other.stdout.starts_with("Numbers differ:\n  line 3: altered, passage 1\n1 difference.")

    message =
      "s can't be used as a sheet: its sums don't add up to its code, so it has been damaged"
    expect run_check(good.replace("/4", "/5"), "The fine is $1,250.")
      == CommandResult { exit_code: 2, stderr: "rulingsum: {message}\n" }
  })
}

test "passages are listed with their lines, codes and words" with scenarios {
  with_tool(() => {
    expect run_command("passages -", input: "No juris-\r\ndiction.").stdout
      == "passage 1, lines 1-2: 35798ff7/2\n  No jurisdiction.\n"
  })
}

test "another encoding is refused, since its accents would be lost" with scenarios {
  with_tool(() => {
    expect run_command("passages -", input: ['a', '\n', 0xe9])
      == CommandResult { exit_code: 2, stderr: "rulingsum: -: line 2 isn't UTF-8\n" }
  })
}

test "LF, CR LF and CR each end one line, and a form feed doesn't" with scenarios {
  with_tool(() => {
    listing = run_command("passages -", input: "\u{feff}\n\r\na\u{c}b\rc").stdout
    expect listing.starts_with("passage 1, lines 3-4: ") and listing.ends_with("  a b c\n")
  })
}
