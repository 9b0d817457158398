// The form of a sheet, and those that are too old to use.
import server/scenarios { CommandResult, run_command, write_file }
import ../main { with_tool }
import ./differences { three_fines }

test "a sheet is printed as version 3, with its sums and its code" with scenarios {
  with_tool(() => {
    paged = "The appeal is dismissed.\nThe fine is $500.\n- 1 -\nDRAFT\n"
    expect run_command("sheet - --bottom '- # -' --header DRAFT", input: paged) == CommandResult {
      stdout: "rulingsum sheet 3\n075a9148/8 7bd4e6cb/1\ncode 8f62-7160-30af-cec1\n",
      stderr: "rulingsum: skipped 2 header lines\n",
    }
  })
}

test "a mailed sheet matches a copy in a file, however that's encoded and broken" with scenarios {
  mailed = "\r\n  rulingsum sheet 3\r\n\r\n  88da3df0/11 837923fc/1\r\n\r\n"
    + "  code 2700-6fda-2a37-8d1d\r\n\r\n  "
  text = "The oﬃce of Judge Pen\u{303}a has juris\u{ad}\rdiction for 2019\u{2011}\r20 "
    + "and/\ror\u{a0}later."
  with_tool(() => {
    write_file("s", mailed)
    write_file("copy.txt", text)
    expect run_command("check s copy.txt")
      == CommandResult { stdout: "The copy matches the sheet. Its code is 2700-6fda-2a37-8d1d.\n" }
  })
}

test "an older sheet is refused, whether or not its sums still hold" with scenarios {
  (older, faithful) = each(
    (
      "rulingsum sheet 1\n816d279e/5 910293a3/1\ncode 54e9-7577-7d60-4735\n",
      "See Roe (1999) (per curiam).\n",
    ),
    (
      "rulingsum sheet 1\n624e478f/7 d0f2839f/1\ncode e848-3695-658d-0ad9\n",
      "The motion under Rule 12(b)(6) is denied.\n",
    ),
    (
      """
        rulingsum sheet 2
        3d56ee38/7
        06af58d1/7 7bd4e6cb/1
        cbe98d6a/7
        1aa5e15b/14 c4b3c54a/1
        8bc90ac4/7 f6b2b4de/1
        code 9de0-73ac-d4eb-7abf

        """,
      three_fines(500, 700, 900),
    ),
  )
  with_tool(() => {
    write_file("s", older)
    message = "s can't be used as a sheet: it was made under older rules and must be made again"
    expect run_command("check s -", input: faithful)
      == CommandResult { exit_code: 2, stderr: "rulingsum: {message}\n" }
  })
}
