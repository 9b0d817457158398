// Where a copy may break its lines, and where a break is a change.
import server/scenarios { CommandResult, run_command }
import ../main { report_of, run_check, sheet_of, with_tool }

test "a citation may be broken between its brackets, even at a page's end" with scenarios {
  with_tool(() => {
    right = "The motion under Rule 12(b)(6) is denied.\n"
    paged = "Page 1\nThe motion under Rule 12(b)\n\u{c}Page 2\n(6) is denied.\n"
    expect run_check(sheet_of(right), paged, "--top 'Page #'") == CommandResult {
      stdout: "The copy matches the sheet. Its code is e848-3695-658d-0ad9.\n",
      stderr: "rulingsum: skipped 2 header lines\n",
    }

    expect run_command("passages -", input: "See CPLR 3211[a]\n[7] and Roe (1999) (per curiam).\n")
      == CommandResult {
        stdout: "passage 1, lines 1-2: 4fb9065b/7 99e530ff/2\n"
          + "  See CPLR 3211[a][7] and Roe (1999)(per curiam).\n",
      }
  })
}

test "a citation with a wrong part, or with other space in it, is a changed number" with scenarios {
  (right, wrong, report) = each(
    (
      "The claim under section 1681(a)(2)(A) fails.\n",
      "The claim under section 1681(a)(2)\n(B) fails.\n",
      "lines 1-2: altered, passage 1\n1 difference. "
        + "The sheet's code is 4c82-9a0a-7460-9ac3, and the copy's is f3ef-19e9-3a3c-7ea9.\n",
    ),
    (
      "The motion under Rule 12(b)(6) is denied.\n",
      "The motion under Rule 12 (b)(6) is denied.\n",
      "line 1: altered, passage 1 (1 word more, 1 number more)\n1 difference. "
        + "The sheet's code is e848-3695-658d-0ad9, and the copy's is 9d8d-656e-6f77-c57b.\n",
    ),
  )
  with_tool(() => {
    expect run_check(sheet_of(right), wrong)
      == CommandResult { exit_code: 1, stdout: "Numbers differ:\n  {report}" }
  })
}

test "a Chinese calculation may be broken after a sign or a quotation mark" with scenarios {
  broken = "误工费为3000元÷\n30天×15天=\n1500元。被告销售了标有“555”\n“999”商标的商品。\n"
  with_tool(() => {
    expect run_check(sheet_of(broken.replace("\n", "")), broken)
      == CommandResult { stdout: "The copy matches the sheet. Its code is 3851-f901-ac51-a1d6.\n" }
  })
}

test "a break after the comma in a Chinese amount is still a changed number" with scenarios {
  (right, wrong) = ("罚款1,250元。\n", "罚款1,\n250元。\n")
  listed = """
    Numbers differ:
      lines 1-2: altered, passage 1 (1 word more, 1 number more)
    1 difference.
    """
  with_tool(() => {
    expect run_check(sheet_of(right), wrong)
      == report_of(listed, "4d59-06d4-8a71-634d", "d114-95a9-a782-a342")
  })
}
