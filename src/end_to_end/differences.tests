// What a check says about text that was altered, lost, added or moved.
import server/scenarios
import ../main { report_of, run_check, sheet_of, with_tool }

test "a copy whose numbers are all right exits with 1 for any other difference" with scenarios {
  first = "Count one concerns the cheque that was drawn on Monday.\n"
  second = "Count two concerns the cheque that was drawn on Tuesday.\n"
  (kind, miscopied) = each(
    ("altered", first + second.replace("cheque", "chèque")),
    ("missing", copy first),
    ("added", first + second + second),
    ("moved", second + first),
  )
  with_tool(() => {
    checked = run_check(sheet_of(first + second), miscopied)
    expect checked.exit_code == 1 and checked.stdout.starts_with("Wording or order differs:\n")
    expect checked.stdout.contains(": {kind}, ") and checked.stdout.contains("\n1 difference.")
  })
}

test "a moved sentence and an added one beside it are separate findings" with scenarios {
  first = "Count one concerns the cheque that was drawn on Monday.\n"
  rest = """
    Count two concerns the cheque that was drawn on Tuesday.
    Count three concerns the cheque that was drawn on Wednesday.
    Count four concerns the cheque that was drawn on Thursday.

    """
  listed = """
    Wording or order differs:
      line 4: moved, passage 1
      line 5: added, not on the sheet (4 words more)
    2 differences.
    """
  with_tool(() => {
    expect run_check(sheet_of(first + rest), rest + first + "It is so ordered.\n")
      == report_of(listed, "b778-8e1e-6128-ae57", "2c93-a3fc-fbc7-3cfb")
  })
}

test "two omissions aren't taken for a move of a sentence that the ruling has twice"
    with scenarios {
  adams = "The respondent shall pay Adams the sum of $300.\n"
  baker = "The respondent shall pay Baker the sum of $700.\n"
  leave = "Leave to appeal is refused in that matter.\n"
  payable = "The sum is payable within thirty days of this order.\n"
  right = adams + leave + payable + baker + leave + payable
  wrong = leave + payable + baker + payable
  listed = """
    Numbers differ:
      line 1: missing, passage 1 (9 words fewer, 1 number fewer)
    Wording or order differs:
      lines 3-4: missing, passage 4 (8 words fewer)
    2 differences.
    """
  with_tool(() => {
    expect run_check(sheet_of(right), wrong)
      == report_of(listed, "a379-18db-168c-b729", "7fcf-e8dc-f895-77ab")
  })
}

fn order_to_pay(tenant: Str, landlord: Str) -> Text {
  "The tenant shall pay {tenant} for the repair of the roof.\n"
    + "The landlord shall pay {landlord} for the change of the locks.\n"
}

test "a copy with no words lacks every passage, at no line" with scenarios {
  listed = """
    Numbers differ:
      the whole copy: missing, passages 1-2 (22 words fewer, 2 numbers fewer)
    1 difference.
    """
  with_tool(() => {
    expect run_check(sheet_of(order_to_pay("$500", "$700")), " \n\u{c}\n")
      == report_of(listed, "ec51-9365-3cbe-dca6", "0000-0000-0000-0000")
  })
}

test "neighboring sentences that trade places, with other amounts, are changed numbers"
    with scenarios {
  right = order_to_pay("$500", "$700")
  wrong = right.lines().reversed().join("\n") + "\n"
  listed = "Numbers differ:\n  lines 1-2: altered, passages 1-2\n1 difference."
  with_tool(() => {
    expect run_check(sheet_of(right), wrong)
      == report_of(listed, "ec51-9365-3cbe-dca6", "6ae0-42e7-aae7-e989")
  })
}

test "an amount that goes to the wrong party is a changed number" with scenarios {
  right = order_to_pay("$500", "nothing")
  wrong = order_to_pay("nothing", "$500")
  listed = "Numbers differ:\n  lines 1-2: altered, passages 1-2\n1 difference."
  with_tool(() => {
    expect run_check(sheet_of(right), wrong)
      == report_of(listed, "9368-02eb-8086-f0db", "4acc-0883-300d-57c7")
  })
}

pub fn three_fines(grant: Int, baker: Int, clark: Int) -> Text {
  """
    The court finds Grant guilty of theft.
    The fine for that offence is ${grant}.
    The court finds Baker guilty of fraud.
    The fine for that offence is ${baker}.
    The court finds Clark guilty of arson.
    The fine for that offence is ${clark}.

    """
}

test "fines that trade places are changed numbers, even if the cuts move with them" with scenarios {
  (wrong, finding, code) = each(
    (three_fines(700, 500, 900), "lines 2-5: altered, passages 2-4", "61e0-ae17-d16f-16ae"),
    (three_fines(700, 900, 500), "lines 2-6: altered, passages 2-5", "4079-70ff-e09e-1f13"),
  )
  listed = "Numbers differ:\n  {finding}\n1 difference."
  with_tool(() => {
    expect run_check(sheet_of(three_fines(500, 700, 900)), wrong)
      == report_of(listed, "9de0-73ac-d4eb-7abf", code)
  })
}
