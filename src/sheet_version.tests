// The codes that are pinned to the sheet's version.
//
// Sheets are kept for years. If a code in this file changes, sheets that were already printed no
// longer match. So never change one without giving sheets a new version, in sheet.stet.
import random
import ./helpers { declared, scan }
import ./parts { Parts }
import ./passages { Passage }
import ./plain_words { Symbol }
import ./printer { made_up_words }
import ./sheet

fn title_and_code(scanned: [Passage]) -> Text {
  entries = Parts { body: scanned.map(each => each.sums) }
  "{sheet.write(entries).cut('\n').0}: {sheet.code_of(entries)}"
}

test "the version fixes the codes of ordinary text" {
  var rng = random.new(1)
  expect title_and_code(scan([made_up_words(edit rng, 2000).join(" ")]))
    == "rulingsum sheet 3: bb51-3fd0-1ad2-9b25"
}

test "the version fixes how each character is read" {
  var lines = List<Text>()
  for code in 0..0x20000 {
    c = Char.of(u32(code)) else continue
    lines.push("a{c} b a-{c}b 罰{c} 1 (a) {c} (b)")
  }

  expect title_and_code(scan(lines)) == "rulingsum sheet 3: 1ba5-60b3-bf70-c3fd"
}

test "the version fixes how any three symbols are read together" {
  var text = ""
  for first in Symbol.all {
    for second in Symbol.all {
      for third in Symbol.all { text.add("a{first.text}{second.text}{third.text}a\n") }
    }
  }

  expect title_and_code(scan(text.lines().map(line => copy line)))
    == "rulingsum sheet 3: 5063-f63a-050e-ab57"
}

test "the version fixes which lines of a page are skipped" {
  var rng = random.new(1)
  lines: List<Text> =
    List.filled_by(2000, _ => ["a", "7", "Page 7", "DRAFT", "", "\u{c}"][rng.below(6)])
  headers = declared(anywhere: ["DRAFT", "Page #"], top: ["Page #", "*#"], bottom: ["*#", "Page #"])
  expect title_and_code(scan(lines, headers)) == "rulingsum sheet 3: 4ba3-9ba4-c604-c827"
}
