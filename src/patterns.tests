import ./helpers { parsed }

fn matches(pattern: Str, line: Str) -> Bool { parsed([pattern])[0].matches(line) }

test matches {
  "Page # of #", "   Page  3\tof 12 " => true
  "Page # of #", "Page three of 12"   => false
  "Page #", "see Page 3"              => false
  "Page #", "Page 3 says"             => false
  "Page #", "Page3"                   => false
  "- ### -", "- 7 -"                  => true
  "ORTEGA v. *", "ORTEGA v. MILL CO." => true
  "* Rep. #", "2 Rep. x Rep. 40"      => true
  "\\*#", "*412"                      => true
  "\\*#", "x412"                      => false
  "No. \\#\\\\", "No. #\\"            => true
  "Arrêt #", "Arre\u{302}t\u{a0}4"    => true
  "Arrêt #", "Arret 4"                => false
}

test "a page number may be in any script" {
  digits = each("１２", "٣", "๓๔", "१२", "1２")
  expect matches("- # -", "- {digits} -") and matches("* #", "a {digits}")
  expect not matches("- # -", "- {digits}é -") and not matches("- 12 -", "- {digits} -")
}

expect Pattern.parse(each("", " \t", "a\\")) is none

table Symbol | text: Str {
  letter     | "a"
  digit      | "1"
  space      | " "
  hash       | "#"
  star       | "*"
}

// Tries every way of dividing the line among the pattern's characters.
fn plainly_matches(pattern: [u8], line: [u8]) -> Bool {
  first = pattern.first() else return line.is_empty()
  if first == '*' {
    return any n in 0..=line.size { plainly_matches(pattern[1..], line[n..]) }
  }

  if first != '#' and first != ' ' {
    return line.first() == first and plainly_matches(pattern[1..], line[1..])
  }

  run = line.find_where(byte => byte != if first == '#' { '1' } else { ' ' }) else line.size
  repeats = pattern.find_where(byte => byte != first) else pattern.size
  run > 0 and plainly_matches(pattern[repeats..], line[run..])
}

test "matching a pattern agrees with a plain search" (pattern: [Symbol; 4], line: List<Symbol>) {
  spelled = pattern.map(symbol => symbol.text).join("")
  if spelled.is_blank() { return }
  for size in 0..=min(line.size, 10) {
    text = line[..size].map(symbol => symbol.text).join("")
    expect matches(spelled, text) == plainly_matches(spelled.trim(), text.trim())
  }
}
