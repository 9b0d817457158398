import random
import ./helpers { declared, kept_lines, sketched_lines }

test "a margin number is first on its line, and is followed by space or the line's end" {
  before = each("", "   ", "\t", "\u{a0}\u{3000}", "\u{feff} ")
  number = each(1, 10, 99)
  after = each("", " ", "  2 months", "\tx", "\u{a0}é")
  text = "{before}{number}{after}"
  expect find_lead(text) is some(lead) and lead.number == number and text[lead.end..] == after
}

test "only a whole word from 1 to 99, in plain digits, can be a margin number" {
  expect find_lead(each("", " ", "a 1", "- 1 -", "+1", "-1", "0", "01", "100", "１", "٣")) is none
  expect find_lead(each("1.", "1a", "1,250", "1-", "1\u{ad}", "1\u{301}", "1²")) is none
  expect find_lead("9".repeat(30)) is none
}

fn page_of(sketch: Str) -> List<PageLine> {
  lines = sketched_lines(sketch)
  List.filled_by(lines.size, at => PageLine {
    text: lines[at],
    line: at + 1,
    lead: find_lead(lines[at]),
  })
}

test "unnumbered lines may come anywhere, and begin with a number that's out of turn" {
  expect find_numbered_lines(page_of("2|1 a|b|3 days|2 2 c|1 See|3|4 d|2"), 3) == [1, 4, 6]
}

test "a margin number that's missing or out of order is named" {
  expect find_numbered_lines(page_of(each("1 a|b|3 c", "2 b|1 a|3 c", "1")), 3) fails :missing(2)
}

test "a margin number that either of two lines could have is never guessed" {
  expect find_numbered_lines(page_of("1 pay|   2 months|2 rent|3"), 3) fails :repeated(2, 2, 3)
  expect find_numbered_lines(page_of("1 a|2 b|1 c|2 d"), 2) fails :repeated(2, 2, 4)
}

// Returns every way to pick 1 to `count` in order.
fn all_numberings(numbers: [Int], count: Int) -> List<List<Int>> {
  if count == 0 { return [[]] }
  var found = List<List<Int>>()
  for at, number in numbers {
    if number != count { continue }
    for start in all_numberings(numbers[..at], count - 1) { found.push(start + [at]) }
  }

  found
}

test "the numbered lines are found exactly if there's one way to pick them" (seed: u32) {
  var rng = random.new(seed)
  count = rng.between(1, 5)
  var numbers = List.filled_by(count, at => at + 1).filter(_ => rng.chance(0.9))
  for _ in 0..rng.below(5) { numbers.insert(rng.below(numbers.size + 1), rng.below(7)) }

  page = page_of(numbers.map(number => "{number} a").join("|"))
  if all_numberings(numbers, count) is [only] {
    expect find_numbered_lines(page, count) == only
  } else {
    expect find_numbered_lines(page, count) fails _
  }
}

// Returns the lines that aren't blank once the margin numbers are off.
fn plain(
  sketch: Str,
  anywhere: [Text] = [],
  top: [Text] = [],
  bottom: [Text] = [],
  count: MarginNumber = 2,
) -> Text {
  var margin = Margin.new(count, declared(anywhere, top, bottom)), kept = List<Text>()
  for index, line in sketched_lines(sketch) {
    margin.add_line(line, index + 1, (rest, _) => kept.push(rest.replace("\u{c}", "^").trim()))
  }

  margin.end_page((rest, _) => kept.push(rest.trim()))
  kept.filter(line => not line.is_empty()).join("|")
}

test "a form feed anywhere starts the margin numbers again, and a blank page needs none" {
  expect plain("^1 a|2^1|2 b^ |\u{a0}^^|1 c|2") == "^|a|^|b|^|^|^|c"
}

test "a declared page number that's past the margin isn't a margin number" {
  expect plain("    1|1 a|2 b", top: ["#"]) == "1|a|b"
  expect plain("1 a|2 b|  1 See c|\t2|ORDER", bottom: ["#", "ORDER"]) == "a|b|1 See c|2|ORDER"
  expect plain("1 a|2 b|    2 of 9", anywhere: ["# of #"]) == "a|b|2 of 9"
}

test "a declared page number may be beside a blank line that has the same margin number" {
  expect plain("1|1|2||2", top: ["#"], bottom: ["#"]) == "1|2"
  expect plain(each("1|1", "    1|1", "1|    1"), anywhere: ["#"], count: 1) == "1"
  expect plain("1|2|a|2", bottom: ["#"]) fails UnclearPage { .. }
}

test "a number that may be the margin's isn't taken for a page number" {
  // This page may have no footer, and then "2 months" is wording.
  last = each("2", " 2", "\u{feff}\u{feff}2")
  expect plain("1 pay for|2 months|{last}", bottom: ["#"]) fails UnclearPage { .. }
  expect plain("1 pay for|2 months|    2", top: ["#"]) fails UnclearPage { .. }
  expect plain("1 a|    2", bottom: ["#"]) == "a"
}

test "a page number has to be skipped in its own place, among the other header lines" {
  page = "ORDER|    1|1 a|2 b"
  expect plain(page, top: ["ORDER", "#"]) == "ORDER|1|a|b"
  expect plain(page, anywhere: ["ORDER"], top: ["#"]) == "ORDER|1|a|b"
  expect plain(page, anywhere: ["#"]) == "ORDER|1|a|b"
  expect plain(page, top: ["#"]) fails UnclearPage { .. }
  expect plain(page, top: ["#", "ORDER"]) fails UnclearPage { .. }
  expect plain("1 a|2|2|ORDER", bottom: ["*"]) fails UnclearPage { .. }
  expect plain("ORDER|    1 a|2|2", top: ["*"], bottom: ["#"]) == "ORDER|a|2"
}

fn wording_of(lines: [Text], headers: Headers) -> List<Text> {
  kept_lines(lines, headers).map(kept => copy kept.text.trim())
}

fn draw_patterns(edit rng: random.Rng, most: Int) -> List<Text> {
  List.filled_by(rng.between(0, most), _ => copy ["*", "#", "# *", "ORDER"][rng.below(4)])
}

// A page has the margin numbers 1 and 2, among other lines that may begin with those too.
fn expect_plain_wording(edit rng: random.Rng) {
  anywhere = draw_patterns(edit rng, rng.below(2))
  (top, bottom) = (draw_patterns(edit rng, 2), draw_patterns(edit rng, 2))
  headers = declared(anywhere, top, bottom)
  lines: List<Text> = List.filled_by(rng.between(2, 5), at => {
    ["ORDER", "ORDER", "", "1", "2", "1 w{at}", "2 w{at}"][rng.below(7)]
  })

  first = rng.below(lines.size - 1)
  numbered = [first, rng.between(first + 1, lines.size - 1)]
  indented = rng.below(lines.size)
  var printed = copy lines
  for index, at in numbered { printed[at] = "{index + 1} {lines[at]}" }
  printed[indented] = "    {printed[indented]}"
  read_back = plain(printed.join("|"), anywhere, top, bottom) catch UnclearPage { .. } { return }
  if wording_of(read_back.split('|').map(line => copy line), headers)
      == wording_of(lines, headers) {
    return
  }

  // README.md allows this for an indented margin number, on a line that's skipped if it's left on.
  expect numbered.has(indented)
    and kept_lines(printed, headers).all(kept => kept.line != indented + 1)
}

test "a page that isn't refused has plain paper's wording, whatever is declared" (seed: u32) {
  var rng = random.new(seed)
  for _ in 0..50 { expect_plain_wording(edit rng) }
}
