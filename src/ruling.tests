import random
import unicode
import ./findings { Finding }
import ./helpers { compare_bodies, declared, is_on, scan, sums_of }
import ./printer { Printing, lay_out, made_up_words, mixed_words }
import ./sums { Sums }

fn scan_pages(printing: Printing) -> List<Passage> {
  Printing { lines, top, bottom, anywhere } = printing
  scan(lines, declared(anywhere, top, bottom))
}

fn line_with(mark: Str, printing: Printing) -> Int {
  1 + (printing.lines.find_where(text => text.contains(mark)) else panic("it's in the copy"))
}

test "no layout changes the sums" (seed: u32, count: u8) {
  var rng = random.new(seed)
  spellings = mixed_words(edit rng, count)
  expect scan_pages(lay_out(edit rng, spellings)).map(each => each.sums) == sums_of(spellings)
}

test "a character that's only layout in the wording is only layout in a header" {
  var missed = List<Text>()
  for code in 0..0x10000 {
    c = Char.of(u32(code)) else continue
    if c is '\n' | '\r' | '\u{c}' { continue }
    as_wording = sums_of(["1{c}2"])
    for plain in ["", " ", "-", unicode.nfkd("{c}")] {
      if plain == "{c}" or sums_of(["1{plain}2"]) != as_wording { continue }
      if not is_all_header(["1{c}2"], "1{plain}2") or not is_all_header(["1{plain}2"], "1{c}2") {
        missed.push_unique(code.hex(4))
      }
    }

    // A line with no wording is blank, so it isn't the page's first or last.
    if sums_of(["{c}"]).is_empty() and not is_all_header(["{c}", "Page 1", "{c}"], "Page #") {
      missed.push_unique(code.hex(4))
    }
  }

  expect missed == []
}

fn is_all_header(lines: [Text], pattern: Str) -> Bool {
  scan(lines, declared(top: [pattern])).is_empty()
    and scan(lines, declared(bottom: [pattern])).is_empty()
}

test "passages are in order, and each begins and ends on its own words' lines" (seed: u32) {
  var rng = random.new(seed)

  // Layout can't split or join these words, and each can be found by its number.
  spellings = List.filled_by(rng.below(300), at => "<{at}>")
  printing = lay_out(edit rng, spellings)
  var next = 0
  for passage in scan_pages(printing) {
    expect passage.lines.first == line_with(spellings[next], printing)
    next += passage.sums.word_count
    expect passage.lines.last == line_with(spellings[next - 1], printing)
  }

  expect next == spellings.size
}

// The first is the right spelling. Each has a mark that layout can't split, to find its line by. A
// lost word has one on each side.
table Slip     | right: Str | wrong: Str | is_number: Bool {
  digit        | "@1,250"   | "@1,350"   | true
  swapped      | "@1,250"   | "@1,520"   | true
  comma        | "@1,250"   | "@1.250"   | true
  lost_point   | "@12.5"    | "@125"     | true
  split_number | "@1250"    | "@12 50"   | true
  lost_range   | "@12-50"   | "@1250"    | true
  lost_sign    | "@(-5)"    | "@(5)"     | true
  superscript  | "@10²"     | "@102"     | true
  lost_accent  | "@é"       | "@e"       | false
  other_accent | "@é"       | "@è"       | false
  capital      | "@a"       | "@A"       | false
  extra_word   | "a"        | "a @"      | false
  lost_word    | "@ a @"    | "@ @"      | false
  lost_comma   | "@a,"      | "@a"       | false
}

test "one slip is one finding, on its line of the copy" (seed: u32, slip: Slip) {
  expect_found(seed, slip)
}

test "an extra word that evens out two cuts by chance is still one finding" {
  expect_found(1, :split_number)
}

fn has_other_total(finding: Finding) -> Bool { finding.expected.numbers != finding.found.numbers }

// A slip in the wording can move a cut past a number, which then looks like an amount that shifted.
fn has_shifted_number(finding: Finding, expected: [Sums], found: [Passage]) -> Bool {
  expected_counts =
    expected[finding.in_sheet.start..finding.in_sheet.end].map(sums => sums.numbers.count)
  found_counts =
    found[finding.in_copy.start..finding.in_copy.end].map(each => each.sums.numbers.count)
  expected_counts.size == found_counts.size and expected_counts != found_counts
}

fn expect_found(seed: u32, slip: Slip) {
  var rng = random.new(seed)
  before = made_up_words(edit rng, rng.below(100)) + ["to"]
  after = ["to"] + made_up_words(edit rng, rng.below(100))
  printing = lay_out(edit rng, before + [slip.wrong] + after)
  (expected, found) = (sums_of(before + [slip.right] + after), scan_pages(printing))
  listed = compare_bodies(expected, found)
  expect listed.size == 1
  expect any index, text in printing.lines { text.has('@') and is_on(listed[0], index + 1) }
  expect has_other_total(listed[0]) == slip.is_number
  expect listed[0].numbers_differ
    == (slip.is_number or has_shifted_number(listed[0], expected, found))
  expect listed[0].kind() == :altered
}

test "text that's left out is reported at the word before it or the word after it" (seed: u32) {
  var rng = random.new(seed)
  before = made_up_words(edit rng, rng.below(100)) + ["to", "@"]
  lost = made_up_words(edit rng, 30 + rng.below(60))
  after = ["&", "to"] + made_up_words(edit rng, rng.below(100))
  printing = lay_out(edit rng, before + after)
  listed = compare_bodies(sums_of(before + lost + after), scan_pages(printing))
  line = line_with("@", printing)
  next_line = line_with("&", printing)
  expect listed.any(finding => finding.kind() == :missing)
  expect listed.any(finding => is_on(finding, line) or is_on(finding, next_line))
}

test "a long stretch that has moved is reported where it is now" {
  var rng = random.new(each(0..5))
  stretch = made_up_words(edit rng, 120) + ["@"] + made_up_words(edit rng, 120)
  first = made_up_words(edit rng, 50)
  second = made_up_words(edit rng, 700)
  printing = lay_out(edit rng, first + second + stretch)
  listed = compare_bodies(sums_of(first + stretch + second), scan_pages(printing))
  line = line_with("@", printing)
  expect listed.count(finding => finding.kind() == :moved) == 1
  expect listed.any(finding => finding.kind() == :moved and is_on(finding, line))
}

test "slips in and beside a repeated sentence are only altered wording" {
  fine = "The court imposes a fine of $500 on this count."
  right: List<Text> = [
    "Count two concerns the cheque that was drawn on Tuesday.",
    fine,
    "Count three concerns the cheque that was drawn on Wednesday.",
    fine,
    "Count four concerns the cheque that was drawn on Thursday.",
    fine,
  ]
  var wrong = copy right
  wrong[1] = right[1].replace("imposes", "impose")
  wrong[2] = right[2].replace("cheque", "check")
  found = scan(wrong)
  listed = compare_bodies(sums_of(right), found)
  expect listed.map(finding => finding.kind()) == [:altered, :altered]
  expect is_on(listed[0], 2) and is_on(listed[1], 3)
  expect listed.all(finding => not finding.numbers_differ)
}

test "two fines that trade places are changed numbers, and not moved text" {
  right: List<Text> = [
    "Count one concerns the cheque that was drawn on Monday.",
    "The court imposes a fine of $500 on this count.",
    "Count two concerns the cheque that was drawn on Tuesday.",
    "The court imposes a fine of $900 on this count.",
    "Count three concerns the cheque that was drawn on Wednesday.",
  ]
  var wrong = copy right
  wrong.swap(1, 3)
  found = scan(wrong)
  listed = compare_bodies(sums_of(right), found)
  expect listed.map(finding => finding.kind()) == [:altered, :altered]
  expect is_on(listed[0], 2) and is_on(listed[1], 4)
  expect listed.all(finding => finding.numbers_differ)
}

// Where a slip is made in a ruling whose middle stretch is moved to its end.
table Place {
  before_hole
  after_hole
  start_of_moved
  inside_moved
  end_of_moved
  before_moved
  anywhere
}

type Slips = List<(Place, Bool)> where it.size <= 6

// Each slip is a word with its own mark, which layout can't split. The Bool says if it's a number.
test "slips in and beside moved text are all found, numbers first" (seed: u32, slips: Slips) {
  var rng = random.new(seed)
  var right = List.filled_by(3, _ => made_up_words(edit rng, rng.between(1, 150)))
  var wrong = copy right, marks = List<Text>()
  for index, (place, is_number) in slips {
    stretch = match place {
      :before_hole => 0
      :start_of_moved | :inside_moved | :end_of_moved => 1
      :after_hole | :before_moved => 2
      :anywhere => rng.below(3)
    }

    at = match place {
      :after_hole | :start_of_moved => 0
      :before_hole | :end_of_moved | :before_moved => right[stretch].size
      :inside_moved | :anywhere => rng.below(right[stretch].size)
    }

    mark = "@{"!".repeat(index)}&"
    right[stretch].insert(at, mark + if is_number { "1,250" } else { "é" })
    wrong[stretch].insert(at, mark + if is_number { "1.250" } else { "e" })
    marks.push(mark)
  }

  expected = sums_of(right[0] + right[1] + right[2])
  printing = lay_out(edit rng, wrong[0] + wrong[2] + wrong[1])
  listed = compare_bodies(expected, scan_pages(printing))
  with_numbers = listed[..listed.count(finding => finding.numbers_differ)]
  expect with_numbers.all(finding => finding.numbers_differ)
  expect listed.all(finding => {
    finding.lines is some(lines) and 1 <= lines.first <= lines.last <= printing.lines.size
  })

  for index, (_, is_number) in slips {
    line = line_with(marks[index], printing)
    passage = passage_with(marks[index], right[0] + right[1] + right[2])
    changed = (if is_number { with_numbers } else { listed[..] }).filter(each => not each.is_moved)
    expect changed.any(finding => is_on(finding, line))
    expect changed.any(finding => finding.in_sheet.start <= passage < finding.in_sheet.end)
  }
}

// Returns the index on the sheet of the passage that has the mark.
fn passage_with(mark: Str, spellings: [Text]) -> Int {
  var scanner = Scanner.new(Headers {}), is_marked = List<Bool>()
  scanner.add_lines(spellings.join(" "), next => is_marked.push(next.text.contains(mark)))
  _ = scanner.finish(next => is_marked.push(next.text.contains(mark)))
  is_marked.find(true) else panic("the mark is in the ruling")
}

test "a changed number is listed before any amount of changed wording" (seed: u32) {
  var rng = random.new(seed), right = List<Text>(), wrong = List<Text>()
  number_at = rng.below(10)
  for at in 0..10 {
    (good, bad) = if at == number_at { ("@1,250", "@1.250") } else { ("é", "e") }

    // "to" keeps a dash from joining a slip in the wording to a number.
    before = made_up_words(edit rng, rng.below(60))
    right.append(before + ["to", good, "to"])
    wrong.append(before + ["to", bad, "to"])
  }

  printing = lay_out(edit rng, wrong)
  (expected, found) = (sums_of(right), scan_pages(printing))
  listed = compare_bodies(expected, found)
  expect listed.filter(has_other_total) is [only] and is_on(only, line_with("@", printing))

  first = listed.filter(each => has_other_total(each) or has_shifted_number(each, expected, found))
  expect listed[..first.size] == first and listed.filter(each => each.numbers_differ) == first
}
