import random
import ./plain_fit { plainly_fit }
import ./report
import ./runs { Runs }

fn sums_with(wording: u32, word_count: Size, numbers: [Text] = []) -> Sums {
  var sum = NumberSum {}
  for number in numbers { sum.add(number) }
  Sums { wording, word_count, numbers: sum }
}

// The copy's passages are on lines 10-12, 20-22 and so on.
fn check(expected: [Sums], found: [Sums]) -> List<Text> {
  placed = List.filled_by(found.size, at => {
    Passage { sums: found[at], lines: Lines { first: 10 * at + 10, last: 10 * at + 12 } }
  })

  check_parts(Parts { body: expected }, Parts { body: placed })
}

fn check_parts(expected: Parts<Sums>, found: Parts<Passage>) -> List<Text> {
  report.write(compare(expected, found), Runs.new(), "S", "C").lines().map(line => copy line)
}

fn Sums.on(self, first: Int, last: Int) -> Passage {
  Passage { sums: self, lines: Lines { first, last } }
}

const a = sums_with(1, 10)
const b = sums_with(2, 20, ["5", "7"])
const c = sums_with(3, 30)
const d = sums_with(4, 40)

test "a copy that matches is reported in one line, with its code" {
  expect check([a, b], [a, b]) == ["The copy matches the sheet. Its code is C."]
}

test "changed numbers come first, and then the rest by line" {
  expect check([a, c, b, d], [sums_with(9, 11), c, sums_with(8, 20, ["7", "5"]), sums_with(7, 40)])
    == [
      "Numbers differ:",
      "  lines 30-32: altered, passage 3",
      "Wording or order differs:",
      "  lines 10-12: altered, passage 1 (1 word more)",
      "  lines 40-42: altered, passage 4",
      "3 differences. The sheet's code is S, and the copy's is C.",
    ]
}

test "numbers that fall in other passages only differ if each side has as many passages" {
  expect check([b, c], [sums_with(8, 15, ["5"]), sums_with(9, 35, ["7"])])[..2]
    == ["Numbers differ:", "  lines 10-22: altered, passages 1-2"]
  expect check([b, c], [sums_with(8, 15, ["5"]), sums_with(9, 15, ["7"]), sums_with(7, 20)])[..2]
    == ["Wording or order differs:", "  lines 10-32: altered, passages 1-2"]
}

test "a missing passage is placed between its neighbors in the copy" {
  expect check([a, b, c], [a, c])[..2]
    == ["Numbers differ:", "  lines 12-20: missing, passage 2 (20 words fewer, 2 numbers fewer)"]
  expect check([a, c], [c])[1] == "  line 10: missing, passage 1 (10 words fewer)"
  expect check([a, c], [a])[1] == "  line 12: missing, passage 2 (30 words fewer)"
  expect check([a, c], [])[1] == "  the whole copy: missing, passages 1-2 (40 words fewer)"
}

test "a stretch is missing or added once it's a passage shorter or longer" {
  expect check([c], [sums_with(9, 25)])[1] == "  lines 10-12: altered, passage 1 (5 words fewer)"
  expect check([c], [sums_with(9, 24)])[1] == "  lines 10-12: missing, passage 1 (6 words fewer)"
  expect check([c], [sums_with(9, 36)])[1] == "  lines 10-12: added, passage 1 (6 words more)"
  expect check([c], [c, sums_with(9, 1)])[1]
    == "  lines 20-22: added, not on the sheet (1 word more)"
}

test "a moved passage is reported where it is now" {
  expect check([b, a, c, d], [a, c, d, b])[..2]
    == ["Wording or order differs:", "  lines 40-42: moved, passage 1"]
}

// Each count has a passage of its own, and then a stock one that has only its fine to tell it
// apart.
test "wrong numbers come first in their own places, even if they're right elsewhere" (seed: u32) {
  var rng = random.new(seed), expected = List<Sums>(), found = List<Passage>(), wrong = List<Int>()
  fine_count = rng.between(2, 9)
  for count in 0..rng.below(12) {
    right = rng.below(fine_count)
    copied = if rng.chance(0.5) { right } else { rng.below(fine_count) }
    own = sums_with(u32(100 + count), rng.between(6, 20))
    expected.extend([own, sums_with(u32(right), 10, ["{right}"])])
    for sums in [own, sums_with(u32(copied), 10, ["{copied}"])] {
      line = found.size + 1
      found.push(Passage { sums, lines: Lines { first: line, last: line } })
    }

    if copied != right { wrong.push(found.size) }
  }

  listed = compare(Parts { body: expected }, Parts { body: found })
  expect listed.map(finding => finding.lines)
    == wrong.map(at => some(Lines { first: at, last: at }))
  expect listed.all(finding => finding.numbers_differ and finding.in_sheet == finding.in_copy)
}

// The passages are much alike, so by its sums alone, one could be another with the wrong number.
test "two paragraphs that trade places have only moved, unless the sums fit wrong numbers" (
  seed: u32,
) {
  var rng = random.new(seed)
  expected = List.filled_by(30, at => sums_with(u32(at), rng.between(10, 12), ["{at}"]))
  first_end = rng.between(2, 6)
  second_start = expected.size - rng.between(2, 6)
  traded = expected[second_start..] + expected[first_end..second_start] + expected[..first_end]
  printed = check(expected, traded)
  if plainly_fit(expected, traded) is some(spans) {
    expect printed.size == spans.size + 2 and printed[0] == "Numbers differ:"
    for at, span in spans {
      expect printed[at + 1].ends_with(": altered, passages {span.start + 1}-{span.end}")
    }

    return
  }

  expect printed.size == 4 and printed[0] == "Wording or order differs:"
  expect printed[1].ends_with(": moved, passages {second_start + 1}-30")
  expect printed[2].ends_with(": moved, passages 1-{first_end}")
}

test "a move only fits wrong numbers if the cuts meet within three passages" {
  fine = sums_with(5, 7, ["9"])
  expect check([fine, b, a], [b, a, fine])[..2]
    == ["Numbers differ:", "  lines 10-32: altered, passages 1-3"]
  expect check([fine, b, a, c], [b, a, c, fine])[..2]
    == ["Wording or order differs:", "  lines 40-42: moved, passage 1"]
}

test "neighboring wrong numbers are listed first, even if their sums cancel out" {
  // The totals are 0 times the multiplier plus the multiplier, and 1 times it plus 0.
  expected = [with_number_sum(0, 20), with_number_sum(0x9e37_79b5, 10)]
  found = [with_number_sum(1, 10), a, with_number_sum(0, 10)]
  expect sums.join_numbers(expected) == sums.join_numbers(found)
  expect check(expected, found)[..3]
    == ["Numbers differ:", "  lines 10-22: altered, passage 1", "  lines 30-32: altered, passage 2"]
}

fn with_number_sum(sum: u32, word_count: Size) -> Sums {
  Sums { wording: sum, word_count, numbers: NumberSum { sum, count: 1 } }
}

test "both parts' findings are in order of first line, with the body's first on a tie" {
  found = Parts {
    body: [sums_with(9, 10).on(5, 6)],
    notes: [
      sums_with(8, 10).on(2, 3),
      c.on(3, 4),
      sums_with(7, 40).on(5, 5),
      c.on(8, 9),
      sums_with(6, 20, ["7", "5"]).on(9, 10),
    ],
  }

  expect check_parts(Parts { body: [a], notes: [a, c, d, c, b] }, found) == [
    "Numbers differ:",
    "  lines 9-10: altered, note passage 5",
    "Wording or order differs:",
    "  lines 2-3: altered, note passage 1",
    "  lines 5-6: altered, passage 1",
    "  line 5: altered, note passage 3",
    "4 differences. The sheet's code is S, and the copy's is C.",
  ]
}

test "text that went to the other part is lost and added, and never moved" {
  expect check_parts(
    Parts { body: [a, c] },
    Parts { body: [a.on(1, 2)], notes: [c.on(4, 5)] },
  )[1..3]
    == [
      "  line 2: missing, passage 2 (30 words fewer)",
      "  lines 4-5: added, not in the sheet's notes (30 words more)",
    ]
}

test "a part that the copy lacks is placed where the other one ends" {
  expected = Parts { body: [a], notes: [c, d] }
  expect check_parts(expected, Parts { body: [a.on(1, 2)] })[1]
    == "  line 2: missing, note passages 1-2 (70 words fewer)"
  expect check_parts(expected, Parts { notes: [c.on(2, 3), d.on(3, 6)] })[1]
    == "  line 6: missing, passage 1 (10 words fewer)"
  expect check_parts(expected, Parts {})[1..3] == [
    "  the whole copy: missing, passage 1 (10 words fewer)",
    "  the whole copy: missing, note passages 1-2 (70 words fewer)",
  ]
}
