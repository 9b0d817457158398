// In a ruling of stock sentences, a miscopied passage can have the sums of one from elsewhere.
import random
import ./alignment { Difference, Span }
import ./findings { Finding }
import ./helpers { compare_bodies, is_on, scan, sums_of }
import ./plain_fit { plainly_fit }
import ./plain_places { would_be_lacking }

fn check(right: [Text], wrong: [Text]) -> List<Finding> {
  compare_bodies(sums_of(right), scan(wrong))
}

// No two of these sentences are the same, and they have no numbers.
fn reasons(edit rng: random.Rng, count: Size) -> List<Text> {
  List.filled_by(count, _ => {
    name = List.filled_by(7, _ => u8(rng.between('a', 'z'))).utf8_lossy()
    "The court has {"also ".repeat(rng.below(3))}heard from {name}."
  })
}

// Returns the lines of some orders, and a copy in which their fines are shuffled or miscopied.
fn draw_fines(edit rng: random.Rng) -> (List<Text>, List<Text>) {
  fines = List.filled_by(rng.between(2, 8), _ => 100 * rng.between(3, 9))
  var copied = fines.map(fine => if rng.chance(0.1) { fine + 100 } else { fine })
  rng.shuffle(edit copied)
  between = rng.below(3)
  is_stock = rng.chance(0.3)
  var right = List<Text>(), wrong = List<Text>(), grounds = reasons(edit rng, between)
  for at, fine in fines {
    if not is_stock { grounds = reasons(edit rng, between) }
    right.append(grounds + ["The fine for that offence is ${fine}."])
    wrong.append(grounds + ["The fine for that offence is ${copied[at]}."])
  }

  (right, wrong)
}

type Slip = no_slip | typo | extra_number | lost_sentence | doubled_sentence | moved_sentence

fn with_slip(take lines: List<Text>, at: Int, slip: Slip) -> List<Text> {
  match slip {
    :no_slip => {}
    :typo => lines[at] = lines[at].replace("heard", "herd")
    :extra_number => lines[at] = lines[at].replace("from", "from 2")
    :lost_sentence => _ = lines.remove(at)
    :doubled_sentence => lines.insert(at, lines[at])
    :moved_sentence => lines.swap(at, at + 1)
  }

  lines
}

// `wrong` is the copy's lines for the orders in `right`, which come after `skipped` others.
fn expect_wrong_fines(
  listed: [Finding],
  spans: [Span],
  right: [Text],
  wrong: [Text],
  skipped: Int,
) {
  own = listed.filter(finding => is_on(finding, skipped + 1, count: wrong.size))
  expect own.map(finding => finding.in_sheet) == spans
  expect own.all(finding => finding.numbers_differ and finding.kind() is :altered)
  for at, text in wrong {
    line = skipped + at + 1
    if text != right[at] { expect own.any(finding => is_on(finding, line)) }
  }
}

test "sums that fit wrong numbers are reported as those, whatever slips are further off" (
  seed: u32,
  earlier: Slip,
  later: Slip,
) {
  var rng = random.new(seed)
  (right, wrong) = draw_fines(edit rng)
  before = reasons(edit rng, if earlier is :no_slip { rng.below(3) } else { 12 })
  after = reasons(edit rng, if later is :no_slip { rng.below(3) } else { 12 })
  spans = plainly_fit(sums_of(before + right + after), sums_of(before + wrong + after)) else return
  opening = with_slip(before, 0, earlier)
  listed = check(before + right + after, opening + wrong + with_slip(after, 10, later))
  expect_wrong_fines(listed, spans, right, wrong, opening.size)
}

test "sums that fit wrong numbers are reported as those inside text that has moved" (seed: u32) {
  var rng = random.new(seed)
  (right, wrong) = draw_fines(edit rng)
  (before, after, rest) = (reasons(edit rng, 10), reasons(edit rng, 10), reasons(edit rng, 80))
  ruling = before + right + after + rest
  spans = plainly_fit(sums_of(ruling), sums_of(before + wrong + after + rest)) else return
  listed = check(ruling, rest + before + wrong + after).filter(finding => not finding.is_moved)
  expect_wrong_fines(listed, spans, right, wrong, rest.size + before.size)
}

const stock_sentences: List<Text> = [
  "Leave to appeal is refused in that matter.",
  "The sum is payable within thirty days of this order.",
  "The respondent shall bear the costs.",
]

// No passage ends at "$300.", so the stock sentence after it is then only part of one.
fn draw_orders(edit rng: random.Rng) -> List<Text> {
  var lines = List<Text>()
  for party in ["Adams", "Baker", "Clark", "Davis", "Evans"].first_items(rng.between(2, 5)) {
    lines.push(
      "The respondent shall pay {party} the sum of ${if rng.chance(0.8) { 300 } else { 700 }}."
    )
    lines.append(stock_sentences.filter(_ => rng.chance(0.6)))
  }

  lines
}

test "no lone passage is said to have moved to a place that would lack as many words" (seed: u32) {
  var rng = random.new(seed)
  for _ in 0..10 { expect_no_false_move(edit rng) }
}

// The copy loses some lines, and up to two others move.
fn expect_no_false_move(edit rng: random.Rng) {
  right = draw_orders(edit rng)
  var wrong = right.filter(_ => rng.chance(0.75))
  for _ in 0..rng.below(min(wrong.size + 1, 3)) {
    line = wrong.remove(rng.below(wrong.size))
    wrong.insert(rng.below(wrong.size + 1), line)
  }

  listed = check(right, wrong).map(each => {
    Difference { in_sheet: each.in_sheet, in_copy: each.in_copy, is_moved: each.is_moved }
  })

  for lone in listed.filter(each => each.is_moved and each.in_copy.size() == 1) {
    expect not would_be_lacking(lone.in_copy.start, listed, sums_of(right), sums_of(wrong))
  }
}

test "passages that were only shuffled have only moved" (seed: u32) {
  var rng = random.new(seed)
  var found = scan(reasons(edit rng, 12))
  expected = found.map(passage => passage.sums)
  rng.shuffle(edit found)
  listed = compare_bodies(expected, found)
  expect listed.all(finding => finding.is_moved)
}
