// In a ruling of stock sentences, a miscopied passage can have the sums of one from elsewhere.
import random
import ./alignment { Span }
import ./findings { Finding }
import ./pages { Headers }
import ./parts { Parts }
import ./passages { Passage }
import ./plain_fit { plainly_fit }
import ./ruling { Scanner }

fn scan(lines: [Text]) -> List<Passage> {
  var scanner = Scanner.new(Headers { anywhere: [], top: [], bottom: [] }), found = List<Passage>()
  for line in lines { scanner.add_lines(line, next => found.push(next.passage)) }

  _ = scanner.finish(next => found.push(next.passage))
  found
}

fn sums_of(lines: [Text]) -> List<Sums> { scan(lines).map(passage => passage.sums) }

fn check(right: [Text], wrong: [Text]) -> List<Finding> {
  findings.compare(Parts { body: sums_of(right) }, Parts { body: scan(wrong) })
}

fn touches(finding: Finding, first: Int, last: Int) -> Bool {
  finding.lines is some(lines) and lines.first <= last and first <= lines.last
}

// No two of these sentences are the same, and they have no numbers.
fn reasons(edit rng: random.Rng, count: Size) -> List<Text> {
  List.filled_by(count, _ => {
    name = List.filled_by(7, _ => u8(rng.between('a', 'z'))).utf8_lossy()
    "The court has {"also ".repeat(rng.below(3))}heard from {name}."
  })
}

// Returns the lines of some orders, and a copy in which their fines are shuffled or miscopied.
fn draw_fines(edit rng: random.Rng) -> (List<Text>, List<Text>) {
  fines = List.filled_by(rng.between(2, 8), _ => 100 * rng.between(3, 9))
  var copied = fines.map(fine => if rng.chance(0.1) { fine + 100 } else { fine })
  rng.shuffle(edit copied)
  between = rng.below(3)
  is_stock = rng.chance(0.3)
  var right = List<Text>(), wrong = List<Text>(), grounds = reasons(edit rng, between)
  for at, fine in fines {
    if not is_stock { grounds = reasons(edit rng, between) }
    right.append(grounds + ["The fine for that offence is ${fine}."])
    wrong.append(grounds + ["The fine for that offence is ${copied[at]}."])
  }

  (right, wrong)
}

type Slip = no_slip | typo | extra_number | lost_sentence | doubled_sentence | moved_sentence

fn with_slip(take lines: List<Text>, at: Int, slip: Slip) -> List<Text> {
  match slip {
    :no_slip => {}
    :typo => lines[at] = lines[at].replace("heard", "herd")
    :extra_number => lines[at] = lines[at].replace("from", "from 2")
    :lost_sentence => _ = lines.remove(at)
    :doubled_sentence => lines.insert(at, lines[at])
    :moved_sentence => lines.swap(at, at + 1)
  }

  lines
}

// `wrong` is the copy's lines for the orders in `right`, which come after `skipped` others.
fn expect_wrong_fines(
  listed: [Finding],
  spans: [Span],
  right: [Text],
  wrong: [Text],
  skipped: Int,
) {
  own = listed.filter(finding => touches(finding, skipped + 1, skipped + wrong.size))
  expect own.map(finding => finding.in_sheet) == spans
  expect own.all(finding => finding.numbers_differ and finding.kind() is :altered)
  for at, text in wrong {
    line = skipped + at + 1
    if text != right[at] { expect own.any(finding => touches(finding, line, line)) }
  }
}

test "sums that fit wrong numbers are reported as those, whatever slips are further off" (
  seed: u32,
  earlier: Slip,
  later: Slip,
) {
  var rng = random.new(seed)
  (right, wrong) = draw_fines(edit rng)
  before = reasons(edit rng, if earlier is :no_slip { rng.below(3) } else { 12 })
  after = reasons(edit rng, if later is :no_slip { rng.below(3) } else { 12 })
  spans = plainly_fit(sums_of(before + right + after), sums_of(before + wrong + after)) else return
  opening = with_slip(before, 0, earlier)
  listed = check(before + right + after, opening + wrong + with_slip(after, 10, later))
  expect_wrong_fines(listed, spans, right, wrong, opening.size)
}

test "so are those inside text that has moved" (seed: u32) {
  var rng = random.new(seed)
  (right, wrong) = draw_fines(edit rng)
  (before, after, rest) = (reasons(edit rng, 10), reasons(edit rng, 10), reasons(edit rng, 80))
  ruling = before + right + after + rest
  spans = plainly_fit(sums_of(ruling), sums_of(before + wrong + after + rest)) else return
  listed = check(ruling, rest + before + wrong + after).filter(finding => not finding.is_moved)
  expect_wrong_fines(listed, spans, right, wrong, rest.size + before.size)
}
