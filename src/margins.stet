// Takes the margin numbers off pleading paper, which has 1 to N down the side of each page.
import ./words

const digits = ascii_set("0123456789")

pub type MarginNumber = Int where 1 <= it <= 99

// A number that may be its line's margin number. Its digits are the bytes from `start` to `end`.
data Lead { number: MarginNumber, start: Size, end: Size }

// `line` is its line of the file.
data PageLine { text: Text, line: Int, lead: Lead? }

pub type Problem = missing(number: Int) | repeated(number: Int, first_line: Int, second_line: Int)

fn find_lead(text: Str) -> Lead? {
  start = words.indentation(text).size
  end = text.bytes.skip(start, digits)
  number = try MarginNumber.of(try text.bytes[start..end].parse_digits(10))
  if text[start] == '0' { return none }
  if text.bytes.decode_char(end) is some((next, _)) and not words.is_space(next) { return none }
  Lead { number, start, end }
}

fn PageLine.begins_with(self, number: Int) -> Bool { @lead is some(lead) and lead.number == number }

// Returns the indexes of the lines that have the margin numbers 1 to `count`.
//
// Wording may begin with a number too. Each margin number is taken from the first line that could
// have it. There's another way to read the page only if one of them comes again before the next.
fn find_margin(page: [PageLine], count: MarginNumber) -> List<Int> {
  var margin = List<Int>()
  for at, each in page {
    if margin.size < count and each.begins_with(margin.size + 1) {
      margin.push(at)
    } else if margin.last() is some(latest) and each.begins_with(margin.size) {
      fail Problem.repeated(margin.size, page[latest].line, each.line)
    }
  }

  if margin.size < count { fail Problem.missing(margin.size + 1) }
  margin
}
