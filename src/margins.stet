// Takes the margin numbers off pleading paper, which has 1 to N down the side of each page.
part page_numbers, proofs/margins

import unicode
import ./pages { Edge, Headers }
import ./words

const digits = ascii_set("0123456789")

pub type MarginNumber = Int where 1 <= it <= 99

// A number that may be its line's margin number. Its digits are the bytes from `start` to `end`.
data Lead { number: MarginNumber, start: Size, end: Size }

// `line` is its line of the file.
type PageLine { text: Text, line: Int, lead: Lead? }
  claim if @lead is some(lead) {
    @text.is_boundary(lead.start) and @text.is_boundary(lead.end)
  }

pub type Problem = missing(number: Int) | repeated(number: Int, first_line: Int, second_line: Int)

// `line` is the page's first that has anything on it.
pub data UnclearPage { line: Int, problem: Problem }

pub fn UnclearPage.message(self) -> Text {
  reason = match @problem {
    :missing(number) => "{number} is missing"
    :repeated(number, first, second) => "lines {first} and {second} both begin with {number}"
  }

  "can't make out the margin numbers of the page at line {@line}: {reason}"
}

// Holds each page until its end, since only the whole page shows which numbers are its margin's.
pub type Margin { count: MarginNumber, headers: Headers, page: List<PageLine> = [] }

pub fn Margin.new(count: MarginNumber, take headers: Headers) -> Margin {
  Margin { count, headers }
}

// Calls `emit` with each line as it would be on plain paper, and its line of the file, once its
// page has ended. A form feed is passed on by itself.
pub fn Margin.add_line(edit self, text: Str, line: Int, emit: fn(Str, Int)) {
  var rest = text
  while rest.find('\u{c}') is some(at) {
    @hold(rest[..at], line)
    @end_page(emit)
    emit("\u{c}", line)
    rest = rest[at + 1..]
  }

  @hold(rest, line)
}

// Call this after the last line too.
pub fn Margin.end_page(edit self, emit: fn(Str, Int)) {
  line = @page.first()?.line else return
  numbered = @make_out() catch problem { fail UnclearPage { line, problem } }
  for at, each in @page {
    emit(if numbered.has(at) { each.without_lead() } else { each.text[..] }, each.line)
  }

  @page.clear()
}

fn Margin.hold(edit self, text: Str, line: Int) {
  if not words.is_blank_line(text) { @page.push(PageLine { text, line, lead: find_lead(text) }) }
}

// Returns the indexes of the lines that have the margin numbers. Page numbers are only looked for
// if the page can be read in two ways, since a margin number on a blank line looks like one too.
fn Margin.make_out(self) -> List<Int> {
  claim if succeeds { result.size == @count and can_be_numbered(result, @page) }

  find_numbered_lines(@page, @count) catch :repeated(_, _, _) {
    (start, end) = between_page_numbers(@page, @headers)
    find_numbered_lines(@page[start..end], @count).map(at => start + at)
  }
}

fn find_lead(text: Str) -> Lead? {
  // Taking it off loses only indentation, and the digits of that number.
  claim if result is some(lead) {
    lead.start < lead.end <= text.size
      and lead.start == words.indentation(text).size
      and text.bytes[lead.start..lead.end].parse_digits(10) == lead.number
      and text[lead.start] != '0'
  }

  // It's never the start of a longer word, such as "1,250" or "1.".
  claim if result is some(lead) and text.bytes.decode_char(lead.end) is some((next, _)) {
    next.is_space() or next == '\u{200b}'
  }

  start = words.indentation(text).size
  end = text.bytes.skip(start, digits)
  number = try MarginNumber.of(try text.bytes[start..end].parse_digits(10))
  if text[start] == '0' { return none }
  if text.bytes.decode_char(end) is some((next, _)) and not words.is_space(next) { return none }
  Lead { number, start, end }
}

fn PageLine.begins_with(self, number: Int) -> Bool { @lead is some(lead) and lead.number == number }

fn PageLine.without_lead(self) -> Str {
  if @lead is some(lead) { @text[lead.end..] } else { @text }
}

// Returns the indexes of the lines that have the margin numbers 1 to `count`.
//
// Wording may begin with a number too. Each margin number is taken from the first line that could
// have it. There's another way to read the page only if one of them comes again before the next.
fn find_numbered_lines(page: [PageLine], count: MarginNumber) -> List<Int> {
  claim if succeeds { result.size == count and can_be_numbered(result, page) }

  // Whichever lines the printer numbered, those are the ones found. So no figure of the wording is
  // taken for a margin number, and no margin number is left in the wording.
  claim if succeeds {
    every printed: List<Int> {
      if printed.size == count and can_be_numbered(printed, page) { result == printed }
    }
  }

  var numbered = List<Int>()
  for at, each in page {
    invariant numbered.size <= count and can_be_numbered(numbered, page)
    invariant every found in numbered { found < at }
    invariant has_no_rivals(numbered, page, at)
    invariant numbered.size == count or every passed in (numbered.last() else -1) + 1..at {
      not page[passed].begins_with(numbered.size + 1)
    }

    if numbered.size < count and each.begins_with(numbered.size + 1) {
      numbered.push(at)
    } else if numbered.last() is some(latest) and each.begins_with(numbered.size) {
      fail Problem.repeated(numbered.size, page[latest].line, each.line)
    }
  }

  if numbered.size < count { fail Problem.missing(numbered.size + 1) }
  prove every printed: List<Int> {
    if printed.size == count and can_be_numbered(printed, page) { numbered == printed }
  } by {
    is_only_numbering(numbered, printed, page)
  }

  numbered
}

// Whether these are the indexes of lines that begin with 1, 2 and so on, in order.
spec fn can_be_numbered(picked: [Int], page: [PageLine]) -> Bool {
  every k, at in picked {
    0 <= at < page.size and has_number(page[at], k + 1) and (k == 0 or picked[k - 1] < at)
  }
}

spec fn has_number(line: PageLine, number: Int) -> Bool {
  line.lead is some(lead) and lead.number == number
}
