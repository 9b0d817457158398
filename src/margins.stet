// Takes the margin numbers off pleading paper, which has 1 to N down the side of each page.
part proofs/margins

import unicode
import ./pages { Filter, Headers }
import ./words

const digits = ascii_set("0123456789")

pub type MarginNumber = Int where 1 <= it <= 99

// A number that may be its line's margin number. Its digits are the bytes from `start` to `end`.
data Lead { number: MarginNumber, start: Size, end: Size }

// `line` is its line of the file.
type PageLine { text: Text, line: Int, lead: Lead? }
  claim if @lead is some(lead) {
    @text.is_boundary(lead.start) and @text.is_boundary(lead.end)
  }

pub type Problem = missing(number: Int) | repeated(number: Int, first_line: Int, second_line: Int)

// `line` is the page's first that has anything on it.
pub data UnclearPage { line: Int, problem: Problem }

pub fn UnclearPage.message(self) -> Text {
  reason = match @problem {
    :missing(number) => "{number} is missing"
    :repeated(number, first, second) => "lines {first} and {second} both begin with {number}"
  }

  "can't make out the margin numbers of the page at line {@line}: {reason}"
}

// Holds each page until its end, since only the whole page shows which numbers are its margin's.
pub type Margin { count: MarginNumber, headers: Headers, page: List<PageLine> = [] }

pub fn Margin.new(count: MarginNumber, take headers: Headers) -> Margin {
  Margin { count, headers }
}

// Calls `emit` with each line as it would be on plain paper, and its line of the file, once its
// page has ended. A form feed is passed on by itself.
pub fn Margin.add_line(edit self, text: Str, line: Int, emit: fn(Str, Int)) {
  var rest = text
  while rest.find('\u{c}') is some(at) {
    @hold(rest[..at], line)
    @end_page(emit)
    emit("\u{c}", line)
    rest = rest[at + 1..]
  }

  @hold(rest, line)
}

// Call this after the last line too.
pub fn Margin.end_page(edit self, emit: fn(Str, Int)) {
  line = @page.first()?.line else return
  margin = @make_out() catch problem { fail UnclearPage { line, problem } }
  for at, each in @page {
    emit(if margin.has(at) { each.without_lead() } else { each.text[..] }, each.line)
  }

  @page.clear()
}

fn Margin.hold(edit self, text: Str, line: Int) {
  if not words.is_blank_line(text) { @page.push(PageLine { text, line, lead: find_lead(text) }) }
}

// Page 1's own number may stand above margin number 1, and page 28's below 28. Patterns only come
// into it when there's doubt, since a margin number on a blank line looks like a page's number too.
fn Margin.make_out(edit self) -> List<Int> {
  claim if succeeds { result.size == @count and can_be_margin(result, old @page) }

  find_margin(@page, @count) catch :repeated(_, _, _) {
    if @page.find_where(each => each.lead is not none) is some(first)
        and @is_page_number(first, Headers { ..@headers, bottom: [] }) {
      @page[first].lead = none
    }

    if @page.find_last_where(each => each.lead is not none) is some(last)
        and @is_page_number(last, Headers { ..@headers, top: [] }) {
      @page[last].lead = none
    }

    find_margin(@page, @count)
  }
}

// Being skipped isn't enough, since the page may lack its header or footer.
fn Margin.is_page_number(self, at: Int, take edge: Headers) -> Bool {
  require 0 <= at < @page.size

  (is_past_margin(@page, at) or has_bare_twin(@page, at)) and is_skipped(@page, at, edge)
}

// A line can match a pattern whose place another line has, so this asks a filter. `edge` has the
// patterns for one edge. Only the lines from there to this one matter, and none has a margin
// number.
fn is_skipped(page: [PageLine], at: Int, take edge: Headers) -> Bool {
  var filter = Filter.new(edge), kept = List<Int>()
  for index, each in page {
    filter.add_line(each.text, index, (_, line, _) => kept.push(line))
  }

  filter.end_page((_, line, _) => kept.push(line))
  not kept.has(at)
}

// Whether other lines begin with numbers, and this one is indented past them all.
fn is_past_margin(page: [PageLine], at: Int) -> Bool {
  require 0 <= at < page.size

  own = page[at].lead else return false
  others = page[..at] + page[at + 1..]
  ends = others.filter_map(other => other.lead.map(lead => width_of(other.text[..lead.end])))
  ends.max() is some(end) and width_of(page[at].text[..own.start]) > end
}

fn width_of(text: Str) -> Int { unicode.display_width(text.replace("\t", " ".repeat(8))) }

// If two lines in a row have just the same number, the wording is the same whichever is taken.
fn has_bare_twin(page: [PageLine], at: Int) -> Bool {
  require 0 <= at < page.size

  number = page[at].bare_number() else return false
  [at - 1, at + 1].any(beside => page.get(beside) is some(other) and other.bare_number() == number)
}

fn find_lead(text: Str) -> Lead? {
  // Taking it off loses only indentation, and the digits of that number.
  claim if result is some(lead) {
    lead.start < lead.end <= text.size
      and lead.start == words.indentation(text).size
      and text.bytes[lead.start..lead.end].parse_digits(10) == lead.number
      and text[lead.start] != '0'
  }

  // It's never the start of a longer word, such as "1,250" or "1.".
  claim if result is some(lead) and text.bytes.decode_char(lead.end) is some((next, _)) {
    next.is_space() or next == '\u{200b}'
  }

  start = words.indentation(text).size
  end = text.bytes.skip(start, digits)
  number = try MarginNumber.of(try text.bytes[start..end].parse_digits(10))
  if text[start] == '0' { return none }
  if text.bytes.decode_char(end) is some((next, _)) and not words.is_space(next) { return none }
  Lead { number, start, end }
}

fn PageLine.begins_with(self, number: Int) -> Bool { @lead is some(lead) and lead.number == number }

fn PageLine.without_lead(self) -> Str {
  if @lead is some(lead) { @text[lead.end..] } else { @text }
}

fn PageLine.bare_number(self) -> Int? {
  lead = try @lead
  if words.is_blank_line(@without_lead()) { lead.number } else { none }
}

// Returns the indexes of the lines that have the margin numbers 1 to `count`.
//
// Wording may begin with a number too. Each margin number is taken from the first line that could
// have it. There's another way to read the page only if one of them comes again before the next.
fn find_margin(page: [PageLine], count: MarginNumber) -> List<Int> {
  claim if succeeds { result.size == count and can_be_margin(result, page) }

  // Whichever lines the printer numbered, those are the ones found. So no figure of the wording is
  // taken for a margin number, and no margin number is left in the wording.
  claim if succeeds {
    every printed: List<Int> {
      if printed.size == count and can_be_margin(printed, page) { result == printed }
    }
  }

  var margin = List<Int>()
  for at, each in page {
    invariant margin.size <= count and can_be_margin(margin, page)
    invariant every found in margin { found < at }
    invariant has_no_rivals(margin, page, at)
    invariant margin.size == count or every passed in (margin.last() else -1) + 1..at {
      not page[passed].begins_with(margin.size + 1)
    }

    if margin.size < count and each.begins_with(margin.size + 1) {
      margin.push(at)
    } else if margin.last() is some(latest) and each.begins_with(margin.size) {
      fail Problem.repeated(margin.size, page[latest].line, each.line)
    }
  }

  if margin.size < count { fail Problem.missing(margin.size + 1) }
  prove every printed: List<Int> {
    if printed.size == count and can_be_margin(printed, page) { margin == printed }
  } by {
    is_only_margin(margin, printed, page)
  }

  margin
}

// Whether these are the indexes of lines that begin with 1, 2 and so on, in order.
spec fn can_be_margin(picked: [Int], page: [PageLine]) -> Bool {
  every k, at in picked {
    0 <= at < page.size and has_number(page[at], k + 1) and (k == 0 or picked[k - 1] < at)
  }
}

spec fn has_number(line: PageLine, number: Int) -> Bool {
  line.lead is some(lead) and lead.number == number
}
