// Tells a page's own number from a margin number. Page 1's may stand above margin number 1, and
// page 28's below margin number 28.
part of margins

// Returns the range of the lines that are below any page number at the top, and above any at the
// bottom. Only the first and the last line that begin with a number can be one.
fn between_page_numbers(page: [PageLine], headers: Headers) -> (Size, Size) {
  claim result.0 <= result.1 <= page.size

  start = if find_page_number(page, :top, headers) is some(at) { at + 1 } else { 0 }
  rest = page[start..]
  (start, start + (find_page_number(rest, :bottom, headers) else rest.size))
}

// Being skipped isn't enough, since the page may lack its header or footer.
fn find_page_number(page: [PageLine], edge: Edge, headers: Headers) -> Size? {
  claim if result is some(at) { at < page.size }

  at = try match edge {
    :top => page.find_where(each => each.lead is not none)
    :bottom => page.find_last_where(each => each.lead is not none)
  }

  if not (is_past_margin(page, at) or has_bare_twin(page, at)) { return none }

  // Only the lines from the edge to this one matter, and none of them has a margin number.
  if pages.is_skipped_at(edge, page.map(each => each.text[..]), at, headers) { at } else { none }
}

// Whether other lines begin with numbers, and this one is indented past them all.
fn is_past_margin(page: [PageLine], at: Int) -> Bool {
  require 0 <= at < page.size

  own = page[at].lead else return false
  others = page[..at] + page[at + 1..]
  ends = others.filter_map(other => other.lead.map(lead => width_of(other.text[..lead.end])))
  ends.max() is some(end) and width_of(page[at].text[..own.start]) > end
}

fn width_of(text: Str) -> Int { unicode.display_width(text.replace("\t", " ".repeat(8))) }

// If two lines in a row have just the same number, the wording is the same whichever is taken.
fn has_bare_twin(page: [PageLine], at: Int) -> Bool {
  require 0 <= at < page.size

  number = page[at].bare_number() else return false
  [at - 1, at + 1].any(beside => page.get(beside) is some(other) and other.bare_number() == number)
}

fn PageLine.bare_number(self) -> Int? {
  lead = try @lead
  if words.is_blank_line(@without_lead()) { lead.number } else { none }
}
