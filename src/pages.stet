// Leaves out the page headers and footers that were declared. A form feed ends a page.
import ./patterns { Pattern }

// `top` and `bottom` are in the order of their lines, and each takes at most one line from a page.
// So as long as a page has its header, wording that looks just like one is kept.
pub data Headers { anywhere: List<Pattern>, top: List<Pattern>, bottom: List<Pattern> }

pub fn Headers.is_empty(self) -> Bool {
  @anywhere.is_empty() and @top.is_empty() and @bottom.is_empty()
}

pub type Filter {
  headers: Headers,
  next_top: Size = 0,            // The first top pattern that can still match on this page.
  held: List<(Text, Int)> = [],  // Lines that may turn out to be this page's footer.
  pub readonly skipped: Size = 0,
}

pub fn Filter.new(take headers: Headers) -> Filter { Filter { headers } }

// Calls `emit` with each line of wording and its number, in order, though perhaps in a later call.
pub fn Filter.add_line(edit self, text: Str, line: Int, emit: fn(Str, Int)) {
  var rest = text
  while rest.find('\u{c}') is some(at) {
    @add_part(rest[..at], line, emit)
    @end_page(emit)
    rest = rest[at + 1..]
  }

  @add_part(rest, line, emit)
}

// Call this after the last line too.
pub fn Filter.end_page(edit self, emit: fn(Str, Int)) {
  for pattern in reverse @headers.bottom {
    if @held.last() is some((text, _)) and pattern.matches(text) {
      @held.truncate(@held.size - 1)
      @skipped += 1
    }
  }

  @release(emit)
  @next_top = 0
}

fn Filter.add_part(edit self, text: Str, line: Int, emit: fn(Str, Int)) {
  if text.chars.all(c => c.is_space()) { return }
  if @headers.top[@next_top..].find_where(pattern => pattern.matches(text)) is some(at) {
    @next_top += at + 1
    @skipped += 1
  } else if @headers.anywhere.any(pattern => pattern.matches(text)) {
    @skipped += 1
  } else {
    @next_top = @headers.top.size
    if @headers.bottom.any(pattern => pattern.matches(text)) {
      @held.push((text, line))
    } else {
      @release(emit)
      emit(text, line)
    }
  }
}

fn Filter.release(edit self, emit: fn(Str, Int)) {
  for (text, line) in @held { emit(text, line) }
  @held.clear()
}
