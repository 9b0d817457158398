// Leaves out the page headers and footers that were declared. A form feed ends a page.
part page_laws

import ./patterns { Pattern, is_match }
import ./words { is_blank_line }

// `top` and `bottom` are in the order of their lines, and each takes at most one line from a page.
// So as long as a page has its header, wording that looks just like one is kept. A line uses up
// its place there even if it also matches `anywhere`. One that only matches `anywhere` uses none.
pub data Headers {
  anywhere: List<Pattern> = [],
  top: List<Pattern> = [],
  bottom: List<Pattern> = [],
}

pub fn Headers.is_empty(self) -> Bool {
  @anywhere.is_empty() and @top.is_empty() and @bottom.is_empty()
}

// One that isn't wording is declared for any place, so it's skipped even if it's not in the footer.
data HeldLine { text: Text, line: Int, is_wording: Bool }

pub type Filter {
  headers: Headers,
  page: Size = 0,
  next_top: Size = 0,         // The first top pattern that can still match on this page.
  held: List<HeldLine> = [],  // Lines that may turn out to be this page's footer.
  pub readonly skipped: Size = 0,
  pub readonly passed: ProofOnly<List<(Text, Int)>> = proof_only([]),  // All that `emit` was given.
}
  claim @next_top <= @headers.top.size

pub fn Filter.new(take headers: Headers) -> Filter {
  claim result.is_at_new_page() and result.passed.is_empty()

  Filter { headers }
}

// Calls `emit` with each line of wording, its number and its page's, in order, though perhaps in a
// later call.
pub fn Filter.add_line(edit self, text: Str, line: Int, emit: fn(Str, Int, Int)) {
  var rest = text
  while rest.find('\u{c}') is some(at) {
    @add_to_page(rest[..at], line, emit)
    @end_page(emit)
    rest = rest[at + 1..]
  }

  @add_to_page(rest, line, emit)
}

// Call this after the last line too.
pub fn Filter.end_page(edit self, emit: fn(Str, Int, Int)) {
  claim @is_at_new_page() and @headers == old @headers
  claim if ends_with_footer(old @held, @headers.bottom) {
    @passed == old @passed + wording_in((old @held)[..old @held.size - @headers.bottom.size])
  }

  // This mirrors what `add_to_page` does at the top, from the last line up.
  var places = @headers.bottom.size
  while places > 0 and @held.last() is some(last) {
    invariant 0 <= places <= @headers.bottom.size
    invariant if ends_with_footer(old @held, @headers.bottom) {
      @held == (old @held)[..old @held.size - (@headers.bottom.size - places)]
    }

    unused = @headers.bottom[..places]
    if unused.find_last_where(pattern => pattern.matches(last.text)) is some(at) {
      places = at
    } else if last.is_wording {
      break
    }

    @held.truncate(@held.size - 1)
    @skipped += 1
  }

  @release(emit)
  @next_top = 0
  @page += 1
}

// `text` is a line, or as much of one as is on this page.
fn Filter.add_to_page(edit self, text: Str, line: Int, emit: fn(Str, Int, Int)) {
  if is_blank_line(text) { return }
  if @headers.top[@next_top..].find_where(pattern => pattern.matches(text)) is some(at) {
    @next_top += at + 1
    @skipped += 1
    return
  }

  is_wording = not @headers.anywhere.any(pattern => pattern.matches(text))
  if is_wording { @next_top = @headers.top.size }
  if @headers.bottom.any(pattern => pattern.matches(text)) {
    @held.push(HeldLine { text, line, is_wording })
  } else if is_wording {
    @release(emit)
    pass_on(text, line, @page, edit @passed, emit)
  } else {
    @skipped += 1
  }
}

fn Filter.release(edit self, emit: fn(Str, Int, Int)) {
  claim @passed == old @passed + wording_in(old @held) and @held.is_empty()

  for at, held in @held {
    invariant @passed == old @passed + wording_in(@held[..at])

    if held.is_wording {
      pass_on(held.text, held.line, @page, edit @passed, emit)
    } else {
      @skipped += 1
    }
  }

  @held.clear()
}

// A claim can't see the calls of `emit`, so they're all made here, and recorded for the proofs.
inline fn pass_on(
  text: Str,
  line: Int,
  page: Int,
  edit passed: ProofOnly<List<(Text, Int)>>,
  emit: fn(Str, Int, Int),
) {
  emit(text, line, page)
  passed = proof_only(passed + [(text, line)])
}

pub type Edge = top | bottom

// Whether one of a page's lines is skipped by a pattern for this edge, or by one for any place. A
// line can match a pattern whose place another line has, so this runs a filter.
pub fn is_skipped_at(edge: Edge, page: [Str], at: Int, headers: Headers) -> Bool {
  // For the bottom, the filter starts past the header. For the top, it never comes to the footer.
  var filter = Filter { headers, next_top: if edge is :top { 0 } else { headers.top.size } }
  var kept = List<Int>()
  for index, text in page {
    filter.add_to_page(text, index, (_, line, _) => kept.push(line))
  }

  match edge {
    :top => filter.release((_, line, _) => kept.push(line))
    :bottom => filter.end_page((_, line, _) => kept.push(line))
  }

  not kept.has(at)
}
