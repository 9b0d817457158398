// What's promised about declared headers. A claim can't make a call that edits, so each law is a
// function that makes the calls. The program never runs them.
part of pages

spec fn Filter.is_at_new_page(self) -> Bool { @next_top == 0 and @held.is_empty() }

spec fn ends_with_footer(lines: [HeldLine], bottom: [Pattern]) -> Bool {
  bottom.size <= lines.size
    and every at, pattern in bottom { is_match(pattern, lines[lines.size - bottom.size + at].text) }
}

spec fn wording_in(lines: [HeldLine]) -> [(Text, Int)] {
  lines.filter(held => held.is_wording).map(held => (held.text, held.line))
}

spec fn Headers.ignore(self, text: Str) -> Bool {
  is_blank_line(text) or any pattern in @anywhere { is_match(pattern, text) }
}

// A page that has its declared header and footer yields its body and nothing else, whatever the
// header and footer say, and even if the body has lines that look just like them. Of the body,
// only blank lines and those that are declared for any place are left out.
pub fn Filter.keeps_only_body(
  edit self,
  header: [(Text, Int)],
  body: [(Text, Int)],
  footer: [(Text, Int)],
) {
  proved require @is_at_new_page()
  proved require header.size == @headers.top.size and footer.size == @headers.bottom.size
  proved require every at, (text, _) in header {
    is_match(@headers.top[at], text) and not is_blank_line(text)
  }

  proved require every at, (text, _) in footer {
    is_match(@headers.bottom[at], text) and not is_blank_line(text)
  }

  spec headers = old @headers
  claim @passed == old @passed + body.filter(each => not headers.ignore(each.0))
  claim @is_at_new_page() and @headers == headers

  for at, (text, line) in header {
    invariant @next_top == at
      and @held.is_empty()
      and @passed == old @passed
      and @headers == headers

    @add_to_page(text, line, (_, _, _) => {})
  }

  for at, (text, line) in body {
    invariant @next_top == header.size and @headers == headers
    invariant @passed + wording_in(@held)
      == old @passed + body[..at].filter(each => not headers.ignore(each.0))

    @add_to_page(text, line, (_, _, _) => {})
  }

  spec held = @held
  spec passed = @passed
  for at, (text, line) in footer {
    invariant @next_top == header.size and @headers == headers
    invariant @held.size == held.size + at and @held[..held.size] == held and @passed == passed
    invariant every k in 0..at { @held[held.size + k].text == footer[k].0 }

    @add_to_page(text, line, (_, _, _) => {})
  }

  prove ends_with_footer(@held, @headers.bottom)
  @end_page((_, _, _) => {})
}

// Blank lines, and those that are declared for any place, may also come in a header or a footer.
pub fn Filter.ignores_anywhere(edit self, text: Str, line: Int) {
  proved require @headers.ignore(text)
    and (is_blank_line(text) or not any pattern in @headers.top { is_match(pattern, text) })
  claim @passed == old @passed and @next_top == old @next_top
  claim wording_in(@held) == wording_in(old @held)

  // Such a line can only use up a place in the footer if it matches a pattern for one.
  claim if is_blank_line(text) or not (any pattern in @headers.bottom { is_match(pattern, text) }) {
    @held == old @held
  }

  @add_to_page(text, line, (_, _, _) => {})
}
