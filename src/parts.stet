// Divides a copy's lines of wording between its two parts, at the separators that were declared.
import ./patterns { Pattern, is_match }

pub type Part = body | notes

pub fn Part.other(self) -> Part {
  if self is :body { :notes } else { :body }
}

// A list for each part.
pub data Parts<T> { body: List<T> = [], notes: List<T> = [] }

pub fn Parts.of(self, part: Part) -> edit List<T> {
  if part is :body { @body } else { @notes }
}

pub fn Parts.map<T, U>(self, f: fn(T) -> U) -> Parts<U> {
  Parts { body: @body.map(f), notes: @notes.map(f) }
}

pub fn Parts.is_empty(self) -> Bool { @body.is_empty() and @notes.is_empty() }

// The notes after a separator run to the end of its page, or to the end of the copy.
pub type Style = footnotes | endnotes

// With no patterns, all of a copy is its body.
pub data Separators { patterns: List<Pattern> = [], style: Style = :footnotes }

// A separator has no part.
pub data PlacedLine { text: Text, page: Int, part: Part? }

pub type Divider {
  separators: Separators,
  page: Int = 0,
  is_in_notes: Bool = false,
  pub readonly note_lines: Size = 0,
  pub readonly placed: ProofOnly<List<PlacedLine>> = proof_only([]),  // Each call of `place`.
}
  claim if @placed.last() is some(last) { last.page == @page }
  claim @is_in_notes == @separators.have_begun_notes(@placed, @page)

  // Declaring notes hides no line that wasn't declared.
  claim every line in @placed { line.part is not none or @separators.match_line(line.text) }

pub fn Divider.new(take separators: Separators) -> Divider {
  claim result.placed.is_empty()

  Divider { separators }
}

// Returns the part that the next line belongs to, or none if it's a separator.
pub fn Divider.place(edit self, text: Str, page: Int) -> Part? {
  claim @placed == old @placed + [PlacedLine { text, page, part: result }]
  claim (result == :notes) == @separators.have_begun_notes(old @placed, page)
  claim if result != :notes { (result is none) == @separators.match_line(text) }

  if page != @page and @separators.style is :footnotes { @is_in_notes = false }
  @page = page
  part: Part? = if @is_in_notes {
    @note_lines += 1
    :notes
  } else if @separators.patterns.any(pattern => pattern.matches(text)) {
    @is_in_notes = true
    none
  } else {
    :body
  }

  @placed = proof_only(@placed + [PlacedLine { text, page, part }])
  part
}

spec fn Separators.match_line(self, text: Str) -> Bool {
  any pattern in @patterns { is_match(pattern, text) }
}

// Whether one of the earlier lines matches, and for footnotes, the page hasn't changed since.
spec fn Separators.have_begun_notes(self, earlier: [PlacedLine], page: Int) -> Bool {
  any at, line in earlier {
    @match_line(line.text)
      and (@style is :endnotes or every since in at..earlier.size { earlier[since].page == page })
  }
}
