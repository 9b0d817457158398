// Passes a copy of a ruling through each stage, a line at a time: margins, pages, parts, and then
// each part's words and passages.
import ./margins { Margin }
import ./pages { Filter, Headers }
import ./parts { Divider, Part, PlacedLine, Separators }
import ./passages { Cutter, Passage }
import ./runs { Runs }
import ./words { Splitter }

pub data NotUtf8 { line: Int }

// `runs` has the copy's lines so far, which include all of the passage's.
pub data Scanned { passage: Passage, part: Part, text: [u8], runs: read Runs }

pub data Summary { header_lines: Size, note_lines: Size, runs: Runs }

// Each part is read as a text of its own, so a word or a passage can run on past the other part.
type Stream { splitter: Splitter = Splitter.new(), cutter: Cutter = Cutter.new() }

// The stages that come after the headers have been left out.
type Wording {
  divider: Divider,
  runs: Runs = Runs.new(),
  body: Stream = Stream {},
  notes: Stream = Stream {},
}
  claim @body.is_in_step(text_of(@divider.placed, :body))
  claim @notes.is_in_step(text_of(@divider.placed, :notes))

// Takes a copy's lines, and calls `emit` with each passage, in the order of its own part.
pub type Scanner { margin: Margin?, filter: Filter, wording: Wording, line: Int = 0 }
  claim are_same_lines(@filter.passed, @wording.divider.placed)

// Plain paper has no `margin`.
pub fn Scanner.new(
  take headers: Headers,
  take separators: Separators = Separators {},
  take margin: Margin? = none,
) -> Scanner {
  Scanner {
    margin,
    filter: Filter.new(headers),
    wording: Wording { divider: Divider.new(separators) },
  }
}

// `bytes` has no LF, but may be several lines that end with a lone CR.
pub fn Scanner.add_lines(edit self, bytes: [u8], emit: fn(Scanned)) {
  for piece in bytes.split('\r') {
    @line += 1
    whole = piece.utf8() else fail NotUtf8 { line: @line }
    if edit @margin is some(margin) {
      margin.add_line(whole, @line, (text, line) => {
        invariant are_same_lines(@filter.passed, @wording.divider.placed)

        add_plain_line(edit @filter, edit @wording, text, line, emit)
      })
    } else {
      add_plain_line(edit @filter, edit @wording, whole, @line, emit)
    }
  }
}

inline fn add_plain_line(
  edit filter: Filter,
  edit wording: Wording,
  plain: Str,
  number: Int,
  emit: fn(Scanned),
) {
  proved require are_same_lines(filter.passed, wording.divider.placed)
  claim are_same_lines(filter.passed, wording.divider.placed)

  filter.add_line(plain, number, (text, line, page) => {
    invariant are_same_lines(filter.passed, wording.divider.placed)

    wording.add_line(text, line, page, emit)
  })
}

pub fn Scanner.finish(take self, emit: fn(Scanned)) -> Summary {
  var maybe_margin = take @margin, filter = take @filter, wording = take @wording
  if edit maybe_margin is some(margin) {
    margin.end_page((text, line) => {
      invariant are_same_lines(filter.passed, wording.divider.placed)

      add_plain_line(edit filter, edit wording, text, line, emit)
    })
  }

  filter.end_page((text, line, page) => {
    invariant are_same_lines(filter.passed, wording.divider.placed)

    wording.add_line(text, line, page, emit)
  })

  var body = take wording.body, notes = take wording.notes
  runs = take wording.runs
  body.finish((passage, text) => emit(Scanned { passage, part: :body, text, runs }))
  notes.finish((passage, text) => emit(Scanned { passage, part: :notes, text, runs }))
  claim_complete(filter, wording.divider, body, notes)
  Summary { header_lines: filter.skipped, note_lines: wording.divider.note_lines, runs }
}

// In the end, every line that isn't a header has been placed. Each part's passages have the words
// of the lines that were placed in it, and no others.
fn claim_complete(filter: Filter, divider: Divider, body: Stream, notes: Stream) {
  proved require are_same_lines(filter.passed, divider.placed)
  proved require body.has_passed_on(text_of(divider.placed, :body))
  proved require notes.has_passed_on(text_of(divider.placed, :notes))
}

fn Wording.add_line(edit self, text: Str, line: Int, page: Int, emit: fn(Scanned)) {
  part = @divider.place(text, page) else return
  @runs.add(part, line)
  edit stream = if part is :body { @body } else { @notes }
  stream.add_line(text, line, (passage, spelled) => {
    emit(Scanned { passage, part, text: spelled, runs: @runs })
  })
}

fn Stream.add_line(edit self, text: Str, line: Int, emit: fn(Passage, [u8])) {
  spec was_in_step = old @cutter.added == old @splitter.emitted
  claim if was_in_step { @cutter.added == @splitter.emitted }
  claim if (old @splitter).is_reading() { @splitter.is_reading() }
  claim @splitter.input == old @splitter.input + (words.chars_of(text) + ['\n'])

  @splitter.add_line(text, line, word => {
    invariant if was_in_step { @cutter.added == @splitter.emitted }

    @cutter.add(word, emit)
  })
}

fn Stream.finish(edit self, emit: fn(Passage, [u8])) {
  claim if (old self).is_in_step(old @splitter.input) { @has_passed_on(old @splitter.input) }

  @splitter.end_word(word => @cutter.add(word, emit))
  @cutter.end_passage(emit)
}

spec fn are_same_lines(passed: [(Text, Int)], placed: [PlacedLine]) -> Bool {
  passed.size == placed.size and every at, line in placed { line.text == passed[at].0 }
}

// Each stage has been given just what the one before it passed on.
spec fn Stream.is_in_step(self, text: [Char]) -> Bool {
  @splitter.is_reading() and @splitter.input == text and @cutter.added == @splitter.emitted
}

spec fn Stream.has_passed_on(self, text: [Char]) -> Bool {
  @cutter.has_passed_on(words.normalized(words.words_of(text)))
}

// A part's text doesn't depend on its pages, or on the lines that come between its own.
spec fn text_of(lines: [PlacedLine], part: Part) -> [Char] {
  last = lines.last() else return []
  before = text_of(lines[..lines.size - 1], part)
  if last.part != part { return before }
  if last.text.size > Size.max_items() { return [] }  // No real line is that long.
  before + (words.chars_of(last.text) + ['\n'])
}
