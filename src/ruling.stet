// Passes a copy of a ruling through each stage, a line at a time: pages, words and then passages.
import ./pages { Filter, Headers }
import ./passages { Cutter, Passage }
import ./words { Splitter }

pub data NotUtf8 { line: Int }

// Takes a copy's lines, and calls `emit` with each passage and its text.
pub type Scanner { filter: Filter, splitter: Splitter, cutter: Cutter, line: Int = 0 }
  claim are_in_step(@filter.passed, @splitter, @cutter)

pub fn Scanner.new(take headers: Headers) -> Scanner {
  Scanner { filter: Filter.new(headers), splitter: Splitter.new(), cutter: Cutter.new() }
}

// `bytes` has no LF, but may be several lines that end with a lone CR.
pub fn Scanner.add_lines(edit self, bytes: [u8], emit: fn(Passage, [u8])) {
  for part in bytes.split('\r') {
    invariant are_in_step(@filter.passed, @splitter, @cutter)

    @line += 1
    text = part.utf8() else fail NotUtf8 { line: @line }
    @filter.add_line(text, @line, (wording, line, _) => {
      invariant are_in_step(@filter.passed, @splitter, @cutter)

      add_wording(wording, line, edit @splitter, edit @cutter, emit)
    })
  }
}

// Returns how many lines were skipped as headers.
pub fn Scanner.finish(take self, emit: fn(Passage, [u8])) -> Size {
  var filter = take @filter, splitter = take @splitter, cutter = take @cutter
  filter.end_page((wording, line, _) => {
    add_wording(wording, line, edit splitter, edit cutter, emit)
  })

  // This step keeps the search short.
  prove are_in_step(filter.passed, splitter, cutter)
  add_last_word(edit splitter, edit cutter, emit)
  cutter.end_passage(emit)
  claim_complete(filter, cutter)
  filter.skipped
}

// In the end, the passages have the words of the lines that aren't headers, and no others.
fn claim_complete(filter: Filter, cutter: Cutter) {
  proved require cutter.has_passed_on(words.normalized(words.words_of(text_of(filter.passed))))
}

fn add_wording(
  text: Str,
  line: Int,
  edit splitter: Splitter,
  edit cutter: Cutter,
  emit: fn(Passage, [u8]),
) {
  spec was_in_step = old cutter.added == old splitter.emitted
  claim if was_in_step { cutter.added == splitter.emitted }
  claim if (old splitter).is_reading() { splitter.is_reading() }
  claim splitter.input == old splitter.input + (words.chars_of(text) + ['\n'])

  splitter.add_line(text, line, word => {
    invariant if was_in_step { cutter.added == splitter.emitted }

    cutter.add(word, emit)
  })
}

fn add_last_word(edit splitter: Splitter, edit cutter: Cutter, emit: fn(Passage, [u8])) {
  claim if (old splitter).is_reading() and old cutter.added == old splitter.emitted {
    cutter.added == words.normalized(words.words_of(old splitter.input))
  }

  splitter.end_word(word => cutter.add(word, emit))
}

// Each stage has been given just what the one before it passed on.
spec fn are_in_step(lines: [(Text, Int)], splitter: Splitter, cutter: Cutter) -> Bool {
  splitter.is_reading() and splitter.input == text_of(lines) and cutter.added == splitter.emitted
}

spec fn text_of(lines: [(Text, Int)]) -> [Char] {
  if lines.size == 0 { return [] }
  text = lines[lines.size - 1].0
  if text.size > Size.max_items() { return [] }  // No real line is that long.
  text_of(lines[..lines.size - 1]) + (words.chars_of(text) + ['\n'])
}
