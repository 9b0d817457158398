// Passes a copy of a ruling through each stage, a line at a time: pages, words and then passages.
import ./pages { Filter, Headers }
import ./passages { Cutter, Passage }
import ./words { Splitter }

pub data NotUtf8 { line: Int }

// Takes a copy's lines, and calls `emit` with each passage and its text.
pub type Scanner { filter: Filter, splitter: Splitter, cutter: Cutter, line: Int = 0 }

pub fn Scanner.new(take headers: Headers) -> Scanner {
  Scanner { filter: Filter.new(headers), splitter: Splitter.new(), cutter: Cutter.new() }
}

// `bytes` has no LF, but may be several lines that end with a lone CR.
pub fn Scanner.add_lines(edit self, bytes: [u8], emit: fn(Passage, [u8])) {
  for part in bytes.split('\r') {
    @line += 1
    text = part.utf8() else fail NotUtf8 { line: @line }
    @filter.add_line(text, @line, (wording, line) => {
      @splitter.add_line(wording, line, word => @cutter.add(word, emit))
    })
  }
}

// Returns how many lines were skipped as headers.
pub fn Scanner.finish(edit self, emit: fn(Passage, [u8])) -> Size {
  @filter.end_page((wording, line) => {
    @splitter.add_line(wording, line, word => @cutter.add(word, emit))
  })

  @splitter.end_word(word => @cutter.add(word, emit))
  @cutter.end_passage(emit)
  @filter.skipped
}
