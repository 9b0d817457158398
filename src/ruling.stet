// Reads a copy of a ruling, once and in order, and passes it through each stage.
import io
import ./passages { Cutter, Passage }
import ./words { Splitter }

pub data NotUtf8 { line: Int }

// Calls `emit` with each passage and its text.
pub fn each_passage(take input: io.Reader, emit: fn(Passage, [u8])) {
  var splitter = Splitter.new(), cutter = Cutter.new(), line = 0
  input.each_line(bytes => {
    line += 1
    text = bytes.utf8() else fail NotUtf8 { line }
    splitter.add_line(text, line, word => cutter.add(word, emit))
  })

  splitter.end_word(word => cutter.add(word, emit))
  cutter.end_passage(emit)
}
