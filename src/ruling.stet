// Reads a copy of a ruling, once and in order, and passes it through each stage.
import io
import ./words

pub data NotUtf8 { line: Int }

pub fn each_word(take input: io.Reader, emit: fn(words.Word)) {
  var splitter = words.Splitter.new(), line = 0
  input.each_line(bytes => {
    line += 1
    text = bytes.utf8() else fail NotUtf8 { line }
    splitter.add_line(text, line, emit)
  })

  splitter.end_word(emit)
}
