// The command line of rulingsum.
import cli
import io
import printf
import ./ruling

// Checks a ruling's wording, whatever its layout.
type Command =
  | passages(ruling: cli.FileOrDash)  // list each passage's lines, codes and words

Command is cli.Cli

fn list_passages(file: cli.FileOrDash) {
  var number = 0
  ruling.each_passage(io.reader_or_stdin(file.path()), (passage, text) => {
    number += 1
    Console.print("passage {number}, {passage.lines.text()}: {passage.sums.text()}")
    Console.print("  {printf.replace_control_chars(text.utf8_lossy())}")
  })
}

fn run(command: Command) {
  match command {
    :passages(file) => list_passages(file)
  }
}

fn main() -> u8 {
  command = cli.read<Command>("rulingsum") catch e { return cli.report(e) }
  run(command) catch e {
    return match e {
      ruling.NotUtf8(bad) => io.report(2, "rulingsum: line {bad.line} isn't UTF-8")
      io.Error(reason) => io.report(2, "rulingsum: {reason}")
    }
  }

  0
}
