// The command line of rulingsum.
import cli
import io
import printf
import system
import ./passages { Passage }
import ./ruling
import ./sheet
import ./sums { Sums }

// Checks a ruling's wording, whatever its layout.
type Command =
  | sheet(ruling: cli.FileOrDash)     // print a ruling's sheet of check codes
  | passages(ruling: cli.FileOrDash)  // list each passage's lines, codes and words

Command is cli.Cli

// Input that can't be used, with the message for the user.
type Refused { message: Text }

fn each_passage(file: cli.FileOrDash, emit: fn(Passage, [u8])) {
  ruling.each_passage(io.reader_or_stdin(file.path()), emit) catch ruling.NotUtf8(bad) {
    fail Refused { message: "{file.text()}: line {bad.line} isn't UTF-8" }
  }
}

fn print_sheet(file: cli.FileOrDash) {
  var entries = List<Sums>()
  each_passage(file, (passage, _) => entries.push(passage.sums))

  // This is nearly always a mistake, such as a failed conversion from PDF.
  if entries.is_empty() {
    fail Refused { message: "{file.text()}: there's no wording in it" }
  }

  io.write_stdout(sheet.write(entries))
}

fn list_passages(file: cli.FileOrDash) {
  var number = 0
  each_passage(file, (passage, text) => {
    number += 1
    Console.print("passage {number}, {passage.lines.text()}: {passage.sums.text()}")
    Console.print("  {printf.replace_control_chars(text.utf8_lossy())}")
  })
}

fn run(command: Command) {
  match command {
    :sheet(file) => print_sheet(file)
    :passages(file) => list_passages(file)
  }
}

fn main() -> u8 {
  command = cli.read<Command>("rulingsum") catch e { return cli.report(e) }
  run(command) catch e {
    message = match e {
      Refused(refused) => refused.message
      io.Error(reason) => reason.unquoted()
    }

    return io.report(2, "rulingsum: {system.unquoted_line(message)}")
  }

  0
}
