// The command line of rulingsum.
import cli
import io
import ./ruling

// Prints the words of a ruling.
data Options { file: cli.FileOrDash }

Options is cli.Cli { file as "FILE" }

fn run(options: Options) {
  var output = List<u8>()
  ruling.each_word(io.reader_or_stdin(options.file.path()), word => {
    output.extend(word.text)
    output.push('\n')
  })

  io.write_stdout(output)
}

fn main() -> u8 {
  options = cli.read<Options>("rulingsum") catch e { return cli.report(e) }
  run(options) catch e {
    return match e {
      ruling.NotUtf8(bad) => io.report(2, "rulingsum: line {bad.line} isn't UTF-8")
      io.Error(reason) => io.report(2, "rulingsum: {reason}")
    }
  }

  0
}
