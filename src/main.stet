// The command line of rulingsum.
must only panic explicitly

import cli
import io
import printf
import system
import ./findings
import ./margins { Margin, MarginNumber }
import ./pages { Headers }
import ./parts { Parts, Separators }
import ./passages { Passage }
import ./patterns { Pattern }
import ./report
import ./ruling { Scanned, Scanner, Summary }
import ./runs { Runs }
import ./sheet
import ./sums { Sums }

// Checks a ruling's wording, whatever its layout. A PATTERN matches a whole line, with # for a
// number and * for any text. A form feed ends a page.
data Options {
  top: List<cli.AnyText>,        // skip a page's first line if it matches
  bottom: List<cli.AnyText>,     // skip a page's last line if it matches
  header: List<cli.AnyText>,     // skip every line that matches, for a copy with no form feeds
  footnotes: List<cli.AnyText>,  // the rest of a page is notes, after its first line that matches
  endnotes: List<cli.AnyText>,   // the rest of the copy is notes, after its first line that matches
  line_numbers: MarginNumber?,   // each page has the margin numbers 1 to N, as on pleading paper
  command: Command,
}

type Command =
  | sheet(ruling: cli.FileOrDash)                   // print a ruling's sheet of check codes
  | check(sheet: cli.File, ruling: cli.FileOrDash)  // list where a copy differs from a sheet
  | passages(ruling: cli.FileOrDash)                // list each passage's lines, codes and words

Options is cli.Cli {
  top as "--top PATTERN"
  bottom as "--bottom PATTERN"
  header as "--header PATTERN"
  footnotes as "--footnotes PATTERN"
  endnotes as "--endnotes PATTERN"
  line_numbers as "--line-numbers N"
  command as "COMMAND"
}

// What the options declare about the copy.
data Layout { headers: Headers, separators: Separators, line_numbers: MarginNumber? }

// Input that can't be used, with the message for the user.
type Refused { message: Text }

fn parse_patterns(texts: [cli.AnyText]) -> List<Pattern> {
  texts.map(text => {
    Pattern.parse(text.text())
      else fail Refused { message: "a pattern can't be blank or end with a lone backslash" }
  })
}

fn parse_separators(options: Options) -> Separators {
  if options.endnotes.is_empty() {
    Separators { patterns: parse_patterns(options.footnotes), style: :footnotes }
  } else if options.footnotes.is_empty() {
    Separators { patterns: parse_patterns(options.endnotes), style: :endnotes }
  } else {
    fail Refused { message: "--footnotes and --endnotes can't be given together" }
  }
}

fn scan(file: cli.FileOrDash, layout: Layout, emit: fn(Scanned)) -> Summary {
  margin = layout.line_numbers.map(count => Margin.new(count, layout.headers))
  var scanner = Scanner.new(layout.headers, layout.separators, margin)
  input = io.reader_or_stdin(file.path())
  input.each_line(bytes => scanner.add_lines(bytes, emit))
  scanner.finish(emit)
}

fn each_passage(file: cli.FileOrDash, layout: Layout, emit: fn(Scanned)) -> Runs {
  summary = scan(file, layout, emit) catch e {
    match e {
      ruling.NotUtf8(bad) => fail Refused { message: "{file.text()}: line {bad.line} isn't UTF-8" }
      margins.UnclearPage(page) => fail Refused { message: "{file.text()}: {page.message()}" }
      io.Error(reason) => fail reason
    }
  }

  // The counts show up a pattern that matches too much or too little.
  if not layout.headers.is_empty() {
    skipped = summary.header_lines.with_noun("header line", "header lines")
    io.print_error("rulingsum: skipped {skipped}")
  }

  if not layout.separators.patterns.is_empty() {
    io.print_error("rulingsum: read {summary.note_lines.with_noun("line", "lines")} of notes")
  }

  summary.runs
}

fn print_sheet(file: cli.FileOrDash, layout: Layout) {
  var entries = Parts<Sums> {}
  _ = each_passage(file, layout, next => entries.of(next.part).push(next.passage.sums))

  // This is nearly always a mistake, such as a failed conversion from PDF.
  if entries.is_empty() {
    fail Refused { message: "{file.text()}: there's no wording in it" }
  }

  io.write_stdout(sheet.write(entries))
}

// Returns whether the copy matches. It's read once, and only its passages' sums and lines are kept.
fn check_copy(sheet_file: cli.File, file: cli.FileOrDash, layout: Layout) -> Bool {
  expected = sheet.parse(io.reader(sheet_file.path()).read_all()) catch sheet.Unusable(reason) {
    fail Refused { message: "{sheet_file.text()} can't be used as a sheet: {reason}" }
  }

  if not expected.notes.is_empty() and layout.separators.patterns.is_empty() {
    fail Refused {
      message: "{sheet_file.text()} has notes, so declare the copy's with --footnotes or --endnotes",
    }
  }

  var found = Parts<Passage> {}
  copy_runs = each_passage(file, layout, next => found.of(next.part).push(next.passage))
  listed = findings.compare(expected, found)
  copy_code = sheet.code_of(found.map(passage => passage.sums))
  io.write_stdout(report.write(listed, copy_runs, sheet.code_of(expected), copy_code))
  listed.is_empty()
}

type Listing { text: Text = "", count: Size = 0 }

fn list_passages(file: cli.FileOrDash, layout: Layout) {
  var body = Listing {}, notes = Listing {}
  _ = each_passage(file, layout, next => {
    Scanned { passage, part, text, .. } = next
    edit listing = if part is :body { body } else { notes }
    listing.count += 1
    listing.text.add("{report.passage_noun(part)} {listing.count}, ")
    next.runs.write_range(part, passage.lines, edit listing.text)
    listing.text.add(": {passage.sums.text()}\n")
    listing.text.add("  {printf.replace_control_chars(text.utf8_lossy())}\n")
  })

  io.write_stdout(body.text)
  io.write_stdout(notes.text)
}

// Returns the exit code.
fn run(options: Options) -> u8 {
  // Any other way to print would choose its own exit code if the output were lost.
  claim never uses Stdout except [io.write_stdout]

  headers = Headers {
    anywhere: parse_patterns(options.header),
    top: parse_patterns(options.top),
    bottom: parse_patterns(options.bottom),
  }

  separators = parse_separators(options)
  layout = Layout { headers, separators, line_numbers: options.line_numbers }
  match options.command {
    :sheet(file) => print_sheet(file, layout)
    :check(sheet_file, file) => if not check_copy(sheet_file, file, layout) { return 1 }
    :passages(file) => list_passages(file, layout)
  }

  0
}

fn main() -> u8 {
  options = cli.read<Options>("rulingsum") catch e { return cli.report(e) }
  run(options) catch e {
    message = match e {
      Refused(refused) => refused.message
      io.Error { reason: :closed, .. } => return 2  // It was piped to a command such as `head`.
      io.Error(reason) => reason.unquoted()
    }

    io.report(2, "rulingsum: {system.unquoted_line(message)}")
  }
}
