// Remembers where a copy goes from one part to the other, so that ranges of lines can be split
// there.
import ./parts { Part, Parts }
import ./words { Lines }

// A run goes from one line of a part's wording to another, with none of the other part's between.
pub type Runs { lines: Parts<Lines> = Parts {}, latest: Part = :body }

pub fn Runs.new() -> Runs { Runs {} }

// Call this for each line of wording, in order.
pub fn Runs.add(edit self, part: Part, line: Int) {
  edit runs = @lines.of(part)
  if part == @latest and edit runs.last() is some(run) {
    run.last = line
  } else {
    runs.push(Lines { first: line, last: line })
  }

  @latest = part
}

// Adds a range of one part's lines to the text, as in "lines 38-40, 112, 150-151".
pub fn Runs.write_range(self, part: Part, range: Lines, edit text: Text) {
  text.add(if range.first == range.last { "line " } else { "lines " })
  for index, piece in split(range, @lines.of(part)) {
    if index > 0 { text.add(", ") }
    text.add_int(piece.first)
    if piece.last != piece.first { text.add("-{piece.last}") }
  }
}

// Leaves out what's between one run and the next.
fn split(range: Lines, runs: [Lines]) -> List<Lines> {
  var pieces = List<Lines>(), first = range.first
  var at = runs.partition_point(run => run.last < range.first)
  while at + 1 < runs.size and runs[at + 1].first <= range.last {
    pieces.push(Lines { first, last: runs[at].last })
    at += 1
    first = runs[at].first
  }

  pieces.push(Lines { first, last: range.last })
  pieces
}
