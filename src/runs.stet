// Remembers where a copy goes from one part to the other, so that ranges of lines can be split
// there.
import ./parts { Part, Parts }
import ./words { Lines }

// A run goes from one line of a part's wording to another, with none of the other part's between.
pub type Runs { lines: Parts<Lines> = Parts {}, latest: Part = :body }

pub fn Runs.new() -> Runs { Runs {} }

// Call this for each line of wording, in order.
pub fn Runs.add(edit self, part: Part, line: Int) {
  edit runs = @lines.of(part)
  if part == @latest and edit runs.last() is some(run) {
    run.last = line
  } else {
    runs.push(Lines { first: line, last: line })
  }

  @latest = part
}

// Adds a range of one part's lines to the text, as in "lines 38-40, 112, 150-151".
pub fn Runs.write_range(self, part: Part, range: Lines, edit text: Text) {
  text.add(if range.first == range.last { "line " } else { "lines " })
  for index, piece in split(range, @lines.of(part)) {
    if index > 0 { text.add(", ") }
    text.add_int(piece.first)
    if piece.last != piece.first { text.add("-{piece.last}") }
  }
}

// Leaves out what's between one run and the next.
fn split(range: Lines, runs: [Lines]) -> List<Lines> {
  claim result.first()?.first == range.first and result.last()?.last == range.last

  // The clerk is never sent outside the range, and misses none of the part's own lines in it.
  claim if are_in_order(runs) and range.first <= range.last {
    every piece in result { range.first <= piece.first <= piece.last <= range.last }
  }

  claim if are_in_order(runs) {
    every run in runs { is_shown(run, range, result) }
  }

  var pieces = List<Lines>(), first = range.first
  var at = runs.partition_point(run => run.last < range.first)
  while at + 1 < runs.size and runs[at + 1].first <= range.last {
    invariant if are_in_order(runs) {
      range.first <= first
        and (at >= runs.size
          or (range.first <= runs[at].last and first <= max(range.first, runs[at].first)))
        and (every piece in pieces { range.first <= piece.first <= piece.last <= range.last })
        and every done in 0..at { is_shown(runs[done], range, pieces) }
    }

    pieces.push(Lines { first, last: runs[at].last })
    at += 1
    first = runs[at].first
  }

  pieces.push(Lines { first, last: range.last })
  pieces
}

spec fn are_in_order(runs: [Lines]) -> Bool {
  every at, run in runs {
    run.first <= run.last and every earlier in 0..at { runs[earlier].last <= run.first }
  }
}

// Whether one piece has all of the run's lines that are in the range.
spec fn is_shown(run: Lines, range: Lines, pieces: [Lines]) -> Bool {
  run.last < range.first or range.last < run.first or any piece in pieces {
    piece.first <= max(run.first, range.first) and min(run.last, range.last) <= piece.last
  }
}
