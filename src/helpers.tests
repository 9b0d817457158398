// What the tests of several modules share.
import ./findings { Finding }
import ./pages { Filter, Headers }
import ./parts { Parts }
import ./passages { Passage }
import ./patterns { Pattern }
import ./ruling { Scanner }
import ./sums { Sums }

// A sketch is a copy written on one line, with | for a line break and ^ for a form feed.
pub fn sketched_lines(sketch: Str) -> List<Text> {
  sketch.split('|').map(line => line.replace("^", "\u{c}"))
}

pub fn parsed(texts: [Text]) -> List<Pattern> {
  texts.map(text => Pattern.parse(text) else panic("the pattern is valid"))
}

pub fn declared(anywhere: [Text] = [], top: [Text] = [], bottom: [Text] = []) -> Headers {
  Headers { anywhere: parsed(anywhere), top: parsed(top), bottom: parsed(bottom) }
}

// `line` counts from 1.
pub data KeptLine { text: Text, line: Int, page: Int }

// Returns the lines of wording that a Filter passes on.
pub fn kept_lines(lines: [Text], headers: Headers) -> List<KeptLine> {
  var filter = Filter.new(headers), kept = List<KeptLine>()
  for index, whole in lines {
    filter.add_line(whole, index + 1, (text, line, page) => kept.push(KeptLine {
      text,
      line,
      page,
    }))
  }

  filter.end_page((text, line, page) => kept.push(KeptLine { text, line, page }))

  // The clerk is told how many lines were skipped, so each counts once.
  printed = lines.sum(whole => whole.split('\u{c}').filter(text => not text.is_blank()).size)
  expect filter.skipped == printed - kept.size
  kept
}

pub fn scan(lines: [Text], headers: Headers = Headers {}) -> List<Passage> {
  var scanner = Scanner.new(headers), scanned = List<Passage>()
  for line in lines { scanner.add_lines(line, next => scanned.push(next.passage)) }

  _ = scanner.finish(next => scanned.push(next.passage))
  scanned
}

// Returns the sums of the texts with no layout at all, on one line.
pub fn sums_of(texts: [Text]) -> List<Sums> { scan([texts.join(" ")]).map(passage => passage.sums) }

pub fn compare_bodies(expected: [Sums], found: [Passage]) -> List<Finding> {
  findings.compare(Parts { body: expected }, Parts { body: found })
}

// Whether the finding is on any of `count` lines, from `line` on.
pub fn is_on(finding: Finding, line: Int, count: Int = 1) -> Bool {
  finding.lines is some(lines) and lines.first < line + count and line <= lines.last
}
