// A plain model of which part each line is in, and of how a passage's lines are written.
import random
import server/scenarios { run_command }
import ../main { with_tool }
import ../parts { Part, Style }

// A line of wording that has just one word.
data ModelLine { word: Text, line: Int, part: Part }

// Returns a copy whose separators begin with =, and its wording.
fn draw_copy(edit rng: random.Rng, style: Style) -> (Text, List<ModelLine>) {
  var text = "", wording = List<ModelLine>(), line = 1, part = Part.body
  for at in 0..rng.below(150) {
    word: Text = ["w{at}.", "w{at}", "w{at}", "={at}", "=DRAFT", ""][rng.below(6)]
    if word != "" and word != "=DRAFT" {
      if part is :body and word.starts_with("=") {
        part = :notes
      } else {
        wording.push(ModelLine { word, line, part })
      }
    }

    ending = ["\n", "\n", "\n", "\n", "\n\u{c}", "\u{c}"][rng.below(6)]
    text.add(word + ending)
    if ending.has('\n') { line += 1 }
    if ending.has('\u{c}') and style is :footnotes { part = :body }
  }

  (text, wording)
}

fn model_place(stretch: [ModelLine]) -> Text {
  var pieces = List<Text>()
  for run in stretch.chunks_by(each => each.part) {
    if run[0].part != stretch[0].part { continue }
    (first, last) = (run[0].line, run[run.size - 1].line)
    pieces.push(if first == last { "{first}" } else { "{first}-{last}" })
  }

  numbers = pieces.join(", ")
  if numbers.to_int() is none { "lines {numbers}" } else { "line {numbers}" }
}

test "each line but a separator is in one part, at its place" (seed: u32, style: Style)
    with scenarios {
  var rng = random.new(seed)
  (text, wording) = draw_copy(edit rng, style)
  expected =
    wording.filter(each => each.part is :body) + wording.filter(each => each.part is :notes)
  with_tool(() => {
    listed = run_command("passages - --header =DRAFT --{style.name} '=*'", input: text)
    var done = 0
    for pair in listed.stdout.lines().chunks(2) {
      spellings = pair[1].words().map(word => copy word)
      own = expected[done..].first_items(spellings.size)
      expect spellings == own.map(each => each.word)
      expect pair[0].starts_with("note ") == (own[0].part is :notes)
      expect own.all(each => each.part == own[0].part)
      ends = [own[0], own[own.size - 1]].map(end => wording.find(end) else panic("it's wording"))
      expect pair[0].contains(", {model_place(wording[ends[0]..ends[1] + 1])}: ")
      done += own.size
    }

    expect done == wording.size
    expect listed.stderr.contains("read {wording.count(each => each.part is :notes)} line")
  })
}
