import random
import ./helpers { declared, kept_lines, sketched_lines }

// Returns the lines of wording, each after its number.
fn wording(sketch: Str, anywhere: [Text] = [], top: [Text] = [], bottom: [Text] = []) -> Text {
  kept = kept_lines(sketched_lines(sketch), declared(anywhere, top, bottom))
  kept.map(each => "{each.line}:{each.text}").join(" ")
}

test "no line is skipped unless it's declared as a header" {
  expect wording("Page 1|a||2^Page 2|b") == "1:Page 1 2:a 4:2 4:Page 2 5:b"
}

test "a header may be declared for any place" {
  expect wording("Page 1|a|Page 2|see Page 3^Page 3", anywhere: ["Page #"]) == "2:a 4:see Page 3"
}

test "wording that looks like a header or a footer is kept" {
  expect wording("1|1984|a|12|b|^| |2|1985", top: ["#"]) == "2:1984 3:a 4:12 5:b 9:1985"
  expect wording("1984|a|12|13||1|^1985|2", bottom: ["#"]) == "1:1984 2:a 3:12 4:13 7:1985"
}

test "a line may be declared both for any place and for one" {
  expect wording("DRAFT|A|a", anywhere: ["DRAFT"], top: ["*"]) == "2:A 3:a"
  expect wording("a|A|DRAFT", anywhere: ["DRAFT"], bottom: ["*"]) == "1:a 2:A"
  expect wording("a|b|A|Page 1", anywhere: ["Page #"], bottom: ["*", "*"]) == "1:a 2:b"
}

test "a line that's only declared for any place isn't a page's first or last" {
  expect wording("DRAFT|- 1 -|a", anywhere: ["DRAFT"], top: ["- # -"]) == "3:a"
  expect wording("a|- 1 -|DRAFT", anywhere: ["DRAFT"], bottom: ["- # -"]) == "1:a"
}

test "a header for any place that's repeated at an edge uses up only one place there" {
  expect wording("B|B|A|a", anywhere: ["B"], top: ["B", "A"]) == "4:a"
  expect wording("a|A|B|B", anywhere: ["B"], bottom: ["A", "B"]) == "1:a"
}

test "a header may have several lines, and a page may lack some" {
  expect wording("A|B|a^B|A|b^c|A", top: ["A", "B"]) == "3:a 4:A 5:b 5:c 6:A"
  expect wording("a|A|B^b|A^c|B|A^", bottom: ["A", "B"]) == "1:a 3:b 4:c 5:B"
}

// No two lines of wording are the same, so each can be declared by itself.
fn draw_page(edit rng: random.Rng) -> List<Text> {
  List.filled_by(rng.below(7), at => ["{at}", "Page {at}", "DRAFT {at}", ""][rng.below(4)])
}

// Most lines match several of these.
fn draw_patterns(edit rng: random.Rng) -> List<Text> {
  List.filled_by(rng.below(4), _ => copy ["*", "* #", "#", "Page #", "DRAFT #"][rng.below(5)])
}

fn body_of(
  page: [Text],
  anywhere: [Text] = [],
  top: [Text] = [],
  bottom: [Text] = [],
) -> List<Text> {
  kept_lines(page, declared(anywhere, top, bottom)).map(each => each.text)
}

test "the foot of a page works as its top does" (seed: u32) {
  var rng = random.new(seed)
  page = draw_page(edit rng)
  anywhere = draw_patterns(edit rng)
  edge = draw_patterns(edit rng)
  expect body_of(page, anywhere, bottom: edge)
    == body_of(page.reversed(), anywhere, top: edge.reversed()).reversed()
}

test "each pattern for an edge takes at most one line, at that edge" (seed: u32) {
  var rng = random.new(seed)
  page = draw_page(edit rng)
  anywhere = draw_patterns(edit rng)
  top = draw_patterns(edit rng)
  bottom = draw_patterns(edit rng)
  whole = body_of(page, anywhere)
  body = body_of(page, anywhere, top, bottom)
  expect any above in 0..=top.size {
    any below in 0..=bottom.size {
      above + below <= whole.size and body == whole[above..whole.size - below]
    }
  }
}

test "declaring lines that are already skipped changes nothing" (seed: u32) {
  var rng = random.new(seed)
  page = draw_page(edit rng)
  anywhere = draw_patterns(edit rng)
  top = draw_patterns(edit rng)
  bottom = draw_patterns(edit rng)
  body = body_of(page, anywhere, top, bottom)
  again = page.filter(line => not line.is_empty() and not body.has(line) and rng.chance(0.7))
  expect body_of(page, anywhere + again, top, bottom) == body
}

test "a line is skipped at one edge just as if the other edge had no patterns" (
  seed: u32,
  edge: Edge,
) {
  var rng = random.new(seed)
  page = draw_page(edit rng)
  anywhere = draw_patterns(edit rng)
  top = draw_patterns(edit rng)
  bottom = draw_patterns(edit rng)
  body = if edge is :top {
    body_of(page, anywhere, top)
  } else {
    body_of(page, anywhere, [], bottom)
  }

  for at, text in page {
    expect is_skipped_at(edge, page.map(line => line[..]), at, declared(anywhere, top, bottom))
      == not body.has(text)
  }
}
