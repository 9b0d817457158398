import ./pages { Filter, Headers }

fn parsed(texts: [Text]) -> List<Pattern> {
  texts.map(text => Pattern.parse(text) else panic("the pattern is valid"))
}

// Returns the body and the notes. In `text`, | is a line break and ^ a form feed.
fn divide(text: Str, style: Style, top: [Text] = [], bottom: [Text] = []) -> (Text, Text) {
  headers = Headers { anywhere: parsed(["* DRAFT"]), top: parsed(top), bottom: parsed(bottom) }
  var filter = Filter.new(headers), kept = List<(Text, Int)>()
  for line in text.replace("^", "\u{c}").split('|') {
    filter.add_line(line, 1, (wording, _, page) => kept.push((wording, page)))
  }

  filter.end_page((wording, _, page) => kept.push((wording, page)))

  var divider = Divider.new(Separators { patterns: parsed(["__*", "NOTES"]), style })
  var body = List<Text>(), notes = List<Text>()
  for (wording, page) in kept {
    part = divider.place(wording, page) else continue
    if part is :body { body.push(wording) } else { notes.push(wording) }
  }

  (body.join(" "), notes.join(" "))
}

test "footnotes end with their page, and endnotes with the copy" {
  expect divide("a|__|1^b|c|^d|NOTES|2", :footnotes) == ("a b c d", "1 2")
  expect divide("a^b|__|1^2|^3", :endnotes) == ("a b", "1 2 3")
}

test "a matching line within notes is wording" {
  expect divide("a|__|__|1|NOTES", each(Style.all)) == ("a", "__ 1 NOTES")
  expect divide("a|NOTES|1^NOTES|2", :endnotes) == ("a", "1 NOTES 2")
}

test "a page may have no body, no notes or neither" {
  expect divide("__|1^__|2^^__^a|__^b", :footnotes) == ("a b", "1 2")
  expect divide("a|NOTES^^1", :endnotes) == ("a", "1")
}

test "a line that's skipped is never a separator" {
  expect divide("__|a|__ DRAFT|b|__^__|c|__|1|__", each(Style.all), top: ["__"], bottom: ["__"])
    == ("a b c", "1")
}

test "lines that were held as a possible footer stay on their own page" {
  expect divide("a|__|1|foot^b|foot^c|__|2|foot", :footnotes, bottom: ["*"]) == ("a b c", "1 2")
}
