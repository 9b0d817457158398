import ./helpers { declared, kept_lines, parsed, sketched_lines }

// Returns the body and the notes.
fn divide(sketch: Str, style: Style, top: [Text] = [], bottom: [Text] = []) -> (Text, Text) {
  var divider = Divider.new(Separators { patterns: parsed(["__*", "NOTES"]), style })
  var divided = Parts<Text> {}
  for kept in kept_lines(sketched_lines(sketch), declared(["* DRAFT"], top, bottom)) {
    part = divider.place(kept.text, kept.page) else continue
    divided.of(part).push(kept.text)
  }

  (divided.body.join(" "), divided.notes.join(" "))
}

test "footnotes end with their page, and endnotes with the copy" {
  expect divide("a|__|1^b|c|^d|NOTES|2", :footnotes) == ("a b c d", "1 2")
  expect divide("a^b|__|1^2|^3", :endnotes) == ("a b", "1 2 3")
}

test "a matching line within notes is wording" {
  expect divide("a|__|__|1|NOTES", each(Style.all)) == ("a", "__ 1 NOTES")
  expect divide("a|NOTES|1^NOTES|2", :endnotes) == ("a", "1 NOTES 2")
}

test "a page may have no body, no notes or neither" {
  expect divide("__|1^__|2^^__^a|__^b", :footnotes) == ("a b", "1 2")
  expect divide("a|NOTES^^1", :endnotes) == ("a", "1")
}

test "a line that's skipped is never a separator" {
  expect divide("__|a|__ DRAFT|b|__^__|c|__|1|__", each(Style.all), top: ["__"], bottom: ["__"])
    == ("a b c", "1")
}

test "lines that were held as a possible footer stay on their own page" {
  expect divide("a|__|1|foot^b|foot^c|__|2|foot", :footnotes, bottom: ["*"]) == ("a b c", "1 2")
}
