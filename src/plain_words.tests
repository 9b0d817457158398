// The word rules once more, from README.md and NOTES.md, as separate passes over a whole text. It
// shares no code with words.stet, and is told each symbol's class.
import unicode

pub type Class = letter | unspaced | accent | figure | other | hyphen | dash | soft | space | hidden

pub table Symbol | text: Str  | class: Class {
  letter         | "a"        | :letter
  accented       | "é"        | :letter
  ligature       | "ﬁ"        | :letter
  han            | "罰"       | :unspaced
  kana           | "か"       | :unspaced
  long_vowel     | "ー"       | :unspaced
  thai           | "ท"        | :unspaced
  acute          | "\u{301}"  | :accent
  voicing        | "\u{3099}" | :accent
  digit          | "7"        | :figure
  dollar         | "$"        | :figure
  superscript    | "²"        | :figure
  comma          | ","        | :other
  open_round     | "("        | :other
  close_round    | ")"        | :other
  open_square    | "["        | :other
  close_square   | "]"        | :other
  zero           | "〇"       | :figure
  quote          | "”"        | :other
  hyphen         | "-"        | :hyphen
  true_hyphen    | "\u{2010}" | :hyphen
  slash          | "/"        | :dash
  dash           | "—"        | :dash
  wide_stop      | "。"       | :dash
  soft_hyphen    | "\u{ad}"   | :soft
  joiner         | "\u{2060}" | :hidden
  space          | " "        | :space
  wide_space     | "\u{2003}" | :space
  thin_space     | "\u{200b}" | :space
  newline        | "\n"       | :space
}

pub data PlainWord { text: Text, first: Int, last: Int, is_number: Bool }

// A symbol that can be seen, and the spaces and soft hyphens before it.
data Mark { symbol: Symbol, line: Int, filler: List<Class>, is_tight: Bool }

pub fn plainly_split(symbols: [Symbol]) -> List<PlainWord> {
  // `unspaced` has the marks from an unspaced letter on, until there's a space that counts.
  var groups = List<List<Mark>>(), unspaced = List<Mark>()
  for spaced in marks_of(symbols) {
    closed_up = Mark { ..spaced, filler: spaced.filler.filter(class => class is not :space) }
    mark = if ends_with_sign(unspaced) { closed_up } else { spaced }
    if groups.last() is some(group) and continues(group, mark) != continues(group, closed_up) {
      unspaced.clear()
    }

    if mark.symbol.class is :unspaced or not unspaced.is_empty() { unspaced.push(mark) }
    if edit groups.last() is some(group) and continues(group, mark) {
      group.push(mark)
    } else {
      groups.push([mark])
    }
  }

  groups.map(group => {
    PlainWord {
      text: spell(group),
      first: group[0].line,
      last: group[group.size - 1].line,
      is_number: group.any(mark => mark.symbol.class is :figure),
    }
  })
}

fn marks_of(symbols: [Symbol]) -> List<Mark> {
  var marks = List<Mark>(), filler = List<Class>(), line = 1
  for symbol in symbols {
    match symbol.class {
      :hidden => {}
      :space | :soft => filler.push(symbol.class)
      else => {
        is_tight = symbol is :zero or (symbol is :quote and ends_in_cjk(marks))
        marks.push(Mark { symbol, line, filler: replace(edit filler, []), is_tight })
      }
    }

    if symbol is :newline { line += 1 }
  }

  marks
}

fn ends_in_cjk(marks: [Mark]) -> Bool {
  marks.last_where(mark => mark.symbol is not :quote | :acute | :voicing)?.symbol
    is some(:han | :kana | :long_vowel | :wide_stop | :zero)
}

// Whether the marks end with punctuation or a sign, other than a comma straight after a digit.
fn ends_with_sign(marks: [Mark]) -> Bool {
  var symbols = marks.map(mark => mark.symbol).filter(symbol => symbol.class is not :accent)
  last = symbols.pop() else return false
  if last is :comma { return symbols.last() != :digit }
  last is :dollar or last.class is :other | :hyphen | :dash
}

// The class of the last mark that isn't an accent.
fn base_of(marks: [Mark]) -> Class? {
  marks.map(mark => mark.symbol.class).filter(class => class is not :accent).pop()
}

fn continues(group: [Mark], next: Mark) -> Bool {
  class = next.symbol.class
  last = group[group.size - 1]
  if class is :hyphen | :dash or last.symbol.class is :hyphen | :dash {
    true
  } else if last.symbol is :close_round | :close_square
      and next.symbol is :open_round | :open_square {
    true
  } else if base_of(group) is some(:unspaced) {
    class is :accent and not next.filler.has(:space)
  } else if next.filler.is_empty() or last.is_tight {
    class is not :unspaced
  } else {
    next.filler[0] is :soft
  }
}

fn spell(group: [Mark]) -> Text {
  var text = ""
  for at, mark in group {
    if mark.symbol.class is not :hyphen {
      text.add(if mark.symbol is :ligature { "fi" } else { mark.symbol.text })
    } else if base_of(group[..at]) != :letter or group.get(at + 1)?.symbol.class != :letter {
      text.add("-")
    }
  }

  unicode.nfc(text)
}
