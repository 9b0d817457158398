// Makes up rulings and lays them out as a careless printer might, for tests of the whole pipeline.
import random
import unicode

const vocabulary = """
  the court of appeal held that a tenant shall pay rent and costs under section jurisdiction
  respondent notwithstanding evidence dismissed. affirmed. however, well-known pre- and/or (see
  below) held—that so--called - Peña décision Müller's “naïve” § 12(b)(6) $1,250.00 2019-2020 3/4
  -5 1984 7 12-month 4.5% 10² 2021–22 €40 Page 12 No.
  """

pub fn made_up_words(edit rng: random.Rng, count: Size) -> List<Text> {
  choices = vocabulary.words().list()
  List.filled_by(count, _ => copy choices[rng.below(choices.size)])
}

// A line may be broken at a space, beside a dash, or with a hyphen between two letters.
fn wrap(edit rng: random.Rng, spellings: [Text], width: Size) -> List<Text> {
  var lines = List<Text>(), line = ""
  for spelling in spellings {
    var previous = ' '
    for c in spelling.chars {
      if line.size >= width and previous != ' ' {
        is_in_letters = unicode.is_letter(previous) and unicode.is_letter(c)
        if is_in_letters { line.add(["-", "\u{2010}", "\u{ad}"][rng.below(3)]) }
        if is_in_letters or previous is '-' | '–' | '—' | '/' or c == '—' {
          lines.push(replace(edit line, ""))
        }
      }

      line.push_char(c)
      previous = c
    }

    if line.size >= width {
      lines.push(replace(edit line, ""))
    } else {
      line.add([" ", " ", " ", "  ", "\t", "\u{a0}"][rng.below(6)])
    }
  }

  lines + [line]
}

// Each page has the header "Page N" and the footer "N", and wording may look just like either.
pub fn lay_out(edit rng: random.Rng, spellings: [Text]) -> List<Text> {
  width = rng.between(1, 70)
  wrapped = wrap(edit rng, spellings, width)
  margin = " ".repeat(rng.below(5))
  is_decomposed = rng.chance(0.5)
  var lines = List<Text>(), page = rng.below(900)
  for body in wrapped.chunks(rng.between(1, 12)) {
    page += 1
    lines.push("{if lines.is_empty() { "" } else { "\u{c}" }}   Page {page}")
    if rng.chance(0.5) { lines.push("") }
    for line in body {
      lines.push(margin + if is_decomposed { unicode.nfd(line) } else { line })
    }

    lines.push("  {page}")
  }

  lines
}
