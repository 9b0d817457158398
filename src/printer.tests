// Makes up rulings and lays them out as a careless printer might, for tests of the whole pipeline.
import random
import unicode
import ./parts { Style }

const vocabulary = """
  the court of appeal held that a tenant shall pay rent and costs under section jurisdiction
  respondent notwithstanding evidence dismissed. affirmed. however, well-known pre- and/or (see
  below) held—that so--called - Peña décision Müller's “naïve” § 12(b)(6) $1,250.00 2019-2020 3/4
  -5 1984 7 12-month 4.5% 10² 2021–22 €40 Page 12 No.
  """

pub fn made_up_words(edit rng: random.Rng, count: Size) -> List<Text> {
  choices = vocabulary.words().list()
  List.filled_by(count, _ => copy choices[rng.below(choices.size)])
}

// The same, with some that have ligatures or soft hyphens, or are in scripts without spaces.
pub fn mixed_words(edit rng: random.Rng, count: Size) -> List<Text> {
  unusual = [
    "oﬃce",
    "juris\u{ad}diction",
    "ユーザー1名",
    "罰金１２，０００円。",
    "「が」",
    "ที่ดิน",
    "решение",
  ]
  made_up_words(edit rng, count).map(word => {
    if rng.chance(0.1) { copy unusual[rng.below(unusual.size)] } else { copy word }
  })
}

fn is_unspaced(c: Char) -> Bool { unicode.is_letter(c) and c is '\u{e00}'..='\u{9fff}' }

// A line may be broken at a space, beside a dash or an unspaced letter, between two brackets, or
// with a hyphen between two other letters.
fn wrap(edit rng: random.Rng, spellings: [Text], width: Size) -> List<Text> {
  var lines = List<Text>(), line = ""
  for spelling in spellings {
    var previous = ' '
    for c in spelling.chars {
      if line.size >= width and previous != ' ' {
        is_in_letters = [previous, c].all(each => unicode.is_letter(each) and not is_unspaced(each))
        if is_in_letters { line.add(["-", "\u{2010}", "\u{ad}"][rng.below(3)]) }
        is_at_dash = previous is '-' | '–' | '—' | '/' | '。' | '\u{ad}' or c == '—'
        is_unspaced_break = is_unspaced(c) or (is_unspaced(previous) and c is '0'..='9' | '１')
        is_in_citation = previous == ')' and c == '('
        if is_in_letters or is_at_dash or is_unspaced_break or is_in_citation {
          lines.push(replace(edit line, ""))
        }
      }

      line.push_char(c)
      previous = c
    }

    if line.size >= width {
      lines.push(replace(edit line, ""))
    } else {
      line.add([" ", " ", " ", "  ", "\t", "\u{a0}"][rng.below(6)])
    }
  }

  lines + [line]
}

// A line of a header or a footer, with N for the page's number. Wording may look just like some.
table Banner | text: Str              | pattern: Str    | is_like_wording: Bool {
  page       | "Page N"               | "Page #"        | true
  folio      | "N"                    | "#"             | true
  parties    | "ORTEGA v. MILL N CO." | "ORTEGA v. *"   | false
  reporter   | "Arrêt  N/2027"        | "Arrêt #/#"     | false
  star_page  | "[*N]"                 | "[\\*#]"        | false
  stamp      | "DRAFT N, do not cite" | "DRAFT #* cite" | false
}

// A copy of a ruling, and the patterns that its clerk declares.
pub data Printing { lines: List<Text>, top: List<Text>, bottom: List<Text>, anywhere: List<Text> }

pub fn Printing.options(self) -> Text {
  options = @top.map(pattern => "--top '{pattern}'")
    + @bottom.map(pattern => "--bottom '{pattern}'")
    + @anywhere.map(pattern => "--header '{pattern}'")
  options.join(" ")
}

pub fn lay_out(edit rng: random.Rng, spellings: [Text]) -> Printing {
  wrapped = wrap(edit rng, spellings, rng.between(1, 70))
  print_pages(edit rng, wrapped, [])
}

// The separator is "_____".
pub fn lay_out_notes(edit rng: random.Rng, body: [Text], notes: [Text], style: Style) -> Printing {
  body_lines = wrap(edit rng, body, rng.between(1, 70))
  note_lines = wrap(edit rng, notes, rng.between(1, 70))
  match style {
    :footnotes => print_pages(edit rng, body_lines, note_lines)
    :endnotes => print_pages(edit rng, body_lines + ["_____"] + note_lines, [])
  }
}

// Pages have up to three lines of header and of footer, and some have a stamp among their lines.
// Some copies have no form feeds, so that all of those have to be declared for any place.
fn print_pages(edit rng: random.Rng, wrapped: [Text], footnotes: [Text]) -> Printing {
  margin = " ".repeat(rng.below(5))
  has_form_feeds = rng.chance(0.7) or not footnotes.is_empty()
  top = choose_banners(edit rng, has_form_feeds)
  bottom = choose_banners(edit rng, has_form_feeds)
  has_stamps = rng.chance(0.5)
  var text = "", number = rng.below(900), unprinted = footnotes
  bodies = wrapped.chunks(rng.between(1, 12)).list()
  for index, body in bodies {
    number += 1
    var page = print_banners(edit rng, top, number)
    page.extend(body)
    if not unprinted.is_empty() {
      notes = if index + 1 == bodies.size { unprinted } else { unprinted.first_items(rng.below(5)) }
      if not notes.is_empty() { page.push("_____") }
      page.extend(notes)
      unprinted = unprinted[notes.size..]
    }

    page.append(print_banners(edit rng, bottom, number))
    if has_stamps {
      page.insert(rng.below(page.size + 1), Banner.stamp.on_page(number))
    }

    if rng.chance(0.5) { page.insert(rng.below(page.size + 1), "") }
    text.add(page.map(line => margin + line).join("\n"))
    text.add(
      if has_form_feeds { ["\n\u{c}", "\u{c}\n", "\n\u{c}\n", "\u{c}"][rng.below(4)] } else { "\n" }
    )
  }

  if rng.chance(0.5) { text = unicode.nfd(text) }
  lines = text.lines().map(line => copy line)
  stamps: List<Banner> = if has_stamps { [:stamp] } else { [] }
  if has_form_feeds {
    Printing { lines, top: declare(top), bottom: declare(bottom), anywhere: declare(stamps) }
  } else {
    Printing { lines, top: [], bottom: [], anywhere: declare(top + bottom + stamps) }
  }
}

fn choose_banners(edit rng: random.Rng, may_be_like_wording: Bool) -> List<Banner> {
  var choices = Banner.all.filter(
    each => each is not :stamp and (may_be_like_wording or not each.is_like_wording)
  )
  rng.shuffle(edit choices)
  choices.truncate(rng.below(4))
  choices
}

// A page may lack a line, unless wording could then be taken for it.
fn print_banners(edit rng: random.Rng, banners: [Banner], number: Int) -> List<Text> {
  banners.filter(each => each.is_like_wording or rng.chance(0.8)).map(each => each.on_page(number))
}

fn Banner.on_page(self, number: Int) -> Text { @text.replace("N", "{number}") }

fn declare(banners: [Banner]) -> List<Text> { banners.map(each => copy each.pattern) }

// The same pages with and without margin numbers. A copy is in doubt if a line that has none begins
// with the one before it or the one after it.
pub data Pleading { numbered: Text, plain: Text, is_in_doubt: Bool }

// Any line may get a number, even a header, and a page that's too short gets more blank lines.
pub fn number_lines(edit rng: random.Rng, printing: Printing, count: Size) -> Pleading {
  var numbered = List<Text>(), plain = List<Text>(), is_in_doubt = false
  for page in printing.lines.join("\n").split('\u{c}') {
    var lines = page.split('\n').map(line => copy line)
    while lines.size < count { lines.insert(rng.below(lines.size + 1), "") }

    plain.push(lines.join("\n"))
    var done = 0
    for at in 0..lines.size {
      if rng.below(lines.size - at) < count - done {
        done += 1
        gap = if lines[at].is_empty() { "" } else { [" ", "  ", "\t", "\u{a0}"][rng.below(4)] }
        lines[at] = "{" ".repeat(rng.below(2))}{done}{gap}{lines[at]}"
      } else if lines[at].replace("\u{a0}", " ").words().first() is some(word) {
        if [done, done + 1].any(near => 1 <= near <= count and word == "{near}") {
          is_in_doubt = true
        }
      }
    }

    numbered.push(lines.join("\n"))
  }

  Pleading { numbered: numbered.join("\u{c}"), plain: plain.join("\u{c}"), is_in_doubt }
}
