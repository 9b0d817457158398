import random
import ./plain_words { PlainWord, Symbol, plainly_split }

fn each_word(text: Str, visit: fn(Word)) {
  var splitter = Splitter.new()
  for index, line in text.lines() { splitter.add_line(line, index + 1, visit) }
  splitter.end_word(visit)
}

// Returns the words with a space between them, and each number in brackets.
fn reduce(text: Str) -> Text {
  var shown = List<Text>()
  each_word(text, word => {
    spelling = word.text.utf8_lossy()
    shown.push(if word.is_number { "[{spelling}]" } else { spelling })
  })

  shown.join(" ")
}

test "space of any kind only separates words" {
  expect reduce("  The\tappeal \n\n is\u{a0}dismissed.\u{200b}So ") == "The appeal is dismissed. So"
  expect reduce("") == "" and reduce(" \n\u{ad}\u{feff}\n") == ""
}

test "hyphenation is undone" {
  expect reduce("juris-\ndiction") == "jurisdiction"
  expect reduce("juris\u{2010}  \n\n   diction") == "jurisdiction"
  expect reduce("juris\u{ad}\ndic\u{ad}tion") == "jurisdiction"
  expect reduce("well-known") == reduce("well-\nknown")
  expect reduce("pre- and post-trial") == reduce("pre-\nand post-\ntrial")
  expect reduce("de\u{301}-\ncision") == "décision"
  expect reduce("oﬃce") == reduce("of-\nﬁce")
}

test "Armenian hyphenation is undone" { expect reduce("դատա֊\nրան") == "դատարան" }

// The wide ones are Chinese and Japanese punctuation, which never hyphenates a word.
test "any hyphen that Unicode lists may hyphenate a word, and is kept in a number" {
  ranges = unicode.property_ranges("Hyphen") else panic("Unicode has that property")
  for range in ranges.chunks(2) {
    for code in range[0]..=min(range[1], 0x2fff) {
      hyphen = Char.of(u32(code)) else panic("it's a character")
      expect reduce("juris{hyphen}\ndiction") == "jurisdiction"
      if hyphen != '\u{ad}' { expect reduce("2019{hyphen}\n20") == "[2019-20]" }
    }
  }
}

test "a line may break beside a dash or a slash" {
  expect reduce("court—\nwhich court\n—which") == "court—which court—which"
  expect reduce("court--\nwhich court\n--which") == "court--which court--which"
  expect reduce("and/\nor") == "and/or"
}

test "space beside a bracket counts, unless it's between a closing one and an opening one" {
  expect reduce("see (a) (b)\t[c] \n\n [d]\u{200b}\u{2060}(e) here") == "see (a)(b)[c][d](e) here"
  spaced = each("a (b)", "(a) b", "( (a) )", "(a), (b)", "(a) “(b)”", "\{a} (b) \{c}")
  expect reduce(spaced) == spaced
}

test "numbers keep their punctuation" {
  expect reduce("$1,250.00 -5 and .5 % of § 12(b)(6)")
    == "[$1,250.00-5] and [.5] [%] of [§] [12(b)(6)]"
  expect reduce("2019-\n2020 12-\nmonth A-\n7 3/\n4") == "[2019-2020] [12-month] [A-7] [3/4]"
  expect reduce("12\n34 1,\n000") == "[12] [34] [1,] [000]"
  expect reduce("10² ½ ٣ Ⅳ") == "[10²] [½] [٣] [Ⅳ]"
  expect reduce("5 ‰ of 40 €") == "[5] [‰] of [40] [€]"
}

test "accents and case are kept, however an accent is encoded" {
  expect reduce("Peña pena côté co\u{302}te\u{301}") == "Peña pena côté côté"
}

test "a word knows the lines that it's on" {
  var lines = List<(Int, Int)>()
  each_word("a juris-\n\ndiction\nb\n", word => lines.push((word.lines.first, word.lines.last)))
  expect lines == [(1, 1), (1, 3), (4, 4)]
}

test "a script without spaces may be broken between any two letters" {
  expect reduce("罰金１２，０００円。「が」") == "罰 金 [１２，０００] 円。「が」"
  expect reduce("罰\n金\n１２，０００\n円。\n「か\u{3099}」") == "罰 金 [１２，０００] 円。「が」"
  expect reduce("ที่ดิน") == "ที่ ดิ น" and reduce("ที่\nดิน") == "ที่ ดิ น"
}

test "a line may break beside a letter that Unicode shares among Japanese scripts" {
  letter = each("ー", "ｰ", "ﾞ", "ﾟ", "〆", "〼", "〱")
  expect reduce("A{letter}1名") == "A {letter} [1] 名"
  expect reduce("A\n{letter}\n1\n名") == "A {letter} [1] 名"
}

test "Chinese may be broken after a quotation mark, or within a year" {
  expect reduce("使用“甲”\n“乙”商标") == reduce("使用“甲”“乙”商标")
  expect reduce("称：“同意。”\n2026年") == reduce("称：“同意。”2026年")
  expect reduce("二〇\n〇六年") == reduce("二〇〇六年")
}

test "Chinese may be broken after an angle bracket, in its older encoding too" {
  expect reduce("附件\u{2329}甲\u{232a}\n3份") == reduce("附件\u{2329}甲\u{232a}3份")
}

test "a script without spaces may be broken after any punctuation mark or sign" {
  broken = each(
    "500元+\n300元",
    "500元,\n2019年",
    "如下:\n1.被告",
    "为\n5000×\n(\n1+\n20%\n)\n=\n¥\n6000",
    "标有“NIKE”\n“PUMA”",
    "元=\u{338}\n5",
    "ལོ་\n༢༠༢༠",
    "พ.ศ.\n๒๕๖๙",
  )
  expect reduce(broken) == reduce(broken.replace("\n", ""))
}

test "in Chinese, space after a digit and a mark only counts for a point, a comma or a colon" {
  for code in 0..0x20000 {
    c = Char.of(u32(code)) else continue
    if not unicode.is_punctuation_or_symbol(c) { continue }
    for digit in ["1", "１", "๑"] {
      is_layout = reduce("罚{digit}{c} 250") == reduce("罚{digit}{c}250")
      expect is_layout == (c is not '.' | ',' | ':')
    }
  }
}

test "space after a sign is only dropped from a Chinese letter to the next space that counts" {
  expect reduce("罚 A, b - c, d e, f") == "罚 A,bc,d e, f"
  expect reduce("罚1, 2+ 3") == "罚 [1,] [2+] [3]"
}

// Western letters and figures stay on one line with the marks that follow them.
test "Chinese and Japanese may be broken anywhere but after Western letters and figures" (
  seed: u32,
) {
  var rng = random.new(seed), whole = "罰", broken = "罰", is_western = false
  own = "罰 か か\u{3099} ー 。 、 （ ） 「 」 ：".words().list()
  marks = "“ ” ‘ ’ … ‥ × ※ ○ □ △ ☆".words().list()
  for _ in 0..30 {
    piece = [own, marks, marks, ["〇"], ["12", "AB", "4.5%"]][rng.below(5)]
    next = piece[rng.below(piece.size)]
    if (own.has(next) or not is_western) and rng.chance(0.5) { broken.add("\n  ") }
    if not marks.has(next) { is_western = next.is_ascii() }
    whole.add(next)
    broken.add(next)
  }

  expect reduce(broken) == reduce(whole)
}

test "decomposing a character never changes the words around it" {
  for code in 0..0x30000 {
    c = Char.of(u32(code)) else continue
    decomposed = unicode.nfd("{c}")
    if decomposed == "{c}" { continue }
    for (before, after) in [("a", "-\nb"), ("a-\n", " b"), ("罰", "1"), ("1 ", " 2"), ("", "” 1")] {
      expect reduce("{before}{c}{after}") == reduce("{before}{decomposed}{after}")
    }
  }
}

// Returns the words of the symbols' text, in the form that the plain version gives.
fn split(symbols: [Symbol]) -> List<PlainWord> {
  var found = List<PlainWord>()
  each_word(symbols.map(symbol => symbol.text).join(""), word => {
    Lines { first, last } = word.lines
    found.push(PlainWord { text: word.text.utf8_lossy(), first, last, is_number: word.is_number })
  })

  found
}

test "the words and their lines are those of a plain version" (symbols: List<Symbol>) {
  expect split(symbols) == plainly_split(symbols)
}

test "the words are the plain version's for any three symbols between two letters" {
  for first in Symbol.all {
    for second in Symbol.all {
      for third in Symbol.all {
        symbols: List<Symbol> = [:letter, first, second, third, :letter]
        expect split(symbols) == plainly_split(symbols)
      }
    }
  }
}

test "the words are the plain version's for any three symbols between Chinese and a line break" {
  for first in Symbol.all {
    for second in Symbol.all {
      for third in Symbol.all {
        symbols: List<Symbol> = [:han, first, second, third, :newline, :open_round, :space, :digit]
        expect split(symbols) == plainly_split(symbols)
      }
    }
  }
}

test "the words are the plain version's in long lines of ordinary words" (seed: u32) {
  var rng = random.new(seed)
  symbols = List.filled_by(300, _ => {
    if rng.chance(0.1) {
      Symbol.all[rng.below(Symbol.all.size)]
    } else if rng.chance(0.2) {
      Symbol.space
    } else if rng.chance(0.1) {
      Symbol.digit
    } else {
      Symbol.letter
    }
  })

  expect split(symbols) == plainly_split(symbols)
}

test "the words are the plain version's for any two symbols between two brackets" {
  for first in Symbol.all {
    for second in Symbol.all {
      symbols: List<Symbol> = [:digit, :close_round, first, second, :open_square, :letter]
      expect split(symbols) == plainly_split(symbols)
    }
  }
}

test "the words are the plain version's in long lines of citations" (seed: u32) {
  var rng = random.new(seed), symbols = List<Symbol>()
  marks: List<Symbol> = [:open_round, :close_round, :open_square, :close_square, :letter, :digit]
  for _ in 0..60 {
    symbols.push(marks[rng.below(marks.size)])
    symbols.grow_by(rng.below(if rng.chance(0.1) { 70 } else { 2 }), :space)
    if rng.chance(0.05) { symbols.push(:newline) }
  }

  expect split(symbols) == plainly_split(symbols)
}

test "no character is discarded from a number, unless it's invisible" (c: Char) {
  if c.is_space() or c is '\u{ad}' | '\u{200b}' | '\u{2060}' | '\u{feff}' { return }
  expect reduce("1{c}2") != "[12]" and reduce("1{c}2") != "[1] [2]"
}

test "every ASCII character is kept, and only digits and two signs make a number" {
  for byte in 33..128 {
    c = Char(u8(byte))
    is_figure = c is '0'..='9' | '$' | '%'
    expect reduce("a .{c}. b c") == if is_figure { "a [.{c}.] b c" } else { "a .{c}. b c" }
  }
}
