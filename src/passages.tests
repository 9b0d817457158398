import random

// Cuts words that are each on a line of their own.
fn cut(spellings: [Text]) -> List<(Passage, Text)> {
  var cutter = Cutter.new(), found = List<(Passage, Text)>()
  for index, spelling in spellings {
    lines = Lines { first: index + 1, last: index + 1 }
    word = Word { text: spelling.bytes, lines, is_number: spelling[0].is_digit() }
    cutter.add(word, (passage, text) => found.push((passage, text.utf8_lossy())))
  }

  cutter.end_passage((passage, text) => found.push((passage, text.utf8_lossy())))
  found
}

fn made_up_words(seed: Int, count: Size) -> List<Text> {
  var rng = random.new(seed)
  List.filled_by(count, _ => "w{rng.below(5000)}" + if rng.below(25) == 0 { "." } else { "" })
}

test "a passage has a sum of its wording, and another of its numbers" {
  [(passage, text)] = cut(["pay", "123456789"]) else panic("two words are one passage")
  expect text == "pay 123456789"
  expect passage.lines == Lines { first: 1, last: 2 }
  expect passage.sums.wording == crc.crc32c(0, text) and passage.sums.word_count == 2
  expect passage.sums.numbers == NumberSum { sum: 0xe306_9283, count: 1 }  // CRC-32C's check value
  expect cut([]).is_empty()
}

test "every word is in just one passage, and passages are short" (seed: u16, count: u8) {
  spellings = made_up_words(seed, 2 * Int(count))
  found = cut(spellings)
  expect found.map(each => each.1).join(" ") == spellings.join(" ")
  var next_line = 1
  for index, (passage, _) in found {
    expect passage.lines.first == next_line
    next_line += passage.sums.word_count
    expect passage.lines.last == next_line - 1
    expect passage.sums.word_count <= 80
    expect passage.sums.word_count >= 6 or index == found.size - 1
  }
}

test "text that repeats one word is still divided" {
  expect cut(List.filled(200, "no")).map(each => each.0.sums.word_count) == [80, 80, 40]
}

test "an extra word disturbs only the passages beside it" {
  spellings = made_up_words(1, 400)
  before = Set.of(cut(spellings).map(each => each.1))
  var disturbed = 0
  for at in 0..400 by 4 {
    changed = spellings[..at] + ["extra"] + spellings[at..]
    count = cut(changed).count(each => not before.has(each.1))
    expect 1 <= count <= 3
    disturbed += count
  }

  expect disturbed < 130
}
