import random
import ./plain_places { would_be_lacking }
import ./sums { NumberSum }

// Each letter is a passage. A capital has as many words as its small letter, and no other has.
fn passages_of(letters: Str) -> List<Sums> {
  letters.bytes.map(letter => {
    Sums { wording: letter, word_count: letter.lower_ascii() - 42, numbers: NumberSum {} }
  })
}

// Shows each difference as the sheet's letters, the copy's letters and where those are in the copy.
fn compare(original: Str, copied: Str) -> Text {
  listed = differences(passages_of(original), passages_of(copied))
  shown = listed.sorted_by(each => (each.in_copy.start, each.in_copy.end)).map(each => {
    before = original[each.in_sheet.start..each.in_sheet.end]
    after = copied[each.in_copy.start..each.in_copy.end]
    "{before}{if each.is_moved { "=" } else { ">" }}{after}@{each.in_copy.start}"
  })

  shown.join(" ")
}

test compare {
  "abc", "abc"             => ""
  "abc", "aBc"             => "b>B@1"
  "abcd", "ad"             => "bc>@1"
  "abc", "b"               => "a>@0 c>@1"
  "abc", ""                => "abc>@0"
  "ab", "axyb"             => ">xy@1"
  "abcdefg", "adefbcg"     => "bc=bc@4"
  "abcde", "aBCDe"         => "b>B@1 c>C@2 d>D@3"
  "abcdef", "aBxDEf"       => "bc>Bx@1 d>D@3 e>E@4"
  "abcde", "aBDe"          => "bc>B@1 d>D@2"
  "abcdefghi", "aefghbCdi" => "b=b@5 c>C@6 d=d@7"
  "abcdefghi", "aefghbdi"  => "b=b@5 c>@6 d=d@6"
  "abcdefg", "aCdefbxg"    => "c>C@1 b=b@5 >x@6"
  "abcdefgh", "aDefghc"    => "b>@1 d>D@1 c=c@6"
  "arbrcr", "aRbrcr"       => "r>R@1"
  "arbrcr", "abrcr"        => "r>@1"
  "abc", "abcb"            => ">b@3"
}

type Letter = u8 where 'a' <= it <= 'f'

test "the differences account for every passage" (original: List<Letter>, copied: List<Letter>) {
  expect_accounted_for(
    passages_of(original.map(letter => u8(letter)).utf8_lossy()),
    passages_of(copied.map(letter => u8(letter)).utf8_lossy()),
  )
}

// README.md has this limit. In the second case, so much is lost that the diff misses a pair.
test "an intact passage can be listed as altered, beside an omission or a move of its like" {
  (original, copied, shown) = each(
    (copy "dbcea", "cdadb", "d>d@3"),
    ("a".repeat(502) + "e", "aee", "e>e@2"),
    (copy "bbbbbccaabbdcccddc", "cccddcbbbbbcbdaabc", "d>d@13"),
  )
  expect compare(original, copied).contains(shown)
  expect_accounted_for(passages_of(original), passages_of(copied))
}

fn expect_accounted_for(expected: [Sums], found: [Sums]) {
  listed = differences(expected, found)
  var sheet_uses = List.filled(expected.size, 0), copy_uses = List.filled(found.size, 0)
  for each in listed {
    before = expected[each.in_sheet.start..each.in_sheet.end]
    after = found[each.in_copy.start..each.in_copy.end]
    if each.is_moved {
      expect before == after
    } else if before == after {
      expect not after.is_empty()
      expect after.all(sums => may_go_unpaired(sums, listed, expected, found))
    }

    for at in each.in_sheet.start..each.in_sheet.end { sheet_uses[at] += 1 }
    for at in each.in_copy.start..each.in_copy.end { copy_uses[at] += 1 }
  }

  expect (sheet_uses + copy_uses).all(uses => uses <= 1)
  expect unreported(expected, sheet_uses) == unreported(found, copy_uses)
}

// A passage can only lose its partner to moved text with the same sums, or by the rule that a lone
// one hasn't moved to the place of an omission.
fn may_go_unpaired(sums: Sums, listed: [Difference], expected: [Sums], found: [Sums]) -> Bool {
  any each in listed {
    any at in each.in_copy.start..each.in_copy.end {
      found[at] == sums and (each.is_moved or would_be_lacking(at, listed, expected, found))
    }
  }
}

fn unreported(passages: [Sums], counts: [Int]) -> List<Sums> {
  var kept = List<Sums>()
  for at, sums in passages {
    if counts[at] == 0 { kept.push(sums) }
  }

  kept
}

// A ruling may use a few stock sentences many times. Up to five slips add or drop a word.
test "miscopied passages are reported where they are, however often they're repeated" (seed: u32) {
  var rng = random.new(seed), resized = 0
  choices = passages_of("abcd"[..rng.between(1, 4)])
  var expected = List.filled_by(rng.below(40), _ => choices[rng.below(choices.size)])
  var found = copy expected
  for edit sums in found {
    if rng.chance(0.7) { continue }
    change = if resized < 5 { rng.between(-1, 1) } else { 0 }
    resized += change.abs()
    sums = Sums { ..sums, wording: 1000 + sums.wording, word_count: sums.word_count + change }
  }

  // Text that's lost or added further on mustn't affect them.
  count = expected.size
  expected.append(passages_of(["", "xyz", "xz"][rng.below(3)]))
  found.append(passages_of(if expected.size == count { "" } else { "xwwz" }))

  var is_reported = List.filled(count, false)
  for each in differences(expected, found) {
    if each.in_sheet.start > count and each.in_copy.start > count { continue }
    expect each.in_sheet == each.in_copy and not each.is_moved
    for at in each.in_copy.start..each.in_copy.end { is_reported[at] = true }
  }

  expect is_reported == List.filled_by(count, at => expected[at] != found[at])
}
