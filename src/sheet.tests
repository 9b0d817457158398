const two_passages: List<Sums> = [
  Sums { wording: 0x5e1c_07aa, word_count: 21, numbers: NumberSum {} },
  Sums { wording: 0xb3d9, word_count: 14, numbers: NumberSum { sum: 0x0c44_71aa, count: 2 } },
]

const sample = Parts { body: two_passages }
const with_notes = Parts { body: two_passages, notes: two_passages.reversed() }
const samples = [sample, with_notes, Parts { notes: two_passages }]

fn divided(entries: [Sums], seed: u8) -> Parts<Sums> {
  at = seed % (entries.size + 1)
  Parts { body: copy entries[..at], notes: copy entries[at..] }
}

type WordCount = Int where 1 <= it <= 80

test "a sheet has a title, a line for each passage, and a code" {
  expect write(sample)
    == "rulingsum sheet 3\n5e1c07aa/21\n0000b3d9/14 0c4471aa/2\ncode 3e95-2083-f7ac-247d\n"
}

test "a sheet reads back as it was written" (rows: List<(u32, WordCount, u32, u8)>, cut: u8) {
  entries = rows.map(((wording, word_count, sum, seed)) => {
    count = Int(seed) % (word_count + 1)
    Sums {
      wording,
      word_count,
      numbers: NumberSum { sum: if count == 0 { 0 } else { sum }, count },
    }
  })

  expect parse(write(divided(entries, cut))) == divided(entries, cut)
}

test "a sheet survives being mailed" {
  entries = each(samples)
  expect parse("\u{feff}\n" + write(entries).replace("\n", " \r\n\r\n  ")) == entries
}

test "no change of one byte makes a sheet say something else" {
  written = each(samples)
  good = write(written)
  for at in 0..good.size {
    for byte in 0..256 {
      var damaged = copy good.bytes
      damaged[at] = u8(byte)
      entries = parse(damaged) catch _ { continue }
      expect entries == written
    }
  }
}

type Damage =
  | lose_line(u8)
  | repeat_line(u8)
  | swap_lines(u8, u8)
  | lose_byte(u16)
  | add_byte(u16, u8)
  | swap_bytes(u16)

test "no series of accidents makes a sheet say something else" (accidents: List<Damage>, cut: u8) {
  entries = divided(List.filled_by(6, at => Sums { ..two_passages[at % 2], wording: u32(at) }), cut)
  var text = copy write(entries).bytes
  for accident in accidents.first_items(4) {
    var lines = text.split('\n').map(line => copy line)
    match accident {
      :lose_line(at) => _ = lines.remove(at % lines.size)
      :repeat_line(at) => lines.insert(at % lines.size, lines[at % lines.size])
      :swap_lines(a, b) => lines.swap(a % lines.size, b % lines.size)
      else => {}
    }

    text = lines.join("\n")
    match accident {
      :lose_byte(at) => _ = text.remove(at % text.size)
      :add_byte(at, byte) => text.insert(at % text.size, byte)
      :swap_bytes(at) => text.swap(at % text.size, (Int(at) + 1) % text.size)
      else => {}
    }

    read_back = parse(text) catch _ { continue }
    expect read_back == entries
  }
}

test "a sheet that's cut short is refused" {
  good = write(each(samples))
  for size in 0..good.size - 1 { expect parse(good.bytes[..size]) fails _ }
}

test "the refusal of a sheet says what's wrong with it" {
  good = write(sample)
  expect parse("") fails :no_title
  expect parse(good.replace("sheet 3", each("sheet 4", "sheet 12", "sheet"))) fails :no_title
  expect parse(good.replace("/21", each("/0", "/81", "/x", "", "/21 1"))) fails :bad_line(2)
  expect parse(good.replace("aa/2\n", "aa/15\n")) fails :bad_line(3)
  expect parse(good + good) fails :bad_line(5)
  expect parse(good.replace("5e1c07aa/21\n", "")) fails :wrong_code
  expect parse("rulingsum sheet 3\n5e1c07aa/21\n") fails :cut_short
}

test "a sheet whose notes line was lost, moved, repeated or added is damaged" {
  good = write(each(samples))
  lost = good.lines().filter(line => line != "notes")
  var sheets: List<Text> = [lost.join("\n")]
  for lines in [lost, good.lines()] {
    for at in 1..lines.size {
      sheets.push("{lines[..at].join("\n")}\nnotes\n{lines[at..].join("\n")}")
    }
  }

  for damaged in sheets {
    if damaged != good.trim() { expect parse(damaged) fails :wrong_code | :stray_notes }
  }
}

test "an older sheet is known for one, even if it was mailed or damaged" {
  older = write(sample).replace("sheet 3", each("sheet 1", "sheet 2"))
  expect parse(older) fails :older_rules
  expect parse("\u{feff}\n " + older.replace("\n", " \r\n\r\n  ")) fails :older_rules
  expect parse(older.replace("/21", "/x")) fails :older_rules
}

test "any bytes after a sheet's title are read or refused" (bytes: List<u8>) {
  _ = parse(concat(["rulingsum sheet 3\n", bytes])) catch _ { return }
}
