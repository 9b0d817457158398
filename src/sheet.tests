const sample: List<Sums> = [
  Sums { wording: 0x5e1c_07aa, word_count: 21, numbers: NumberSum {} },
  Sums { wording: 0xb3d9, word_count: 14, numbers: NumberSum { sum: 0x0c44_71aa, count: 2 } },
]

type WordCount = Int where 1 <= it <= 80

test "the format" {
  expect write(sample)
    == "rulingsum sheet 1\n5e1c07aa/21\n0000b3d9/14 0c4471aa/2\ncode 3e95-2083-f7ac-247d\n"
}

test "a sheet reads back as it was written" (rows: List<(u32, WordCount, u32, u8)>) {
  entries = rows.map(((wording, word_count, sum, seed)) => {
    count = Int(seed) % (word_count + 1)
    Sums {
      wording,
      word_count,
      numbers: NumberSum { sum: if count == 0 { 0 } else { sum }, count },
    }
  })

  expect parse(write(entries)) == entries
}

test "a sheet survives being mailed" {
  expect parse("\u{feff}\n" + write(sample).replace("\n", " \r\n\r\n  ")) == sample
}

test "no change of one byte makes a sheet say something else" {
  good = write(sample)
  for at in 0..good.size {
    for byte in 0..256 {
      var damaged = copy good.bytes
      damaged[at] = u8(byte)
      entries = parse(damaged) catch _ { continue }
      expect entries == sample
    }
  }
}

test "a sheet that's cut short is refused" {
  good = write(sample)
  for size in 0..good.size - 1 { expect parse(good.bytes[..size]) fails _ }
}

test "a refusal says what's wrong" {
  good = write(sample)
  expect parse("") fails :no_title
  expect parse(good.replace("sheet 1", "sheet 2")) fails :no_title
  expect parse(good.replace("/21", each("/0", "/81", "/x", "", "/21 1"))) fails :bad_line(2)
  expect parse(good.replace("aa/2\n", "aa/15\n")) fails :bad_line(3)
  expect parse(good + good) fails :bad_line(5)
  expect parse(good.replace("5e1c07aa/21\n", "")) fails :wrong_code
  expect parse("rulingsum sheet 1\n5e1c07aa/21\n") fails :cut_short
}

test "any bytes are read or refused" (bytes: List<u8>) {
  _ = parse(concat(["rulingsum sheet 1\n", bytes])) catch _ { return }
}
