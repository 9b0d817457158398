// The word rules, a character at a time, for the proofs. Splitter is proved to follow them.
part of words

// A word without its lines. In a Reading it's spelled as in the ruling, before `normal_form`.
pub spec data Spelling { text: List<u8>, is_number: Bool }

// The words that have ended, and the one that hasn't yet.
spec data Reading {
  words: List<Spelling>,
  text: List<u8>,
  is_number: Bool,
  ending: Ending,
  gap: Gap,
  run: Run,
}

spec fn nothing_read() -> Reading {
  Reading { words: [], text: [], is_number: false, ending: :other, gap: :no_space, run: :outside }
}

spec fn Splitter.reading(self) -> Reading {
  Reading {
    words: @passed,
    text: @text.bytes,
    is_number: @is_number,
    ending: @ending,
    gap: @gap,
    run: @run,
  }
}

// This holds from the start until `end_word` is called from outside.
pub spec fn Splitter.is_reading(self) -> Bool { @reading() == nothing_read().after(@input) }

spec fn Reading.is_sound(self) -> Bool {
  if @text.is_empty() {
    not @is_number and @ending is :other
  } else {
    @ending is not :letter_and_hyphen or @text[@text.size - 1] == '-'
  }
}

spec fn Reading.ended(self) -> Reading {
  if @text.is_empty() { return self }
  words = @words + [Spelling { text: @text, is_number: @is_number }]
  Reading { ..nothing_read(), words, gap: @gap, run: @run }
}

spec fn Reading.next(self, c: Char) -> Reading {
  run = @run.after(@gap, c, kind_of(c))
  match kind_of(c) {
    :space => if @gap is :held | :tight or @run is :sign {
      self
    } else {
      Reading { ..self, gap: :space }
    }
    :invisible => self
    :soft_hyphen => if @gap is :no_space { Reading { ..self, gap: :held } } else { self }
    :hyphen => {
      ending: Ending = if @ending is :letter { :letter_and_hyphen } else { :other }
      Reading { ..self, text: @text + ['-'], ending, gap: :held, run }
    }
    :dash => {
      ending: Ending = if is_cjk(c) { :cjk } else { :other }
      Reading { ..self, text: @text + "{c}".bytes, ending, gap: :held, run }
    }
    kind => {
      is_new_word = starts_word(@gap, kind) and not joins_brackets(@ending, c)
      (if is_new_word { @ended() } else { self }).continued(c, kind, @ending)
    }
  }
}

// `before` is the ending of the text, even if its last word has just ended.
spec fn Reading.continued(self, c: Char, kind: Kind, before: Ending) -> Reading {
  drops_hyphen = kind is :letter and @ending is :letter_and_hyphen and not @text.is_empty()
  is_letter = kind is :letter or (kind is :accent and @ending is :letter)
  is_unspaced = kind is :unspaced_letter or (kind is :accent and @gap is :implied)
  is_in_cjk = if kind is :accent { before is :cjk } else { is_cjk(c) or is_tight(c, before) }
  Reading {
    words: @words,
    text: (if drops_hyphen { @text[..@text.size - 1] } else { @text }) + "{c}".bytes,
    is_number: @is_number or kind is :figure,
    ending: if is_letter { :letter } else if is_in_cjk { :cjk } else { ending_of_sign(c) },
    gap: if is_unspaced { :implied } else if is_tight(c, before) { :tight } else { :no_space },
    run: @run.after(@gap, c, kind),
  }
}

spec fn Reading.after(self, chars: [Char]) -> Reading {
  if chars.is_empty() { self } else { @next(chars[0]).after(chars[1..]) }
}

pub spec fn chars_of(text: [u8]) -> [Char] {
  decreases text.size

  (c, size) = text.decode_char(0) else return []
  [c] + chars_of(text[size..])
}

// What's passed on for a word: it's in NFC, and its ligatures are spelled out.
spec fn normal_form(spelled: [u8]) -> [u8] {
  if (every byte in spelled { byte < 128 }) { return spelled }
  unicode.nfc_spec(utf8_chars(spelled).flat_map(code => without_ligature(code)))
}

pub spec fn normalized(words: [Spelling]) -> [Spelling] {
  words.map(word => Spelling { ..word, text: normal_form(word.text) })
}

spec fn without_ligature(code: Int) -> [u8] {
  if 0xfb00 <= code <= 0xfb06 {
    unicode.nfc_spec(unicode.compat_decompose_spec([code]))
  } else if 0 <= code < 0x11_0000 {
    utf8_of(code)
  } else {
    []
  }
}
