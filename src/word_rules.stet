// The word rules, a character at a time, for the proofs. Splitter is proved to follow them.
part of words

// A word without its lines. In a Reading it's spelled as in the ruling, before `normal_form`.
pub spec data Spelling { text: List<u8>, is_number: Bool }

// The words that have ended, and the one that hasn't yet.
spec data Reading {
  words: List<Spelling>,
  text: List<u8>,
  is_number: Bool,
  ending: Ending,
  gap: Gap,
  phrase: Phrase,
  is_after_bracket: Bool,
  is_after_cjk: Bool,
}

spec fn nothing_read() -> Reading {
  Reading {
    words: [],
    text: [],
    is_number: false,
    ending: :other,
    gap: :no_space,
    phrase: :outside,
    is_after_bracket: false,
    is_after_cjk: false,
  }
}

spec fn Splitter.reading(self) -> Reading {
  Reading {
    words: @passed,
    text: @text.bytes,
    is_number: @is_number,
    ending: @ending,
    gap: @spacing.gap,
    phrase: @spacing.phrase,
    is_after_bracket: @spacing.is_after_bracket,
    is_after_cjk: @spacing.is_after_cjk,
  }
}

// This holds from the start until `end_word` is called from outside.
pub spec fn Splitter.is_reading(self) -> Bool { @reading() == nothing_read().after(@input) }

spec fn Reading.is_sound(self) -> Bool {
  if @text.is_empty() {
    not @is_number and @ending is :other
  } else {
    @ending is not :letter_and_hyphen or @text[@text.size - 1] == '-'
  }
}

spec fn Reading.ended(self) -> Reading {
  if @text.is_empty() { return self }
  words = @words + [Spelling { text: @text, is_number: @is_number }]
  Reading { ..self, words, text: [], is_number: false, ending: :other }
}

spec fn Reading.next(self, c: Char) -> Reading {
  opaque

  phrase = @phrase.after(@gap, c, kind_of(c))
  match kind_of(c) {
    :space => if @gap is :held | :tight or @phrase is :sign {
      self
    } else {
      Reading { ..self, gap: :space }
    }
    :invisible => self
    :soft_hyphen => if @gap is :no_space { Reading { ..self, gap: :held } } else { self }
    :hyphen => {
      ending: Ending = if @ending is :letter { :letter_and_hyphen } else { :other }
      Reading {
        ..self,
        text: @text + ['-'],
        ending,
        gap: :held,
        phrase,
        is_after_bracket: false,
        is_after_cjk: false,
      }
    }
    :dash => {
      Reading {
        ..self,
        text: @text + "{c}".bytes,
        ending: :other,
        gap: :held,
        phrase,
        is_after_bracket: false,
        is_after_cjk: is_cjk(c),
      }
    }
    kind => {
      is_new_word = divides_words(@gap, kind) and not (@is_after_bracket and is_opening_bracket(c))
      (if is_new_word { @ended() } else { self }).continued(c, kind)
    }
  }
}

spec fn Reading.continued(self, c: Char, kind: Kind) -> Reading {
  drops_hyphen = kind is :letter and @ending is :letter_and_hyphen and not @text.is_empty()
  is_letter = kind is :letter or (kind is :accent and @ending is :letter)
  is_unspaced = kind is :unspaced_letter or (kind is :accent and @gap is :implied)
  is_tight_mark = is_tight(c, @is_after_cjk)
  is_in_cjk = kind is not :letter and (is_cjk(c) or is_tight_mark)
  Reading {
    words: @words,
    text: (if drops_hyphen { @text[..@text.size - 1] } else { @text }) + "{c}".bytes,
    is_number: @is_number or kind is :figure,
    ending: if is_letter { :letter } else { :other },
    gap: if is_unspaced { :implied } else if is_tight_mark { :tight } else { :no_space },
    phrase: @phrase.after(@gap, c, kind),
    is_after_bracket: is_closing_bracket(c),
    is_after_cjk: if kind is :accent { @is_after_cjk } else { is_in_cjk },
  }
}

spec fn Reading.after(self, chars: [Char]) -> Reading {
  if chars.is_empty() { self } else { @next(chars[0]).after(chars[1..]) }
}

pub spec fn chars_of(text: [u8]) -> [Char] {
  decreases text.size

  (c, size) = text.decode_char(0) else return []
  [c] + chars_of(text[size..])
}

// What's passed on for a word: it's in NFC, and its ligatures are spelled out.
spec fn normal_form(spelled: [u8]) -> [u8] {
  if (every byte in spelled { byte < 128 }) { return spelled }
  unicode.nfc_spec(utf8_chars(spelled).flat_map(code => without_ligature(code)))
}

pub spec fn normalized(words: [Spelling]) -> [Spelling] {
  words.map(word => Spelling { ..word, text: normal_form(word.text) })
}

spec fn without_ligature(code: Int) -> [u8] {
  if 0xfb00 <= code <= 0xfb06 {
    unicode.nfc_spec(unicode.compat_decompose_spec([code]))
  } else if 0 <= code < 0x11_0000 {
    utf8_of(code)
  } else {
    []
  }
}
