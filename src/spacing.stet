// Decides whether a space counts, and so where one word ends and the next begins.
//
// A space is dropped either for what comes before it, in `drops_space`, or for what comes after it,
// in `starts_word`. The rest of this file keeps track of what those two need to know.
part of words

type Spacing {
  gap: Gap = :no_space,
  phrase: Phrase = :outside,
  // The last character that can be seen was a closing bracket.
  is_after_bracket: Bool = false,
  // Apart from accents, it was Chinese or Japanese, or a mark that `is_tight`.
  is_after_cjk: Bool = false,
}

// What lies between the last character that can be seen and the next.
type Gap =
  | no_space
  | space
  | implied  // After an unspaced letter, anything but an accent starts a word.
  | held     // After a dash, a hyphen or a soft hyphen, the word goes on whatever comes next.
  | tight    // After a tight mark, it goes on as if there were no space.

// A phrase goes from a letter of a script without spaces to the next space that counts. This is how
// it ends so far, apart from accents.
type Phrase = outside | unspaced_letter | digit | sign | other

// `:tight` and `:sign` both drop the space after 甲”, but neither covers the other:
// - Only a few marks are tight, but they need no phrase, so ” is tight even after a lone 。
// - 〇 is tight, and isn't a sign.
// - In a phrase, any sign will do, and so will any script without spaces, as in 元+ and พ.ศ.
inline fn Spacing.drops_space(self) -> Bool { @gap is :held | :tight or @phrase is :sign }

// `next` isn't blank, a dash or a hyphen. Those never start a word.
inline fn Spacing.starts_word(self, next: Char, kind: Kind) -> Bool {
  divides_words(@gap, kind) and not (@is_after_bracket and is_opening_bracket(next))
}

table divides_words(gap: Gap, next: Kind) -> Bool {
  :held               | _                => false
  :space              | _                => true
  :implied            | :accent          => false
  :implied            | _                => true
  :no_space or :tight | :unspaced_letter => true
  :no_space or :tight | _                => false
}

inline fn Spacing.add_space(edit self) {
  if not @drops_space() { @gap = :space }
}

inline fn Spacing.add_soft_hyphen(edit self) {
  if @gap is :no_space { @gap = :held }
}

// A hyphen counts as a dash here.
inline fn Spacing.add_dash(edit self, c: Char, kind: Kind) {
  self = Spacing { gap: :held, phrase: @phrase.after(@gap, c, kind), is_after_cjk: is_cjk(c) }
}

// Takes any other character that can be seen.
inline fn Spacing.add_other(edit self, c: Char, kind: Kind) {
  @phrase = @phrase.after(@gap, c, kind)
  @gap = match kind {
    :unspaced_letter => :implied
    :accent if @gap is :implied => :implied
    else => if is_tight(c, @is_after_cjk) { :tight } else { :no_space }
  }

  @is_after_bracket = is_closing_bracket(c)
  @is_after_cjk = match kind {
    :letter => false  // That goes for a wide one too, such as Ａ.
    :accent => @is_after_cjk
    else => is_cjk(c) or @gap is :tight
  }
}

// `gap` is what comes before `c`, which isn't blank.
inline fn Phrase.after(self, gap: Gap, c: Char, kind: Kind) -> Phrase {
  if kind is :unspaced_letter {
    :unspaced_letter
  } else if self is :outside or (gap is :space and space_ends_phrase(self, kind)) {
    :outside
  } else if kind is :accent {
    self
  } else if is_sign(c) {
    // "1, 250" has to differ from "1,250".
    if self is :digit and c is '.' | ',' | ':' { :other } else { :sign }
  } else if unicode.is_digit(c) {
    :digit
  } else {
    :other
  }
}

table space_ends_phrase(phrase: Phrase, next: Kind) -> Bool {
  _                | :hyphen or :dash => false
  _                | :accent          => true
  :unspaced_letter | _                => false
  _                | _                => true
}

// Whether Unicode classes it as punctuation or as a symbol.
fn is_sign(c: Char) -> Bool { unicode.category(c).label[0] is 'P' | 'S' }

// Chinese and Japanese share these marks with English, but put no space after them. The shapes
// stand for names that are withheld. Their zero is like them, since it's a figure and not a letter.
fn is_tight(c: Char, is_after_cjk: Bool) -> Bool {
  c == '〇'
    or (is_after_cjk and c is '‘' | '’' | '“' | '”' | '‥' | '…' | '※' | '×' | '■'..='◿' | '★' | '☆')
}

// Whether it's in one of the blocks of Chinese and Japanese letters and punctuation.
fn is_cjk(c: Char) -> Bool {
  c is '\u{3001}'..='\u{9fff}' | '\u{f900}'..='\u{faff}' | '\u{ff01}'..='\u{ff9f}'
    | '\u{20000}'..='\u{3ffff}' | '\u{2329}' | '\u{232a}'
}

fn is_closing_bracket(c: Char) -> Bool { c is ')' | ']' }

fn is_opening_bracket(c: Char) -> Bool { c is '(' | '[' }
