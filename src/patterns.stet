// The patterns that declare page headers, such as "Page # of #".
//
// A pattern has to match a whole line. `#` stands for a whole run of digits, `*` for any text, and
// a space for any run of spaces. A backslash makes the next character stand for itself.
import unicode
import ./words

const spaces = ascii_set(" \t\u{b}")

type Piece = byte(u8) | spaces | digits | anything

pub type Pattern { pieces: List<Piece> }

// Returns none if the pattern is blank, or ends with a backslash that has nothing to escape.
pub fn Pattern.parse(text: Str) -> Pattern? {
  var pieces = List<Piece>(), is_escaped = false
  for byte in words.plain_spelling(text).trim().bytes {
    if byte == '\\' and not is_escaped {
      is_escaped = true
      continue
    }

    piece: Piece = match byte {
      ' ' => :spaces
      '#' if not is_escaped => :digits
      '*' if not is_escaped => :anything
      else => :byte(byte)
    }

    if piece is :byte(_) or pieces.last() != piece { pieces.push(piece) }
    is_escaped = false
  }

  if is_escaped or pieces.is_empty() { none } else { Pattern { pieces } }
}

pub fn Pattern.matches(self, line: Str) -> Bool {
  if line.is_ascii() { @matches_bytes(line) } else { @matches_bytes(words.plain_spelling(line)) }
}

// To a proof, this is none for a call that doesn't return, as when memory runs out.
fn try_to_match(pattern: Pattern, text: Str) -> Bool? { pattern.matches(text) }

pub spec fn is_match(pattern: Pattern, text: Str) -> Bool { try_to_match(pattern, text) == true }

// Only the latest `*` ever has to take more text, so the work is at most quadratic.
fn Pattern.matches_bytes(self, padded: [u8]) -> Bool {
  claim never panics
  claim terminates

  line = padded.trim_chars(spaces)
  var next = 0, at = 0
  var star: (Int, Int)? = none  // The piece after the latest `*`, and where that `*` ends.
  loop {
    // It ends, since each pass matches a piece or gives the latest `*` one more byte.
    invariant 0 <= next <= @pieces.size and 0 <= at <= line.size

    // Going back to the `*` never moves forward in the pattern.
    invariant if star is some((piece, end)) { 0 <= piece <= next and 0 <= end <= at }
    decreases (line.size - (star?.1 else 0), @pieces.size - next)

    if next == @pieces.size {
      if at == line.size { return true }
    } else if end_of(@pieces[next], line, at) is some(end) {
      if @pieces[next] is :anything { star = (next + 1, at) }
      next += 1
      at = end
      continue
    }

    (after_star, star_end) = star else return false
    if star_end == line.size { return false }
    star = (after_star, star_end + 1)
    next = after_star
    at = star_end + 1
  }
}

// Returns where a piece that starts at `at` ends, or none if it doesn't match there.
fn end_of(piece: Piece, line: [u8], at: Int) -> Int? {
  require 0 <= at <= line.size
  claim if result is some(end) { at <= end <= line.size }

  end = match piece {
    :anything => return at
    :byte(byte) => if line.get(at) == byte { at + 1 } else { at }
    :spaces => line.skip(at, spaces)
    :digits => skip_digits(line, at)
  }

  if end > at { end } else { none }
}

fn skip_digits(line: [u8], from: Int) -> Int {
  require 0 <= from <= line.size
  claim from <= result <= line.size

  var at = from
  while line.decode_char(at) is some((c, size)) and unicode.is_digit(c) {
    decreases line.size - at

    at += size
  }

  at
}
