// A sheet is the list of a ruling's sums, as text:
//
//   rulingsum sheet 3
//   5e1c07aa/21                 a passage's wording sum, and how many words it has
//   b3d94f10/14 0c4471aa/2      the same, and then its number sum and how many numbers it has
//   notes                       only if the ruling has notes, whose passages come next
//   914d6ce5/6
//   code 7f3a-91c2-77b0-e3d4    a sum of all the above
//
// It has no line numbers or headers, so every layout of a ruling has the very same sheet.
import crc
import ./parts { Part, Parts }
import ./passages
import ./sums { NumberSum, Sums }

// Any change to the rules for words, pages or passages needs a new version. sheet_version.tests
// pins this one's codes.
const title = "rulingsum sheet 3"
const older_titles = ["rulingsum sheet 1", "rulingsum sheet 2"]

const notes_line = "notes"

pub type Unusable = no_title | older_rules | bad_line(Size) | stray_notes | cut_short | wrong_code

pub Unusable is Shown {
  fn text(self) -> Text {
    match self {
      :no_title => "it doesn't begin with \"{title}\""
      :older_rules => "it was made under older rules and must be made again"
      :bad_line(line) => "its line {line} can't be read"
      :stray_notes => "it has a \"{notes_line}\" line out of place, so it has been damaged"
      :cut_short => "its last line, which has the code, is missing"
      :wrong_code => "its sums don't add up to its code, so it has been damaged"
    }
  }
}

// Returns one code for a whole ruling, short enough to read aloud.
pub fn code_of(entries: Parts<Sums>) -> Text {
  var sum = add_up(0, entries.body)
  if not entries.notes.is_empty() {
    // This stands for the line between the parts. No real passage is without words.
    sum = add_up(sum, [Sums { wording: 0, word_count: 0, numbers: NumberSum {} }])
    sum = add_up(sum, entries.notes)
  }

  [sum >> 48, sum >> 32, sum >> 16, sum].map(group => (group & 0xffff).hex(4)).join("-")
}

fn add_up(start: u64, entries: [Sums]) -> u64 {
  var sum = start, record = [u8(0); 24]
  for entry in entries {
    record.store_le32(0, entry.wording)
    record.store_le32(4, entry.numbers.sum)
    record.store_le64(8, u64(entry.word_count))
    record.store_le64(16, u64(entry.numbers.count))
    sum = crc.crc64(sum, record)
  }

  sum
}

pub fn write(entries: Parts<Sums>) -> Text {
  var sheet = "{title}\n"
  for entry in entries.body { sheet.add("{entry.text()}\n") }
  if not entries.notes.is_empty() { sheet.add("{notes_line}\n") }
  for entry in entries.notes { sheet.add("{entry.text()}\n") }
  sheet.add("code {code_of(entries)}\n")
  sheet
}

// Sheets get mailed and pasted, so blank lines, indentation and CR LF are allowed.
pub fn parse(sheet: [u8]) -> Parts<Sums> fails Unusable {
  claim never panics

  // It only gives sums that add up to a code which is on the sheet.
  claim if succeeds {
    any line in lines_of(sheet) { is_code_line(line, code_of(result)) }
  }

  // It only takes a sheet that was made under today's rules, and says why it refuses an older one.
  claim if succeeds { begins_with(lines_of(sheet), "rulingsum sheet 3") }
  claim if begins_with(lines_of(sheet), "rulingsum sheet 1") { fails :older_rules }
  claim if begins_with(lines_of(sheet), "rulingsum sheet 2") { fails :older_rules }

  var entries = Parts<Sums> {}, part = Part.body, has_title = false, has_code = false
  for index, padded in lines_of(sheet) {
    invariant if has_code {
      any each in lines_of(sheet) { is_code_line(each, code_of(entries)) }
    }

    invariant if has_title {
      begins_with(lines_of(sheet), title)
    } else {
      every at in 0..index { lines_of(sheet)[at].trim().is_empty() }
    }

    line = padded.trim()
    if line.is_empty() { continue }
    if not has_title {
      if older_titles.any(older => line == older.bytes) { fail :older_rules }
      if line != title.bytes { fail :no_title }
      has_title = true
    } else if has_code {
      fail :bad_line(index + 1)
    } else if line.strip_prefix("code ") is some(code) {
      if not code.equals_no_case_ascii(code_of(entries)) { fail :wrong_code }
      if part is :notes and entries.notes.is_empty() { fail :stray_notes }
      has_code = true
    } else if line == notes_line.bytes {
      if part is :notes { fail :stray_notes }
      part = :notes
    } else {
      entries.of(part).push(parse_entry(line) else fail :bad_line(index + 1))
    }
  }

  if not has_title { fail :no_title }
  if not has_code { fail :cut_short }
  entries
}

fn lines_of(sheet: [u8]) -> List<[u8]> { (sheet.strip_prefix("\u{feff}") else sheet).lines() }

// Whether this is the first line that isn't blank.
spec fn begins_with(lines: [[u8]], first: [u8]) -> Bool {
  lines.find_where(line => not line.trim().is_empty()) is some(at) and lines[at].trim() == first
}

spec fn is_code_line(line: [u8], code: [u8]) -> Bool {
  line.trim().strip_prefix("code ") is some(written) and written.equals_no_case_ascii(code)
}

fn parse_entry(line: [u8]) -> Sums? {
  (first, second) = line.cut(' ')
  (wording, word_count) = try parse_sum(first, passages.max_words)
  (sum, count) = if second is some(field) { try parse_sum(field, word_count) } else { (0, 0) }
  Sums { wording, word_count, numbers: NumberSum { sum, count } }
}

// Reads a field such as 5e1c07aa/21.
fn parse_sum(field: [u8], max_count: Size) -> (u32, Size)? {
  (hex, some(digits)) = field.cut('/') else return none
  count = try digits.parse_digits(10)
  if hex.size != 8 or not (1 <= count <= max_count) { return none }
  (try u32.of(try hex.parse_digits(16)), count)
}
