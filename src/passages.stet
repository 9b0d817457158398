// Divides a stream of words into passages, and sums each of them.
//
// A rolling hash of the last three words decides where a passage ends. So after a miscopied word,
// the cuts soon fall where they did before, and the passages that follow keep their sums.
//
// Every sheet depends on the constants and hashes here. Changing one needs a new sheet version.
import crc
import splitmix
import ./sums { NumberSum, Sums }
import ./words { Lines, Word }

pub const min_words = 6
pub const max_words = 80

// A word's hash has left the rolling hash after three shifts.
const shift_per_word = 22

// A passage ends if the hash is below a limit. The odds are 7 in 8 after a sentence and otherwise
// 1 in 32, so that a paragraph which is moved or left out tends to consist of whole passages.
const limit_after_sentence: u64 = 7 << 61
const limit_elsewhere: u64 = 1 << 59

pub data Passage { sums: Sums, lines: Lines }

pub type Cutter {
  rolling_hash: u64 = 0,
  text: List<u8> = [],  // The passage so far, with a space after each word.
  word_count: Size = 0,
  numbers: NumberSum = NumberSum {},
  lines: Lines = Lines { first: 0, last: 0 },
}

pub fn Cutter.new() -> Cutter { Cutter {} }

// Calls `emit` with the passage and its text, if this word ends one.
pub fn Cutter.add(edit self, word: Word, emit: fn(Passage, [u8])) {
  if @word_count == 0 { @lines.first = word.lines.first }
  @lines.last = word.lines.last
  @text.extend(word.text)
  @text.push(' ')
  @word_count += 1
  if word.is_number { @numbers.add(word.text) }

  @rolling_hash = (@rolling_hash <<% shift_per_word) +% hash_of(word.text)
  limit = if ends_sentence(word.text) { limit_after_sentence } else { limit_elsewhere }
  if @word_count >= max_words or (@word_count >= min_words and @rolling_hash < limit) {
    @end_passage(emit)
  }
}

// Passes on the passage so far, if there is one. Call it after the last word.
pub fn Cutter.end_passage(edit self, emit: fn(Passage, [u8])) {
  if @word_count == 0 { return }
  text = @text[..@text.size - 1]
  sums = Sums { wording: crc.crc32c(0, text), word_count: @word_count, numbers: @numbers }
  emit(Passage { sums, lines: @lines }, text)
  @text.clear()
  @word_count = 0
  @numbers = NumberSum {}
}

// This only places the cuts, so a word's size and first eight bytes are enough.
fn hash_of(word: [u8]) -> u64 {
  splitmix.mix(word.first_items(8).load_le64_padded() +% u64(word.size) *% splitmix.increment)
}

fn ends_sentence(word: [u8]) -> Bool { word.last() is some('.' | '?' | '!') }
