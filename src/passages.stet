// Divides a stream of words into passages, and sums each of them.
//
// A rolling hash of the last three words decides where a passage ends. So after a miscopied word,
// the cuts soon fall where they did before, and the passages that follow keep their sums.
//
// Every sheet depends on the constants and hashes here. Changing one needs a new sheet version.
import crc
import splitmix
import ./sums { NumberSum, Sums }
import ./words { Lines, Spelling, Word }

pub const min_words = 6
pub const max_words = 80

// A word's hash has left the rolling hash after three shifts.
const shift_per_word = 22

// A passage ends if the hash is below a limit. The odds are 7 in 8 after a sentence and otherwise
// 1 in 32, so that a paragraph which is moved or left out tends to consist of whole passages.
const limit_after_sentence: u64 = 7 << 61
const limit_elsewhere: u64 = 1 << 59

pub data Passage { sums: Sums, lines: Lines }

// The passage so far.
type Draft {
  text: List<u8> = [],  // It has a space after each word.
  word_count: Size = 0,
  numbers: NumberSum = NumberSum {},
  lines: Lines = Lines { first: 0, last: 0 },
  words: ProofOnly<List<Spelling>> = proof_only([]),
}

pub type Cutter {
  rolling_hash: u64 = 0,
  draft: Draft = Draft {},
  // Each word that `add` has been given.
  pub readonly added: ProofOnly<List<Spelling>> = proof_only([]),
  // The words of each passage that has ended.
  passed: ProofOnly<List<List<Spelling>>> = proof_only([]),
}
  claim @draft.has_its_words() and @draft.word_count < max_words

  // Every word is in just one passage, in order.
  claim @added == @passed.flat_map(words => words) + @draft.words

pub fn Cutter.new() -> Cutter {
  claim result.added.is_empty()

  Cutter {}
}

// Calls `emit` with the passage and its text, if this word ends one.
pub fn Cutter.add(edit self, word: Word, emit: fn(Passage, [u8])) {
  spec spelling = Spelling { text: word.text, is_number: word.is_number }
  claim @added == old @added + [spelling]

  // Where it cuts depends on the words alone, and not on their lines.
  claim @rolling_hash == roll(old @rolling_hash, word.text)
  claim @passed
    == if is_cut(old @draft.word_count + 1, @rolling_hash, word.text) {
      old @passed + [old @draft.words + [spelling]]
    } else {
      old @passed
    }

  @added = proof_only(@added + [spelling])
  @draft.add(word)
  @rolling_hash = roll(@rolling_hash, word.text)
  if is_cut(@draft.word_count, @rolling_hash, word.text) { @draft.pass_on(edit @passed, emit) }
}

// Passes on the passage so far, if there is one. Call it after the last word.
pub fn Cutter.end_passage(edit self, emit: fn(Passage, [u8])) {
  claim @added == old @added and @has_passed_on(@added)

  if @draft.word_count > 0 { @draft.pass_on(edit @passed, emit) }
}

inline fn Draft.add(edit self, word: Word) {
  proved require @has_its_words() and @word_count < max_words
  claim @has_its_words()
  claim @words == old @words + [Spelling { text: word.text, is_number: word.is_number }]

  if @word_count == 0 { @lines.first = word.lines.first }
  @lines.last = word.lines.last
  @text.extend(word.text)
  @text.push(' ')
  @word_count += 1
  if word.is_number { @numbers.add(word.text) }
  @words = proof_only(@words + [Spelling { text: word.text, is_number: word.is_number }])
}

// A claim can't see the calls of `emit`, so they're all made here, and recorded for the proofs.
fn Draft.pass_on(edit self, edit passed: ProofOnly<List<List<Spelling>>>, emit: fn(Passage, [u8])) {
  proved require @has_its_words() and 0 < @word_count <= max_words
  claim passed == old passed + [old @words] and @words.is_empty() and @has_its_words()

  text = @text[..@text.size - 1]
  sums = Sums { wording: crc.crc32c(0, text), word_count: @word_count, numbers: @numbers }
  emit(passage_of(sums, @lines, @words), text)
  passed = proof_only(passed + [@words])
  @text.clear()
  @word_count = 0
  @numbers = NumberSum {}
  @words = proof_only([])
}

inline fn passage_of(sums: Sums, lines: Lines, words: ProofOnly<List<Spelling>>) -> Passage {
  // A passage's sums are those of its words, and its number sum is that of the numbers among them.
  proved require sums.word_count == words.size and sums.numbers.is_sum_of(numbers_in(words))
  proved require not words.is_empty()
    and sums.wording == crc.crc32c_of(0, spaced(words)[..spaced(words).size - 1])

  Passage { sums, lines }
}

pub spec fn Cutter.has_passed_on(self, all: [Spelling]) -> Bool {
  @passed.flat_map(words => words) == all
}

spec fn Draft.has_its_words(self) -> Bool {
  @words.size == @word_count <= @text.size
    and @text == spaced(@words)
    and @numbers.is_sum_of(numbers_in(@words))
}

spec fn spaced(words: [Spelling]) -> [u8] { words.flat_map(word => word.text + [' ']) }

spec fn numbers_in(words: [Spelling]) -> [List<u8>] {
  words.filter(word => word.is_number).map(word => word.text)
}

inline fn roll(hash: u64, word: [u8]) -> u64 { (hash <<% shift_per_word) +% hash_of(word) }

inline fn is_cut(word_count: Int, hash: u64, last_word: [u8]) -> Bool {
  limit = if ends_sentence(last_word) { limit_after_sentence } else { limit_elsewhere }
  word_count >= max_words or (word_count >= min_words and hash < limit)
}

// This only places the cuts, so a word's size and first eight bytes are enough.
fn hash_of(word: [u8]) -> u64 {
  splitmix.mix(word.first_items(8).load_le64_padded() +% u64(word.size) *% splitmix.increment)
}

fn ends_sentence(word: [u8]) -> Bool { word.last() is some('.' | '?' | '!') }
