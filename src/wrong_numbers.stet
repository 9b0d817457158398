// The rule for when a copy's sums fit wrong numbers. A number helps to decide where its passage
// ends, so a wrong one can move a few cuts. But it leaves every word in its place.
import ./sums { Sums }

const max_piece_passages = 3

pub fn fit(left: [Sums], right: [Sums]) -> Bool { find_intact(left, right) is not none }

// Divides both sides into pieces wherever their cuts meet, counting word for word. The sums fit if
// each piece that differs has as many numbers, with another sum. This then returns the indexes of
// the other passages, on each side.
pub fn find_intact(left: [Sums], right: [Sums]) -> List<(Size, Size)>? {
  claim if result is some(pairs) {
    every (a, b) in pairs { a <= left.size and b <= right.size }
  }

  var intact = List<(Size, Size)>(), in_left: Size = 0, in_right: Size = 0
  while in_left < left.size or in_right < right.size {
    decreases left.size - in_left

    (left_count, right_count) = try first_piece(left[in_left..], right[in_right..])
    own = left[in_left..in_left + left_count]
    other = right[in_right..in_right + right_count]
    if own == other {
      intact.push((in_left, in_right))
    } else if not has_other_numbers(own, other) {
      return none
    }

    in_left += left_count
    in_right += right_count
  }

  intact
}

// Returns how many passages each side has before their cuts meet, if they do so soon enough.
fn first_piece(left: [Sums], right: [Sums]) -> (Size, Size)? {
  claim if result is some((a, b)) { 0 < a <= left.size and b <= right.size }

  var left_count: Size = 0, right_count: Size = 0, extra_words = 0
  loop {
    decreases left.size + right.size - left_count - right_count

    if extra_words <= 0 {
      extra_words += try left.first_items(max_piece_passages).get(left_count)?.word_count
      left_count += 1
    } else {
      extra_words -= try right.first_items(max_piece_passages).get(right_count)?.word_count
      right_count += 1
    }

    if extra_words == 0 { return (left_count, right_count) }
  }
}

fn has_other_numbers(left: [Sums], right: [Sums]) -> Bool {
  (own, other) = (sums.join_numbers(left), sums.join_numbers(right))
  own.count == other.count and own.sum != other.sum
}
