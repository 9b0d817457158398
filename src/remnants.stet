// A pass of pairing.stet. A remnant is what's left of a passage after an omission, if that has the
// sums of one that was lost elsewhere. It only looks as if it had moved.
import ./stretches { Pair, Sides, Stretch }
import ./sums

// How many more words the sheet has at one place than the copy, and the lone passages that may have
// moved there.
type Balance { lacking_words: Int, lone: List<Pair> = [] }

// A lone passage hasn't moved if its new place would lack at least as many words without it. That's
// the same as the place having no words to spare with it.
pub fn leave_out(pairs: [Pair], places: [Stretch], sides: Sides) -> List<Pair> {
  var balances = places.map(place => {
    Balance { lacking_words: sums.count_words(place.expected) - sums.count_words(place.found) }
  })

  // Words that moved away aren't lacking, and a run of passages that moved in makes up for none.
  lone = stretches.lone_among(pairs)
  for pair in pairs {
    word_count = sides.sums_of(pair).word_count
    balances[old_place(pair, places)].add_lacking(-word_count)
    edit arrival = balances[new_place(pair, places)]
    if lone.has(pair) { arrival.lone.push(pair) } else { arrival.add_lacking(word_count) }
  }

  var remnants = Set<Pair>(), pending = List<Pair>()
  for edit balance in balances { pending.append(balance.take_remnants()) }

  // A passage that hasn't moved is lacking at its old place, so that's looked at again.
  while pending.pop() is some(pair) {
    remnants.add(pair)
    edit balance = balances[old_place(pair, places)]
    balance.add_lacking(sides.sums_of(pair).word_count)
    pending.append(balance.take_remnants())
  }

  pairs.filter(pair => not remnants.has(pair))
}

fn Balance.add_lacking(edit self, count: Int) {
  @lacking_words = @lacking_words.checked_add(count) else panic("no ruling has that many words")
}

fn Balance.take_remnants(edit self) -> List<Pair> {
  if @lacking_words >= 0 { replace(edit @lone, []) } else { [] }
}

fn old_place(pair: Pair, places: [Stretch]) -> Size {
  claim result < places.size

  begun = places.partition_point(place => place.start.in_sheet <= pair.in_sheet)
  Size.of(begun - 1) else panic("a passage that moved is from one of the places")
}

fn new_place(pair: Pair, places: [Stretch]) -> Size {
  claim result < places.size

  begun = places.partition_point(place => place.start.in_copy <= pair.in_copy)
  Size.of(begun - 1) else panic("a passage that moved is in one of the places")
}
