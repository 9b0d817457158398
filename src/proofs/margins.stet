// Why one pass over a page can tell that there's no other way to pick its margin numbers.
part of margins

// Whether each number begins no other line between its two neighbors, in the lines before `end`.
spec fn has_no_rivals(numbered: [Int], page: [PageLine], end: Int) -> Bool {
  every k, own in numbered {
    every at, line in page {
      is_near =
        (k == 0 or numbered[k - 1] < at) and (k + 1 == numbered.size or at < numbered[k + 1])
      if at < end and is_near and has_number(line, k + 1) { at == own }
    }
  }
}

proof fn is_only_numbering(numbered: [Int], other: [Int], page: [PageLine]) {
  require can_be_numbered(numbered, page), has_no_rivals(numbered, page, page.size)
  require can_be_numbered(other, page), other.size == numbered.size
  claim numbered == other

  prove every k in 0..numbered.size { numbered[k] == other[k] } by {
    // The first number that came sooner in `other` would be a rival.
    is_earliest(numbered, other, page, k)

    // So would the last one that came later.
    is_latest(numbered, other, page, k)
  }
}

proof fn is_earliest(numbered: [Int], other: [Int], page: [PageLine], k: Int) {
  require can_be_numbered(numbered, page), has_no_rivals(numbered, page, page.size)
  require can_be_numbered(other, page), other.size == numbered.size, 0 <= k < numbered.size
  claim numbered[k] <= other[k]
  decreases k

  if k > 0 { is_earliest(numbered, other, page, k - 1) }
}

proof fn is_latest(numbered: [Int], other: [Int], page: [PageLine], k: Int) {
  require can_be_numbered(numbered, page), has_no_rivals(numbered, page, page.size)
  require can_be_numbered(other, page), other.size == numbered.size, 0 <= k < numbered.size
  claim other[k] <= numbered[k]
  decreases numbered.size - k

  if k + 1 < numbered.size { is_latest(numbered, other, page, k + 1) }
}
