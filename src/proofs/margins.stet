// Why one pass over a page can tell that there's no other way to pick its margin numbers.
part of margins

// Whether each number begins no other line between its two neighbors, in the lines before `end`.
spec fn has_no_rivals(margin: [Int], page: [PageLine], end: Int) -> Bool {
  every k, own in margin {
    every at, line in page {
      is_near = (k == 0 or margin[k - 1] < at) and (k + 1 == margin.size or at < margin[k + 1])
      if at < end and is_near and has_number(line, k + 1) { at == own }
    }
  }
}

proof fn is_only_margin(margin: [Int], other: [Int], page: [PageLine]) {
  require can_be_margin(margin, page), has_no_rivals(margin, page, page.size)
  require can_be_margin(other, page), other.size == margin.size
  claim margin == other

  prove every k in 0..margin.size { margin[k] == other[k] } by {
    // The first number that came sooner in `other` would be a rival.
    is_earliest(margin, other, page, k)

    // So would the last one that came later.
    is_latest(margin, other, page, k)
  }
}

proof fn is_earliest(margin: [Int], other: [Int], page: [PageLine], k: Int) {
  require can_be_margin(margin, page), has_no_rivals(margin, page, page.size)
  require can_be_margin(other, page), other.size == margin.size, 0 <= k < margin.size
  claim margin[k] <= other[k]
  decreases k

  if k > 0 { is_earliest(margin, other, page, k - 1) }
}

proof fn is_latest(margin: [Int], other: [Int], page: [PageLine], k: Int) {
  require can_be_margin(margin, page), has_no_rivals(margin, page, page.size)
  require can_be_margin(other, page), other.size == margin.size, 0 <= k < margin.size
  claim other[k] <= margin[k]
  decreases margin.size - k

  if k + 1 < margin.size { is_latest(margin, other, page, k + 1) }
}
