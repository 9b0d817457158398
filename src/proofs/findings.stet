// Lemmas for the claims in findings.stet.
part of findings

proof fn sorting_keeps_parts(
  in_body: [Finding],
  in_notes: [Finding],
  sorted: [Finding],
  expected: Parts<Sums>,
  found: Parts<Passage>,
) {
  require in_body.all(each => each.part is :body), in_notes.all(each => each.part is :notes)
  require account_for(in_body, expected.body, found.body)
  require account_for(in_notes, expected.notes, found.notes)
  require is_permutation(sorted, in_body + in_notes)
  claim account_for(sorted.filter(each => each.part is :body), expected.body, found.body)
  claim account_for(sorted.filter(each => each.part is :notes), expected.notes, found.notes)

  // Sorting only reorders the body's findings.
  permutation_filter(sorted, in_body + in_notes, each => each.part is :body)
  order_is_ignored(in_body, sorted.filter(each => each.part is :body), expected.body, found.body)

  // The same goes for those in the notes.
  permutation_filter(sorted, in_body + in_notes, each => each.part is :notes)
  order_is_ignored(
    in_notes,
    sorted.filter(each => each.part is :notes),
    expected.notes,
    found.notes,
  )
}

proof fn order_is_ignored(all: [Finding], sorted: [Finding], expected: [Sums], found: [Passage]) {
  require account_for(all, expected, found), is_permutation(sorted, all)
  claim account_for(sorted, expected, found)

  alignment.order_is_ignored(
    all.map(finding => finding.difference()),
    sorted.map(finding => finding.difference()),
    expected,
    found.map(passage => passage.sums),
  )
}
