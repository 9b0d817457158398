// Lemmas for the claims in findings.stet.
part of findings

proof fn sorting_keeps_parts(
  in_body: [Finding],
  in_notes: [Finding],
  sorted: [Finding],
  entries: Parts<Sums>,
  checked: Parts<Passage>,
) {
  require in_body.all(each => each.part is :body), in_notes.all(each => each.part is :notes)
  require account_for(in_body, entries.body, checked.body)
  require account_for(in_notes, entries.notes, checked.notes)
  require is_permutation(sorted, in_body + in_notes)
  claim account_for(sorted.filter(each => each.part is :body), entries.body, checked.body)
  claim account_for(sorted.filter(each => each.part is :notes), entries.notes, checked.notes)

  // Sorting only reorders the body's findings.
  permutation_filter(sorted, in_body + in_notes, each => each.part is :body)
  order_is_ignored(in_body, sorted.filter(each => each.part is :body), entries.body, checked.body)

  // The same goes for those in the notes.
  permutation_filter(sorted, in_body + in_notes, each => each.part is :notes)
  order_is_ignored(
    in_notes,
    sorted.filter(each => each.part is :notes),
    entries.notes,
    checked.notes,
  )
}

proof fn order_is_ignored(all: [Finding], sorted: [Finding], entries: [Sums], checked: [Passage]) {
  require account_for(all, entries, checked), is_permutation(sorted, all)
  claim account_for(sorted, entries, checked)

  alignment.order_is_ignored(
    all.map(finding => finding.difference()),
    sorted.map(finding => finding.difference()),
    entries,
    checked.map(passage => passage.sums),
  )
}
