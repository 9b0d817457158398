# Notes

## Open questions
- **What if a line of wording looks just like a declared header?** Rewrapping can leave "1984" or
  "Page 12" alone on a line, and nothing in that line tells it from a header. `--top` and `--bottom`
  go by where the line is on its page, so they keep it, but they need form feeds. `--header` needs
  none, and skips it.
- **Is a hyphen between two letters wording?** At the end of a line, "re-sign" can't be told from a
  hyphenated "resign". Rewrapping must never change the codes, so such a hyphen never counts.
- **May a typesetter hyphenate a number?** Punctuation within numbers is never discarded, so
  "1,000,-" followed by "000" is reported as a changed number.

## Rules that must always hold
1. Rewrapping my ruling's lines, with or without hyphenation, never changes its codes.
2. Changing the page headers that I declared never changes its codes.
3. An accent, a digit or a punctuation mark within a number is never discarded.
4. A copy is only said to match if every passage has the sheet's sums, in the sheet's order.
5. Passages whose number sums differ are listed first.
6. Each reported line is a line of the copy that I'm checking.
7. A damaged sheet is refused, so that its damage is never blamed on my copy.
