# Notes

## Open questions
- **What if a line of wording looks just like a declared header?** Rewrapping can leave "1984" or
  "Page 12" alone on a line, and nothing in that line tells it from a header. `--top` and `--bottom`
  go by where the line is on its page, so they keep it, but they need form feeds. `--header` needs
  none, and skips it.
- **Is a hyphen between two letters wording?** At the end of a line, "re-sign" can't be told from a
  hyphenated "resign". Rewrapping must never change the codes, so such a hyphen never counts,
  even in a word that also has figures, such as "12-member" or "12a-b".
- **May a typesetter hyphenate a number?** Punctuation within numbers is never discarded, so
  "1,000,-" followed by "000" is reported as a changed number.
- **May a line break inside a word, with no hyphen?** Korean is often broken between syllables,
  Amharic after ፡, and a web address after a dot. Each counts as a new space, and changes the codes.
  Allowing them would hide a lost space there, and change every Korean and Amharic sheet.
- **Are marks that a typesetter adds layout?** A hyphen that's repeated on the next line, as in
  Portuguese, counts as wording, and so do direction marks and zero-width joiners and non-joiners.
  Each can also be real: "--" is a dash, and the others can reorder a number or spell a word.
- **Should a moved passage that has numbers be listed first?** Its sums are intact, so it isn't. But
  where neighboring sentences differ only in their numbers, miscopying those can look just like
  moving, adding or losing a sentence, and may be reported so, on another of those lines.

## Rules that must always hold
1. Rewrapping my ruling's lines, with or without hyphenation, never changes its codes.
2. Changing the page headers that I declared never changes its codes.
3. An accent, a digit or a punctuation mark within a number is never discarded.
4. A copy is only said to match if every passage has the sheet's sums, in the sheet's order.
5. Passages whose number sums differ are listed first.
6. Each reported line is a line of the copy that I'm checking.
7. A damaged sheet is refused, so that its damage is never blamed on my copy.
8. Each `--top` or `--bottom` takes at most one line of a page, at that edge. Adding a `--header`
   for a line that they already skip never makes them skip another.
9. Breaking a line between a closing bracket and an opening one never changes my codes.
10. A sheet made under older rules is refused, and never blamed on my copy.

## Other rules
- A number is any word with a figure in it: a numeral of any script, a currency sign, %, ‰ or §. All
  of that word is in the number sum, even a comma after it. "Seven" and "七" are only wording.
- Words that a dash or a slash joins count as one word, so "10 -5" is the same as "10-5".
- Straight and curly quotes differ, as do hyphens, en dashes and em dashes.
- In Chinese, Japanese, Thai and other scripts without spaces, each letter counts as a word.
  A hyphen beside such a letter counts.
- A soft hyphen that follows a word joins it to the next, across any space, except after a letter of
  a script without spaces.
- A number can't be broken across lines except at a dash, a slash, a soft hyphen, 〇, or Chinese or
  Japanese punctuation, or between a closing bracket and an opening one.
- LF, CR LF and a lone CR each end a line. A form feed doesn't add to the line count.
- Blank lines don't count as a page's first or last. For a header of several lines, repeat `--top`
  or `--bottom` in the order of the lines.
- A page may lack some of those lines. Counting in from the edge, a line takes the first unused
  pattern that it matches, and uses up any that it passed over.
- A stretch is "missing" if the copy has none of it or at least six words fewer, and "added" if it's
  the other way round. What remains of it may be altered too.
- Text that's wholly missing is placed on the lines from the word before it to the word after it.
- A missing or added stretch that has numbers is listed with those whose numbers differ.
- If moved text doesn't begin and end at cuts, its ends are reported as altered, missing or added.
  When two neighboring stretches trade places, the one with fewer passages is the one that moved.
- A single passage hasn't moved if its old or new place is that of one with as many words and
  numbers, but other numbers. So two fines that trade places are listed as changed numbers.
- Text that only repeats a word or two may be cut every 80 words. A word that's added to it or lost
  then shows all the rest of that text as altered.
- A ruling that isn't UTF-8 is refused. One with no words gets no sheet, and as a copy it's all
  missing.
- A sheet may gain blank lines, indentation and CR LF. Any other change to what it says is refused.
