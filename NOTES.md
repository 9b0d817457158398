# Notes

## Open questions
- **What if a line of wording looks just like a declared header?** Rewrapping can leave "1984" or
  "Page 12" alone on a line, and nothing in that line tells it from a header. `--top` and `--bottom`
  go by where the line is on its page, so they keep it, but they need form feeds. `--header` needs
  none, and skips it.
- **Is a hyphen between two letters wording?** At the end of a line, "re-sign" can't be told from a
  hyphenated "resign". Rewrapping must never change the codes, so such a hyphen never counts,
  even in a word that also has figures, such as "12-member" or "12a-b".
- **May a typesetter hyphenate a number?** Punctuation within numbers is never discarded, so
  "1,000,-" followed by "000" is reported as a changed number.
- **Do sheets that were printed before ー counted as a word need a new version?** A line break beside
  ー, ｰ, ﾞ, ﾟ, 〆, 〼 or 〱 to 〵 used to change the codes, where it touched a figure, a Latin letter
  or Western punctuation, as in "ユーザー1名". An older sheet of such a ruling now shows that passage
  as altered, and has to be made again. A new version would refuse all other sheets too, so it's
  still 1.

## Rules that must always hold
1. Rewrapping my ruling's lines, with or without hyphenation, never changes its codes.
2. Changing the page headers that I declared never changes its codes.
3. An accent, a digit or a punctuation mark within a number is never discarded.
4. A copy is only said to match if every passage has the sheet's sums, in the sheet's order.
5. Passages whose number sums differ are listed first.
6. Each reported line is a line of the copy that I'm checking.
7. A damaged sheet is refused, so that its damage is never blamed on my copy.

## Other rules
- A number is any word with a figure in it: a numeral of any script, a currency sign, %, ‰ or §. All
  of that word is in the number sum, even a comma after it. "Seven" and "七" are only wording.
- Words that a dash or a slash joins count as one word, so "10 -5" is the same as "10-5".
- Straight and curly quotes differ, as do hyphens, en dashes and em dashes.
- In Chinese, Japanese, Thai and other scripts without spaces, each letter counts as a word.
  A hyphen beside such a letter counts.
- A soft hyphen that follows a word joins it to the next, across any space, except after a letter of
  a script without spaces.
- A number can't be broken across lines except at a dash, a slash, a soft hyphen or Chinese or
  Japanese punctuation.
- LF, CR LF and a lone CR each end a line. A form feed doesn't add to the line count.
- Blank lines don't count as a page's first or last. For a header of several lines, repeat `--top`
  or `--bottom` in the order of the lines.
- A line that matches both `--top` and `--header` counts as the page's top line, if it's in that
  place. One that matches both `--bottom` and `--header` doesn't count as its last line.
- A stretch is "missing" if the copy has none of it or at least six words fewer, and "added" if it's
  the other way round. What remains of it may be altered too.
- Text that's wholly missing is placed on the lines from the word before it to the word after it.
- A missing or added stretch that has numbers is listed with those whose numbers differ.
- If moved text doesn't begin and end at cuts, its ends are reported as altered, missing or added.
  When two stretches trade places, the one with fewer passages is the one that moved.
- A ruling that isn't UTF-8 is refused. One with no words gets no sheet, and as a copy it's all
  missing.
- A sheet may gain blank lines, indentation and CR LF. Any other change to what it says is refused.
