# Notes

## Rules that must always hold
Where one of these has exceptions, README.md lists them under "Limits".

1. Rewrapping a ruling's lines never changes its codes, even if a word is hyphenated or a line is
   broken between a closing bracket and an opening one.
2. Changing the page headers that were declared never changes the codes.
3. Each `--top` or `--bottom` takes at most one line of a page, at that edge. Adding a `--header`
   for a line that they already skip never makes them skip another.
4. The same body and the same notes have the same sheet, however the pages divide them, and whether
   they're footnotes or endnotes.
5. Declaring notes hides nothing but separators. Every other line of wording is checked in exactly
   one part: the body or the notes.
6. A ruling on pleading paper never gets a different sheet from the same ruling on plain paper, once
   its margin numbers are declared.
7. An accent, a digit or a punctuation mark within a number is never discarded.
8. A copy is only said to match if every passage has the sheet's sums, in the sheet's order, and in
   the same part.
9. Passages whose number sums differ are listed first, under "Numbers differ". If the sums fit wrong
   numbers, every line with a wrong number is listed there.
10. Each reported line is a line of the copy that's being checked.
11. A sheet that's damaged, or was made under older rules, is refused, and never blamed on the copy.

## Other rules
### Words and numbers
- The figures that make a word a number are numerals of any script, currency signs, %, ‰ and §. All
  of that word is in the number sum, even a comma after it.
- Words that a dash or a slash joins count as one word.
- Straight and curly quotes differ, as do hyphens, en dashes and em dashes.
- In a script without spaces, each letter counts as a word, and a hyphen beside one counts.
- A soft hyphen that follows a word joins it to the next, across any space, except after a letter of
  a script without spaces.
- In README.md's rule for space after a mark or a sign, those are Unicode's punctuation and symbols,
  % and ¥ among them. A digit is a decimal digit of any script. An accent counts as part of the
  character before it.

### Headers and notes
- Blank lines don't count as a page's first or last.
- A page may lack some lines of its header or footer. Counting in from the edge, a line takes the
  first unused pattern that it matches, and uses up any that it passed over.
- A separator isn't wording, nor counted as a header line. A matching line within notes is wording.
- "Lines of notes" counts their lines of wording. As in the count of header lines, text on each side
  of a form feed is a line of its own page.

### Margin numbers
- A page needs exactly one way to pick lines that begin with 1 to N, in order. Any other number on
  it is wording.
- A page number is only set aside if there are several ways, and indentation never picks between two
  lines of wording. In indentation, a tab counts as eight spaces.
- Any kind of space may come before or after a margin number, and invisible characters before it.
  One may follow a form feed on the same line.

### Findings
- A stretch is "missing" if the copy has none of it or at least six words fewer, and "added" if it's
  the other way round. What remains of it may be altered too.
- A missing or added stretch that has numbers is listed with those whose numbers differ.
- Text that went from one part to the other is lost from one and added to the other, never "moved".
- When two neighboring stretches trade places, the one with fewer passages is the one that moved.
- Each piece of a split range of lines begins and ends on a line of its own part's wording.
- Whether the sums fit wrong numbers is judged from one intact passage to a later one, or to an end
  of the body or the notes. That goes for the inside of moved text too. If neighboring pieces' sums
  cancel out by chance, they're separate findings, so that they're still listed first.
- A lone passage hasn't moved if its old or new place is that of one with as many words and numbers,
  but other numbers, even if the passages around it don't fit wrong numbers.
- A lone passage's new place is all that lies between the nearest passages that are intact and in
  place. A run of passages that moved there makes up for no lacking words, but another lone one
  does. If a lone passage hasn't moved, its words are lacking at its place on the sheet.
- Text that only repeats a word or two may be cut every 80 words. A word that's added to it or lost
  then shows all the rest of that text as altered.

### Sheets
- A sheet has a line "notes" only if the notes have words. In the code, it counts as a passage whose
  sums and counts are all zero. A ruling that's all notes gets a sheet too.
- A ruling with no words gets no sheet, and as a copy it has "the whole copy" for each missing part.
- A sheet may gain blank lines, indentation and CR LF. Any other change to what it says is refused,
  such as a "notes" line that was lost, moved or repeated.
