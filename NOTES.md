# Notes

## Open questions
- Should findings whose totals differ come before those where a number only shifted? A typo that
  moves a cut past a number is under "Numbers differ" by rule 5, as about one finding in a hundred
  was in made-up text that's dense with numbers. Today both kinds are in order of line.

## Rules that must always hold
1. Rewrapping my ruling's lines, with or without hyphenation, never changes its codes.
2. Changing the page headers that I declared never changes its codes.
3. An accent, a digit or a punctuation mark within a number is never discarded.
4. A copy is only said to match if every passage has the sheet's sums, in the sheet's order, and in
   the same part: the body or the notes.
5. Passages whose number sums differ are listed first. That goes by a finding's total, and also by
   each pair of its passages, in order, if it has as many on each side.
6. Each reported line is a line of the copy that I'm checking.
7. A damaged sheet is refused, so that its damage is never blamed on my copy.
8. Each `--top` or `--bottom` takes at most one line of a page, at that edge. Adding a `--header`
   for a line that they already skip never makes them skip another.
9. Breaking a line between a closing bracket and an opening one never changes my codes.
10. A sheet made under older rules is refused, and never blamed on my copy.
11. The same body and the same notes have the same sheet, however the pages divide them, and whether
    they're footnotes or endnotes.
12. Declaring notes hides nothing but separators. Every other line of wording is checked in exactly
    one part.
13. A ruling on pleading paper never gets a different sheet from the same ruling on plain paper,
    once its margin numbers are declared. The one exception is README.md's limit on page numbers.
14. Without `--line-numbers`, no number is taken for a margin number.
15. If the sums fit wrong numbers, every line with a wrong number is under "Numbers differ".

## Other rules
- A number is any word with a figure in it: a numeral of any script, a currency sign, %, ‰ or §. All
  of that word is in the number sum, even a comma after it. "Seven" and "七" are only wording.
- Words that a dash or a slash joins count as one word.
- Straight and curly quotes differ, as do hyphens, en dashes and em dashes.
- In Chinese, Japanese, Thai and other scripts without spaces, each letter counts as a word.
  A hyphen beside such a letter counts.
- A soft hyphen that follows a word joins it to the next, across any space, except after a letter of
  a script without spaces.
- A number can't be broken across lines except at a dash, a slash, a soft hyphen, 〇, or Chinese or
  Japanese punctuation, or between a closing bracket and an opening one. After a letter of a script
  without spaces, it can be broken after other marks and signs too, as README.md says.
- In that rule, marks and signs are Unicode's punctuation and symbols, % and ¥ among them. A digit
  is a decimal digit of any script. An accent counts as part of the character before it. Space
  that's layout, as it is after such a letter or beside a dash, doesn't end the rule.
- LF, CR LF and a lone CR each end a line. A form feed doesn't add to the line count.
- Blank lines don't count as a page's first or last. For a header of several lines, repeat `--top`
  or `--bottom` in the order of the lines.
- A page may lack some of those lines. Counting in from the edge, a line takes the first unused
  pattern that it matches, and uses up any that it passed over.
- `--header` skips every line that it matches. If that includes one which `--top` or `--bottom`
  would have kept, the line beyond it is the next to be tried for an unused place.
- Headers and footers are skipped before separators are looked for, so a skipped line is never a
  separator. A separator isn't wording, nor counted as a header line. A matching line within notes
  is wording.
- "Lines of notes" counts their lines of wording. As in the count of header lines, text on each side
  of a form feed is a line of its own page.
- Margin numbers are taken off before headers and separators are looked for. A page needs exactly
  one way to pick lines that begin with 1 to N, in order. Any other number on it is wording.
- If there are several ways, indentation never picks between two lines of wording. But the page's
  first or last line that begins with a number may be set aside as its page number, if it's then
  really skipped, by `--header` or a pattern for that edge. It also has to be indented past every
  other such number, with a tab as eight spaces, or else be a bare number next to the same bare
  number, where the choice changes no wording.
- Any kind of space may come before or after a margin number, and invisible characters before it.
  One may follow a form feed on the same line.
- A page that has only some margin numbers, or only a header, isn't wholly blank, so it's refused.
- A sentence, a note or a hyphenated word may run on past the other part to a later page.
- A sheet has a line "notes" only if the notes have words. In the code, it counts as a passage whose
  sums and counts are all zero. A ruling that's all notes gets a sheet too.
- Text that went from one part to the other is lost from one and added to the other, never "moved".
- Under each heading, findings are in order of first line, with the body's first on a tie.
- A range of lines is split wherever the other part's wording comes between, and nowhere else. Each
  piece begins and ends on a line of its own part's wording.
- A stretch is "missing" if the copy has none of it or at least six words fewer, and "added" if it's
  the other way round. What remains of it may be altered too.
- Text that's wholly missing is placed on the lines from the word before it to the word after it,
  in its own part. If the copy has none of that part, it's placed on the line where the other part's
  last word ends.
- A missing or added stretch that has numbers is listed with those whose numbers differ.
- If moved text doesn't begin and end at cuts, its ends are reported as altered, missing or added.
  When two neighboring stretches trade places, the one with fewer passages is the one that moved.
- Whether the sums fit wrong numbers is judged from one intact passage to a later one, or to an end
  of the body or the notes. That goes for the inside of moved text too. If neighboring pieces' sums
  cancel out by chance, they're separate findings, so that they're still listed first.
- A single passage hasn't moved if its old or new place is that of one with as many words and
  numbers, but other numbers, even if the passages around it don't fit wrong numbers.
- A lone passage's new place is all that lies between the nearest passages that are intact and in
  place. A run of passages that moved there makes up for no lacking words, but another lone one
  does. If a lone passage hasn't moved, its words are lacking at its place on the sheet.
- Text that only repeats a word or two may be cut every 80 words. A word that's added to it or lost
  then shows all the rest of that text as altered.
- A ruling that isn't UTF-8 is refused. One with no words gets no sheet, and as a copy it has
  "the whole copy" for each missing part.
- A sheet may gain blank lines, indentation and CR LF. Any other change to what it says is refused,
  such as a "notes" line that was lost, moved or repeated.
