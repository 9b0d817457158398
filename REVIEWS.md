# Reviews

## 2027-01-08, at 938be21
Found four bugs. None is a crash, and each needs somewhat unusual input.

What was tried, through the built program:
- 3,000 made-up rulings in five scripts on pleading paper, with N from 1 to 99, headers, page
  numbers, footnotes, hyphenation and each kind of line end. 2,883 got the sheet of a plain copy with
  endnotes. The other 117 had a page with two readings, and were refused. In 2,877 miscopies, the
  slip's line was always reported, and under "Numbers differ" if it put in a number.
- 3,000 edits among repeated stock sentences. Each was reported at or near its place.
- Up to 37 MB, reversed, shuffled, doubled and on one line. No check took over 0.3 s.
- Bad values of N, wording that looks like a margin number or a header, sheets and copies cut short,
  doubled or swapped, links, pipes, UTF-16 and a full disk.

### Bugs, worst first
Inputs are written as for `printf`.

**1. An amount that goes to the wrong party isn't listed under "Numbers differ".**

    ruling: The tenant shall pay $500 for the repair of the roof.\n
            The landlord shall pay nothing for the change of the locks.\n
    copy:   The tenant shall pay nothing for the repair of the roof.\n
            The landlord shall pay $500 for the change of the locks.\n

`passages` cuts both in the same place. Passage 1 has lost its number sum, 3eb48577/1, and passage 2
has gained it. Both should be under "Numbers differ", since passages whose number sums differ are
listed first (SPEC.md, and rule 5 in NOTES.md). `check` exits with 1, but prints only "Wording or
order differs: lines 1-2: altered, passages 1-2".

**2. Rewrapping Chinese between two quoted names or figures changes the codes.**

    ruling: 被告销售了标有“555”“999”商标的商品。\n
    copy:   被告销售了标有“555”\n“999”商标的商品。\n

The copy should match. Rewrapping never changes the codes (SPEC.md), and README.md says that in
Chinese, space after a quotation mark is layout. `check` prints "Numbers differ: lines 1-2: altered,
passage 1 (1 word more, 1 number more)". “NIKE”“PUMA” is reported as altered too, while “耐克”“彪马”
matches.

**3. Pleading paper gets a different sheet, with no warning, if a margin number is indented and
matches the pattern for a place that another line has.**

    plain:    ORDER\nThe term is\n1 year and\nno more.\n
    pleading: ORDER\n    1 The term is\n1 year and\n2 no more.\n3\n

Give both `--top '*'`, and the second `--line-numbers 3`. "ORDER" is the header, so line 2 can't be
a page number. The page has two readings, so it should be refused, or else get plain paper's sheet
(rule 13). `passages` exits with 0, and reads it as "1 The term is year and no more."

The foot does the same. `1 The fine is\n2 due in\n3 days.\n   3\nPage 1\n` is rightly refused with
`--bottom 'Page #'`, but with `--bottom '*'` it's read as "The fine is due in days. 3".

**4. Page 28 is refused if a declared footer that begins with a number comes below its page number.**

    sed '$s/2$/28\n8 January 2027/' samples/pleading.txt |
      rulingsum check ruling.sheet - --line-numbers 28 --bottom '#' --bottom '# January #'

With README.md's ruling.sheet, this should match, as it does with 27 for the page number. The "28" is
declared, and is indented past every other number, which is all that README.md asks. It exits with 2:
"lines 57 and 58 both begin with 28". Page 1 is refused likewise if the date is above its number.

### Known gaps, for the owner to decide
README.md or NOTES.md allows each of these, but each could hurt a user. Limits that the owner has
already settled are left out.

- **A lost margin number can make a different copy match.** `1 The fine is\n2 900\n\n          3\n`,
  with `--line-numbers 3 --bottom '#'`, matches the sheet of "The fine is". The page number stands in
  for the lost 3, and "900" is skipped as the footer. The ticket asks for a refusal.
- **So can the exception for page numbers** (the open question in NOTES.md). With the same options,
  `1 The fine is\n2 due in\n3 days.\n   3\n` matches "The fine is due in days." If the last 3 is the
  margin's, a digit of the wording has been discarded.
- **Too small an N makes a wrong sheet, with no warning.** With `--line-numbers 25 --bottom '#'`,
  samples/pleading.txt gets a sheet that has each page's 26, 27 and 28 as wording. The faithful
  samples/original.txt then has two findings under "Numbers differ".
- **A declared header can get a ruling refused.** Put "1 March 2027" above samples/pleading.txt, and
  add `--top '# March #'` to its options. It's refused, though "2 March 2027" matches. README.md's
  advice, to rewrap the wording, doesn't suit a header.
- **Amounts in words aren't listed first.** 七百元 miscopied as 九百元, or "seven hundred" as "nine
  hundred", is under "Wording or order differs".
- **In English, a line break after an ellipsis changes the codes,** as in `The tenant…\nshall pay.`
- **One omission in very repetitive text is reported as many.** In 3,000 lines drawn from six stock
  sentences, leaving out 1,000 in a row gave 24 findings of missing text and one of moved text.
