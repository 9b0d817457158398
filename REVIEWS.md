# Reviews
Bugs 1 to 3 of each review are fixed, within the limits that README.md gives. Each review's bug 4 is
still open: a page that's refused for a dated footer, and ligatures outside the Latin alphabet.

## 2027-01-08, at 938be21
Found four bugs. None is a crash, and each needs somewhat unusual input.

What was tried, through the built program:
- 3,000 made-up rulings in five scripts on pleading paper, with N from 1 to 99, headers, page
  numbers, footnotes, hyphenation and each kind of line end. 2,883 got the sheet of a plain copy with
  endnotes. The other 117 had a page with two readings, and were refused. In 2,877 miscopies, the
  slip's line was always reported, and under "Numbers differ" if it put in a number.
- 3,000 edits among repeated stock sentences. Each was reported at or near its place.
- Up to 37 MB, reversed, shuffled, doubled and on one line. No check took over 0.3 s.
- Bad values of N, wording that looks like a margin number or a header, sheets and copies cut short,
  doubled or swapped, links, pipes, UTF-16 and a full disk.

### Bugs, worst first
Inputs are written as for `printf`.

**1. An amount that goes to the wrong party isn't listed under "Numbers differ".**

    ruling: The tenant shall pay $500 for the repair of the roof.\n
            The landlord shall pay nothing for the change of the locks.\n
    copy:   The tenant shall pay nothing for the repair of the roof.\n
            The landlord shall pay $500 for the change of the locks.\n

`passages` cuts both in the same place. Passage 1 has lost its number sum, 3eb48577/1, and passage 2
has gained it. Both should be under "Numbers differ", since passages whose number sums differ are
listed first (SPEC.md, and rule 5 in NOTES.md). `check` exits with 1, but prints only "Wording or
order differs: lines 1-2: altered, passages 1-2".

**2. Rewrapping Chinese between two quoted names or figures changes the codes.**

    ruling: 被告销售了标有“555”“999”商标的商品。\n
    copy:   被告销售了标有“555”\n“999”商标的商品。\n

The copy should match. Rewrapping never changes the codes (SPEC.md), and README.md says that in
Chinese, space after a quotation mark is layout. `check` prints "Numbers differ: lines 1-2: altered,
passage 1 (1 word more, 1 number more)". “NIKE”“PUMA” is reported as altered too, while “耐克”“彪马”
matches.

**3. Pleading paper gets a different sheet, with no warning, if a margin number is indented and
matches the pattern for a place that another line has.**

    plain:    ORDER\nThe term is\n1 year and\nno more.\n
    pleading: ORDER\n    1 The term is\n1 year and\n2 no more.\n3\n

Give both `--top '*'`, and the second `--line-numbers 3`. "ORDER" is the header, so line 2 can't be
a page number. The page has two readings, so it should be refused, or else get plain paper's sheet
(rule 13). `passages` exits with 0, and reads it as "1 The term is year and no more."

The foot does the same. `1 The fine is\n2 due in\n3 days.\n   3\nPage 1\n` is rightly refused with
`--bottom 'Page #'`, but with `--bottom '*'` it's read as "The fine is due in days. 3".

**4. Page 28 is refused if a declared footer that begins with a number comes below its page number.**

    sed '$s/2$/28\n8 January 2027/' samples/pleading.txt |
      rulingsum check ruling.sheet - --line-numbers 28 --bottom '#' --bottom '# January #'

With README.md's ruling.sheet, this should match, as it does with 27 for the page number. The "28" is
declared, and is indented past every other number, which is all that README.md asks. It exits with 2:
"lines 57 and 58 both begin with 28". Page 1 is refused likewise if the date is above its number.

### Known gaps, for the owner to decide
README.md or NOTES.md allows each of these, but each could hurt a user. Limits that the owner has
already settled are left out.

- **A lost margin number can make a different copy match.** `1 The fine is\n2 900\n\n          3\n`,
  with `--line-numbers 3 --bottom '#'`, matches the sheet of "The fine is". The page number stands in
  for the lost 3, and "900" is skipped as the footer. The ticket asks for a refusal.
- **So can the exception for page numbers** (the open question in NOTES.md). With the same options,
  `1 The fine is\n2 due in\n3 days.\n   3\n` matches "The fine is due in days." If the last 3 is the
  margin's, a digit of the wording has been discarded.
- **Too small an N makes a wrong sheet, with no warning.** With `--line-numbers 25 --bottom '#'`,
  samples/pleading.txt gets a sheet that has each page's 26, 27 and 28 as wording. The faithful
  samples/original.txt then has two findings under "Numbers differ".
- **A declared header can get a ruling refused.** Put "1 March 2027" above samples/pleading.txt, and
  add `--top '# March #'` to its options. It's refused, though "2 March 2027" matches. README.md's
  advice, to rewrap the wording, doesn't suit a header.
- **Amounts in words aren't listed first.** 七百元 miscopied as 九百元, or "seven hundred" as "nine
  hundred", is under "Wording or order differs".
- **In English, a line break after an ellipsis changes the codes,** as in `The tenant…\nshall pay.`
- **One omission in very repetitive text is reported as many.** In 3,000 lines drawn from six stock
  sentences, leaving out 1,000 in a row gave 24 findings of missing text and one of moved text.

## 2027-01-08, second review, at 485c932
Found four more bugs. The first two send a clerk past a real mistake, though `check` still exits
with 1. The other two report a faithful copy as changed. The code is as it was at the review above.

What was tried, through the built program:
- 17,000 miscopies of real legal prose, with moved, doubled, lost and twice-quoted text. Every typo's
  line was reported, and every new number was under "Numbers differ".
- About 48,000 miscopies of rulings with stock sentences, mostly with several slips at once, checking
  each finding's kind, heading and lines. These found bugs 1 and 2.
- 10,000 mixes of overlapping header, footer and separator patterns, on pages that may lack them.
  All agreed with a model of the rules in NOTES.md, as did the counts of lines.
- Up to 200,000 sentences, with typos in 30% of them, with a fifth cut or a tenth moved, and with one
  ruling inside another. None took over 0.3 s, and as much Chinese with four patterns took 1.4 s.
- Line breaks beside signs in several scripts, ligatures, patterns that look like options, odd file
  names, folders, and closed standard input, output and error.

### Bugs, worst first
**1. When fines trade places, a wrong one can be in no finding, and "Numbers differ" can be absent.**

    The court finds Grant guilty of theft.
    The fine for that offence is $500.
    The court finds Baker guilty of fraud.
    The fine for that offence is $700.
    The court finds Clark guilty of arson.
    The fine for that offence is $900.

Copy it with `sed '2s/500/700/; 4s/700/500/'`. Lines 2 and 4 should be under "Numbers differ", since
"two fines that trade places are listed as changed numbers" (NOTES.md). `check` lists "lines 2-3:
added" and "line 5: missing". Baker's wrong fine, on line 4, is in neither.

With `sed '2s/500/700/; 4s/700/900/; 6s/900/500/'`, all three fines are wrong. There's no "Numbers
differ" at all, and line 4 is again in no finding.

README.md's limit on neighboring sentences allows another kind of finding, but not a wrong line that
goes unreported. Nor need the fines be neighbors. In random swaps, a wrong fine's line was left out in
110 of 991 with one sentence between fines, 5 of 984 with two, 3 of 1,008 with three, and none of 990
with six.

**2. With two slips, a sentence that the ruling has twice is said to have moved, and an omission can
go unlocated.**

    The respondent shall pay Adams the sum of $300.
    Leave to appeal is refused in that matter.
    The sum is payable within thirty days of this order.
    The respondent shall pay Baker the sum of $700.
    Leave to appeal is refused in that matter.
    The sum is payable within thirty days of this order.

Copy it with `sed '1d; 5d'`. Text should be missing at line 1 and at lines 3-4, since missing text is
placed by the words on each side (NOTES.md). `check` lists only "line 1: missing, passage 1" and
"line 1: moved, passage 4". Nothing moved, and nothing points to the loss in Baker's order.

Typos do it too. Make a ruling from bug 1's with
`sed 's/Grant/Flynn/; s/theft/fraud/; s/Clark/Hayes/; s/500/900/'`, and copy that with
`sed '2s/that/tat/; s/Hayes/Hyes/'`. That's two altered passages, with no number touched. `check` has
a number added on line 2 and one missing on lines 4-5, under "Numbers differ", and "line 6: moved".

**3. Rewrapping a Chinese calculation, or a Tibetan date, changes the codes.** As for `printf`:

    ruling: 误工费为3000元÷30天×15天=1500元。\n
    copy:   误工费为3000元÷\n30天×15天=1500元。\n

The copy should match. Rewrapping never changes the codes (SPEC.md), and in Chinese, space after "a
sign such as ×" is layout (README.md). `check` prints "Numbers differ: lines 1-2: altered, passage 1
(1 word more)". A break after the × matches. One after the = doesn't, nor do `500元+\n300元`,
`500元,\n2019年`, `如下:\n1.被告` and `5000×\n20%`. In Tibetan, where lines break after ་, nor does
`ལོ་\n༢༠༢༠`. Unlike the first review's bug 2, none of these needs a quotation mark.

**4. Ligatures outside the Latin alphabet count as changes.** `لا يجوز` copied with the ligature
U+FEFB for its first two letters should match, since README.md says that ligatures are layout. It's
"altered". So is the Armenian `մն` copied as `ﬓ`.

### Known gaps, for the owner to decide
README.md or NOTES.md allows each of these, but each could hurt a user. The first three follow from
the settled rule that matching wording is skipped, but a clerk wouldn't expect them.

- **README.md's own `--footnotes '___*'` can pass a wrong fine.** A line of the body that begins with
  a blank citation, as in `___ U.S. ___ (2026). The fine is $500.`, is taken for the separator. A copy
  with $900 there matches. A judge's signature line is taken for it too, so the name below goes into
  the notes, and a faithful copy with endnotes gets two findings.
- **So can a header of two lines, on a first page that has none.** With `--top COURT --top '*'`, the
  `*` takes the first line of `The fine is $500.\nSo ordered.\n`, and a copy with $900 matches.
- **So can a line break that's U+2028, U+0085 or a vertical tab.** These are only space. With
  `--top 'COURT *'`, all of `COURT p. 1\vThe fine is $500.` is skipped as the header.
- **Two settled rules together drop a minus sign.** `passages` shows "The balance is -US$500" as "The
  balance isUS$500", and that's where a clerk looks for the right wording. A copy with "is US$500" is
  still caught. Roman ranges lose their hyphen too, so "Counts I-II" matches "Counts III".
- **Text that only moved is often not called moved.** Of 1,000 moves of one to four English
  sentences, 155 had no "moved" finding, and 120 had one under "Numbers differ". Of 500 moves of two
  made-up Chinese sentences, 273 had none, and passages seldom end at 。.
