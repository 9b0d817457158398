# rulingsum
rulingsum helps a clerk to find accidental changes in a republished court ruling. From a copy that
you trust, it makes a *sheet*, which has short check codes for each passage of the wording. It can
then check any other copy against that sheet alone, and list the lines where passages were altered,
lost, added or moved. New margins, hyphenation and declared page headers don't count as changes.

It's only for catching accidents, since someone who wants to can forge a matching text. Read
[Limits](#limits) before you rely on a match.

## Making a sheet and checking a copy
Build the program in this folder, and put it on your PATH. All the examples run from here.

    stet release -o out/rulingsum
    PATH="$PWD/out:$PATH"

First make a sheet from the copy that you trust. This one has a page number such as "- 1 -" at the
foot of each page, so `--bottom` declares that those lines aren't wording.

    $ rulingsum sheet samples/original.txt --bottom '- # -' > ruling.sheet
    rulingsum: skipped 2 header lines

Then check another copy against the sheet. This reprint has other line breaks, and a header of its
own, but its wording is the same.

    $ rulingsum check ruling.sheet samples/reprint.txt --top 'WESTMARCH * Page #'
    rulingsum: skipped 3 header lines
    The copy matches the sheet. Its code is 0607-1602-e454-9cdf.

The next copy has four mistakes, and the report has a *finding* for each.

    $ rulingsum check ruling.sheet samples/miscopied.txt --top 'WESTMARCH * Page #'
    rulingsum: skipped 3 header lines
    Numbers differ:
      lines 36-40: altered, passage 20 (4 words more)
    Wording or order differs:
      lines 5-7: altered, passage 3
      lines 11-15: moved, passages 17-19
      line 36: missing, passage 16 (20 words fewer)
    4 differences. The sheet's code is 0607-1602-e454-9cdf, and the copy's is 2d7b-6806-c985-b9b2.

A number is any word with a figure in it, such as "$500" or "12(b)". Findings whose numbers differ
come first. Lines are those of the copy that's being checked, and passages are numbered as on the
sheet. To find passage 20 in the original, list its passages.

    $ rulingsum passages samples/original.txt --bottom '- # -' | grep -A 1 '^passage 20,'
    rulingsum: skipped 2 header lines
    passage 20, lines 34-35: db2ea17f/22 296205b5/3
      7. The appeal is allowed. The respondent shall pay the appellant $18,250.00, with interest at 4.5% from the date of the lockout.

A ruling has to be UTF-8 text, and `-` reads it from standard input. LF, CR LF and a lone CR each
end a line. A form feed ends a page, and doesn't add to the line count.

The three commands exit with 0 for success or a match, with 1 if the copy differs, and with 2 for
trouble, such as a damaged sheet.

A sheet begins with "rulingsum sheet 3". One of version 1 or 2 was made under older rules, so
`check` refuses it. Make it again from the copy that you trust.

## Declaring a copy's layout
Headers, notes and margin numbers belong to a copy, so declare each copy's own, whichever command
reads it. Look at the counts that the command prints, since they show a pattern that matches too
much or too little.

### Headers and footers
Each of these options can be repeated. For a header or a footer of several lines, repeat `--top` or
`--bottom` in the order of the lines.

| Option | Skips |
|-|-|
| `--top PATTERN` | the first line of each page, if it matches |
| `--bottom PATTERN` | the last line of each page, if it matches |
| `--header PATTERN` | every line that matches, for a copy that has no form feeds |

A pattern matches a whole line. `#` is a run of digits in any script, `*` is any text, a space is
any run of spaces, and `\` makes the next character literal. Latin ligatures, soft hyphens and the
kind of space or hyphen don't matter. Prefer `--top` and `--bottom`, since `--header` also skips
wording that happens to fill a line and look like a header.

A line that matches `--header`, and also the `--top` or `--bottom` pattern for its place, uses up
that place. One that matches only `--header` uses up none, so `--bottom '- # -' --header DRAFT`
skips "- 1 -" above "DRAFT".

### Footnotes and endnotes
A reprint puts footnotes on other pages, or gathers them at the end. So declare each copy's notes
too, by the separator line above them. Either option can be repeated, but they can't be mixed.

| Option | The notes are |
|-|-|
| `--footnotes PATTERN` | the rest of each page, after its first line that matches |
| `--endnotes PATTERN` | the rest of the copy, after its first line that matches |

Patterns are as for headers, which are skipped first. All other wording is the body. The body is
read as one text and the notes as another, and each is compared with its own part of the sheet. So a
sentence, a note or a hyphenated word may run on past the other part to a later page.

    $ rulingsum sheet samples/footnoted.txt --bottom '- # -' --footnotes ________ > notes.sheet
    rulingsum: skipped 2 header lines
    rulingsum: read 4 lines of notes

    $ rulingsum check notes.sheet samples/endnoted.txt --top 'REPORTS #' --endnotes NOTES
    rulingsum: skipped 1 header line
    rulingsum: read 4 lines of notes
    The copy matches the sheet. Its code is edb8-e83a-c551-fadc.

    $ sed 's/first day/last day/' samples/footnoted.txt > slip.txt
    $ rulingsum check notes.sheet slip.txt --bottom '- # -' --footnotes ________
    rulingsum: skipped 2 header lines
    rulingsum: read 4 lines of notes
    Wording or order differs:
      lines 5, 9-10: altered, note passage 3
    1 difference. The sheet's code is edb8-e83a-c551-fadc, and the copy's is d13c-47af-d244-17b1.

Give the separator exactly, as these examples do with the sample's eight underscores. A looser
pattern such as `___*` would also take a line that begins with the blank citation `___ U.S. ___` for
the separator. That line would then go unchecked, and the rest of its page would be read as notes.

A range of lines is split where the other part comes between. `passages` lists the body, and then
"note passage 1" and so on. If the sheet has notes, `check` needs one of the options.

### Margin numbers
Pleading paper has numbers down the left margin of every page. `--line-numbers N` declares that each
page of this copy has 1 to N, in order, where N is from 1 to 99. They're then layout.

    $ rulingsum check ruling.sheet samples/pleading.txt --line-numbers 28 --bottom '#'
    rulingsum: skipped 2 header lines
    The copy matches the sheet. Its code is 0607-1602-e454-9cdf.

A margin number is in the digits 0-9, with no leading zero. It's first on its line, after any
indentation, and is followed by space or the line's end. Lines without one may come anywhere.
Patterns are matched against a line without its margin number. Reported lines are always the file's,
and never the margin's.

A page number "1" may stand above margin number 1, or N below N, if it's skipped as a declared
header or footer. It has to be on the page's first or last line that begins with a number
from 1 to 99. It also has to be indented past every other such number, or else be next to a line
that, like its own, has nothing but that number.

A wholly blank page needs no numbers. If another page's can't be made out, the copy is refused.

    $ sed '32s/^ 3//' samples/pleading.txt | rulingsum sheet - --line-numbers 28 --bottom '#'
    rulingsum: -: can't make out the margin numbers of the page at line 30: 3 is missing

## What counts as wording
Letters, case, accents, digits and punctuation all count. The following are layout, so they don't
count:
- The kind and amount of space between words, and any space beside a dash or a slash.
- Space between a closing bracket, `)` or `]`, and an opening one, `(` or `[`. So "12(b) (6)" is
  the one word "12(b)(6)". Other space beside a bracket counts: "12 (b)" differs from "12(b)".
- Space beside a letter of a script without spaces, such as Chinese, Japanese, Thai or Tibetan.
- From such a letter until the next space that counts, space after any punctuation mark or sign. The
  exception is a ".", "," or ":" straight after a digit, so "1, 250" still differs from "1,250".
- Space after 〇, or after a quotation mark, an ellipsis, × or ○ that follows Chinese or Japanese
  punctuation.
- A hyphen between two letters, so "re-sign" is the same as "resign". In "2019-20" it counts.
- Soft hyphens, Latin ligatures such as "ﬁ", and which way Unicode encodes an accent.

## Wrong numbers or moved text
The wording is cut into passages of about a sentence, and a slip can move the cuts near it. The
sheet has only each passage's *sums*: a checksum and a count for its words, and the same for its
numbers. A check has to work out from those what went wrong.

In sentences that are much alike, wrong numbers can leave the same sums as text that was moved, lost
or added. Where the sums fit wrong numbers, that's what is reported. Counting word for word, the
text is divided into pieces wherever the sheet's cuts between passages meet the copy's. The sums fit
if no piece has more than three passages on either side, and each piece that differs has as many
numbers, with another sum. Neighboring pieces are one finding.

What's left after an omission can also have the sums of a passage that was lost elsewhere. So a lone
passage, which no neighbor has moved with, hasn't moved if the copy would lack at least that many
words at its new place without it. Words that themselves moved away aren't lacking.

## Limits
These are grouped by what they can cost you, worst first.

### A wrong copy can match
- Wording that matches a declared pattern, in that pattern's place, is skipped and never checked.
  `--top '*'` skips the first line of wording on a page that has no header, and `--bottom '#'` skips
  a last line "1984" on a page that has no footer. The same goes for wording that matches a
  separator's pattern.
- U+2028, U+0085 and a vertical tab don't end a line, and are only space. If one follows a header,
  a pattern such as `COURT *` skips the wording after it too.
- A hyphen between letters never counts, so "Counts I-II" matches "Counts III", and "12a-b" matches
  "12ab". Space beside a minus sign doesn't count either, so "10 -5" matches "10-5".
- If a margin number is lost, and a line in its place happens to begin with that number, the line's
  number is taken for the margin's.
- A page number can stand in for a lost last margin number in the same way, on page N. The last line
  of wording is then skipped if it looks like the footer, as "900" does with `--bottom '#'`.
- A real first or last margin number can be taken for the page's number, if it's indented past the
  others and its line looks like a declared header or footer. If a line of wording begins with the
  same number, that number is then lost, with no warning.
- A Chinese name in English text makes the space after its punctuation layout, so "(张), the" matches
  "(张),the".

### A report can send you past a mistake
The copy is still said to differ in these cases. So read every finding, mend the copy from the
original, and check it again until it matches.

- The sums may not fit wrong numbers if there's another slip within a few passages, or if the cuts
  stay apart for more than three. In a run of sentences that are all the same but for their numbers,
  a slip further off can do that too. Fines that traded places may then be reported as moved,
  missing or added, and a wrong one's line may be in no finding.
- Omissions can look like a move if what's left has the sums of two or more passages in a row, or if
  two repeated sentences are left in the other order. So look at a moved passage's old place too.
- Amounts in words aren't listed first, since "seven hundred" and "七百" are only wording.
- An amount that shifts within one passage isn't listed first. Nor is one that shifts to the next
  passage, if the finding has more passages on one side than on the other.
- Text that's called moved isn't listed first, even if it has numbers.
- `passages` shows the words as they're summed, and not as they were printed. It shows "is -US$500"
  as "isUS$500", so take the right wording from the original's lines.

### A faithful copy can be reported as changed
- Too small an N for `--line-numbers` leaves the higher margin numbers in the wording, with no
  warning. A sheet that's made that way is wrong.
- Only the Latin ligatures from "ﬀ" to "ﬆ" are layout. Others, such as Arabic and Armenian ones,
  differ from their letters.
- A line break where there was no space is a change, except as "What counts as wording" says. In
  English, a break after an ellipsis is a change, as in "tenant…shall". So is one between two
  digits, inside a Korean word, after ፡ or at a web address's dot.
- A hyphenated number, a hyphen that's repeated on the next line, and added direction marks or
  zero-width joiners are changes too, though a typesetter may have made them.
- In a script without spaces, a line break still counts after a digit and ".", "," or ":", as in
  "1:" above "2", and between a digit or a Western letter and a sign, as in "5000" above "×20%". So
  does one after a sign if no letter of the script has come since the last space that counts, as
  when a ruling begins “555”“999”.
- `--footnotes` needs form feeds, and a separator on each page that has notes, even if they only run
  on from the page before.
- Note numbers and reference marks are wording, so renumbered notes are reported as changes.
- Endnotes must come last. Whatever follows them is read as notes.

### Faithful pleading paper can be refused
- `--line-numbers` needs form feeds between pages, and all N numbers on every page that isn't blank.
  That includes a cover, a short last page and a page that has only a header.
- A page is refused if two of its lines could have the same margin number, as when an unnumbered
  line begins "28 U.S.C." anywhere after margin number 27. The message names both lines. Rewrap the
  wording so that its number doesn't begin a line.
- A page is refused if a flush-left header begins with 1, as "1 March 2027" does, even if it's
  declared. So is one that has page number 1 at its top, or N at its foot, unless that's set apart
  as "Margin numbers" describes.
- A page is refused if a declared line that begins with a number, such as "8 January 2027", is above
  page number 1 or below page number N.

### A report can take longer to read
- Moved text often has other findings too, or instead. Unless it begins and ends at cuts between
  passages, its ends are reported as altered, missing or added.
- In very repetitive text, one omission can be reported as many.
- A real move can fit wrong numbers, as when two neighboring sentences with different numbers trade
  places. So can a list of like sentences that loses one and gains another, from the one to the
  other. These are "altered", under "Numbers differ".
- A lone passage that really moved to the place of an omission is reported as missing from its old
  place, and its new place as missing or altered.
- Rarely, an intact passage is listed by itself as altered. That can happen at the place of an
  omission, or if the ruling repeats it and another occurrence has moved.
- A slip in the wording can move the cut between two passages past a number. That looks just like an
  amount that shifted, so it can be under "Numbers differ" though every number is right.

### The command can be slow, or exit with another code
- Very repetitive rulings can take quadratic time, and so can patterns such as `*#x` on enormous
  lines.
- `--help` exits with 101 if its text can't be written.

## What's proved, and what's only tested
The program is written in Stet, whose compiler proves the claims in its source. What's proved holds
for every input, and what's only tested has been tried on examples and made-up rulings. All the
rules below rest on some jobs that are only tested: dividing a file into lines and pages, counting
lines, matching a pattern, printing sheets and findings, and choosing the exit code. Each rule is
followed by what's proved of it, and then by what's only tested.

**These ways of rewrapping never change the words** (src/word_laws.stet). Each is proved:
- changing any space or line break between words
- hyphenating between two letters
- breaking a line beside a dash or a slash, or between a closing bracket and an opening one
- breaking beside a letter of a script without spaces
- breaking after a curly quotation mark, …, ×, ○ or 〇 that comes straight after Chinese or Japanese
- breaking after any punctuation mark or sign, if there's been no space since a letter of a script
  without spaces, unless it's a ".", "," or ":" after a digit

Other breaks can change the words, such as those under "Limits" above. Which characters are letters,
dashes, figures or signs is proved only for the commonest, and for no letter of a script without
spaces. It's only tested that other space still counts, as in "1, 250", and that Latin ligatures and
an accent's encoding don't.

**Nothing but spaces, hyphens and invisible characters is discarded** from the words, and nothing is
reordered. A run of figures and punctuation, `-` included, stays whole, in a word that counts as a
number. Each word is then put in Unicode's form NFC, and that this keeps its accents is only tested.

**A page that has all its declared header and footer lines yields just its body**
(src/page_laws.stet), even if the body has lines that look like them. Lines that match `--header`
are left out too, and the header and footer may match it as well. Pages that lack some of those
lines, or have other lines among them, are only tested.

**Pleading paper gets plain paper's sheet,** within the limits above (src/margins.stet). Only one
step of this is proved: given the lines that may have a margin number, those that are picked have 1
to N, in order, and no other choice would do. None is the start of a longer word, such as "1,250".
Finding those lines, passing on the rest of each, and accepting a page that has just one reading are
only tested. So is setting a declared page number aside, which takes its line out of those that may
have one.

**Declaring notes hides nothing but separators** (src/parts.stet). Leaving headers aside, a line is
in the notes exactly if an earlier line matches a separator's pattern, on the same page for
footnotes. Otherwise it's a separator if it matches, and in the body if it doesn't.

**The codes depend on each part's words alone.** The body's passages hold each word of its lines,
once and in order, whatever comes between them, and so do the notes'. Where they're cut, and their
sums, don't depend on any line number or page.

**Replacing one byte of one number changes the number sum,** whatever numbers come before and after
it. A passage's number sum is that of just its numbers, and the total for several passages is that
of all their numbers, in order. Other changes can keep a sum by chance.

**No passage whose sums changed is left out** (`compare` in src/findings.stet). There are no
findings exactly when the copy's body and notes each have the sheet's sums, in order. No passage is
in two findings. Those in none have the sheet's sums in the sheet's order, and what's said to have
moved has the sheet's sums too. It's only tested that findings are small, that intact passages stay
out of them, and that altered, missing, added and moved text are told apart, within the limits
above.

**Passages whose number sums differ come first.** A finding is under "Numbers differ" exactly if its
total differs, or if it has as many passages on each side and any pair of them, taken in order,
differs in its number sum. Under each heading, findings are in order of first line, with the body's
first on a tie.

**Where the sums fit wrong numbers, those are reported.** That's only tested, against a plain
version of the rule, on shuffled fines with other slips further off. So is the rule for when a lone
passage hasn't moved (src/pairing.tests).

**A finding's lines are those of the passages that it names in the copy.** Text that's wholly
missing gets the lines of the words on each side. If the copy lacks all of the body or all of the
notes, it gets the other part's last line. A range never runs backward or leaves the copy, and
splitting it loses none of its own part's lines (src/runs.stet), as long as lines were recorded in
order. That they were, and that a split range leaves out the other part, is only tested.

**A sheet is only accepted if it's of version 3, and its sums add up to a code that's on it.** One
of version 1 or 2 is refused as older, and reading a sheet never crashes. That a good sheet reads
back, that damage changes the code, and that the rules stay the same within a version, is only
tested.

**No index, range or arithmetic in this program's own code can crash it,** apart from counters that
would need over 2^56 steps to overflow. That leaves out running out of memory, the libraries, and
that the pairs of passages which src/pairing.stet and its passes propose are in range, as are the
counts of their words. Each run checks those.

The tests compare the words and their lines with a plain version of the rules, and check made-up
rulings in random layouts, with headers of several lines, with footnotes or endnotes, on pleading
paper, and with several slips in and beside moved text. `stet prove --list-claims` prints the claims
themselves.

## How it works
A rolling hash of the last three words cuts the text into passages of up to 80 words, mostly at the
ends of sentences. The sheet has a line for each, with a CRC-32C of its words and a separate sum of
its numbers. That's at most 24 bytes a passage. A check reads the copy once, and keeps only its sums
and line numbers, and one page at a time of pleading paper. It takes about a second for 100 MB
of ordinary English. A changed passage has about one chance in four billion of keeping its checksum.

| To follow | Read, in src/ |
|-|-|
| the commands | main.stet |
| how a copy is read | ruling.stet, which calls margins, pages, parts, words and passages in turn |
| the codes | sums.stet and sheet.stet |
| how a copy is compared | stretches.stet, and then pairing, alignment, findings and report |

A module's tests are beside it, in a .tests file. Those in src/end_to_end/ run the whole command,
and the scripts in test/ run the built program. src/sheet_version.tests pins the codes that can't
change without a new version of the sheet. NOTES.md has the rules that must always hold, and the
finer ones. To check a change, run `stet prove --thorough` and then
`stet test --thorough --scripts`.
