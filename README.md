# rulingsum
Prints short check codes for the wording of a court ruling. They stay the same when the ruling is
republished with other margins, hyphenation or page headers, and they point to the passages that
were miscopied. It's for catching accidents: someone who wants to can forge a matching text.

Build it with `stet release -o out/rulingsum`, and put out/ on your PATH.

## Using it
Make a sheet from a copy that you trust. Then check any other copy against the sheet alone.

    $ rulingsum sheet samples/original.txt --bottom '- # -' > ruling.sheet
    rulingsum: skipped 2 header lines

    $ rulingsum check ruling.sheet samples/reprint.txt --top 'WESTMARCH * Page #'
    rulingsum: skipped 3 header lines
    The copy matches the sheet. Its code is 0607-1602-e454-9cdf.

    $ rulingsum check ruling.sheet samples/miscopied.txt --top 'WESTMARCH * Page #'
    rulingsum: skipped 3 header lines
    Numbers differ:
      lines 36-40: altered, passage 20 (4 words more)
    Wording or order differs:
      lines 5-7: altered, passage 3
      lines 11-15: moved, passages 17-19
      line 36: missing, passage 16 (20 words fewer)
    4 differences. The sheet's code is 0607-1602-e454-9cdf, and the copy's is 2d7b-6806-c985-b9b2.

Lines are those of the copy being checked, and passages are numbered as on the sheet. To see what
passage 20 should say, and where it is in the original:

    $ rulingsum passages samples/original.txt --bottom '- # -'

A ruling is UTF-8 text, and `-` reads it from standard input. The exit code is 0 for success or a
match, 1 if the copy differs, and 2 for any trouble, such as a damaged sheet.

### Declaring headers
Headers belong to a copy, so declare each copy's own. Each option can be repeated.

| Option | Skips |
|-|-|
| `--top PATTERN` | the first line of each page, if it matches. A form feed ends a page |
| `--bottom PATTERN` | the last line of each page, if it matches |
| `--header PATTERN` | every line that matches, for a copy that has no form feeds |

A pattern matches a whole line. `#` is a run of digits, `*` is any text, a space is any run of
spaces, and `\` makes the next character literal. Prefer `--top` and `--bottom`, since `--header`
also skips wording that happens to fill a line and look like a header.

### What counts as wording
Letters, case, accents, digits and punctuation all count. These are layout, and don't:
- The kind and amount of space between words, and any space beside a dash or a slash.
- A hyphen between two letters, so "re-sign" is the same as "resign". In "2019-20" it counts.
- Soft hyphens, ligatures such as "ﬁ", and which way Unicode encodes an accent.

## How it works
A rolling hash of the last three words cuts the text into passages of up to 80 words, mostly at the
ends of sentences. The sheet has a line for each, with a CRC-32C of its words and a separate sum of
its numbers. That's at most 24 bytes a passage. A check reads the copy once, and keeps only its sums
and line numbers. It takes about half a second for 100 MB of English. A changed passage has about
one chance in four billion of keeping its checksum.

## What's proved, and what's tested
**Proved:**
- Among the findings, those whose number sums differ come first. Printing them is only tested.
- Unless the copy is empty, each finding begins and ends on the first or last line of one of the
  copy's passages. That those are counted correctly, and that it's the right passage, is only tested.
- Replacing one byte of one number, such as a digit or a decimal point, changes the sum of a series
  of numbers. Picking out the numbers, and joining the sums of several passages, is only tested.
- Reading a sheet never crashes, whatever is in it.

**Checked on every run:** there are no findings only if the copy has the sheet's sums, in order.

**Only tested:** that rewrapping, hyphenation and declared headers don't change the codes (on
made-up rulings in random layouts, and against a plain version of the word rules); that accents,
digits and punctuation in numbers are kept; that altered, missing and moved passages are told apart;
and that a damaged sheet is refused.
