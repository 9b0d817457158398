#!/bin/sh
# Checks a ruling of four million words, far longer than any real one, with the built $PROGRAM.
set -eu

awk 'BEGIN {
  srand(1)
  n = split("the court held that a tenant shall pay rent costs. décision well-known $1,250 12(b)", words)
  for (line = 1; line <= 400000; line++) {
    for (i = 0; i < 9; i++) printf "%s ", words[1 + int(rand() * n)]
    print line
  }
}' > original
"$PROGRAM" sheet original > sheet

# Neither a narrow column nor one enormous line changes the sheet.
fold -s -w 23 original | "$PROGRAM" sheet - | cmp - sheet
tr '\n' ' ' < original | "$PROGRAM" sheet - | cmp - sheet

expect_differences() {
  code=0
  "$PROGRAM" check sheet "$@" > out || code=$?
  [ "$code" = 1 ]
}

listed_first() { sed -n '/^Numbers differ:/,/^Wording or order differs:/p' out | grep '^  '; }

# An accent is lost on every tenth line. That's only listed first where it moves a cut past a number.
awk 'NR % 10 == 0 { sub(/é/, "e") } { print }' original > copy
expect_differences copy
listed_first > shifted
[ "$(grep -cv ': altered, passages [0-9-]*$' shifted)" = 0 ]
[ "$(wc -l < shifted)" -lt "$(($(wc -l < out) / 50))" ]

# Then one number is miscopied as well.
awk 'NR == 399995 { $NF = 399959 } { print }' copy | expect_differences -
listed_first | grep -vxFf shifted > wrong
[ "$(wc -l < wrong)" = 1 ]
awk -F '[ :-]+' '{ exit !($3 <= 399995 && 399995 <= ($2 == "line" ? $3 : $4)) }' wrong

# Every block of 40 lines is out of order, which is the most work for the alignment.
awk '{ block[int((NR - 1) / 40)] = block[int((NR - 1) / 40)] $0 "\n" }
  END { for (i = 9999; i >= 0; i--) printf "%s", block[i] }' original > copy
expect_differences copy
[ "$(grep -c ': moved, ' out)" -ge 9900 ]

# Every other line is a note. As footnotes they take 200,000 pages, so most ranges are split.
awk 'NR % 2 { print; print "___"; next } { printf "%s\n\f", $0 }' original > footnoted
{ awk 'NR % 2' original; echo NOTES; awk 'NR % 2 == 0' original; } > endnoted
"$PROGRAM" sheet endnoted --endnotes NOTES > sheet
"$PROGRAM" sheet footnoted --footnotes ___ | cmp - sheet
"$PROGRAM" passages footnoted --footnotes ___ > out
tail -n 2 out | grep -q '^note passage .* 600000: '

sed 's/ 400000$/ 400001/' footnoted > copy
expect_differences copy --footnotes ___
sed -n 2p out | grep -q ' 600000: altered, note passage'
grep -q '^1 difference\.' out

# On pleading paper it takes 16,000 pages. Each has three blank lines, and its number at the foot.
awk '{ printf "%2d  %s\n", (NR - 1) % 25 + 1, $0 }
  NR % 25 == 0 { printf "26\n27\n28\n%30d\n\f", NR / 25 }' original > pleading
"$PROGRAM" sheet original > sheet
"$PROGRAM" sheet pleading --line-numbers 28 --bottom '#' | cmp - sheet
"$PROGRAM" passages pleading --line-numbers 28 --bottom '#' > out
tail -n 2 out | grep -q '^passage .*463996: '

sed 's/ 400000$/ 400001/' pleading | expect_differences - --line-numbers 28 --bottom '#'
sed -n 2p out | grep -q '463996: altered, passage'
grep -q '^1 difference\.' out

# Without its form feeds, it's one enormous page.
code=0
tr -d '\f' < pleading | "$PROGRAM" sheet - --line-numbers 28 --bottom '#' > out 2> err || code=$?
[ "$code" = 2 ]
[ ! -s out ]
grep -q 'margin numbers of the page at line 1:' err

# In 100,000 orders, each fine trades places with its neighbor. A line above them is lost as well.
orders() {
  awk -v swap="$1" 'BEGIN {
    for (i = 0; i < 100000; i++) {
      if (i % 2 == 0) print "The court now turns to case " i ", and has heard both of the accused."
      print "The court finds " (i % 2 ? "Baker" : "Grant") " guilty of theft."
      print "The fine for that offence is $" (i % 2 == swap ? 500 : 700) "."
    }
  }'
}

{ head -n 20 original; orders 0; } | "$PROGRAM" sheet - > sheet
{ head -n 20 original | sed 2d; orders 1; } > copy
expect_differences copy
[ "$(grep '^  ' out | grep -cv ': altered, passages* [0-9-]*$')" = 1 ]
listed_first | awk -F '[ :-]+' '{ for (i = $3; i <= ($2 == "line" ? $3 : $4); i++) print i }' > listed
[ "$(grep -n '^The fine' copy | cut -d : -f 1 | grep -cxFf listed)" = 100000 ]
