#!/bin/sh
# Checks a ruling of four million words, far longer than any real one, with the built $PROGRAM.
set -eu

awk 'BEGIN {
  srand(1)
  n = split("the court held that a tenant shall pay rent costs. décision well-known $1,250 12(b)", words)
  for (line = 1; line <= 400000; line++) {
    for (i = 0; i < 9; i++) printf "%s ", words[1 + int(rand() * n)]
    print line
  }
}' > original
"$PROGRAM" sheet original > sheet

# Neither a narrow column nor one enormous line changes the sheet.
fold -s -w 23 original | "$PROGRAM" sheet - | cmp - sheet
tr '\n' ' ' < original | "$PROGRAM" sheet - | cmp - sheet

expect_differences() {
  code=0
  "$PROGRAM" check sheet "$1" > out || code=$?
  [ "$code" = 1 ]
}

# One number is miscopied, after an accent has been lost on every tenth line.
awk 'NR % 10 == 0 { sub(/é/, "e") } NR == 399995 { $NF = 399959 } { print }' original > copy
expect_differences copy
[ "$(sed -n '1p;3p' out)" = "$(printf 'Numbers differ:\nWording or order differs:')" ]
sed -n 2p out | awk -F '[ :-]+' '{ exit !($3 <= 399995 && 399995 <= ($2 == "line" ? $3 : $4)) }'

# Every block of 40 lines is out of order, which is the most work for the alignment.
awk '{ block[int((NR - 1) / 40)] = block[int((NR - 1) / 40)] $0 "\n" }
  END { for (i = 9999; i >= 0; i--) printf "%s", block[i] }' original > copy
expect_differences copy
[ "$(grep -c ': moved, ' out)" -ge 9900 ]
