#!/bin/sh
# Runs the examples in README.md through the built program, $PROGRAM, in an empty folder.
set -eu
samples=$(dirname "$0")/../samples
header='WESTMARCH * Page #'

"$PROGRAM" sheet "$samples/original.txt" --bottom '- # -' > ruling.sheet
"$PROGRAM" sheet "$samples/reprint.txt" --top "$header" | cmp - ruling.sheet
"$PROGRAM" check ruling.sheet "$samples/reprint.txt" --top "$header" > out
echo 'The copy matches the sheet. Its code is 0607-1602-e454-9cdf.' | diff - out

# The copy comes through a pipe, which can only be read once.
code=0
cat "$samples/miscopied.txt" | "$PROGRAM" check ruling.sheet - --top "$header" > out || code=$?
[ "$code" = 1 ]
diff - out <<'END'
Numbers differ:
  lines 36-40: altered, passage 20 (4 words more)
Wording or order differs:
  lines 5-7: altered, passage 3
  lines 11-15: moved, passages 17-19
  line 36: missing, passage 16 (20 words fewer)
4 differences. The sheet's code is 0607-1602-e454-9cdf, and the copy's is 2d7b-6806-c985-b9b2.
END

"$PROGRAM" passages "$samples/original.txt" --bottom '- # -' > out
grep -A1 '^passage 20, lines 34-35: ' out | grep -qF '$18,250.00'

"$PROGRAM" sheet "$samples/footnoted.txt" --bottom '- # -' --footnotes ________ > notes.sheet
"$PROGRAM" check notes.sheet "$samples/endnoted.txt" --top 'REPORTS #' --endnotes NOTES > out
echo 'The copy matches the sheet. Its code is edb8-e83a-c551-fadc.' | diff - out

sed 's/first day/last day/' "$samples/footnoted.txt" > slip.txt
code=0
"$PROGRAM" check notes.sheet slip.txt --bottom '- # -' --footnotes ________ > out || code=$?
[ "$code" = 1 ]
diff - out <<'END'
Wording or order differs:
  lines 5, 9-10: altered, note passage 3
1 difference. The sheet's code is edb8-e83a-c551-fadc, and the copy's is d13c-47af-d244-17b1.
END

"$PROGRAM" check ruling.sheet "$samples/pleading.txt" --line-numbers 28 --bottom '#' > out
echo 'The copy matches the sheet. Its code is 0607-1602-e454-9cdf.' | diff - out

code=0
sed '32s/^ 3//' "$samples/pleading.txt" |
  "$PROGRAM" sheet - --line-numbers 28 --bottom '#' > out 2>&1 || code=$?
[ "$code" = 2 ]
diff - out <<'END'
rulingsum: -: can't make out the margin numbers of the page at line 30: 3 is missing
END

# Output that can't be written is trouble like any other.
code=0
"$PROGRAM" passages "$samples/original.txt" >&- 2> err || code=$?
[ "$code" = 2 ] || { echo "passages lost its output, and exited with $code"; exit 1; }
grep -q '^rulingsum: standard output: ' err
