#!/bin/sh
# Runs the built program, $PROGRAM, in an empty folder.
set -eu

printf 'No juris-\ndiction.\n' | "$PROGRAM" passages - > out
grep -qx '  No jurisdiction.' out
