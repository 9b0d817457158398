#!/bin/sh
# Runs the built program, $PROGRAM, in an empty folder.
set -eu

printf 'No juris-\ndiction.\n' | "$PROGRAM" - > out
printf 'No\njurisdiction.\n' | diff - out
