#!/bin/sh
# Runs the built program, $PROGRAM, in an empty folder.
set -eu

"$PROGRAM" --film 1.33 > table
test "$(wc -l < table)" -eq 61

code=0
"$PROGRAM" --film 0.9 > refused 2> message || code=$?
test "$code" -eq 2
test ! -s refused
grep -q 'is below 1' message
