#!/bin/sh
# Runs the built program, $PROGRAM, in an empty folder.
set -eu

# Checks an image's header against the given width and height, and its length against the header.
expect_image() {
  header=$(printf 'P6\n%s %s\n255' "$2" "$3")
  test "$(head -n 3 "$1")" = "$header"
  test "$(wc -c < "$1")" -eq $((${#header} + 1 + 3 * $2 * $3))
}

"$PROGRAM" --film 1.33 --out soap.ppm > table
test "$(wc -l < table)" -eq 61
expect_image soap.ppm 888 536

"$PROGRAM" --film 1.33 --steps 20001 --columns 200 --size 4 --out large.ppm > table
test "$(wc -l < table)" -eq 20002
tail -n +2 table | LC_ALL=C sort -c -n -u
expect_image large.ppm 2408 1220

code=0
"$PROGRAM" --film 0.9 --out refused.ppm > table 2> message || code=$?
test "$code" -eq 2
test ! -s table
test ! -e refused.ppm
grep -q 'is below 1' message
