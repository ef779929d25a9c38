#!/bin/sh
# Runs the built program, $PROGRAM, in an empty folder.
set -eu

# Checks an image's header against the given width and height, and its length against the header.
expect_image() {
  header=$(printf 'P6\n%s %s\n255' "$2" "$3")
  test "$(head -n 3 "$1")" = "$header"
  test "$(wc -c < "$1")" -eq $((${#header} + 1 + 3 * $2 * $3))
}

"$PROGRAM" --film 1.33 --out soap.ppm > table
test "$(wc -l < table)" -eq 61
expect_image soap.ppm 888 536

"$PROGRAM" --film 1.33 --steps 20001 --columns 200 --size 4 --out large.ppm > table
test "$(wc -l < table)" -eq 20002
tail -n +2 table | LC_ALL=C sort -c -n -u
expect_image large.ppm 2408 1220

# The top left pixel of every swatch has the colour on its line of the table.
tail -c $((3 * 2408 * 1220)) large.ppm | od -An -v -tx1 -w$((3 * 2408)) | awk '
  NR % 12 == 9 {
    for (column = 0; column < 200 && found++ < 20001; column++) {
      at = 3 * (8 + 12 * column)
      print "#" $(at + 1) $(at + 2) $(at + 3)
    }
  }' > drawn
awk 'NR > 1 { print $2 }' table | cmp - drawn

# The same thicknesses as a list, written backwards, give the same table and image. They're whole
# numbers so that the list fits in one argument, which Linux limits to 128 KB.
layout="--columns 200 --size 4"
"$PROGRAM" --film 1.33 --to 20000 --steps 20001 $layout --out ranged.ppm > ranged
"$PROGRAM" --film 1.33 --at "$(seq -s , 20000 -1 0)" $layout --out listed.ppm > listed
cmp ranged listed
cmp ranged.ppm listed.ppm

code=0
"$PROGRAM" --film 0.9 --out refused.ppm > table 2> message || code=$?
test "$code" -eq 2
test ! -s table
test ! -e refused.ppm
grep -q 'is below 1' message

# The largest stack: 100 layers and 20,000 nm, at a grazing angle, where its lines are sharpest.
for light in reflected transmitted; do
  "$PROGRAM" --film 4 --layers 1:4x --repeat 50 --to 50 --angle 89 --light $light \
    --out stack.ppm > table
  test "$(wc -l < table)" -eq 61
  expect_image stack.ppm 888 536
done
