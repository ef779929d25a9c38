#!/bin/sh
# Interrupts the built program, $PROGRAM, as it saves, and checks what README.md says is left.
set -eu
export LC_ALL=C

paused=
trap 'test -z "$paused" || kill -KILL $paused' EXIT

# Starts a huge chart, and pauses it once the hidden file whose name has this ending isn't empty.
pause_a_save() {
  "$PROGRAM" --film 1.33 --size 3000 --out c.ppm > /dev/null &
  paused="$paused $!"
  tries=0
  until test -s .c.ppm.????????????????"$1"; do
    test $((tries += 1)) -le 3000
    sleep 0.01
  done
  kill -STOP $!
}

kill_paused() {
  kill -KILL $paused
  wait
  paused=
}

save() { "$PROGRAM" --film 1.33 --steps 2 --out c.ppm > /dev/null; }

expect_files() { test "$(ls -A | sed -E 's/[0-9a-f]{16}/HEX/' | paste -s -d " " -)" = "$*"; }

# No run touches another file, even another chart's unfinished one.
echo mine > notes.txt
echo mine > .a.ppm.0123456789abcdef.saving~
other=.a.ppm.HEX.saving~

# A run leaves a save that's still going alone, and removes its file once it has been interrupted.
pause_a_save .saving~
save
expect_files $other .c.ppm.HEX.saving~ c.ppm notes.txt
kill_paused
save
expect_files $other c.ppm notes.txt

# The numbered file of a run that began beside another stays, and can be deleted by hand.
pause_a_save .saving~
pause_a_save -2.saving~
kill_paused
save
expect_files $other .c.ppm.HEX-2.saving~ c.ppm notes.txt
rm .c.ppm.*.saving~
expect_files $other c.ppm notes.txt

test "$(cat notes.txt .a.ppm.*.saving~ | paste -s -d " " -)" = "mine mine"
