#!/bin/sh
# Runs the built program, $PROGRAM, in an empty folder.
set -eu

"$PROGRAM" --help | grep -q usage

"$PROGRAM" --seed 4294967295 > first.svg
"$PROGRAM" --seed 4294967295 | cmp - first.svg
tail -n 1 first.svg | grep -qx '</svg>'

# Without a seed it picks one, and that seed makes the same pages again.
"$PROGRAM" --level hard --out club > /dev/null
seed=$(sed -n 's/.*>Seed \([0-9]*\), level hard<.*/\1/p' club/hard-*-sheet.svg)
"$PROGRAM" --level hard --seed "$seed" | cmp - "club/hard-$seed-sheet.svg"
"$PROGRAM" --level hard --seed "$seed" --key | cmp - "club/hard-$seed-key.svg"
