#!/bin/sh
# Runs the built program, $PROGRAM, in an empty folder.
set -eu

"$PROGRAM" --help | grep -q usage

"$PROGRAM" --seed 4294967295 > first.svg
"$PROGRAM" --seed 4294967295 | cmp - first.svg
tail -n 1 first.svg | grep -qx '</svg>'

# Without a seed it picks one of at most six digits, and that seed makes the same pages again.
"$PROGRAM" --level hard --out club > /dev/null
seed=$(sed -n 's/.*>Seed \([0-9]*\), level hard<.*/\1/p' club/hard-*-sheet.svg)
test "$seed" -le 999999
"$PROGRAM" --level hard --seed "$seed" | cmp - "club/hard-$seed-sheet.svg"
"$PROGRAM" --level hard --seed "$seed" --key | cmp - "club/hard-$seed-key.svg"

# Every seed that it picks for an example can have one, which a given seed may not.
for _ in $(seq 20); do "$PROGRAM" --example --level easy --out new > /dev/null; done
for page in new/easy-*-example.svg; do
  seed=$(sed -n 's/.*>Seed \([0-9]*\), level easy<.*/\1/p' "$page")
  test "$seed" -le 999999
  grep -q '>Example<' "$page"
  "$PROGRAM" --level easy --seed "$seed" --example | cmp - "$page"
  "$PROGRAM" --level easy --seed "$seed" --key | cmp - "new/easy-$seed-key.svg"
done

# A page that can't be printed is a failure.
if [ -w /dev/full ]; then
  status=0
  "$PROGRAM" --seed 7 > /dev/full 2> /dev/null || status=$?
  test "$status" -eq 1
fi
