#!/bin/sh
# Runs the built program, $PROGRAM, in an empty folder.
set -eu

"$PROGRAM" --help | grep -q usage

"$PROGRAM" --seed 4294967295 > first.svg
"$PROGRAM" --seed 4294967295 | cmp - first.svg
tail -n 1 first.svg | grep -qx '</svg>'
