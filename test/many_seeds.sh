#!/bin/sh
# The search for a puzzle has no limit on its tries, so check that it ends soon for many seeds, and
# that no two of them give the same drawings.
set -eu

for level in easy medium hard; do
  for seed in $(seq 0 29); do
    timeout 20 "$PROGRAM" --level "$level" --seed "$seed" > sheet.svg
    grep '^<polygon' sheet.svg | cksum >> sums
  done
done

test "$(sort -u sums | wc -l)" -eq 90
