#!/bin/sh
# A sheet that's already printed needs its seed to give the same key in every later build. Each row
# below has a run of seeds, and a checksum of their dots, shapes, colors and answers. Where those
# are on the page is left out, so the layout is free to change.
#
# If a row fails, mend the program and not the row. There are so many seeds because a small change
# to the measure of a match changes only a few of their puzzles.
set -eu

# Prints the puzzles of a level, from one seed to another. The search for one has no limit on its
# tries, so this checks that it ends soon.
puzzles() {
  for seed in $(seq "$2" "$3"); do
    timeout 20 "$PROGRAM" --level "$1" --seed "$seed" --out . > /dev/null
    grep -ohE -e '<circle cx="[^"]*" cy="[^"]*"' -e '<polygon [^>]*>' "$1-$seed-sheet.svg"
    grep -A 1 -E '>(Mirror from .*|Impostor)<' "$1-$seed-key.svg" | grep -oE '>[^<]+<'
  done
}

check() {
  found=$(puzzles "$1" "$2" "$3" | cksum | cut -d ' ' -f 1)
  if [ "$found" != "$4" ]; then
    echo "A puzzle has changed among $1 $2 to $3: the checksum is $found, not $4."
    return 1
  fi
}

checks=
while read -r level first last kept; do
  check "$level" "$first" "$last" "$kept" &
  checks="$checks $!"
done <<ROWS
easy 0 49 295816692
easy 50 99 1783639967
easy 100 149 286700159
easy 150 199 357950246
easy 999950 999999 970365526
easy 4294967286 4294967295 3856136699
medium 0 49 1385929132
medium 50 99 345075655
medium 100 149 308530193
medium 150 199 865802350
medium 999950 999999 4165815003
medium 4294967286 4294967295 3714299304
hard 0 49 2353312148
hard 50 99 4086396998
hard 100 149 3940682531
hard 150 199 2695182834
hard 999950 999999 620984923
hard 4294967286 4294967295 3201035844
ROWS

status=0
for id in $checks; do wait "$id" || status=1; done

# No two seeds or levels give the same drawings.
for page in ./*-sheet.svg; do grep '^<polygon' "$page" | cksum; done > sums
if [ "$(sort -u sums | wc -l)" -ne 780 ]; then
  echo "There aren't 780 different sheets."
  status=1
fi

exit $status
