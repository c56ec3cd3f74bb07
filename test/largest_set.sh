#!/bin/sh
# Makes sets of 40 sheets with the built program, and checks them against its single pages.
set -eu

"$PROGRAM" --hard 8 --medium 14 --easy 18 --seed 31 -o club > listed

number=0
list() {
  level=$1
  shift
  for seed in "$@"; do
    number=$((number + 1))
    echo "Sheet $number: seed $seed, level $level"
    "$PROGRAM" --seed "$seed" --level "$level" >> single_sheets
    "$PROGRAM" --seed "$seed" --level "$level" --key >> single_keys
  done
}

{
  list easy 31 35 37 53 65 68 96 105 107 109 112 117 118 123 124 129 134 137
  list medium 138 139 140 145 146 155 156 166 169 172 176 178 180 181
  list hard 190 191 193 194 196 197 198 199
  echo "Saved set-31-18-14-8-sheets.html and set-31-18-14-8-keys.html in club"
} | cmp - listed

# Prints a file's pages without their sheet numbers.
unnumbered() { sed -n '/^<svg /,/^<\/svg>/p' "$1" | grep -v '>Sheet [0-9]*<'; }

unnumbered club/set-31-18-14-8-sheets.html | cmp - single_sheets
unnumbered club/set-31-18-14-8-keys.html | tail -n "$(wc -l < single_keys)" | cmp - single_keys

# Easy sheets share the most answers, so they need the most tries. Without a seed it picks one of at
# most six digits, and the options on the table make the same set again.
timeout 300 "$PROGRAM" --easy 40 --out first > listed
seed=$(sed -n 's/^Sheet 1: seed \([0-9]*\),.*/\1/p' listed)
echo "It picked the seed $seed."
test "$seed" -le 999999
keys="first/set-$seed-40-0-0-keys.html"
"$PROGRAM" $(sed -n 's/.*>To make this set again: \([^<]*\)<.*/\1/p' "$keys" | uniq) > /dev/null
diff -r first FOLDER

# No answer comes up twice under a letter within four sheets.
grep -oE '>(Mirror from [^<]*|Impostor|Sheet [0-9]+)<' "$keys" | awk '
  /Sheet/ { sheet++; letter = 0; next }
  sheet {
    answer = letter++ $0
    if (answer in latest && sheet - latest[answer] < 4) shared++
    latest[answer] = sheet
    answers++
  }
  END { exit shared || answers != 240 }'

# A refusal doesn't even make the folder.
for wrong in "--hard 21" "--key" "--level easy"; do
  status=0
  "$PROGRAM" --easy 20 $wrong --out refused 2> /dev/null || status=$?
  test "$status" -eq 2
  test ! -e refused
done
