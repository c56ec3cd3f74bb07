# Notes

## Open questions
A yes to any of these would change some seeds' puzzles, which rule 6 forbids, so it would need new levels or a version at the foot of the page. The shares are of seeds 0 to 2,999 at each level.
1. Should the impostor be impossible between the dots too? Only the marked lines are checked, as the spec asks. On 3% of sheets a mirror between the dots matches it by 75% or more, and on easy 7664 one makes it exactly.
2. Should the impostor's size be less of a hint? It's the smallest picture on 24% of easy sheets, 27% of medium and 31% of hard, where chance would give 17%.
3. Should the limits hold of pictures that are laid askew? They're only compared with their mirror lines together. Askew, two cards can match by 71% (medium 2589, A and C), and a real picture can match a wrong mirror's view by 76% (hard 450, C).
4. Should a figure have just one of the two right-angled triangles with equal legs? They differ only in color, and by 6% in length. Both are in 15% of easy figures, 27% of medium and 42% of hard.

## Rules that must always hold
1. Every real picture can be made: stand the mirror where the key says, look from the side that it says, and there it is.
2. A real picture has only one answer. Only its own line and side match it by 75% or more.
3. Every sheet has exactly one impostor, and no marked line or side makes anything that matches it by 75% or more.
4. The impostor doesn't give itself away. It's symmetric, like the real pictures, and only the key says which it is.
5. No two pictures on a sheet look nearly alike, or match by 50% or more.
6. The same seed and level always give the same puzzle, in this build and every later one, so a key belongs to its sheet.
7. What the key draws agrees with the sheet, and what it says of the impostor is true.
8. A key that's printed by itself is only ever for a seed and a level that the user gave.

The limits are on the printed shapes. A match is the area that has the same color in both pictures, over the area of the larger, with their mirror lines together, either way up, and slid along that line by any distance at all. A tenth of a point is allowed for the rounding of printed coordinates.

## Other rules
- A picture that's a little under a limit may be turned down too.
- Pictures are checked against the marked lines only, so the sheet promises no more than that no mirror from dot to dot makes the impostor.
- A figure's pieces all have different colors, and no two have the same shape and size. At least one has no line of symmetry, so the figure has none either.
- A picture is printed at the size that the mirror shows, with its mirror line upright and not drawn.
- Every picture is cut by its mirror, has at least three colors and no slivers, and is at most 72 mm wide.
- An impostor is the view of a figure in which two colors have swapped or one piece has moved, at even odds. A piece that has moved may also be turned, or turned over. The changed pieces show in it, and no other picture on the sheet has the build of the true view from its mirror.
- A seed is from 0 to 4294967295. One that the program picks has at most six digits.
- `--key` can't go with `--out`. The message says that, even if the seed or the level is missing too.
- `--out` makes its folder if need be, and saves LEVEL-SEED-key.svg and then LEVEL-SEED-sheet.svg, replacing files of those names.
- The exit code is 2 for a wrong command line, and 1 if a page can't be saved or printed.
