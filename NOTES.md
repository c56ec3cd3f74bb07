# Notes

## Open questions
1. What should `--example` do when picture A is the impostor, as it is for about one seed in six (easy 2, medium 9, hard 2)? No numbers are right for it (rule 13), and the pictures can't change places (rules 6 and 14). Crossing A out, or filling in B just on those sheets, would show on paper which is the impostor (rule 4). So for now such a seed is refused if it was given, and is never picked if `--seed` was left out. If B will do, though a child who knows that the example is usually A could then tell, every seed can have an example.

## Rules that must always hold
1. Every real picture can be made: stand the mirror where the key says, look from the side that it says, and there it is.
2. A real picture has only one answer. Only its own line and side match it by 75% or more.
3. Every sheet has exactly one impostor, and no marked line or side makes anything that matches it by 75% or more.
4. The impostor is symmetric, like the real pictures, and only the key says which it is. It may be the smallest picture, or have the fewest colors, more often than chance would give, but even on hard sheets either guess is wrong about two times in three.
5. No two pictures on a sheet look nearly alike, or match by 50% or more.
6. The same seed and level always give the same puzzle, in this build and every later one, so a key belongs to its sheet.
7. What the key draws agrees with the sheet, and what it says of the impostor is true.
8. A key that's printed by itself is only ever for a seed and a level that the user gave.
9. In any four sheets in a row of a set, no two share an answer. They share one if, under the same letter, both have the impostor, or both mirrors have the same two dot numbers, whatever the side or the level.
10. A set's marking table agrees with its printed sheets: a dot is in a run just when looking from it makes the picture.
11. The same seed and counts always give the same set, and each sheet is the puzzle that its own seed and level give.
12. Nothing that a set's sheets file shows on screen or on paper gives away an answer: it has each seed's own sheet and its number, and nothing else about the puzzles.
13. The numbers that are filled in on an example are right: a mirror stood there, and seen from there, makes that picture.
14. A sheet with an example is marked from the same key as the plain sheet for its seed and level.

The limits are on the printed shapes. A match is the area that has the same color in both pictures, over the area of the larger, with their mirror lines together, either way up, and slid along that line by any distance at all. A tenth of a point is allowed for the rounding of printed coordinates. Pictures are compared in no other way, so two that are laid askew may match by more.

## Other rules
- A sheet is judged by what shows on screen and on paper, so two things stay as limits. Its foot has the seed and the level, from which anyone with this program can make the key. And in the file's source, an impostor with swapped colors lists its colors in another order than the drawing does, which singles it out on about half of all sheets.
- A picture that's a little under a limit may be turned down too.
- Only mirrors from dot to dot count, as the sheet's warning says. A mirror between the dots can now and then make the impostor.
- A figure's pieces all have different colors, and no two have the same shape and size. At least one has no line of symmetry, so the figure has none either.
- A figure may have both of the right-angled triangles with equal legs. They're nearly the same size, but their colors tell them apart.
- A picture is printed at the size that the mirror shows, with its mirror line upright and not drawn.
- Every picture is cut by its mirror, has at least three colors and no slivers, and is at most 72 mm wide. A piece may meet its reflection at just a point.
- An impostor is the view of a figure in which two colors have swapped or one piece has moved, at even odds. A piece that has moved may also be turned, or turned over. The changed pieces show in it, and no other picture on the sheet has the build of the true view from its mirror.
- A seed is from 0 to 4294967295. One that the program picks has at most six digits.
- `--key` can't go with `--out`. Unless a set is asked for, the message says that, even if the seed or the level is missing too.
- `--out` makes its folder if need be, and saves LEVEL-SEED-key.svg and then LEVEL-SEED-sheet.svg, replacing files of those names.
- `--example` fills in picture A with the key's three numbers, in dark type that's no smaller than the instructions, and adds the word "Example" to its card. With `--out`, that sheet is saved as LEVEL-SEED-example.svg, and a plain one is left alone.
- `--example` is refused with `--key`, with a set, or with a given seed whose picture A is the impostor. Any other mistake in the command line is reported first. The message for such a seed doesn't say which picture is the impostor.
- A set is saved in the same way as a sheet, as set-SEED-EASY-MEDIUM-HARD-keys.html and then set-SEED-EASY-MEDIUM-HARD-sheets.html. Neither file mentions the folder.
- If a set is asked for wrongly in several ways, the message is about the first of these: a value that can't be read, the total, `--key`, `--level` and `--out`. A count that's negative or isn't a whole number gets the range too.
- A run never includes the mirror's own two dots.
- The exit code is 2 for a wrong command line, and 1 if a page can't be saved or printed.
