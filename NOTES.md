# Notes

## Open questions
- SPEC.md doesn't say how different is "visibly", or how close is "nearly alike". README.md gives the limits that were chosen, 75% and 50%. They look right on screen, but nobody has tried them with children.
- The impostor is checked against the marked lines, as SPEC.md asks. A mirror that stands between the dots isn't checked.

## Rules that must always hold
1. Every real picture can be made: stand the mirror where the key says, look from the side that it says, and there it is.
2. A real picture has only one answer. No other marked line or side makes anything that looks like it.
3. Every sheet has exactly one impostor, and no marked line or side makes anything that looks like it.
4. The impostor doesn't give itself away. It's symmetric, like the real pictures, and only the key says which it is.
5. No two pictures on a sheet look nearly alike.
6. The same seed and level always give the same puzzle, so a key belongs to its sheet.

## Other rules
- A figure's pieces all have different shapes and colors. At least one has no line of symmetry, so the figure has none either.
- A picture is printed at the size that the mirror shows, with its mirror line upright and not drawn.
- Every picture is cut by its mirror, has at least three colors and no slivers, and is at most 72 mm wide.
- An impostor is the view of a figure in which two colors have swapped or one piece has moved, at even odds. The changed pieces show in it, and no picture on the sheet has the build of the true view from its mirror.
- A seed is from 0 to 4294967295. One that the program picks has at most six digits.
- `--key` needs `--seed`, and can't go with `--out`.
- `--out` makes its folder if need be, and saves LEVEL-SEED-key.svg and then LEVEL-SEED-sheet.svg, replacing files of those names.
- The exit code is 2 for a wrong command line, and 1 if a page can't be saved or printed.
