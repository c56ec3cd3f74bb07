# Notes

## Rules that must always hold
1. Every real picture can be made, and in just one way. Stand the mirror where the key says, look from the side that it says, and there it is. No other marked line or side matches it by 75% or more.
2. Every sheet has exactly one impostor, and no marked line or side makes anything that matches it by 75% or more.
3. No two pictures on a sheet look nearly alike, or match by 50% or more.
4. Nothing that a sheet or a set's sheets file shows, on screen or on paper, gives away an answer, apart from an example's. The impostor is symmetric, like the real pictures, and only the key says which it is. It may be the smallest picture, or have the fewest colors, more often than chance would give, but even on hard sheets either guess is wrong about two times in three.
5. Every answer that's printed is true of the printed sheet. That goes for what a key draws, what it says of the impostor, and the numbers of an example. In a marking table, a dot is in a run just when looking from it makes the picture.
6. A seed and a level give the same puzzle, in this build and every later one, and one key marks it, whether the sheet is plain, has an example or is in a set. The same seed and counts always give the same set.
7. A key that's printed by itself is only ever for a seed and a level that the user gave.
8. In any four sheets in a row of a set, no two share an answer. They share one if, under the same letter, both have the impostor, or both mirrors have the same two dot numbers, whatever the side or the level.

The percentages are of the printed shapes. A match is the area that has the same color in both pictures, over the area of the larger, with their mirror lines together, either way up, and slid along that line by any distance at all. A tenth of a point is allowed for the rounding of printed coordinates.

## Other rules

### Limits
- The 75% is for a mirror through its dots' centers. One that stands on the edges of its dots can now and then match the impostor by more.
- A picture draws no outline along its mirror, even where the mirror runs along a piece's outline and so shows a thin dark line.
- Neighbors in a set may have similar drawings, since only their answers are compared.
- Anyone with this program can make a sheet's key from the seed and the level at its foot.
- In a sheet's source, an impostor with swapped colors lists its colors in another order than the drawing does, which singles it out on about half of all sheets.

### Drawings and pictures
- A drawing's pieces all have different colors, and no two have the same shape and size, though the two right-angled triangles with equal legs come close. At least one piece has no line of symmetry, so the drawing has none either.
- A picture is printed at the size that the mirror shows, with its mirror line upright.
- Every picture is cut by its mirror, has at least three colors and no slivers, and is at most 72 mm wide. A piece may meet its reflection at just a point.
- A picture that matches another by a little under 75% or 50% may be turned down too.
- An impostor is the view of a drawing in which two colors have swapped or one piece has moved, at even odds. A piece that has moved may also be turned, or turned over. The changed pieces show in it, and no other picture on the sheet has the build of the true view from its mirror.
- An example's numbers are in dark type that's no smaller than the instructions.

### The command
- A seed is from 0 to 4294967295. One that the program picks has at most six digits.
- `--out` makes its folder if need be, and replaces files of the same names. It saves the key or the keys first, and no file mentions the folder.
- `--key` can't go with `--out`.
- A command line with several mistakes gets the message for the first of these:
  1. A value can't be read. A count that's negative or isn't a whole number gets the range too.
  2. A set has the wrong total, has `--key`, has `--level` or lacks `--out`, in that order.
  3. `--key` has `--out`, or else lacks the seed or the level.
  4. `--example` has `--key` or a set.
  5. `--example` has a seed whose picture A is the impostor. The message doesn't say which picture that is.
- The exit code is 2 for a wrong command line, and 1 if a page can't be saved or printed.
