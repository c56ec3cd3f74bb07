# Reviews

## 2027-01-07, at 1bd5f27
No bug found.

### What I tried
- My own polygon checker, on the printed sheet, key and example of 1,050 seeds at each level, with the largest seeds among them. Every answer in the keys makes its picture. Every example has the key's numbers and is otherwise the plain sheet, and one is refused just when A is the impostor. The closest wrong mirror was 74.5%, and the closest two pictures 49.5%.
- `--example` on 20,000 random seeds: no panic, and 0.3 s at worst. Sixty examples with no seed were each made again from their foot.
- Eight sets of 1 to 40 sheets, with 20 and 21, and seeds that pass 4294967295. Each page is its seed's own, each run has just the dots that make the picture, and no four sheets in a row share an answer. The slowest took 2.2 s.
- Odd numbers, repeated options, and `--example` beside other mistakes. Odd folder names, links, a file or a folder in the way, full output, and 24 saves into one folder at once.
- In Chromium, the widest picture A is clear of "Example" and its boxes, the key's longest explanation fits its card, and an example prints on one US Letter page. That was in DejaVu Sans, and I didn't try Verdana.

### For the owner to decide
- **About one seed in six can't have an example.** This is the open question in NOTES.md. `--example --seed 2 --level easy` exits with 2 and saves nothing, because A is the impostor. The ticket names no such refusal, and a leader who has already printed that plain sheet can't get an example to go with it. It was 16% to 18% of seeds at each level.

### Limits that the owner has already accepted
I tried each, and they're as NOTES.md says.
- A mirror between the dots can make the impostor. On easy 7664, one from about halfway between 1 and 2 to just past 5 matches B by 99.9%. A child who finds it would think that the key is wrong.
- Pictures that are laid askew can match by more than the limit. On medium 2589, A and C match by 71% after a quarter turn.
- The impostor is the smallest picture on 22% of easy sheets, 25% of medium and 30% of hard. An example rules out A, which makes that guess right on 26%, 31% and 33%.
- The order of the colors in the file singled out a picture on 46 of 100 medium sheets, and the foot's seed and level give the key.

## 2027-01-07, at cc3d4ed
No bug found. This review looked where the one above didn't.

### What I tried
- The drawings and explanations in the keys of 2,000 random seeds at each level. Each card has the sheet's drawing and picture, with its line, shade and eye where its caption says, and what it says of the impostor is true. The only differences were specks of under 0.06 mm², from the rounding of printed coordinates.
- Whether an impostor differs visibly, by distance in place of area. On those 6,000 sheets, the closest to a marked mirror's view was C of medium 769896, which has a plain gap of 6 mm where the view from 2 to 9 has none.
- On 1,000 more seeds at each level, the impostor against marked views that are turned by 30° to 150°. The best match that I found was 73%. Guessing that the impostor has the fewest colors is right on 21% of easy sheets, 25% of medium and 28% of hard, which is within rule 4.
- Sixty sets of 40 sheets with no seed. The options at the foot of the table made each again, byte for byte. The slowest took 7 s, with four running at once.
- The release build, and builds from before `--example` (4a09f84) and before sets (bb45bdf). All print the same bytes for 300 sheets and their keys, and those that have sets save the same set of 40.
- Sixty kills while a set was being saved: no file was cut short, and the sheets were never there without the keys. Five left a hidden, unfinished file behind. A limit on file size left the old files whole. A pipe in the way, a deleted working folder, closed output and too few file handles each gave a message. Replaced files keep their modes.
- In Chromium, a marking table with ten-digit seeds fits its cells, and "Sheet 40" is clear of the dots. A single sheet, key and example each print on one page, on A4 and on US Letter. I had no other browser, and no Verdana.

### For the owner to decide
None of these breaks a rule. The open question above, on `--example`, still stands.
- **A mirror on the edge of its dots can pass 75%.** The limit is for a mirror through their centers, and a dot is 1.6 mm wide. Moving the mirror by 0.8 mm took 12 of 3,000 impostors to 75% or more. The worst was D of medium 20686, at 81.5% from 2 to 9, though it has a red piece that the view from the dots' centers lacks.
- **A mirror can run along a piece's outline.** The mirror then shows a thin dark line down the middle of that piece, and the picture has none. On easy 255480, F has this in its yellow and light blue pieces. About one sheet in 25 has such a picture. The mirror's own edge probably hides the difference.
- **Neighbors in a set can get nearly the same drawing.** With `--easy 40 --seed 953970`, sheet 38 has the drawing of sheet 37, turned upside down and with one color changed. They share no answer. That was the only such pair of neighbors in the sixty sets.
