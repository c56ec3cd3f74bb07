# Reviews

## 2027-01-07, at 1bd5f27
No bug found.

### What I tried
- My own polygon checker, on the printed sheet, key and example of 1,050 seeds at each level, with the largest seeds among them. Every answer in the keys makes its picture. Every example has the key's numbers and is otherwise the plain sheet, and one is refused just when A is the impostor. The closest wrong mirror was 74.5%, and the closest two pictures 49.5%.
- `--example` on 20,000 random seeds: no panic, and 0.3 s at worst. Sixty examples with no seed were each made again from their foot.
- Eight sets of 1 to 40 sheets, with 20 and 21, and seeds that pass 4294967295. Each page is its seed's own, each run has just the dots that make the picture, and no four sheets in a row share an answer. The slowest took 2.2 s.
- Odd numbers, repeated options, and `--example` beside other mistakes. Odd folder names, links, a file or a folder in the way, full output, and 24 saves into one folder at once.
- In Chromium, the widest picture A is clear of "Example" and its boxes, the key's longest explanation fits its card, and an example prints on one US Letter page. That was in DejaVu Sans, and I didn't try Verdana.

### For the owner to decide
- **About one seed in six can't have an example.** This is the open question in NOTES.md. `--example --seed 2 --level easy` exits with 2 and saves nothing, because A is the impostor. The ticket names no such refusal, and a leader who has already printed that plain sheet can't get an example to go with it. It was 16% to 18% of seeds at each level.

### Limits that the owner has already accepted
I tried each, and they're as NOTES.md says.
- A mirror between the dots can make the impostor. On easy 7664, one from about halfway between 1 and 2 to just past 5 matches B by 99.9%. A child who finds it would think that the key is wrong.
- Pictures that are laid askew can match by more than the limit. On medium 2589, A and C match by 71% after a quarter turn.
- The impostor is the smallest picture on 22% of easy sheets, 25% of medium and 30% of hard. An example rules out A, which makes that guess right on 26%, 31% and 33%.
- The order of the colors in the file singled out a picture on 46 of 100 medium sheets, and the foot's seed and level give the key.
