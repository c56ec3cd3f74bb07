# Notes

## Open questions
- SPEC.md doesn't say how different is "visibly". Two pictures count as alike if they can be laid on each other so that most of the larger one has the same color in both. Nobody has tried this with children yet.

## Rules that must always hold
1. Every real picture can be made: stand the mirror where the key says, look from the side that it says, and there it is.
2. A real picture has only one answer. No other marked line or side makes anything that looks like it.
3. Every sheet has exactly one impostor, and no marked line or side makes anything that looks like it.
4. The impostor doesn't give itself away. It's symmetric, like the real pictures, and only the key says which it is.
5. No two pictures on a sheet look nearly alike.
6. The same seed and level always give the same puzzle, so a key belongs to its sheet.
