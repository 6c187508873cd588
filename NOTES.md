# Notes

## Open questions
None.

## Rules that must always hold
1. In the answer, every street square is lit, no lamp lights another and every number is exact.
2. A puzzle has just one answer, and I can find all of its lamps without guessing.
3. I get the grade that I asked for: its kind of step is enough, and the easier kinds are not.
4. The town has the size that I asked for, and its buildings have the symmetry that I asked for.
5. The pictures show that very puzzle and its answer, and the puzzle's picture gives no lamp away.
6. The same seed and options give me the same puzzle again, in later versions too, for sides of
   3 to 100.
7. A run that reports a failure has changed neither picture's file, within the limits in README.md.
8. A run that succeeds has saved each picture that I named, whole, and both show the same puzzle.

## Other rules
- Only the buildings are symmetric. Numbers and lamps needn't be.
- Buildings are scattered until they fill 22% of the squares, or no more fit. With an odd side, moving
  one to or from a middle line changes their count, so a small town can end up far from 22%.
- No four buildings form a solid square, and all the streets are connected.
- Numbers are removed until the grade's steps can spare no more of them, even if the grade's own step
  is needed sooner. If it's still not needed by then, the search starts a new town.
- The search gives up after 1,000 towns. It never settles for an easier grade. It needn't find every
  kind of puzzle that exists, such as the 3 by 3 hard ones.
- A picture replaces any file of that name. If `--puzzle` and `--answer` are one file, by whatever
  names, nothing is saved or sent, and the command exits with 2.
- If both pictures go to pipes or devices, the puzzle is sent first.
- A picture that's named for a pipe whose reader has gone can't be written, so that exits with 3. With
  no picture named, the command then ends quietly, as others do after `| head`.
- A run that succeeds reports the size, the grade and the seed on standard error.
