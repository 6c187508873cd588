# Notes

## Open questions
- The spec names no grades. There are four here, one for each kind of step that the solver knows.
- "Symmetrically" is read as a rule for the buildings alone. Numbers and lamps needn't be symmetric.

## Rules that must always hold
1. In the answer, every street square is lit, no lamp lights another and every number is exact.
2. A puzzle has just one answer, and I can find all of its lamps without guessing.
3. I get the grade that I asked for: its kind of step is enough, and the easier kinds are not.
4. The town has the size that I asked for, and its buildings have the symmetry that I asked for.
5. The pictures show that very puzzle and its answer, and the puzzle's picture gives no lamp away.
6. The same seed and options give me the same puzzle again.
