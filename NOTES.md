# Notes

## Open questions
None.

## Rules that must always hold
1. In the answer, every street square is lit, no lamp lights another and every number is exact, extra
   ones included.
2. A puzzle has just one answer, and I can find all of its lamps without guessing. Every line of the
   steps follows from the town and the lines before it, and the numbered lines place exactly those lamps.
3. I get the grade that I asked for: its kind of step is enough, the easier kinds are not, and it's the
   hardest kind in the steps.
4. The town has the size that I asked for, and its buildings have the symmetry that I asked for.
5. The pictures show that very puzzle and its answer, and the puzzle's picture gives no lamp away.
6. The same seed and options give me the same puzzle again, in later versions too, for sides of
   3 to 100.
7. Asking for the steps never changes the puzzle. Asking for extra numbers keeps its buildings, its lamps
   and the numbers that it already had, and asking for 0 changes nothing.
8. A run that succeeds has saved each output that I named, whole, and all are of the same puzzle. A run
   that reports a failure, early or late, has changed none of those files: not their contents, dates,
   owners or links. That's within the limits in README.md.
9. A run that's stopped by one Ctrl-C, TERM or hang-up leaves my files all old or all new, and nothing
   else. It ends by that signal, within a second unless the disk is too slow for both.

## Other rules

### The puzzle
- Only the buildings are symmetric. Numbers and lamps needn't be.
- Buildings are scattered until they fill 22% of the squares, or no more fit. With an odd side, moving
  one to or from a middle line changes their count, so a small town can end up far from 22%.
- Spare numbers go on being removed even after the grade's own step is needed. If it's still not needed
  when none is left to spare, the search starts a new town.
- The search gives up after 1,000 towns. It needn't find every kind of puzzle that exists, such as the
  3 by 3 hard ones.
- Each extra number is judged along with those already put back. One that's passed over doesn't count
  toward N, and the report doesn't mention it.

### The steps
- A step decides at least one open square, and lists all those that it rules out or gives a lamp, in
  reading order. The steps end when no square is open.
- A step's place in reading order is that of the square that it names first. If several rules are
  broken, the first in that order is named.
- Blocking and what-if steps are dropped last first, wherever the rest still hold and finish the puzzle.
  The counting and last lights around them are then taken afresh.
- A what-if's chain has no step that could be left out within its three rounds. It needn't be the
  shortest chain there is. Its steps are printed round by round. Very rarely, about once in 10,000
  what-ifs, a reader could skip a line and still break the rule, but only by taking a fourth round.
  Step 8 of `--width 7 --grade expert --symmetry quarter-turn --seed 566095585` is one.
- On the largest town, asking for the steps at most doubles the run's time.
- The labels of the columns and rows stand clear of everything else on the page.

### The outputs
- If two outputs are one file, by whatever names, nothing is sent, and the message names those two. If
  all three are, it names the first two. If the third can't be written, the command may exit with 3 for
  that.
- A wrong option is reported first, then an output that can't be written or is named twice, and only
  then that no puzzle was found.
- Nothing is left on the disk during the search, and no pipe is opened until it's written.
- In a sticky folder that everyone can write, such as /tmp, a file that's neither mine nor the folder's
  owner's is refused, even for root, since someone could have planted it.
- An output that's named for a pipe whose reader has gone can't be written, so that exits with 3. With
  no output named, the command then ends quietly, as others do after `| head`.
