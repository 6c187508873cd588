# Notes

## Open questions
None.

## Rules that must always hold
1. In the answer, every street square is lit, no lamp lights another and every number is exact.
2. A puzzle has just one answer, and I can find all of its lamps without guessing.
3. I get the grade that I asked for: its kind of step is enough, and the easier kinds are not.
4. The town has the size that I asked for, and its buildings have the symmetry that I asked for.
5. The pictures show that very puzzle and its answer, and the puzzle's picture gives no lamp away.
6. The same seed and options give me the same puzzle again, in later versions too, for sides of
   3 to 100.
7. A run that reports a failure, early or late, has changed none of the files that I named: not their
   contents, dates, owners or links. That's within the limits in README.md.
8. A run that succeeds has saved each output that I named, whole, and all are of the same puzzle.
9. Every line of the steps follows from the town and the lines before it, with no guess, and the
   numbered lines place exactly the answer's lamps.
10. The hardest kind of step in the solution is the puzzle's grade.
11. Asking for the steps never changes the puzzle, and without them every output is as before.
12. Every extra number is exact. The buildings, the lamps and the numbers that were already there are
    those of the same run without `--extra-numbers`.
13. Without `--extra-numbers`, or with 0, every output is as before.
14. A run that's stopped by one Ctrl-C, TERM or hang-up leaves my files all old or all new, and nothing
    else. It ends by that signal, within a second unless the disk is too slow for both.

## Other rules
- Only the buildings are symmetric. Numbers and lamps needn't be.
- Buildings are scattered until they fill 22% of the squares, or no more fit. With an odd side, moving
  one to or from a middle line changes their count, so a small town can end up far from 22%.
- No four buildings form a solid square, and all the streets are connected.
- Numbers are removed until the grade's steps can spare no more of them, even if the grade's own step
  is needed sooner. If it's still not needed by then, the search starts a new town.
- Extra numbers are put back after the search, largest first and then in reading order. Each is passed
  over if, with those already put back, it would lower the grade. One that's passed over doesn't count
  toward N, and the report doesn't mention it.
- The search gives up after 1,000 towns. It never settles for an easier grade. It needn't find every
  kind of puzzle that exists, such as the 3 by 3 hard ones.
- A step decides at least one open square, and lists all those that it rules out or gives a lamp, in
  reading order. The steps end when no square is open.
- The next step is of the easiest kind that's possible, and the one of that kind whose first-named
  square comes first in reading order. If several rules are broken, the first in that order is named.
- The blocking and what-if steps are then dropped, last first, wherever the rest still hold and finish
  the puzzle. Only that shorter solution is printed, with counting and last lights taken afresh.
- A what-if's chain has no step that could be left out within its three rounds. It needn't be the
  shortest chain there is. Its steps are printed round by round. Very rarely, about once in 10,000
  what-ifs, a reader could skip a line and still break the rule, but only by taking a fourth round.
- On the largest town, asking for the steps at most doubles the run's time.
- With `--steps`, both pictures label their columns and rows, clear of everything else.
- An output replaces any file of that name. If any two of `--puzzle`, `--answer` and `--steps` are one
  file, by whatever names, nothing is saved or sent, and the command names those two and exits with 2.
  If all three are, it names the first two. If the third can't be written, it may exit with 3 for that.
- The outputs are tried before the search, and again at the save. So a wrong option is reported first,
  then an output that can't be written or is named twice, and only then that no puzzle was found.
  Nothing is left on the disk during the search, and no pipe is opened until it's written.
- In a sticky folder that everyone can write, such as /tmp, a file that's neither mine nor the folder's
  owner's is refused, even for root, since someone could have planted it.
- Pipes and devices get the puzzle, the answer and the steps, in that order.
- An output that's named for a pipe whose reader has gone can't be written, so that exits with 3. With
  no output named, the command then ends quietly, as others do after `| head`.
- A run that succeeds reports the size, the grade and the seed on standard error. If `--extra-numbers`
  is 1 or more, it ends with how many were put back, even if that's none.
