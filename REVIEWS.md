# Reviews

## 2027-01-08, of 5fd28fc

**No bug found.**

### What was tried
- **Puzzles.** About 3,800, in every grade and symmetry, were read back from their SVG and compared
  with a separate solver written for this review. Each had the right size, symmetry and answer, and
  every line of its steps held. The grade was checked up to 900 squares. Up to 200, so were the order
  of the extra numbers and that there's only one answer.
- **The limits.** Towns of 100 by 3 to 5 either way round, eleven of 99 or 100 a side, seeds 0 and
  2^64 - 1, and malformed and repeated options.
- **Panics.** None in 32,760 more runs with steps and up to 10,000 extra numbers, most at expert. The
  search gave up only on the sizes that README.md names.
- **Old seeds.** 400 runs gave the same bytes as 4d36b7c, from before the steps and the extra numbers,
  both without `--extra-numbers` and with 0.
- **Saving.** Links, loops of links, one file by two names, odd and long names, descriptors, slow pipes,
  a full or closed output, and limits on file size and open files. No reported failure changed a file.
  The runs were as root, so a file that the user may not write wasn't tried.
- **Pictures.** Five pages were looked at in a browser, with and without labels.

### For the owner to decide
README.md or NOTES.md names each of these gaps, or the time behind it. Each could still hurt a user.

1. **Should two runs on the same files take turns?** Starting `--width 5 --grade easy --puzzle p
   --answer a --steps s` with seeds 1 and 2 together left files from different puzzles in 27 of 2,000
   tries. Both runs exited with 0, and only the "no." in each file shows it.
2. **Should Ctrl-C wait for the save to finish?** README.md says that a crash can mix old and new
   files, and so can Ctrl-C. Sent within 20 ms of that command's start, it left new steps beside the old
   pictures in 7 of 500 tries. The next run mended that.
3. **Should the outputs be tried before the search?** `--width 100 --grade expert --seed 1 --puzzle
   missing/p.svg` works in silence for 217 seconds on a busy machine, and only then exits with 3 for
   the missing folder. Without `--seed`, such a run doesn't say which seed it used.
4. **Should extra numbers keep the grade, or always be the largest?** This is the open question in
   NOTES.md, and it comes up often. At 10 by 10 with `--extra-numbers 5` and seeds 1 to 200, one of the
   five largest was passed over in 4 medium, 48 hard and 69 expert puzzles, and 9 of the expert ones got
   too few. `--width 6 --height 5 --grade expert --seed 10` gets none, and the report doesn't say why.
5. **Should the command warn that one seed can give a puzzle away?** At 10 by 10, 23 of the first 200
   seeds, such as 18, give hard and expert the same town and lamps. Giving them different towns would
   break rule 6.
