# Reviews

## 2027-01-08, of 5fd28fc

**No bug found.**

### What was tried
- **Puzzles.** About 3,800, in every grade and symmetry, were read back from their SVG and compared
  with a separate solver written for this review. Each had the right size, symmetry and answer, and
  every line of its steps held. The grade was checked up to 900 squares. Up to 200, so were the order
  of the extra numbers and that there's only one answer.
- **The limits.** Towns of 100 by 3 to 5 either way round, eleven of 99 or 100 a side, seeds 0 and
  2^64 - 1, and malformed and repeated options.
- **Panics.** None in 32,760 more runs with steps and up to 10,000 extra numbers, most at expert. The
  search gave up only on the sizes that README.md names.
- **Old seeds.** 400 runs gave the same bytes as 4d36b7c, from before the steps and the extra numbers,
  both without `--extra-numbers` and with 0.
- **Saving.** Links, loops of links, one file by two names, odd and long names, descriptors, slow pipes,
  a full or closed output, and limits on file size and open files. No reported failure changed a file.
  The runs were as root, so a file that the user may not write wasn't tried.
- **Pictures.** Five pages were looked at in a browser, with and without labels.

### For the owner to decide
README.md or NOTES.md names each of these gaps, or the time behind it. Each could still hurt a user.

1. **Should two runs on the same files take turns?** Starting `--width 5 --grade easy --puzzle p
   --answer a --steps s` with seeds 1 and 2 together left files from different puzzles in 27 of 2,000
   tries. Both runs exited with 0, and only the "no." in each file shows it.
2. **Should Ctrl-C wait for the save to finish?** README.md says that a crash can mix old and new
   files, and so can Ctrl-C. Sent within 20 ms of that command's start, it left new steps beside the old
   pictures in 7 of 500 tries. The next run mended that.
3. **Should the outputs be tried before the search?** `--width 100 --grade expert --seed 1 --puzzle
   missing/p.svg` works in silence for 217 seconds on a busy machine, and only then exits with 3 for
   the missing folder. Without `--seed`, such a run doesn't say which seed it used.
4. **Should extra numbers keep the grade, or always be the largest?** This is the open question in
   NOTES.md, and it comes up often. At 10 by 10 with `--extra-numbers 5` and seeds 1 to 200, one of the
   five largest was passed over in 4 medium, 48 hard and 69 expert puzzles, and 9 of the expert ones got
   too few. `--width 6 --height 5 --grade expert --seed 10` gets none, and the report doesn't say why.
5. **Should the command warn that one seed can give a puzzle away?** At 10 by 10, 23 of the first 200
   seeds, such as 18, give hard and expert the same town and lamps. Giving them different towns would
   break rule 6.

## 2027-01-08, second review, of 9615c68

**No bug found.** This one looked where the review above didn't.

### What was tried
- **The order of the steps, and which are dropped.** About 11,200 puzzles, of 4 to 32 a side and with
  and without extra numbers, were worked afresh from their SVG by a new solver. Every numbered line
  matched. Each of their 19,500 what-ifs kept to three rounds, was printed round by round, named the
  first broken rule and had no line to spare. None of the 1,485 that were checked had a spare number.
- **The rare line that a reader could skip,** which NOTES.md allows, came up once, and does no harm:
  step 8 of `--width 7 --grade expert --symmetry quarter-turn --seed 566095585`.
- **Permissions,** with root's privileges dropped: read-only and write-only files and folders, a
  colleague's files, shared folders, someone else's link and odd umasks. Only gap 6 changed a file in a
  run that failed.
- **Other saves.** Names with `/./` in them or through a linked folder, long names that start alike, a
  name that's another output's draft, a 1 GB old file, and a folder replaced during the search.
- **Time.** With mirror and quarter-turn at 100 by 100, in every grade, the steps added at most 12%.
  The slowest of 840 runs at 25 by 25, 100 by 7 and 8 by 100 took 2.3 seconds.
- **Repeats.** About 23,000 runs at 3 to 10 a side were compared with those of other seeds (gap 7).
- **Pictures.** The longest seed on the narrowest page, and the labels at column CV and row 100, in a
  browser.

### For the owner to decide
These are in addition to the five above.

6. **Is it enough that a failed run puts back only a file's contents?** README.md names this gap, and a
   shared folder reaches it. Let `out` be a colleague's folder with mode 1777, and `out/a` their file
   with mode 666. Then `--width 5 --seed 3 --puzzle out/a --answer p --steps s` exits with 3, but only
   after it has replaced `p` and `s`. `p` got its contents back, but with a new date and the runner as
   its owner, and cut off from its hard link. `s`, with mode 200, lost its old contents.
7. **Should README.md warn that two seeds can give one puzzle?** It says to give each puzzle on a page
   its own seed, which isn't enough for small towns. `--width 6 --symmetry mirror --grade hard` gives
   the same puzzle for seeds 15 and 16. At easy, seeds 1 to 200 gave 150 different puzzles for that
   town, and 195 for `--width 5`. There were no repeats at 8 by 8 or 10 by 10.
8. **Should a descriptor take more than one run's output?** README.md says that /dev/fd/3 counts as a
   pipe even if it leads to a file, but it's refused unless that file is empty. In `for s in 1 2; do
   tmp/main --width 5 --seed $s --steps /dev/fd/3; done 3> all.txt`, the second run exits with 3 and
   "access is denied". Nothing is lost, and the same loop works with /dev/stdout.
