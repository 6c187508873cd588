#!/bin/sh
# The built program still makes the puzzles that its first version made. src/maker.tests has small
# ones in full. If a checksum differs, mend the search and leave the checksum alone.
set -eu
. "$(dirname "$0")/helpers.sh"

# Lists the buildings, numbers and lamps of the puzzle that these options give.
one_puzzle() {
  "$PROGRAM" "$@" --answer answer.svg 2> report
  squares answer.svg
}

forty_puzzles() {
  for seed in $(seq 40); do one_puzzle "$@" --seed "$seed"; done
}

# Takes a checksum, and then the command whose output should have it.
check() {
  expected=$1
  shift
  actual=$("$@" | cksum | cut -d ' ' -f 1)
  if [ "$actual" != "$expected" ]; then
    echo "$*: the checksum is $actual, and was $expected" >&2
    exit 1
  fi
}

check 1368682396 one_puzzle --seed 7
check 3081585745 one_puzzle --seed 1 --width 4 --grade expert
check 2260504571 one_puzzle --seed 2 --width 3 --height 40 --symmetry mirror --grade hard
check 1638284381 one_puzzle --seed 3 --width 15 --symmetry quarter-turn --grade expert
check 2480257372 one_puzzle --seed 4 --width 30 --grade easy
check 110910088 one_puzzle --seed 5 --width 40 --height 25 --grade hard

# These are the longest, the tallest and the largest towns.
check 3781136124 one_puzzle --seed 1 --width 100 --height 3 --grade easy
check 2178677238 one_puzzle --seed 2 --width 3 --height 100 --grade hard
check 1208492485 one_puzzle --seed 1 --width 100 --grade easy

# A small change, such as when a town is abandoned, only alters a few seeds' puzzles.
check 2319625185 forty_puzzles --width 4 --grade easy
check 1704840316 forty_puzzles --width 6 --grade easy --symmetry mirror
check 2725384541 forty_puzzles --width 6 --grade medium --symmetry quarter-turn
check 1615810539 forty_puzzles --width 7 --height 5 --grade hard
check 2113407127 forty_puzzles --width 8 --grade expert --symmetry mirror

# These are from the first version that had extra numbers.
check 920799131 forty_puzzles --width 7 --grade medium --extra-numbers 3
check 46598744 forty_puzzles --width 7 --grade expert --extra-numbers 3

# Separate runs with one seed print the same bytes.
"$PROGRAM" --seed 5 > first.svg
"$PROGRAM" --seed 5 > second.svg
cmp first.svg second.svg
[ "$(tail -n 1 first.svg)" = '</svg>' ]
