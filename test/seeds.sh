#!/bin/sh
# The built program still makes the puzzles that its first version made. src/maker.tests has small
# ones in full. If a checksum differs, mend the search and leave the checksum alone.
set -eu

# Takes a checksum of the buildings, numbers and lamps, and then the options that should give them.
check() {
  expected=$1
  shift
  "$PROGRAM" "$@" --answer answer.svg
  actual=$(
    sed -nE 's/^<use href="#(house|lamp)[0-9]?" x="([0-9]+)" y="([0-9]+)"\/>(<text[^>]*>([0-4]))?.*/\1 \2 \3 \5/p' answer.svg |
      LC_ALL=C sort | cksum | cut -d ' ' -f 1
  )
  if [ "$actual" != "$expected" ]; then
    echo "$* made another puzzle: its checksum is $actual, and was $expected" >&2
    exit 1
  fi
}

check 1368682396 --seed 7
check 3081585745 --seed 1 --width 4 --grade expert
check 2260504571 --seed 2 --width 3 --height 40 --symmetry mirror --grade hard
check 1638284381 --seed 3 --width 15 --symmetry quarter-turn --grade expert
check 2480257372 --seed 4 --width 30 --grade easy
check 110910088 --seed 5 --width 40 --height 25 --grade hard
