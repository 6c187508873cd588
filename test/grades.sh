#!/bin/sh
# A large town comes out at every grade, with its lamps in the answer's picture alone.
set -eu

for grade in easy medium hard expert; do
  "$PROGRAM" --width 30 --grade "$grade" --seed 1 --puzzle puzzle.svg --answer answer.svg 2> report
  grep -q "made one 30 by 30 $grade puzzle" report
  grep -q ">$grade: " puzzle.svg
  [ "$(grep -c 'href="#lamp"' puzzle.svg)" = 0 ]
  lamps=$(grep -c 'href="#lamp"' answer.svg)
  grep -q "The answer has $lamps lamps" answer.svg
done
