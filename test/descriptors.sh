#!/bin/sh
# Sends outputs to descriptors that lead to files.
set -eu

"$PROGRAM" --width 5 --seed 1 --steps first 2> report
"$PROGRAM" --width 5 --seed 2 --steps second 2> report

# A descriptor takes only one run, and says why.
for seed in 1 2; do
  "$PROGRAM" --width 5 --seed $seed --steps /dev/fd/3 2> report || [ "$?, $seed" = "3, 2" ]
done 3> all
cmp all first
grep "isn't empty" report | grep -q "/dev/stdout can collect several runs" || { cat report >&2; exit 1; }

for seed in 1 2; do "$PROGRAM" --width 5 --seed $seed --steps /dev/stdout 2> report; done > all
cat first second | cmp all -
