#!/bin/sh
# In a large town, the extra numbers are exact and as many as reported, and nothing else changes.
# Each argument is a side and a grade. slow/extras.sh runs this for the largest town's harder grades.
set -eu
. "$(dirname "$0")/helpers.sh"

[ $# -gt 0 ] || set -- "30 medium" "30 hard" "30 expert" "100 easy"

has_exact_numbers() {
  awk '
    $1 == "lamp" { beside[$2 - 48, $3]++; beside[$2 + 48, $3]++; beside[$2, $3 - 48]++; beside[$2, $3 + 48]++ }
    NF == 4 { number[$2, $3] = $4 }
    END { for (building in number) if (number[building] != beside[building] + 0) exit 1 }
  ' "$1"
}

for town in "$@"; do
  options="--width ${town% *} --grade ${town#* } --seed 1"
  "$PROGRAM" $options --answer plain.svg 2> plain.report &
  "$PROGRAM" $options --extra-numbers 10000 --answer filled.svg --steps steps.txt 2> filled.report
  wait $!

  squares plain.svg > plain
  squares filled.svg > filled
  [ "$(cut -d ' ' -f 1-3 plain)" = "$(cut -d ' ' -f 1-3 filled)" ]
  [ -z "$(LC_ALL=C comm -23 plain filled | awk 'NF == 4')" ]
  has_exact_numbers filled

  count=$(LC_ALL=C comm -13 plain filled | awk 'END { print NR }')
  [ "$(cat filled.report)" = "$(cat plain.report), with $count extra numbers" ]
  [ "$count" -gt 0 ]
  [ "$(tail -n 1 steps.txt)" = Solved. ]
done
