#!/bin/sh
# A large town's steps place just the lamps that its answer shows, and their hardest kind is its
# grade. slow/largest.sh runs this for the largest town.
set -eu
. "$(dirname "$0")/helpers.sh"

side=${SIDE:-40}

lamps_in_answer() {
  squares "$1" | awk '
    function letter(n) { return sprintf("%c", 65 + n) }
    $1 == "lamp" { x = $2 / 48; print (x < 26 ? "" : letter(int(x / 26) - 1)) letter(x % 26) ($3 / 48 + 1) }
  ' | sort
}

lamps_in_steps() {
  sed -nE 's/^[0-9]+\. .* needs (a lamp|lamps) at (.*)\.$/\2/p' "$1" | tr -d ' ' | tr , '\n' | sort
}

hardest_kind() {
  for kind in What Blocking Last Counting; do
    if grep -qE "^[0-9]+\. $kind" "$1"; then echo "$kind" && return; fi
  done
}

# Saves the answer as NAME.svg, and the seconds that it took as NAME.seconds.
make_puzzle() {
  name=$1
  shift
  start=$(date +%s)
  "$PROGRAM" --width "$side" --grade "$grade" --seed 1 --answer "$name.svg" "$@" 2> "$name.report"
  echo $(($(date +%s) - start)) > "$name.seconds"
}

for pair in "easy Counting" "medium Last" "hard Blocking" "expert What"; do
  grade=${pair% *}
  make_puzzle "$grade.plain" &
  make_puzzle "$grade.explained" --steps steps.txt
  wait $!

  cmp "$grade.plain.report" "$grade.explained.report"
  [ "$(grep '^<use' "$grade.plain.svg" | grep -v moon)" = "$(grep '^<use' "$grade.explained.svg" | grep -v moon)" ]
  [ "$(lamps_in_steps steps.txt)" = "$(lamps_in_answer "$grade.plain.svg")" ]
  [ "$(hardest_kind steps.txt)" = "${pair#* }" ]
  [ "$(tail -n 1 steps.txt)" = Solved. ]
done
