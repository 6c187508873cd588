#!/bin/sh
# Sends outputs to descriptors that lead to files.
set -eu
. "$(dirname "$0")/helpers.sh"

"$PROGRAM" --width 5 --seed 1 --steps first 2> report
"$PROGRAM" --width 5 --seed 2 --steps second 2> report

# A descriptor takes only one run, and says why.
for seed in 1 2; do
  "$PROGRAM" --width 5 --seed $seed --steps /dev/fd/3 2> report || [ "$?, $seed" = "3, 2" ]
done 3> all
cmp all first
grep "isn't empty" report | grep -q "/dev/stdout can collect several runs" || { cat report >&2; exit 1; }

for seed in 1 2; do "$PROGRAM" --width 5 --seed $seed --steps /dev/stdout 2> report; done > all
cat first second | cmp all -

# Takes a mode for `file`, its contents, a redirection to it, and the true reason for refusing that.
# There's no 3 by 3 hard puzzle, so a refusal came before the search.
check_reason() {
  rm -f file
  printf %s "$2" > file
  status=0
  (
    eval "exec $number$3"
    chmod "$1" file
    exec $plainly "$PROGRAM" --width 3 --grade hard "--$option" "/dev/fd/$number" 2> report
  ) || status=$?
  chmod 644 file
  [ "$status" = 3 ] && grep -q "\"/dev/fd/$number.*$4" report && [ "$(cat file)" = "$2" ] ||
    complain "--$option $number$3, with mode $1 and \"$2\""
}

for option in puzzle answer steps; do
  for number in 3 4 5 6 7 8 9; do
    for redirection in ">> file" "<> file" "< file"; do
      check_reason 644 old "$redirection" "isn't empty"
      check_reason 200 old "$redirection" "isn't empty"
      check_reason 444 old "$redirection" "access is denied"
      check_reason 444 "" "$redirection" "access is denied"
    done

    check_reason 644 old ">&-" '\(no such file\|is invalid\)'
  done
done
