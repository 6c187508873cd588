#!/bin/sh
# Tries every pair of ways to name the pictures' files. Two files each get their picture. One file
# gets the puzzle, and the command exits with 2, since the answer has nowhere to go.
set -eu

make_puzzle() { "$PROGRAM" --width 5 --seed 3 "$@"; }

make_puzzle --puzzle puzzle.svg --answer answer.svg 2> report

failures=0
complain() {
  echo "--puzzle $puzzle --answer $answer, $1: it exited with $status" >&2
  failures=$((failures + 1))
}

# Saves the pictures, with the file `a` open as standard output and as descriptor 3, and `b` as
# descriptor 4. Each file also has a symbolic link and a hard link.
save() {
  for file in a b; do
    rm -f "$file" "$file.link" "$file.hard"
    : > "$file"
    ln -s "$file" "$file.link"
    ln "$file" "$file.hard"
  done

  status=0
  make_puzzle --puzzle "$puzzle" --answer "$answer" > a 3> a 4> b 2> report || status=$?
}

# Takes a name that the command was given, and the picture that it should now lead to.
holds() {
  case $1 in
    /dev/stdout | /dev/fd/3) cmp -s a "$2" ;;
    /dev/fd/4) cmp -s b "$2" ;;
    *) cmp -s "$1" "$2" ;;
  esac
}

names_of_a="a ./a a.link a.hard /dev/stdout /dev/fd/3"
names_of_b="b ./b b.link b.hard /dev/fd/4"

for puzzle in $names_of_a; do
  for answer in $names_of_a; do
    save
    [ "$status" = 2 ] && holds "$puzzle" puzzle.svg || complain "which are one file"
  done

  for answer in $names_of_b; do
    save
    [ "$status" = 0 ] && holds "$puzzle" puzzle.svg && holds "$answer" answer.svg ||
      complain "which are two files"
  done
done

[ "$failures" = 0 ]
