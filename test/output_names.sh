#!/bin/sh
# Tries every pair of ways to name the pictures' files. Two that can be written each get their
# picture. Any other pair changes nothing, and exits with 2 if it's one file, and otherwise with 3.
set -eu
. "$(dirname "$0")/helpers.sh"

make_small_puzzle --puzzle puzzle.svg --answer answer.svg 2> report

# Takes what's special about the two names.
complain_of_pair() { complain "--puzzle $puzzle --answer $answer, $1"; }

with_descriptors() { "$@" >> a 3>> a 4>> b 9>&-; }

# Saves the pictures in a new folder. The empty file `a` is open as standard output and as
# descriptor 3, and `b` as descriptor 4. Each has a symbolic link and a hard link. The files `c` and
# `d` don't exist yet, and each has a symbolic link.
save() {
  cd "$top"
  rm -rf work
  mkdir work work/folder
  cd work
  for file in a b; do
    : > "$file"
    ln "$file" "$file.hard"
  done

  for file in a b c d; do ln -s "$file" "$file.link"; done
  ln -s /dev/stdout stdout.link
  ln -s loop loop

  remember_files
  attempt with_descriptors make_small_puzzle --puzzle "$puzzle" --answer "$answer"
}

# Takes a name that the command was given, and the picture that it should now lead to.
holds() {
  case $1 in
    /dev/stdout | stdout.link | /dev/fd/3) cmp -s a "$top/$2" ;;
    /dev/fd/4) cmp -s b "$top/$2" ;;
    *) cmp -s "$1" "$top/$2" ;;
  esac
}

names_of_a="a ./a a.link a.hard /dev/stdout stdout.link /dev/fd/3"
names_of_b="b ./b b.link b.hard /dev/fd/4"
names_of_c="c ./c folder/../c c.link"
names_of_d="d d.link"
unwritable="missing/e folder a/e loop /dev/fd/9"

for names in "$names_of_a" "$names_of_c"; do
  for puzzle in $names; do
    for answer in $names; do
      save
      is_refused 2 "one file, so nothing was saved" || complain_of_pair "which are one file"
    done
  done
done

# This name is known to be the same file, though nothing could be saved by it.
puzzle=/dev/fd/4 answer=/proc/self/fd/4
save
is_refused 2 "one file, so nothing was saved" || complain_of_pair "which are one file"

for puzzle in $names_of_a $names_of_c; do
  for answer in $names_of_b $names_of_d; do
    save
    [ "$status" = 0 ] && holds "$puzzle" puzzle.svg && holds "$answer" answer.svg ||
      complain_of_pair "which are two files"
  done
done

for bad in $unwritable; do
  puzzle=$bad answer=$bad
  save
  is_refused 3 "couldn't write the picture: \"$bad" || complain_of_pair "with nowhere for either"

  for good in $names_of_a $names_of_c; do
    puzzle=$good answer=$bad
    save
    is_refused 3 "couldn't write the picture: \"$bad" || complain_of_pair "with nowhere for the answer"

    puzzle=$bad answer=$good
    save
    is_refused 3 "couldn't write the picture: \"$bad" || complain_of_pair "with nowhere for the puzzle"
  done
done
