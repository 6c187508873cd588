#!/bin/sh
# Saves the steps with both pictures, through real links, descriptors and pipes.
set -eu

make_puzzle() { timeout 60 "$PROGRAM" --width 5 --seed 3 "$@" 2> ../report; }

# A file that was replaced, even by the same bytes, has another inode or time.
list_files() { ls -lAi --time-style=full-iso; }

mkdir work
cd work
make_puzzle --puzzle ../puzzle.svg --answer ../answer.svg --steps ../steps.txt
echo old > old
echo old > other
ln old old.hard
ln -s old old.link
ln -s new new.link
mkfifo pipe1 pipe2 pipe3
before=$(list_files)

# Takes an exit code, some words of the message, and the options of a run that has to do nothing.
check_refused() {
  expected=$1 message=$2
  shift 2
  status=0
  make_puzzle "$@" > ../printed || status=$?
  [ "$status" = "$expected" ] && grep -qF -- "$message" ../report && [ ! -s ../printed ] &&
    [ "$(list_files)" = "$before" ] && return

  echo "$*: it exited with $status, and said: $(cat ../report)" >&2
  exit 1
}

for options in "puzzle answer steps picture" "puzzle steps answer steps" "answer steps puzzle steps"; do
  set -- $options
  for third in other other_new /dev/stdout; do
    for names in "old ./old" "old.hard old.link" "new ./new" "new new.link" "new.link new"; do
      check_refused 2 "--$1 and --$2 are one file" "--$1" "${names% *}" "--$2" "${names#* }" "--$3" "$third"
    done

    for bad in missing/e . old/e /dev/fd/9; do
      check_refused 3 "couldn't write the $4: \"$bad" "--$1" new.link "--$2" "$bad" "--$3" "$third" 9>&-
    done
  done
done

check_refused 2 "--puzzle and --answer are one file" --puzzle new --answer new --steps new
check_refused 2 "--puzzle and --steps are one file" --puzzle /dev/stdout --steps /dev/fd/1

# No picture is saved if the steps can't be sent.
status=0
make_puzzle --puzzle old --answer new --steps /dev/stdout > /dev/full || status=$?
[ "$status" = 3 ]
grep -q "couldn't write the steps" ../report
[ "$(list_files)" = "$before" ]

# One reader can take the outputs in turn, whatever the order of the options.
timeout 60 cat pipe1 pipe2 pipe3 > ../received &
make_puzzle --steps pipe3 --answer pipe2 --puzzle pipe1
wait
cat ../puzzle.svg ../answer.svg ../steps.txt | cmp ../received -

make_puzzle --puzzle new.link --answer old.link --steps other_new
cmp new ../puzzle.svg
cmp old ../answer.svg
cmp other_new ../steps.txt
[ -L new.link ]
