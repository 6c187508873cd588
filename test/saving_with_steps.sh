#!/bin/sh
# Saves the steps with both pictures, through real links, descriptors and pipes.
set -eu
. "$(dirname "$0")/helpers.sh"

mkdir work
cd work
make_small_puzzle --puzzle ../puzzle.svg --answer ../answer.svg --steps ../steps.txt 2> ../report
echo old > old
echo old > other
ln old old.hard
ln -s old old.link
ln -s new new.link
mkfifo pipe1 pipe2 pipe3
remember_files

for options in "puzzle answer steps picture" "puzzle steps answer steps" "answer steps puzzle steps"; do
  set -- $options
  for third in other other_new /dev/stdout; do
    for names in "old ./old" "old.hard old.link" "new ./new" "new new.link" "new.link new"; do
      check_refused 2 "--$1 and --$2 are one file" \
        make_small_puzzle "--$1" "${names% *}" "--$2" "${names#* }" "--$3" "$third"
    done

    for bad in missing/e . old/e /dev/fd/9; do
      check_refused 3 "couldn't write the $4: \"$bad" \
        make_small_puzzle "--$1" new.link "--$2" "$bad" "--$3" "$third" 9>&-
    done
  done
done

check_refused 2 "--puzzle and --answer are one file" \
  make_small_puzzle --puzzle new --answer new --steps new
check_refused 2 "--puzzle and --steps are one file" \
  make_small_puzzle --puzzle /dev/stdout --steps /dev/fd/1

# No picture is saved if the steps can't be sent.
to_full_device() { "$@" > /dev/full; }
check_refused 3 "couldn't write the steps" \
  to_full_device make_small_puzzle --puzzle old --answer new --steps /dev/stdout

# One reader can take the outputs in turn, whatever the order of the options.
timeout 60 cat pipe1 pipe2 pipe3 > ../received &
make_small_puzzle --steps pipe3 --answer pipe2 --puzzle pipe1 2> ../report
wait
cat ../puzzle.svg ../answer.svg ../steps.txt | cmp ../received -

make_small_puzzle --puzzle new.link --answer old.link --steps other_new 2> ../report
cmp new ../puzzle.svg
cmp old ../answer.svg
cmp other_new ../steps.txt
[ -L new.link ]
