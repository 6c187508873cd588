#!/bin/sh
# Names real files and pipes for the largest town, whose search takes over a minute. A bad one is
# refused at once, and good ones are left alone during the search.
set -eu
. "$(dirname "$0")/helpers.sh"

largest="--width 100 --grade expert --seed 1"
make_largest() { timeout 10 $plainly "$PROGRAM" $largest "$@"; }

mkdir work work/locked
cd work
for file in old read_only locked/old; do echo old > "$file"; done
ln -s new new.link
mkfifo pipe read_only_pipe
chmod a-w read_only read_only_pipe locked
trap 'chmod u+w locked' EXIT
remember_files

# Opening `pipe` would wait forever.
check_refused 3 'missing/new*no such file' make_largest --puzzle pipe --answer new --steps missing/new
check_refused 3 "locked*it's a folder" make_largest --puzzle pipe --answer new --steps locked
check_refused 2 'are one file' make_largest --puzzle pipe --answer new --steps new.link
check_refused 2 'are one file' make_largest --puzzle pipe --answer ./pipe
for bad in read_only read_only_pipe locked/old locked/new; do
  check_refused 3 "$bad*access is denied" make_largest --puzzle pipe --answer old --steps "$bad"
done

# Nothing can clean up after KILL, so this shows what's there during the search. If the pipe were
# opened, its reader would end with 0.
for outputs in "--puzzle new.link --answer other --steps old" "--puzzle pipe --answer new --steps other"; do
  timeout 3 cat pipe &
  timeout --foreground -s KILL 2 "$PROGRAM" $largest $outputs || [ $? = 137 ]
  status=0
  wait $! || status=$?
  [ "$status" = 124 ]
  files_are_unchanged
done

# A folder that goes missing during a search of some seconds is noticed before anything is sent.
mkdir ../gone
"$PROGRAM" --width 80 --seed 1 --puzzle /dev/stdout --answer old --steps ../gone/new \
  > ../printed 2> ../report &
sleep 0.3
mv ../gone ../moved
status=0
wait $! || status=$?
[ "$status" = 3 ]
[ ! -s ../printed ]
files_are_unchanged
