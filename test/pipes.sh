#!/bin/sh
# Sends each picture in turn to a pipe or a device, with the other one going to a file. The file
# changes only if the sending succeeds.
set -eu
. "$(dirname "$0")/helpers.sh"

make_puzzle() { make_small_puzzle "$@" 2> report; }

make_puzzle --puzzle puzzle.svg --answer answer.svg
mkfifo pipe other_pipe
mkdir work

# Checks the last run, whose sending failed.
check_unchanged() {
  [ "$status" = 3 ] && grep -q "couldn't write the picture" report &&
    [ "$(ls -A work)" = old ] && [ "$(cat work/old)" = old ] ||
    complain "--$sent couldn't be sent, with --$saved $file"
}

for options in "puzzle answer" "answer puzzle"; do
  sent=${options% *} saved=${options#* }
  echo old > work/old
  for file in work/old work/new; do
    for stream in /dev/stdout /dev/full; do
      status=0
      make_puzzle "--$sent" "$stream" "--$saved" "$file" > /dev/full || status=$?
      check_unchanged
    done

    # Descriptor 4 is a pipe whose reader has gone.
    exec 3<> pipe 4> pipe 3<&-
    for stream in /dev/stdout /dev/fd/1 /dev/fd/4; do
      status=0
      make_puzzle "--$sent" "$stream" "--$saved" "$file" >&4 || status=$?
      check_unchanged
    done

    exec 4>&-

    # It's stopped while it waits for the pipe to get a reader.
    timeout 0.5 "$PROGRAM" --width 5 "--$sent" pipe "--$saved" "$file" 2> report || [ $? = 124 ]
    [ "$(ls -A work)" = old ]
    [ "$(cat work/old)" = old ]
  done

  timeout 60 cat pipe > received &
  make_puzzle "--$sent" pipe "--$saved" work/old
  wait
  cmp received "$sent.svg"
  cmp work/old "$saved.svg"

  # Nothing is sent if the file turns out to be too large.
  [ -z "$(ulimit -f 1 && make_puzzle "--$sent" /dev/stdout "--$saved" work/new || :)" ]
  grep -q "too large" report
done

# One reader can take the puzzle from one pipe, and only then open the answer's.
timeout 60 cat pipe other_pipe > received &
make_puzzle --puzzle pipe --answer other_pipe
wait
cat puzzle.svg answer.svg | cmp received -
