#!/bin/sh
# Stops real runs with one signal. The files are then all old or all new, with nothing beside them.
set -eu
. "$(dirname "$0")/helpers.sh"

options="--width 5 --grade easy --puzzle p --answer a --steps s"
microseconds() { echo $(($(date +%s%N) / 1000)); }

mkdir old new
(cd old && "$PROGRAM" $options --seed 1 2> ../report)
started=$(microseconds)
(cd new && "$PROGRAM" $options --seed 2 2> ../report)
run_time=$(($(microseconds) - started))

# Takes a signal, the seconds until it's sent and a command, and runs that on a copy of the old files.
# A command that outlasts its signal by $grace seconds is killed.
stop() {
  signal=$1 delay=$2
  shift 2
  rm -rf work
  cp -r old work
  status=0
  (cd work && exec timeout --foreground --preserve-status -s "$signal" -k "$grace" "$delay" "$@") \
    2> report || status=$?
}

ended_by_signal() { [ "$status" -gt 128 ] && [ "$(kill -l "$status")" = "$signal" ]; }
files_are() { diff -r "$1" work > differences; }

complain_of_stop() { complain "$signal after $delay s, $1"; }

# The moments are spread over a whole run. Other tests may be keeping the disk busy, so this doesn't
# time the stop.
grace=60
for moment in $(seq 300); do
  for signal in INT TERM HUP; do
    stop $signal "$((run_time * moment / 300 + 1))e-6" "$PROGRAM" $options --seed 2
    if files_are new; then
      [ "$status" = 0 ] || ended_by_signal
    else
      files_are old && ended_by_signal
    fi || complain_of_stop "with three files to save"
  done
done

mkfifo unopened unread
grace=1
for signal in INT TERM HUP; do
  stop $signal 0.5 "$PROGRAM" --width 100 --grade expert --puzzle new --answer other --steps s
  ended_by_signal && files_are old || complain_of_stop "during the search"

  stop $signal 0.5 "$PROGRAM" --width 5 --puzzle p --answer ../unopened --steps new
  ended_by_signal && files_are old || complain_of_stop "while a pipe has no reader"
done

# This fills the pipe, which nobody reads.
exec 3<> unread
timeout 0.5 cat /dev/zero >&3 || [ $? = 124 ]
for signal in INT TERM HUP; do
  for stream in ../unread /dev/stdout /dev/fd/3; do
    stop $signal 0.5 "$PROGRAM" --width 5 --puzzle p --answer $stream --steps new >&3
    ended_by_signal && files_are old || complain_of_stop "while $stream is full"
  done
done

# Under nohup, hang-ups change nothing, however many come. The shell ignores them as nohup would.
for try in $(seq 20); do
  rm -rf work report
  cp -r old work
  (
    cd work
    trap '' HUP
    "$PROGRAM" $options --seed 2 2> ../report &
    while [ ! -s ../report ] && kill -HUP $! 2> /dev/null; do :; done
    wait $!
  )
  files_are new
done
