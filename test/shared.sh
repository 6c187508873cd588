#!/bin/sh
# Names a colleague's file in a shared folder, along with two files that can't be put back as they
# were: one has a hard link, and the other can't be read.
set -eu

if [ "$(id -u)" != 0 ]; then
  echo "only root can make another user's files" > "$SKIP_FILE"
  exit 0
fi

me=0 colleague=12345

# A file that was replaced, even by the same bytes, has another inode or time.
list_files() { ls -lAi --time-style=full-iso . out | grep -v ' out$'; }

# Takes the folder's mode, its owner and the owner of out/a, and makes them in a new folder.
set_up() {
  cd "$top"
  rm -rf work
  mkdir work work/out
  cd work
  for file in out/a p s; do echo old > "$file"; done
  ln p p.hard
  ln -s out/a a.link
  chmod 200 s
  chmod 666 out/a
  chmod "$1" out
  chown "$2" out
  chown "$3" out/a
  before=$(list_files)
}

# Runs a command as the same user, with only the privileges that $privileges leaves it.
limited() {
  status=0
  setpriv --bounding-set="$privileges" --inh-caps=-all "$@" > ../printed 2> ../report || status=$?
}

is_refused() {
  [ "$status" = 3 ] && grep -q '"out/a.*access is denied' ../report && [ ! -s ../printed ] &&
    [ "$(list_files)" = "$before" ]
}

complain() {
  echo "$*: it exited with $status, and said: $(cat ../report)" >&2
  list_files >&2
  exit 1
}

top=$PWD
privileges=-all
set_up 1777 $colleague $colleague
limited "$PROGRAM" --width 5 --seed 3 --puzzle out/a --answer p --steps s
is_refused || complain "a colleague's file in their folder"
