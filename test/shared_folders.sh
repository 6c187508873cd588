#!/bin/sh
# Names a colleague's file in a shared folder, along with two files that can't be put back as they
# were: one has a hard link, and the other can't be read.
set -eu
. "$(dirname "$0")/helpers.sh"

if [ "$(id -u)" != 0 ]; then
  echo "only root can make another user's files" > "$SKIP_FILE"
  exit 0
fi

me=0 colleague=12345

# Takes the folder's mode, its owner and the owner of out/a, and makes them in a new folder.
set_up() {
  cd "$top"
  rm -rf work
  mkdir work work/out
  cd work
  for file in out/a p s; do echo old > "$file"; done
  ln p p.hard
  ln -s out/a a.link
  chmod 200 s
  chmod 666 out/a
  chmod "$1" out
  chown "$2" out
  chown "$3" out/a
  remember_files
}

# Runs a command as the same user, with only the privileges that $privileges leaves it.
limited() { attempt setpriv --bounding-set="$privileges" --inh-caps=-all "$@"; }

denial='"out/a*access is denied'

privileges=-all
set_up 1777 $colleague $colleague
limited "$PROGRAM" --width 5 --seed 3 --puzzle out/a --answer p --steps s
is_refused 3 "$denial" || complain "a colleague's file in their folder"

# Whatever the owners and the privileges, the command replaces out/a just if mv can. If it can't,
# nothing is changed or sent, and there's no search, which for a 3 by 3 hard puzzle would end with 1.
"$PROGRAM" --width 5 --seed 3 --puzzle ../puzzle --answer ../answer --steps ../steps 2> ../report
for privileges in +all -all -all,+fowner -fowner; do
  for place in "1777 $colleague $colleague" "1777 $colleague $me" "1775 $me $colleague" \
    "1775 $colleague 54321" "1733 $colleague $colleague" "777 $colleague $colleague"; do
    set_up $place
    limited mv -f p out/a
    mv_status=$status

    for names in "out/a p s" "s out/a p" "p s out/a" "a.link s p" "/dev/stdout out/a new"; do
      set -- $names
      set_up $place
      limited "$PROGRAM" --width 5 --seed 3 --puzzle "$1" --answer "$2" --steps "$3"
      if [ "$mv_status" = 0 ]; then
        [ "$1" != /dev/stdout ] || set -- ../printed "$2" "$3"
        [ "$status" = 0 ] && cmp "$1" ../puzzle && cmp "$2" ../answer && cmp "$3" ../steps
      else
        is_refused 3 "$denial" &&
          limited "$PROGRAM" --width 3 --grade hard --puzzle "$1" --answer "$2" --steps "$3" &&
          is_refused 3 "$denial"
      fi || complain "$names, with privileges $privileges, and mode and owners $place"
    done
  done
done

# Where everyone can write, a file that's neither mine nor the folder's owner's could be a trap.
for privileges in +all -all; do
  for owner in $me $colleague; do
    set_up 1777 $owner 54321
    limited "$PROGRAM" --width 3 --grade hard --puzzle p --answer out/a --steps s
    is_refused 3 "$denial" && grep -q "every user can write" ../report ||
      complain "a stranger's file"
  done
done
