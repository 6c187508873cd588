# What the scripts share. Each reads this file while it's still in the folder that it starts in.

# Lists a picture's buildings and lamps, as in "house 48 96 2". A blank building has no fourth word.
squares() {
  sed -nE 's/^<use href="#(house|lamp)[0-9]?" x="([0-9]+)" y="([0-9]+)"\/>(<text[^>]*>([0-4]))?.*/\1 \2 \3 \5/p' "$1" |
    LC_ALL=C sort
}

make_small_puzzle() { timeout 60 "$PROGRAM" --width 5 --seed 3 "$@"; }

# Root may write anything, so this goes before a command to drop its privileges.
plainly=
[ "$(id -u)" != 0 ] || plainly="setpriv --bounding-set=-all --inh-caps=-all"

top=$PWD

# Runs a command, and keeps its exit code in $status, and its outputs in $top/printed and $top/report.
attempt() {
  status=0
  "$@" > "$top/printed" 2> "$top/report" || status=$?
}

# Lists all that's below the current folder. A file that was replaced, even by the same bytes, has
# another inode or time.
list_files() { ls -lAiR --time-style=full-iso; }

remember_files() { remembered=$(list_files); }

files_are_unchanged() { [ "$(list_files)" = "$remembered" ]; }

# Takes an exit code, and some words of the message, in which * stands for any others. The last
# attempt has to have ended with those, printed nothing and changed no file.
is_refused() {
  case $(tail -n 1 "$top/report") in
    *$2*) [ "$status" = "$1" ] && [ ! -s "$top/printed" ] && files_are_unchanged ;;
    *) false ;;
  esac
}

# Takes the same as is_refused, and then a command to attempt.
check_refused() {
  code=$1 words=$2
  shift 2
  attempt "$@"
  is_refused "$code" "$words" || complain "$*"
}

# Takes a description of the last run, and fails the script.
complain() {
  echo "$1: it exited with $status, and said: $(cat "$top/report")" >&2
  list_files >&2
  exit 1
}
