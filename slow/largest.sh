#!/bin/sh
# On the largest town, the steps are right and at most double the run's time. This takes minutes, so
# the gate doesn't run it. Run `stet build`, and then this from the project's top.
set -eu

project=$PWD
folder=$(mktemp -d)
trap 'rm -r "$folder"' EXIT
cd "$folder"

SIDE=100 PROGRAM="$project/tmp/main" "$project/test/steps.sh"
for grade in easy medium hard expert; do
  plain=$(cat "$grade.plain.seconds") explained=$(cat "$grade.explained.seconds")
  echo "$grade: $plain s, and $explained s with the steps"
  [ "$explained" -le $((2 * plain)) ]
done
