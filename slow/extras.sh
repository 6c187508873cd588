#!/bin/sh
# On the largest town, the extra numbers are right at the grades that test/extras.sh leaves out. This
# takes minutes, so the gate doesn't run it. Run `stet build`, and then this from the project's top.
set -eu

project=$PWD
folder=$(mktemp -d)
trap 'rm -r "$folder"' EXIT
cd "$folder"

PROGRAM="$project/tmp/main" "$project/test/extras.sh" "100 medium" "100 hard" "100 expert"
