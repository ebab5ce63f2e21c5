#!/bin/sh
# Finding the top 10 of 1,000 items has to take under a second, however the questions are taken.
set -eu

folder=$(mktemp -d)
trap 'rm -rf "$folder"' EXIT
stet build bench/main.stet -o "$folder/bench"
"$folder/bench" 10/1000 > "$folder/printed"
cat "$folder/printed"
test "$(grep -Ec ', [0-9]{1,3} ms at most$' "$folder/printed")" = 2

# So do `correct` and `retract` in a full ranking of 1,000, even if every pair has been answered.
stet build bench/corrections.stet -o "$folder/corrections"
"$folder/corrections" 1000 > "$folder/printed"
cat "$folder/printed"
test "$(grep -Ec ': [0-9]{1,3} ms at most$' "$folder/printed")" = 4
