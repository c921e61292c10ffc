#!/bin/sh
# Makes loose pages for each angle with the built program, $PROGRAM. It runs in an empty folder.
set -eu

for angle in 60 90 120; do
  "$PROGRAM" "$angle" 16 > listing 2> progress
  test "$(wc -l < listing)" -eq 12
  test "$(wc -l < progress)" -eq 16
  awk '{ print $NF }' listing | sort -c -n -r
  while read -r name _; do
    grep -q "then turn $angle" "book/$name"
  done < listing
done

code=0
"$PROGRAM" 45 5 2> error || code=$?
test "$code" -eq 2
grep -q '60, 90 or 120' error
