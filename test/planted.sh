#!/bin/sh
# Runs the built program on weeks whose best schedule is known, and checks how close it comes.
set -eu

generator=$(dirname "$0")/planted.awk

# Takes the numbers of instructors, places and decoys, and the least share of the best, in percent.
expect_near_best() {
  awk -v instructors="$1" -v places="$2" -v decoys="$3" -v seed=11 -f "$generator" > week
  "$PROGRAM" week > out
  hours=$(sed -n 's/^Booked .* lessons, \([0-9]*\)h.*/\1/p' out)
  best=$((40 * $1))
  echo "$1 instructors, $2 places, $3 decoys: ${hours}h of the best ${best}h"
  [ "$hours" -le "$best" ]
  [ $((100 * hours)) -ge $(($4 * best)) ]
}

expect_near_best 3 6 40 97
"$PROGRAM" week | cmp - out  # The same file gives the same plan.
expect_near_best 10 40 150 95
expect_near_best 30 25 400 93
