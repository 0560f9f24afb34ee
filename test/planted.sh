#!/bin/sh
# Runs the built program on weeks whose best schedule is known, and checks that each plan keeps
# the rules, and how close it comes.
set -eu

generator=$(dirname "$0")/planted.awk
audit=$(dirname "$0")/audit.awk

# Takes the numbers of instructors, places and decoys, and the least share of the best, in percent.
expect_near_best() {
  awk -v instructors="$1" -v places="$2" -v decoys="$3" -v seed=11 -f "$generator" > week
  "$PROGRAM" week > out
  awk -f "$audit" week out
  hours=$(sed -n 's/^Booked .* lessons, \([0-9]*\)h.*/\1/p' out)
  best=$((40 * $1))
  echo "$1 instructors, $2 places, $3 decoys: ${hours}h of the best ${best}h"
  [ "$hours" -le "$best" ]
  [ $((100 * hours)) -ge $(($4 * best)) ]
}

expect_near_best 3 6 40 97
"$PROGRAM" week | cmp - out  # The same file gives the same plan.
expect_near_best 10 40 150 95
expect_near_best 30 25 400 93

# The largest week that README.md mentions has about 4,000 requests.
awk -v instructors=100 -v places=40 -v decoys=1200 -v seed=11 -f "$generator" > week
for effort in 1 0; do
  "$PROGRAM" week --effort "$effort" > out
  awk -f "$audit" week out
done

# It gets the same plan if every place is an address on the school's list. The school moves to the
# end, so that the lessons keep their lines.
{
  sed -e '1,2s/^/#/' -e 's/Place [0-9]*/"&, Leeds"/g' week
  sed -n 1,2p week
  awk 'BEGIN { for (n = 40; n >= 0; n--) print "  places \"Place " n ", Leeds\"" }'
} > listed
"$PROGRAM" listed --effort 0 | sed 's/, Leeds//g' | cmp - out
