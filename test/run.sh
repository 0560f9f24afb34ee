#!/bin/sh
# Tests the output and exit codes of the built program, $PROGRAM. It runs in an empty folder.
set -eu

audit=$(dirname "$0")/audit.awk

# Runs a command, saves what it prints in the files out and err, and checks its exit code.
expect_exit() {
  expected_code=$1
  shift
  code=0
  "$@" > out 2> err || code=$?
  if [ "$code" != "$expected_code" ]; then
    echo "$*: expected exit code $expected_code, but got $code: $(cat err)"
    exit 1
  fi
}

expect_text() {
  grep -qF -- "$2" "$1" || { echo "expected '$2' in $1, but got: $(cat "$1")"; exit 1; }
}

printf 'learner Bo\n' > in
expect_exit 1 "$PROGRAM" in
expect_text err 'line 1: this learner needs a "cap" line'

expect_exit 2 "$PROGRAM" missing
expect_text err 'no such file or folder'

expect_exit 0 "$PROGRAM" --help
expect_text out usage

# A week of very short lessons has hundreds in each day. The best is 11h on each of five days.
awk 'BEGIN {
  print "instructor Ann\n manual Mon-Fri 08:00-20:00\n break 30m after 4h"
  for (n = 0; n < 1000; n++) {
    print "learner L" n "\n cap 1h\nlesson L" n "\n length 5m\n car manual"
    print " times Mon-Fri 08:00-20:00\n pickup Mill\n dropoff Mill"
  }
}' > short
expect_exit 0 "$PROGRAM" short --effort 1
expect_text out 'Booked 660 of 1,000 lessons'
awk -f "$audit" short out

# The larger example.
example=$(dirname "$0")/../examples/week.txt
expect_exit 0 "$PROGRAM" "$example"
awk -f "$audit" "$example" out
expect_text out '  14:00-15:00  Ed       manual  Station -> Mill Lane'
expect_text out 'Booked 7 of 10 lessons, 11h of 14h.'

# And its replan.
mv out plan
sed 40,46d "$example" > edited
expect_exit 0 "$PROGRAM" edited --keep plan
expect_text out '  Ed: was Mon 11:00-12:00 with Ann Price, manual, College -> Station (no longer asked'
expect_text out 'Booked 5 of 9 lessons, 8h of 13h.'
expect_text out 'Kept 5 of 7 promised lessons.'

# A direction mark in a request that's then cancelled.
sed "30s/Station/&$(printf '\342\200\254')/" "$example" > marked
"$PROGRAM" marked | cmp - plan
sed 26,32d marked > edited
expect_exit 0 "$PROGRAM" edited --keep plan
expect_text out 'Kept 7 of 7 promised lessons.'

# A midweek replan, in which Raj swaps Monday afternoon for Monday morning and Tuesday afternoon.
sed 's/Mon 13:00-17:00/Mon 09:00-12:00, Tue 13:00-17:00/' "$example" > edited
expect_exit 0 "$PROGRAM" edited --keep plan
expect_text out '  Dina: now Mon 09:00-11:00 with Raj Patel'
expect_exit 0 "$PROGRAM" edited --keep plan --from 'Mon 12:00'
expect_text out '  Dina: now Tue 13:00-15:00 with Raj Patel, automatic, Library -> Library'
expect_text out 'Booked 6 of 10 lessons, 9h30m of 14h.'
expect_text out 'Kept 5 of 7 promised lessons.'

# A plan that can't be written mustn't look like a success.
if [ -c /dev/full ]; then
  expect_exit 3 sh -c '"$PROGRAM" "$1" > /dev/full' sh "$example"
  expect_text err 'the output is incomplete'
fi
