#!/bin/sh
# Tests audit.awk itself, since the other scripts would all pass an audit that never failed.
set -eu

audit=$(dirname "$0")/audit.awk

lesson() {
  printf 'lesson %s\n length 1h\n car manual\n times Mon 09:00-14:00\n' "$1"
  printf ' pickup Mill, Park\n dropoff Mill, Park\n'
}

{
  printf 'school\n break 30m after 2h\n travel 20m\n'
  printf 'instructor Ann\n manual Mon 09:00-13:00\ninstructor Raj\n manual Mon 10:00-14:00\n'
  printf 'learner Bo\n cap 2h\nlearner Cy\n cap 3h\n'
  for name in Bo Bo Bo Cy Cy; do lesson "$name"; done
} > week

cat > plan <<'END'
Ann, Monday: 3h
  09:00-10:00  Bo  manual  Mill -> Park
  10:00-11:00  Cy  manual  Park -> Mill
  11:00-11:30  (break)
  11:30-12:30  Cy  manual  Mill -> Mill

Raj, Monday: 1h
  10:20-11:20  Bo  manual  Mill -> Mill

Not booked
  Bo, 1h manual (line 24): it would exceed the weekly cap of 2h, with 2h booked

Booked 4 of 5 lessons, 4h of 5h.
END
awk -f "$audit" week plan

# Takes an edit of the week, an edit of the plan, and what the audit should then say.
expect_fault() {
  sed "$1" week > edited_week
  sed "$2" plan > edited_plan
  if awk -f "$audit" edited_week edited_plan > out || ! grep -qF "$3" out; then
    echo "after '$1' and '$2', expected '$3', but got: $(cat out)"
    exit 1
  fi
}

expect_fault '' 's/Park -> Mill/Mill -> Mill/' 'the chain is broken'
expect_fault '' 's/10:00-11:00/09:59-10:59/' 'the instructor is in another lesson'
expect_fault '' 's/10:20-11:20/10:19-11:19/' "the learner can't be there"
expect_fault 's/manual Mon 10/automatic Mon 10/' '' "the instructor hasn't that car then"
expect_fault 's/09:00-13:00/09:00-12:29/' '' "the instructor hasn't that car then"
expect_fault 's/cap 2h/cap 119m/' '' 'the learner is over their cap'
expect_fault 's/after 2h/after 119m/' '' 'the instructor needs a break'
expect_fault 's/break 30m/break 31m/' 's/(break)/(wait)/' 'the instructor needs a break'
expect_fault 's/break 30m/break 31m/' '' 'the gap has the wrong name'
expect_fault '' '/(break)/d' 'a gap is missing'
expect_fault '14s/manual/automatic/' '' 'nobody asked for'
expect_fault 's/times Mon 09:00/times Mon 09:01/' '' 'nobody asked for'
expect_fault 's/dropoff Mill, Park/dropoff Mill/' '' 'nobody asked for'
expect_fault '' '/line 24/d' 'neither booked nor reported'
expect_fault '' '/line 24/p' 'reported twice'
expect_fault '' 's/line 24/line 30/' "isn't the request on that line"
expect_fault '' 's/Monday: 3h/Monday: 2h/' 'the wrong total'
expect_fault '' 's/4h of 5h/5h of 5h/' 'the totals are wrong'
expect_fault '' '$d' 'the totals are missing'

# A night's work, with a gap that's just long enough to start a new chain.
{
  printf 'school\n break 30m after 2h\n travel 30m\n'
  printf 'instructor Ann\n manual Mon-Tue 00:00-24:00\nlearner Bo\n cap 1h\nlearner Cy\n cap 1h\n'
  for name in Bo Cy; do lesson "$name" | sed 's/Mon 09:00-14:00/Mon-Tue 00:00-24:00/'; done
} > week

cat > plan <<'END'
Ann, Monday: 1h
  23:00-24:00  Bo  manual  Mill -> Park

Ann, Tuesday: 1h
  00:30-01:30  Cy  manual  Mill -> Mill

Booked 2 of 2 lessons, 2h of 2h.
END
awk -f "$audit" week plan

expect_fault 's/break 30m after 2h/break 31m after 3h/' '' 'the chain is broken'
expect_fault 's/travel 30m/travel 31m/' '' 'the chain is broken'
