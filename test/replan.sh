#!/bin/sh
# Replans large weeks with the built program, and holds each new plan against the rules and the old.
set -eu

generator=$(dirname "$0")/planted.awk
audit=$(dirname "$0")/audit.awk

# Prints a plan's lessons as its changes would give them, without "was" or "now".
lessons() {
  awk -F '  +' '/^[^ ]/ { split($0, part, /, |: /) }
    NF == 5 { print $3 ": " substr(part[2], 1, 3) " " $2 " with " part[1] ", " $4 ", " $5 }' "$1"
}

changes() { sed -n "s/^  \(.*\): $1 \([^(]*[^( ]\).*/\1: \2/p" out; }

# Takes a week, the effort, the most promises that may be lost and perhaps a time for --from, and
# replans the file "plan".
expect_replan() {
  "$PROGRAM" "$1" --keep plan --effort "$2" ${4:+--from "$4"} > out
  sed -e '/^Changes$/,/^$/d' -e '/^Kept /d' out > plain
  awk -f "$audit" "$1" plain
  { lessons plan; changes now; } | sort > before
  { lessons out; changes was; } | sort | cmp - before
  echo "$1: $(tail -n 1 out)"
  [ "$(changes was | wc -l)" -le "$3" ]
}

# Prints those of a plan's lessons that start before Wed 12:15.
past() { lessons "$1" | grep -E ': (Mon|Tue|Wed (0|1[01]|12:0|12:1[0-4]))'; }

# Takes a week and the most promises that may be lost. The past has to stay exactly as it was.
expect_midweek_replan() {
  expect_replan "$1" 1 "$2" 'Wed 12:15'
  past plan > begun
  past out | cmp - begun
}

# Prints the week with the first instructor off from Thursday. They have up to 16 lessons to lose.
absent() { awk '/Mon-Fri/ && !seen++ { sub(/Mon-Fri/, "Mon-Wed") } 1' week; }

# Prints the week without every nth lesson.
cancel() { awk -v n="$1" '/^lesson/ { skips = ++seen % n == 0 } !skips' week; }

awk -v instructors=3 -v places=6 -v decoys=40 -v seed=11 -f "$generator" > week
"$PROGRAM" week > plan
expect_replan week 10 0

# One cancellation costs at most its own promise and the shorter side of its day, of up to 8 lessons.
for n in 70 80 90 100 110 120; do
  cancel "$n" > cancelled
  expect_replan cancelled 10 4
done

"$PROGRAM" cancelled --keep plan | cmp - out  # The same files give the same plan.

absent > shortened
expect_midweek_replan shortened 16

# With every instructor replaced, nothing can be kept, and the week is as full as a fresh one.
sed 's/^instructor /&New /' week > replaced
expect_replan replaced 10 "$(lessons plan | wc -l)"
[ "$(sed -n 's/^Booked .* lessons, \([0-9]*\)h.*/\1/p' out)" -ge 116 ]

# The largest week that README.md mentions has about 4,000 requests. Eight are cancelled.
awk -v instructors=100 -v places=40 -v decoys=1200 -v seed=11 -f "$generator" > week
"$PROGRAM" week --effort 1 > plan
expect_replan week 0 0
cancel 500 > cancelled
expect_replan cancelled 1 32
absent > shortened
expect_midweek_replan shortened 16

# At the end of the week every lesson has begun, so they all stay, and none can be cancelled.
expect_replan week 0 0 'Sun 24:00'
code=0
"$PROGRAM" cancelled --keep plan --from 'Sun 24:00' > out 2> err || code=$?
[ "$code" = 1 ]
[ ! -s out ]
grep -q "^lessons: plan: line [0-9]*: this lesson has begun, .* (no longer asked for)$" err

# Without a PLAN, the past is empty.
"$PROGRAM" week --effort 1 --from 'Wed 12:15' > out
awk -f "$audit" week out
[ -z "$(past out)" ]
