#!/bin/sh
# Runs the commands in README.md's console blocks, and checks that each prints what's shown.
set -eu

top=$(dirname "$0")/..
ln -s "$PROGRAM" lessons
ln -s "$top/examples" examples

awk '/^```/ { is_console = $0 == "```console"; next } is_console' "$top/README.md" > shown
sed -n 's/^\$ //p' shown > commands
[ -s commands ]

# One example shows a mistake, so a command may fail. Its message is compared like any other output.
while read -r command; do
  printf '$ %s\n' "$command"
  sh -c "$command" < /dev/null 2>&1 || true
done < commands > printed
diff shown printed

# README.md says that without --from, Dee would be booked for Monday.
sed 's/car automatic/car manual/' examples/small.txt | ./lessons - --keep plan.txt > out
grep -q '^  Dee: now Mon ' out
