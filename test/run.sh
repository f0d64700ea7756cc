#!/bin/sh
# Tests the output and exit codes of the built program, $PROGRAM. It runs in an empty folder.
set -eu
. "$(dirname "$0")/expect.sh"

expect_exit 0 "$PROGRAM" count 1 5 10 25 50 --amounts 100
expect_text out '100: 292 ways'

expect_exit 2 "$PROGRAM" count 5 5 --amounts 10
expect_text err 'listed twice'

# A list that's pasted with a line break in it is still refused in one line.
expect_exit 2 "$PROGRAM" count 5 --amounts "$(printf '87,155\n170')"
expect_text err 'part 2 of --amounts, "155\x0a170"'
expect_same 1 "$(wc -l < err)"

expect_exit 0 "$PROGRAM" --help
expect_text out usage

# Output is buffered, so a short answer is lost only as the program ends, and a long one midway.
without_output() { "$PROGRAM" "$@" >&-; }
on_a_full_disk() { "$PROGRAM" "$@" > /dev/full; }

for question in "count 1 -a 1" "pieces 1 -a 1" "list 1 -a 1" "gaps 2 -a 1" "suggest 2 -a 1 -c 1" \
  "count 1 -a 1..100000" --help "list -h" "help suggest"
do
  expect_exit 3 without_output $question
  expect_text err 'ways: the output is incomplete'

  if [ -c /dev/full ]; then
    expect_exit 3 on_a_full_disk $question
    expect_text err 'the disk is full'
  fi
done
