#!/bin/sh
# Runs each command of the built program, $PROGRAM, on a large input whose answer has a formula.
set -eu

# Checks the last line that the program prints for the arguments after the first.
expect_last() {
  expected=$1
  shift
  "$PROGRAM" "$@" > out
  actual=$(tail -n 1 out)
  [ "$actual" = "$expected" ] || { echo "$*: expected '$expected', but got '$actual'"; exit 1; }
}

# With 1, 2 and 3, the count for n is the whole number nearest to (n + 3)^2 / 12.
ways=$(((1000003 * 1000003 + 6) / 12))
expect_last "1000000: $ways ways" count 1 2 3 --amounts 1..1000000

expect_last "page $ways of $ways, $ways ways in all" list 1 2 3 -a 1000000 -n 1 -p "$ways"
grep -qx "$ways. 1000000 = 1000000x1" out

# The number of partitions of 500 needs more than 64 bits, and so does the number of its last page.
ways=2300165032574323995027
expect_last "500: $ways ways" count $(seq 1 500) -a 500
expect_last "page $ways of $ways, $ways ways in all" list $(seq 1 500) -a 500 -n 1 -p "$ways"
grep -qx "$ways. 500 = 500x1" out

# A page that's far too long to hold starts at once, so its reader can stop early.
first=$(timeout 20 "$PROGRAM" list 1 2 5 10 20 50 -a 2000 -n 1000000000 | head -n 1)
[ "$first" = "1. 2000 = 40x50" ] || { echo "a long page began with '$first'"; exit 1; }

# These take well under a second, unless time grows with the square of the number of denominations.
for command in count pieces list; do
  timeout 5 "$PROGRAM" $command $(seq 1 100000) -a 10 > out || { echo "$command: got $?"; exit 1; }
  grep -q ' 42 ways' out
done

# With 1 and 2, there's one way for each number of pieces from n / 2 to n.
expect_last "  3000 pieces: 1 way" pieces 1 2 --amounts 3000
[ "$(grep -c 'pieces: 1 way$' out)" = 1501 ]

# Two values a and b with no common factor leave (a - 1)(b - 1) / 2 gaps.
expect_last "$((2999 * 3000 / 2)) gaps in 1..10000000" gaps 3000 3001 --amounts 1..10000000

# With 2, an odd value b leaves (b - 1) / 2 gaps.
expect_last "add 101, which leaves 50 gaps" suggest 2 -a 1..1000000 -c "$(seq -s, 100 199)"

# A table that no machine could hold is refused at once.
for question in "pieces 1 -a 10000000" "pieces 1 -a 72057594037927936" "gaps 1 -a 72057594037927936"
do
  code=0
  "$PROGRAM" $question > out 2> err || code=$?
  [ "$code" = 102 ] && grep -q memory err || { echo "$question: got $code: $(cat err)"; exit 1; }
done

# Split denominations are refused before any work, which here would run out of memory.
for command in count pieces list gaps "suggest -c 100002"; do
  code=0
  timeout 5 "$PROGRAM" $command $(seq 1 100000) -a 72057594037927936 100001 > out 2> err || code=$?
  [ "$code" = 2 ] && [ ! -s out ] && grep -q ' 100001 .* together' err ||
    { echo "$command: got $code: $(cat err)"; exit 1; }
done
