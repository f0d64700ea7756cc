#!/bin/sh
# Runs each command of the built program, $PROGRAM, on a large input whose answer has a formula.
set -eu

# Checks the last line that the program prints for the arguments after the first.
expect_last() {
  expected=$1
  shift
  "$PROGRAM" "$@" > out
  actual=$(tail -n 1 out)
  [ "$actual" = "$expected" ] || { echo "$*: expected '$expected', but got '$actual'"; exit 1; }
}

# With 1, 2 and 3, the count for n is the whole number nearest to (n + 3)^2 / 12.
ways=$(((1000003 * 1000003 + 6) / 12))
expect_last "1000000: $ways ways" count 1 2 3 --amounts 1..1000000

expect_last "page $ways of $ways, $ways ways in all" list 1 2 3 -a 1000000 -n 1 -p "$ways"
grep -qx "$ways. 1000000 = 1000000x1" out

# The number of partitions of 500 needs more than 64 bits, and so does the number of its last page.
ways=2300165032574323995027
expect_last "500: $ways ways" count $(seq 1 500) -a 500
expect_last "page $ways of $ways, $ways ways in all" list $(seq 1 500) -a 500 -n 1 -p "$ways"
grep -qx "$ways. 500 = 500x1" out

# A page that's far too long to hold starts at once, so its reader can stop early.
first=$(timeout 20 "$PROGRAM" list 1 2 5 10 20 50 -a 2000 -n 1000000000 | head -n 1)
[ "$first" = "1. 2000 = 40x50" ] || { echo "a long page began with '$first'"; exit 1; }

# These take well under a second, unless time grows with the square of the number of denominations.
for command in count pieces list; do
  timeout 5 "$PROGRAM" $command $(seq 1 100000) -a 10 > out || { echo "$command: got $?"; exit 1; }
  grep -q ' 42 ways' out
done

# With 1 and 2, there's one way for each number of pieces from n / 2 to n.
expect_last "  3000 pieces: 1 way" pieces 1 2 --amounts 3000
[ "$(grep -c 'pieces: 1 way$' out)" = 1501 ]

# Two values a and b with no common factor leave (a - 1)(b - 1) / 2 gaps.
expect_last "$((2999 * 3000 / 2)) gaps in 1..10000000" gaps 3000 3001 --amounts 1..10000000

# With 2, an odd value b leaves (b - 1) / 2 gaps.
expect_last "add 101, which leaves 50 gaps" suggest 2 -a 1..1000000 -c "$(seq -s, 100 199)"

# Checks that the program prints a line within so many seconds.
expect_within() {
  seconds=$1 expected=$2
  shift 2
  timeout "$seconds" "$PROGRAM" "$@" > out || { echo "$1, for '$expected': got $?"; exit 1; }
  grep -qx -- "$expected" out || { echo "$1: expected '$expected': $(tail -n 1 out)"; exit 1; }
}

expect_quick() { expect_within 20 "$@"; }

# A tariff takes about as long as one range up to its highest rate, which is under a second. So do
# parts that overlap.
rates=$(seq -s, 1 2000 9998001)
expect_quick "9998001: 4999001 ways" count 1 2 -a "$rates"
expect_quick "9998001: 0 ways" pieces 1 2 -m 1 -a "$rates"
expect_quick "page 1 of 250, 5000 ways in all" list 1 -a "$rates"
expect_quick "5000 gaps in 5000 amounts" gaps 2 4 -a "$rates"
expect_quick "add 3, which leaves 1 gap" suggest 2 -a "$rates" -c 2..5
expect_quick "4 gaps in 1..10000000" gaps 3 5 -a "$(seq -s, -f %g..10000000/2 1 5000)"

# So do key amounts. With 2, an odd candidate closes each odd amount from itself up.
expect_quick "  3 closes 4999, 4999 of them key" suggest 2 -a "$rates" -c 2..5 -k "$rates"
overlapping=$(seq -s, -f %g..10000000/2 1 5000)
expect_quick "  5 closes 4999998, 4999998 of them key" suggest 2 -a 1..10000000 -c 5 -k "$overlapping"

# A million candidates each get a line, but for the one that's a denomination.
expect_last "add 1, which leaves 0 gaps" suggest 2 -a 1..100/3 -c 1..1000000
[ "$(grep -c ' closes ' out)" = 999999 ]

# A few gaps take little time for each candidate, however high the amounts are.
vouchers="100 500 1000 2500 10000 50000"
prices=1999,4999,9999,24999,99999,499999
expect_within 5 "add 2499, which leaves 3 gaps" suggest $vouchers -a $prices -m 4 -c 1..499999
expect_within 5 "no candidate closes a gap" suggest 1 5 10 25 -a 1..1000000 -c 1..10000
expect_within 5 "add 1, which leaves 0 gaps" suggest $vouchers -a $prices -c 1..499999 -k $prices
expect_within 5 "add 99:1, which leaves 0 gaps" suggest $vouchers -a $prices -c 1..499999:1

# Round numbers cost as much as the same question does in their unit.
expect_within 2 "800000: 69478485 ways" pieces 1000 2000 5000 10000 20000 50000 100000 -a 800000
expect_within 2 "1947 gaps in 1999 amounts" \
  suggest 10000 20000 50000 100000 -a 10000..10000000/5000 -m 6 -c 5000..5000000/5000

# So do the largest amounts, with others between the multiples. The unit here is 2^36.
unit=68719476736
top=$((unit * 1048576))
notes="$unit $((2 * unit))"
expect_quick "$top: 524289 ways" count $notes -a "$unit..$top/$unit,$((top - 1))"
expect_quick "$((top - 1)): 0 ways" pieces $notes -a "0..$((1000 * unit))/$unit,$((top - 1))"
expect_quick "page 1 of 52429, 1048576 ways in all" list $unit -a "1..$top"
expect_quick "$((top - 1048576)) gaps in 1..$top" gaps $notes -a "1..$top"
expect_quick "  $unit closes 524288, 524288 of them key" \
  suggest $((2 * unit)) -a "0..$top" -c "$unit..$((100 * unit))/$unit" -k "0..$top/2,5"

# A table or an answer that no machine could hold is refused at once.
for question in "pieces 1 -a 10000000" "pieces 1 -a 72057594037927936" "gaps 1 -a 72057594037927936" \
  "list 1 -a 0..72057594037927936/2,5" "suggest 2 -a 1 -c 1..72057594037927936" \
  "suggest 2 -a 1..72057594037927936 -c 1 -k 1..72057594037927936" \
  "count $unit -a 1..$top" "gaps $unit -a 1..$top/2"
do
  code=0
  "$PROGRAM" $question > out 2> err || code=$?
  [ "$code" = 102 ] && grep -q memory err || { echo "$question: got $code: $(cat err)"; exit 1; }
done

# A value that's listed twice is refused before the amounts are gone through.
code=0
"$PROGRAM" count 5 5 -a 0..72057594037927936 > out 2> err || code=$?
[ "$code" = 2 ] && grep -q twice err || { echo "a repeat: got $code: $(cat err)"; exit 1; }

# A key amount that's far above the amounts is a mistake, and takes no memory.
code=0
timeout 20 "$PROGRAM" suggest 2 -a 1..10000000 -c 3 -k 1..72057594037927936 > out 2> err || code=$?
[ "$code" = 2 ] && [ ! -s out ] && grep -q -- '--key has 10000001,' err ||
  { echo "a stray key amount: got $code: $(cat err)"; exit 1; }

# Split denominations are refused before any work, which here would run out of memory.
for command in count pieces list gaps "suggest -c 100002"; do
  code=0
  timeout 5 "$PROGRAM" $command $(seq 1 100000) -a 72057594037927936 100001 > out 2> err || code=$?
  [ "$code" = 2 ] && [ ! -s out ] && grep -q ' 100001 .* together' err ||
    { echo "$command: got $code: $(cat err)"; exit 1; }
done
