#!/bin/sh
# Runs each command of the built program, $PROGRAM, on a large input whose answer has a formula.
set -eu
. "$(dirname "$0")/expect.sh"

# Checks that the program answers within so many seconds, and that this is its last line.
expect_answer() {
  seconds=$1 last_line=$2
  shift 2
  expect_exit 0 timeout "$seconds" "$PROGRAM" "$@"
  expect_same "$last_line" "$(tail -n 1 out)"
}

# Checks that the program refuses within so many seconds, with this text and no part of an answer.
expect_refusal() {
  seconds=$1 text=$2
  shift 2
  expect_exit 2 timeout "$seconds" "$PROGRAM" "$@"
  expect_text err "$text"
  expect_same "" "$(head -c 200 out)"
}

# With 1, 2 and 3, the count for n is the whole number nearest to (n + 3)^2 / 12.
ways=$(((1000003 * 1000003 + 6) / 12))
expect_answer 60 "1000000: $ways ways" count 1 2 3 --amounts 1..1000000

expect_answer 60 "page $ways of $ways, $ways ways in all" list 1 2 3 -a 1000000 -n 1 -p "$ways"
expect_line "$ways. 1000000 = 1000000x1"

# The number of partitions of 500 needs more than 64 bits, and so does the number of its last page.
ways=2300165032574323995027
expect_answer 60 "500: $ways ways" count $(seq 1 500) -a 500
expect_answer 60 "page $ways of $ways, $ways ways in all" list $(seq 1 500) -a 500 -n 1 -p "$ways"
expect_line "$ways. 500 = 500x1"

# A page that's far too long to hold starts at once, so its reader can stop early.
first=$(timeout 20 "$PROGRAM" list 1 2 5 10 20 50 -a 2000 -n 1000000000 | head -n 1)
expect_same "1. 2000 = 40x50" "$first"

# These take well under a second, unless time grows with the square of the number of denominations.
for command in count pieces list; do
  expect_exit 0 timeout 5 "$PROGRAM" $command $(seq 1 100000) -a 10
  expect_text out ' 42 ways'
done

# With 1 and 2, there's one way for each number of pieces from n / 2 to n.
expect_answer 60 "  3000 pieces: 1 way" pieces 1 2 --amounts 3000
expect_same 1501 "$(grep -c 'pieces: 1 way$' out)"

# Two values a and b with no common factor leave (a - 1)(b - 1) / 2 gaps.
expect_answer 60 "$((2999 * 3000 / 2)) gaps in 1..10000000" gaps 3000 3001 --amounts 1..10000000

# With 2, an odd value b leaves (b - 1) / 2 gaps.
expect_answer 60 "add 101, which leaves 50 gaps" suggest 2 -a 1..1000000 -c "$(seq -s, 100 199)"

# A tariff takes about as long as one range up to its highest rate, which is under a second. So do
# parts that overlap.
rates=$(seq -s, 1 2000 9998001)
overlapping=$(seq -s, -f %g..10000000/2 1 5000)
expect_answer 20 "9998001: 4999001 ways" count 1 2 -a "$rates"
expect_answer 20 "9998001: 0 ways" pieces 1 2 -m 1 -a "$rates"
expect_answer 20 "page 1 of 250, 5000 ways in all" list 1 -a "$rates"
expect_answer 20 "5000 gaps in 5000 amounts" gaps 2 4 -a "$rates"
expect_answer 20 "add 3, which leaves 1 gap" suggest 2 -a "$rates" -c 2..5
expect_answer 20 "4 gaps in 1..10000000" gaps 3 5 -a "$overlapping"

# So do key amounts. With 2, an odd candidate closes each odd amount from itself up.
expect_answer 20 "add 3, which leaves 1 gap" suggest 2 -a "$rates" -c 2..5 -k "$rates"
expect_line "  3 closes 4999, 4999 of them key"
expect_answer 20 "add 5, which leaves 2 gaps" suggest 2 -a 1..10000000 -c 5 -k "$overlapping"
expect_line "  5 closes 4999998, 4999998 of them key"

# A million candidates each get a line, but for the one that's a denomination.
expect_answer 60 "add 1, which leaves 0 gaps" suggest 2 -a 1..100/3 -c 1..1000000
expect_same 999999 "$(grep -c ' closes ' out)"

# A few gaps take little time for each candidate, however high the amounts are.
vouchers="100 500 1000 2500 10000 50000"
prices=1999,4999,9999,24999,99999,499999
expect_answer 5 "add 2499, which leaves 3 gaps" suggest $vouchers -a $prices -m 4 -c 1..499999
expect_answer 5 "no candidate closes a gap" suggest 1 5 10 25 -a 1..1000000 -c 1..10000
expect_answer 5 "add 1, which leaves 0 gaps" suggest $vouchers -a $prices -c 1..499999 -k $prices
expect_answer 5 "add 99:1, which leaves 0 gaps" suggest $vouchers -a $prices -c 1..499999:1

# Round numbers cost as much as the same question does in their unit.
expect_answer 2 "  800 pieces: 1 way" pieces 1000 2000 5000 10000 20000 50000 100000 -a 800000
expect_line "800000: 69478485 ways"
expect_exit 0 timeout 2 "$PROGRAM" \
  suggest 10000 20000 50000 100000 -a 10000..10000000/5000 -m 6 -c 5000..5000000/5000
expect_line "1947 gaps in 1999 amounts"

# So do the largest amounts, with others between the multiples. The unit here is 2^36, and
# the top is 2^56.
unit=68719476736
top=$((unit * 1048576))
notes="$unit $((2 * unit))"
expect_answer 20 "$top: 524289 ways" count $notes -a "$unit..$top/$unit,$((top - 1))"
expect_answer 20 "$((top - 1)): 0 ways" pieces $notes -a "0..$((1000 * unit))/$unit,$((top - 1))"
expect_answer 20 "page 1 of 52429, 1048576 ways in all" list $unit -a "1..$top"
expect_answer 20 "$((top - 1048576)) gaps in 1..$top" gaps $notes -a "1..$top"
expect_answer 20 "add $unit, which leaves $((top - 1048576)) gaps" \
  suggest $((2 * unit)) -a "0..$top" -c "$unit..$((100 * unit))/$unit" -k "0..$top/2,5"
expect_line "  $unit closes 524288, 524288 of them key"

# A table or an answer that no machine could hold is refused at once.
for question in "pieces 1 -a 10000000" "pieces 1 -a $top" "gaps 1 -a $top" \
  "list 1 -a 0..$top/2,5" "suggest 2 -a 1 -c 1..$top" "suggest 2 -a 1..$top -c 1 -k 1..$top" \
  "count $unit -a 1..$top" "gaps $unit -a 1..$top/2"
do
  expect_exit 102 "$PROGRAM" $question
  expect_text err memory
done

# A value that's listed twice is refused before the amounts are gone through.
expect_refusal 20 twice count 5 5 -a "0..$top"

# A key amount that's far above the amounts is a mistake, and takes no memory.
expect_refusal 20 '--key has 10000001,' suggest 2 -a 1..10000000 -c 3 -k "1..$top"

# Split denominations are refused before any work, which here would run out of memory.
for command in count pieces list gaps "suggest -c 100002"; do
  expect_refusal 5 ' 100001 from the denominations before it: write the denominations together' \
    $command $(seq 1 100000) -a "$top" 100001
done
