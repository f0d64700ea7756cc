# Reviews

## 2027-01-07, at 48835de
**No bug was found.**

### What I tried
- About 195,000 drawn command lines for all five commands, against a separate model that tries every
  handful of pieces. They had stocks and caps of 0 and 2^63 - 1, steps, overlaps, leading zeros, ties,
  key amounts, pages past the end, and options in each spelling and place. All the answers and exit
  codes matched.
- About 59,000 lines with stray words put in, and by hand `--`, repeated options, empty parts, bytes
  that aren't UTF-8 and numbers just past each limit. None panicked, and each refusal was one line.
- A 25-digit count with stocks and a cap, and its breakdown, against a separate calculation. Its
  first and last pages, and those at rows 2^63 and 2^64, had valid combinations in order.
- The times and sizes in README.md, which hold, thousands of overlapping steps, a full disk and a
  closed pipe. I didn't fill the machine's memory, or compare speed with the program before `--key`.

### For the owner to decide
These follow README.md and NOTES.md, so I don't count them as bugs. But each could hurt a user.

1. **Key amounts only break a tie.** `ways suggest 5 10 -a 1..12 -m 2 -c 1,7:1 -k 7,12` recommends 1,
   which closes neither key amount, and not 7:1, which closes both. The ticket for `--key` asks for
   7:1, and SPEC.md for 1. This is the open question in NOTES.md.
2. **Round numbers cost as much as any others.**
   `ways pieces 1000 2000 5000 10000 20000 50000 100000 -a 800000` took 86 s and 9.5 GB. The same
   question in thousands took 0.1 s. `ways suggest 10000 20000 50000 100000 -a 10000..10000000/5000
   -m 6 -c 5000..5000000/5000` took 44 s, and under 0.1 s in units of 5000. README.md says to use the
   largest unit, but its own voucher examples don't, and the command gives no hint. There's no limit
   on size either, so a somewhat larger question could fill the machine's memory.
3. **A space in place of a comma can still change the answer without warning.**
   `ways suggest -a 1..20 -c 2 -k 4 7 3 5` takes 7 as a denomination, and finds 3 gaps. With `-k 4,7`
   it finds 4. README.md warns of this, with `-c` as its example.
4. **A comma for thousands is read as a list.** `ways count 500 1000 -a 1,000..2,000` answers for 0, 1
   and 2, since `000` is a valid amount. `-c 1,500` offers the candidates 1 and 500. The output shows
   what was read, but nothing is refused.
5. **`pieces` with no cap can run out of memory for a short answer.** `ways pieces 1 -a 100000` has one
   combination, and exits with 102 at once on a machine with 24 GB. So does
   `ways pieces 1 5 10 25 100 -a 100000`, which is $1,000 in cents.

## 2027-01-07, at 0cc8c1f
**One bug was found, and it's one of speed.** No answer was wrong.

### Bug: `suggest` takes minutes to search a range of candidates for a short tariff
Six vouchers, six prices from $19.99 to $4,999.99, and every value in cents as a candidate:

    ways suggest 100 500 1000 2500 10000 50000 -a 1999,4999,9999,24999,99999,499999 -m 4 -c 1..499999

- **The right answer** ends with `add 2499, which leaves 3 gaps`, and should come in seconds. A
  12-line Python script printed the very same lines in 3.5 s.
- **The program** gave that answer after 281 s. It took 72 s with just `-c 1..50000`, and 8 s for the
  prices and candidates up to 99999.
- **It's slow even when there's no gap to close.** `ways suggest 1 5 10 25 -a 1..1000000 -c 1..10000`
  took 44 s to say that each candidate closes 0. `gaps` finds that there are none in 0.03 s.

README.md does warn that time grows with the highest amount and with each candidate. I still count
it, since tariffs and ranges of candidates were added for just this question. Unlike item 2 above,
these prices have no larger unit to use.

### What else I tried
- Rule 12, against a build from before `--key` (a75393c). Twelve large questions across the five
  commands had the same output and memory, and times within 6%.
- Inputs too large for a model that tries every handful, against a separate calculation. There were
  198 sets of up to 125 denominations for `count`, `pieces` and a page of `list`, and 42 of them had
  more than 2^63 ways. There were also 3,954 tariffs for `suggest --key`. All matched.
- Running out of memory partway, under nine limits for each command. Each run gave the whole answer,
  or exited with 102 and printed none of it. I didn't fill the machine's own memory.
- A reader that stalls for 70 s, a pipe that doesn't block, a terminal, a limit on file size, a small
  stack, and being stopped, resumed or interrupted. No output was lost without a failing exit code.
- 100,000 denominations for `gaps` and `suggest`, 6,000 different steps, a page number of 130,000
  digits, odd spellings of `-m`, `-p` and `-n`, an option both before and after the command, several
  bad parts at once, and giving the gaps back as `--amounts` and `--key`.

### For the owner to decide
These follow README.md and NOTES.md, as the five above do.

6. **A value that's out of stock is dropped from a range of candidates without a word.**
   `ways suggest 10:0 20 50 -a 10..100/10 -c 10..40/10` recommends 30, which leaves a gap. More 10s
   would close both gaps, and 10 is recommended if `10:0` is left off the line. With `-c 10..10` it
   says "no candidate closes a gap". A low stock is treated in the same way.
7. **A generous cap costs far more than none.** `ways list 1 5 10 25 50 100 -a 100000` takes 0.01 s
   and 5 MB. With `-m 2000`, its first page took 19 s and 9.4 GB. `count` for the same coins and
   amount with `-m 50000` exits with 102 on a machine with 24 GB.
