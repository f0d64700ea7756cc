# Reviews

## 2027-01-07, at 48835de
**No bug was found.**

### What I tried
- About 195,000 drawn command lines for all five commands, against a separate model that tries every
  handful of pieces. They had stocks and caps of 0 and 2^63 - 1, steps, overlaps, leading zeros, ties,
  key amounts, pages past the end, and options in each spelling and place. All the answers and exit
  codes matched.
- About 59,000 lines with stray words put in, and by hand `--`, repeated options, empty parts, bytes
  that aren't UTF-8 and numbers just past each limit. None panicked, and each refusal was one line.
- A 25-digit count with stocks and a cap, and its breakdown, against a separate calculation. Its
  first and last pages, and those at rows 2^63 and 2^64, had valid combinations in order.
- The times and sizes in README.md, which hold, thousands of overlapping steps, a full disk and a
  closed pipe. I didn't fill the machine's memory, or compare speed with the program before `--key`.

### For the owner to decide
These follow README.md and NOTES.md, so I don't count them as bugs. But each could hurt a user.

1. **Key amounts only break a tie.** `ways suggest 5 10 -a 1..12 -m 2 -c 1,7:1 -k 7,12` recommends 1,
   which closes neither key amount, and not 7:1, which closes both. The ticket for `--key` asks for
   7:1, and SPEC.md for 1. This is the open question in NOTES.md.
2. **Round numbers cost as much as any others.**
   `ways pieces 1000 2000 5000 10000 20000 50000 100000 -a 800000` took 86 s and 9.5 GB. The same
   question in thousands took 0.1 s. `ways suggest 10000 20000 50000 100000 -a 10000..10000000/5000
   -m 6 -c 5000..5000000/5000` took 44 s, and under 0.1 s in units of 5000. README.md says to use the
   largest unit, but its own voucher examples don't, and the command gives no hint. There's no limit
   on size either, so a somewhat larger question could fill the machine's memory.
3. **A space in place of a comma can still change the answer without warning.**
   `ways suggest -a 1..20 -c 2 -k 4 7 3 5` takes 7 as a denomination, and finds 3 gaps. With `-k 4,7`
   it finds 4. README.md warns of this, with `-c` as its example.
4. **A comma for thousands is read as a list.** `ways count 500 1000 -a 1,000..2,000` answers for 0, 1
   and 2, since `000` is a valid amount. `-c 1,500` offers the candidates 1 and 500. The output shows
   what was read, but nothing is refused.
5. **`pieces` with no cap can run out of memory for a short answer.** `ways pieces 1 -a 100000` has one
   combination, and exits with 102 at once on a machine with 24 GB. So does
   `ways pieces 1 5 10 25 100 -a 100000`, which is $1,000 in cents.
