# Notes

## Rules that must always hold
1. Every combination that I'm shown makes its amount exactly, from pieces that I have in stock, and
   with no more pieces than my cap.
2. A count is exact, however large, and the same pieces in a different order count once. Its
   breakdown puts each combination under its own number of pieces, so it adds up to the count.
3. If I read all the pages, I see every combination once, in the same order whatever the page size.
4. An amount is called a gap if I can't make it, and only then.
5. An answer covers each amount that I asked about exactly once, and no other. So two ways of
   writing the same amounts get the same answer, unless one is refused for what looks like a comma
   for thousands.
6. Every value of a range of candidates gets exactly one line, unless it's a denomination with no
   stock limit.
7. No candidate, from a range or not, closes more gaps among my amounts than the one that's
   recommended, with or without `--key`. Key amounts only break a tie for the most gaps closed.
8. A candidate gets credit for a key amount once, and just when I can't make that amount now and
   can with the candidate.
9. I get the same answer wherever I put the options, unless one stands between two of my
   denominations. Then I get a refusal and no answer.
10. Multiplying every value and amount by one number changes no count, score or choice.

## Other rules
What may be asked:
- A value, a stock, a cap and a page size are below 2^63. An amount, a step and each end of a range
  are at most 2^56, in the candidates too.
- A stock or a cap of 0 is allowed. A value of 0 isn't, and at least one denomination is needed.
- An option that's given twice is refused, so that a second `--candidates` can't hide the first.
- `--` isn't an option, so it doesn't split the denominations.
- Among the candidates, `5..5` is a range, and not a value that's written by itself.

Answers:
- The amount 0 can be made in one way, with no pieces, so it's never a gap.
- The stock and the cap apply to each combination by itself. Making one amount uses nothing up.
- `pieces` leaves out the numbers of pieces that have no combination.
- A page has 20 combinations unless `--page-size` says otherwise. Page 1 always exists, even if it's
  empty.
- The line for a value that's left out never shows the range's stock.
- Nothing is recommended when no candidate closes a gap. The command says so instead.
- A range's end that its step never reaches costs no time or memory.

Refusals:
- A bad part is quoted, with its option and its place in the list. If several options have one,
  `--amounts` comes first, then `--candidates`, then `--key`. It's reported ahead of split
  denominations. A part that's malformed and also looks split off by a comma for thousands, as in
  `1,000.50`, gets the message about thousands.
- The refusal of split denominations comes at once, and names the first that stands apart, as it was
  typed. Asking for help still gives help.
- A value that's given twice is reported first, then a candidate that's already a denomination, and
  then a key amount that isn't among the amounts, however high it is. Each names the lowest.
- If the candidates are too many to hold, the command runs out of memory (exit code 102) before it
  looks for a repeat among them. If the amounts are too high to hold, it does so before it looks at
  the key amounts.
