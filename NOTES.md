# Notes

## Open questions
None.

## Rules that must always hold
1. Every combination that I'm shown makes its amount exactly, from pieces that I have in stock, and
   with no more pieces than my cap.
2. A count is exact, however large. The same pieces in a different order count once.
3. The breakdown by pieces puts each combination under its own number of pieces, so it adds up to
   the count.
4. If I read all the pages, I see every combination once, in the same order whatever the page size.
5. An amount is called a gap if I can't make it, and only then.
6. No candidate, from a range or not, closes more gaps among my amounts than the one that's
   recommended, with or without `--key`. Key amounts only break a tie for the most gaps closed.
7. If an option stands between two of my denominations, I get a refusal and no answer.
8. If my denominations are together, I get the same answer wherever I put the options.
9. An answer covers each amount that I asked about exactly once, and no other amount.
10. Two ways of writing the same amounts get the same answer, unless one is refused for what looks
    like a comma for thousands.
11. A candidate gets credit for a key amount once, and just when I can't make that amount now and
    can with the candidate.
12. Without `--key`, every answer is as it was before there were key amounts, and as quick, apart
    from that refusal and the line for a value that's left out.
13. Every value of a range of candidates gets exactly one line, unless it's a denomination with no
    stock limit.
14. Multiplying every value and amount by one number changes no count, score or choice.

## Other rules
- The amount 0 can be made in one way, with no pieces, so it's never a gap.
- A value, a stock, a cap and a page size are below 2^63. An amount, a step and each end of a range
  are at most 2^56, in the candidates too.
- A question costs as much as its highest amount does, in the unit that the denominations and
  candidates share. Only multiples of that unit count, and a range's end that its step never reaches
  costs nothing.
- Amounts between the multiples cost something only where each gets a line, or where ranges with
  steps interleave. Those are gone through an amount at a time, except by `list`.
- A stock or a cap of 0 is allowed. A value of 0 isn't, and at least one denomination is needed.
- The stock and the cap apply to each combination by itself. Making one amount uses nothing up.
- There's no limit on a question's size, so a large one can fill the machine's memory.
- A value that's listed twice is refused, and so is one that two parts of the candidates both give.
  The lowest such value is named. But if the candidates are too many to hold, the command runs out
  of memory (exit code 102) before it looks for one.
- A candidate that's already a denomination is refused if it's written by itself, and left out if it
  comes from a range. `5..5` is a range. The line for a value that's left out never shows the range's
  stock.
- A bad part is quoted, with its option and its place in the list. If several options have one,
  `--amounts` comes first, then `--candidates`, then `--key`. It's reported ahead of split
  denominations. A part that's malformed and also looks split off by a comma for thousands, as in
  `1,000.50`, gets the message about thousands.
- A key amount that isn't among the amounts is refused, however high it is, and the lowest is named.
  But if the amounts are too high to hold, the command runs out of memory (exit code 102) first.
- Nothing is recommended when no candidate closes a gap. The command says so instead.
- The order that denominations or candidates are given in makes no difference.
- A page has 20 combinations unless `--page-size` says otherwise. A page past the end is refused,
  but page 1 always exists, even if it's empty.
- `pieces` leaves out the numbers of pieces that have no combination.
- An option that's given twice is refused, so that a second `--candidates` can't hide the first.
- The refusal of split denominations comes at once, and names the first that stands apart, as it was
  typed. Asking for help still gives help.
- `--` isn't an option, so it doesn't split the denominations.
