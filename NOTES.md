# Notes

## Open questions
SPEC.md is a brief, so these were decided here. The owner may want them otherwise.
- **May a candidate be a value that's already in the set?** It's refused, since the spec asks for a
  *new* denomination. To see what more stock would do, run `gaps` again with that stock.
- **Is a value that's listed twice a mistake, or two lots of stock?** It's refused as a mistake.
- **Is anything recommended when no candidate closes a gap?** No. The command says so instead.

## Rules that must always hold
1. Every combination that I'm shown makes its amount exactly, from pieces that I have in stock, and
   with no more pieces than my cap.
2. A count is exact, however large. The same pieces in a different order count once.
3. The breakdown by pieces puts each combination under its own number of pieces, so it adds up to
   the count.
4. If I read all the pages, I see every combination once, in the same order whatever the page size.
5. An amount is called a gap if I can't make it, and only then.
6. No other candidate closes more gaps than the one that's recommended.
