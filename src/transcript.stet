// The lines that each command prints, in terms of what a combination is. The claims in report.stet
// are written in these terms, and nothing here runs.
part proofs/transcript

import ./amounts { Amounts }
import ./combinations { listing, ways }
import ./supply { Denomination }

pub spec fn counted(digits: [u8], noun: [u8]) -> [u8] {
  digits + " " + noun + if digits == "1" { "" } else { "s" }
}

spec fn so_many(number: Int, noun: [u8]) -> [u8] { counted(signed_decimal(number), noun) }

pub spec fn count_line(denominations: [Denomination], amount: Int, cap: Int?) -> [u8] {
  signed_decimal(amount) + ": " + so_many(ways(denominations, amount, cap), "way")
}

pub spec fn counts(denominations: [Denomination], amounts: Amounts, cap: Int?) -> [[u8]] {
  range_list(amounts.first, amounts.last + 1).map(amount => count_line(denominations, amount, cap))
}

// A line for each number of pieces below `end` that some combination has.
pub spec fn pieces_lines(listed: [[Int]], end: Int) -> [[u8]] {
  decreases max(0, end)

  if end <= 0 { return [] }
  pieces = end - 1
  count = listed.count(counts => counts.sum() == pieces)
  pieces_lines(listed, pieces)
    + if count == 0 {
      []
    } else {
      ["  " + so_many(pieces, "piece") + ": " + so_many(count, "way")]
    }
}

// No combination has more pieces than its amount, since each is worth at least 1.
pub spec fn breakdown(denominations: [Denomination], amount: Int, cap: Int?) -> [[u8]] {
  [count_line(denominations, amount, cap)]
    + pieces_lines(listing(denominations, amount, cap), amount + 1)
}

pub spec fn breakdowns(denominations: [Denomination], first: Int, end: Int, cap: Int?) -> [[u8]] {
  decreases max(0, end - first)

  if end <= first { return [] }
  breakdowns(denominations, first, end - 1, cap) + breakdown(denominations, end - 1, cap)
}
