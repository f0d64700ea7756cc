// The lines that each command prints, in terms of what a combination is. The claims in report.stet
// are written in these terms, and nothing here runs.
part proofs/transcript

import ./combinations { listing, ways, worth }
import ./gaps { gaps_in }
import ./paging { PageSize, listings }
import ./runs { ends_of_runs }
import ./scoring { gaps_closed }
import ./supply { Denomination, new_ones, share_a_value }

pub spec fn counted(digits: [u8], noun: [u8]) -> [u8] {
  digits + " " + noun + if digits == "1" { "" } else { "s" }
}

spec fn so_many(number: Int, noun: [u8]) -> [u8] { counted(signed_decimal(number), noun) }

pub spec fn count_line(denominations: [Denomination], amount: Int, cap: Int?) -> [u8] {
  signed_decimal(amount) + ": " + so_many(ways(denominations, amount, cap), "way")
}

pub spec fn counts(denominations: [Denomination], amounts: [Int], cap: Int?) -> [[u8]] {
  amounts.map(amount => count_line(denominations, amount, cap))
}

// A line for each number of pieces below `end` that some combination has.
pub spec fn pieces_lines(listed: [[Int]], end: Int) -> [[u8]] {
  decreases max(0, end)

  if end <= 0 { return [] }
  pieces = end - 1
  count = listed.count(counts => counts.sum() == pieces)
  pieces_lines(listed, pieces)
    + if count == 0 {
      []
    } else {
      ["  " + so_many(pieces, "piece") + ": " + so_many(count, "way")]
    }
}

// No combination has more pieces than its amount, since each is worth at least 1.
pub spec fn breakdown(denominations: [Denomination], amount: Int, cap: Int?) -> [[u8]] {
  [count_line(denominations, amount, cap)]
    + pieces_lines(listing(denominations, amount, cap), amount + 1)
}

pub spec fn breakdowns(denominations: [Denomination], amounts: [Int], cap: Int?) -> [[u8]] {
  decreases amounts.size

  amount = amounts.last() else return []
  breakdowns(denominations, amounts[..amounts.size - 1], cap)
    + breakdown(denominations, amount, cap)
}

// A term such as 2x5 for each value that's used, from the last denomination down to `first`.
pub spec fn terms(denominations: [Denomination], counts: [Int], first: Int) -> [[u8]] {
  require counts.size == denominations.size, first >= 0
  decreases max(0, counts.size - first)

  if first >= counts.size { return [] }
  term = signed_decimal(counts[first]) + "x" + signed_decimal(denominations[first].value)
  terms(denominations, counts, first + 1) + if counts[first] == 0 { [] } else { [term] }
}

pub spec fn pieces_text(denominations: [Denomination], counts: [Int]) -> [u8] {
  require counts.size == denominations.size

  used = terms(denominations, counts, 0)
  if used.is_empty() { "no pieces" } else { used.join(" + ") }
}

// The amount that's shown is what the pieces beside it are worth.
pub spec fn row(denominations: [Denomination], position: Int, counts: [Int]) -> [u8] {
  require counts.size == denominations.size

  signed_decimal(position)
    + ". "
    + signed_decimal(worth(denominations, counts))
    + " = "
    + pieces_text(denominations, counts)
}

pub spec fn page_count(total: Int, size: PageSize) -> Int { max(1, total.ceil_div(size)) }

// A page past the end has no lines.
pub spec fn page(
  denominations: [Denomination],
  amounts: [Int],
  cap: Int?,
  number: Int,
  size: PageSize,
) -> [[u8]] {
  all = listings(denominations, amounts, cap)
  last = page_count(all.size, size)
  if not 1 <= number <= last { return [] }

  rows = range_list((number - 1) * size, min(number * size, all.size))
    .map(at => row(denominations, at + 1, all[at]))
  rows + [
    "page "
      + signed_decimal(number)
      + " of "
      + signed_decimal(last)
      + ", "
      + so_many(all.size, "way")
      + " in all",
  ]
}

pub spec fn span(first: Int, last: Int) -> [u8] {
  signed_decimal(first) + if first == last { "" } else { ".." + signed_decimal(last) }
}

// One unbroken range or a single amount is written out. Any other amounts are counted.
pub spec fn extent(amounts: [Int]) -> [u8] {
  if amounts.first() is some(first)
      and amounts.last() is some(last)
      and amounts == range_list(first, last + 1) {
    span(first, last)
  } else {
    so_many(amounts.size, "amount")
  }
}

spec fn gap_total(denominations: [Denomination], amounts: [Int], cap: Int?) -> [u8] {
  so_many(gaps_in(denominations, amounts, cap).size, "gap") + " in " + extent(amounts)
}

pub spec fn gaps(denominations: [Denomination], amounts: [Int], cap: Int?) -> [[u8]] {
  ends_of_runs(gaps_in(denominations, amounts, cap)).map(((first, last)) => span(first, last))
    + [gap_total(denominations, amounts, cap)]
}

pub spec fn written(denomination: Denomination) -> [u8] {
  signed_decimal(denomination.value)
    + if denomination.stock is some(stock) { ":" + signed_decimal(stock) } else { "" }
}

// The gaps and then the key amounts that a candidate closes. Pairs compare in that order.
pub spec fn merit(
  denominations: [Denomination],
  candidate: Denomination,
  amounts: [Int],
  keys: [Int],
  cap: Int?,
) -> (Int, Int) {
  (
    gaps_closed(denominations, candidate, amounts, cap),
    gaps_closed(denominations, candidate, keys, cap),
  )
}

// The position of the candidate that's recommended.
pub spec fn choice(
  denominations: [Denomination],
  candidates: [Denomination],
  amounts: [Int],
  keys: [Int],
  cap: Int?,
) -> Int? {
  merits = candidates.map(candidate => merit(denominations, candidate, amounts, keys, cap))
  merits.find_where(score => score.0 > 0 and merits.all(other => other <= score))
}

// The gaps that are left are counted afresh, with the candidate added.
pub spec fn verdict(
  denominations: [Denomination],
  candidates: [Denomination],
  amounts: [Int],
  keys: [Int],
  cap: Int?,
) -> [u8] {
  best =
    choice(denominations, candidates, amounts, keys, cap) else return "no candidate closes a gap"
  left = gaps_in(denominations + [candidates[best]], amounts, cap)
  "add " + written(candidates[best]) + ", which leaves " + so_many(left.size, "gap")
}

// A candidate has one line, unless it's a denomination with no stock limit. `keys` is empty if
// there's no --key.
pub spec fn candidate_line(
  denominations: [Denomination],
  candidate: Denomination,
  amounts: [Int],
  keys: [Int],
  cap: Int?,
) -> [[u8]] {
  if denominations.first_where(other => other.value == candidate.value) is some(listed) {
    if listed.stock is none { return [] }
    return [
      "  " + signed_decimal(candidate.value) + " left out, already listed as " + written(listed),
    ]
  }

  (closed, closed_keys) = merit(denominations, candidate, amounts, keys, cap)
  line = "  " + written(candidate) + " closes " + signed_decimal(closed)
  [if keys.is_empty() { line } else { line + ", " + signed_decimal(closed_keys) + " of them key" }]
}

pub spec fn candidate_lines(
  denominations: [Denomination],
  candidates: [Denomination],
  amounts: [Int],
  keys: [Int],
  cap: Int?,
) -> [[u8]] {
  decreases candidates.size

  candidate = candidates.last() else return []
  candidate_lines(denominations, candidates[..candidates.size - 1], amounts, keys, cap)
    + candidate_line(denominations, candidate, amounts, keys, cap)
}

// The candidates include those that are already denominations.
pub spec fn suggestion(
  denominations: [Denomination],
  candidates: [Denomination],
  amounts: [Int],
  keys: [Int],
  cap: Int?,
) -> [[u8]] {
  [gap_total(denominations, amounts, cap)]
    + candidate_lines(denominations, candidates, amounts, keys, cap)
    + [verdict(denominations, new_ones(denominations, candidates), amounts, keys, cap)]
}
