// Lemmas about the lines that are printed.
part of transcript

pub proof fn breakdowns_grow(denominations: [Denomination], amounts: [Int], size: Int, cap: Int?) {
  require 0 <= size <= amounts.size
  decreases amounts.size - size
  claim breakdowns(denominations, amounts[..size], cap)
    .is_prefix_of(breakdowns(denominations, amounts, cap))

  if size < amounts.size { breakdowns_grow(denominations, amounts, size + 1, cap) }
}

pub proof fn pieces_lines_grow(listed: [[Int]], middle: Int, end: Int) {
  require middle <= end
  decreases end - middle
  claim pieces_lines(listed, middle).is_prefix_of(pieces_lines(listed, end))

  if middle < end { pieces_lines_grow(listed, middle, end - 1) }
}

// Past the most pieces that any combination has, it makes no difference where the lines end.
pub proof fn no_more_pieces(listed: [[Int]], a: Int, b: Int) {
  require every counts in listed { counts.sum() < a and counts.sum() < b }
  decreases (a - b).abs()
  claim pieces_lines(listed, a) == pieces_lines(listed, b)

  if a < b { no_more_pieces(listed, a, b - 1) }
  if b < a { no_more_pieces(listed, a - 1, b) }
}

pub proof fn candidate_lines_grow(
  denominations: [Denomination],
  candidates: [Denomination],
  size: Int,
  amounts: [Int],
  keys: [Int],
  cap: Int?,
) {
  require 0 <= size <= candidates.size
  decreases candidates.size - size
  claim candidate_lines(denominations, candidates[..size], amounts, keys, cap)
    .is_prefix_of(candidate_lines(denominations, candidates, amounts, keys, cap))

  if size < candidates.size {
    candidate_lines_grow(denominations, candidates, size + 1, amounts, keys, cap)
  }
}

// The verdict names the first of the best new candidates, and what's left is what it doesn't close.
pub proof fn verdict_names(
  denominations: [Denomination],
  candidates: [Denomination],
  amounts: [Int],
  keys: [Int],
  cap: Int?,
  best: Int,
) {
  require 0 <= best < candidates.size, not share_a_value(denominations, [candidates[best]])

  spec most = gaps_closed(denominations, candidates[best], amounts, cap)
  spec most_keys = gaps_closed(denominations, candidates[best], keys, cap)

  require most > 0,
    every at, candidate in candidates {
      share_a_value(denominations, [candidate])
        or merit(denominations, candidate, amounts, keys, cap) <= (most, most_keys - Int(at < best))
    }

  spec left = gaps_in(denominations, amounts, cap).size - most
  claim verdict(denominations, new_ones(denominations, candidates), amounts, keys, cap)
    == "add " + written(candidates[best]) + ", which leaves " + so_many(left, "gap")

  earlier = new_ones(denominations, candidates[..best])
  later = new_ones(denominations, candidates[best + 1..])
  prove candidates == candidates[..best] + [candidates[best]] + candidates[best + 1..]
  prove new_ones(denominations, candidates) == earlier + [candidates[best]] + later
  prove choice(denominations, earlier + [candidates[best]] + later, amounts, keys, cap)
    == earlier.size
  scoring.opens_no_gap(denominations, candidates[best], amounts, cap)
}
