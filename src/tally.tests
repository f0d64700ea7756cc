import ./model { Picks, Small, SmallAmount }

test "counts over a range match the model" (
  picks: Picks,
  a: SmallAmount,
  b: SmallAmount,
  cap: Small?,
) {
  denominations = model.denominations_of(picks)
  amounts = Range { first: min(a, b), last: max(a, b) }
  expect counts(denominations, amounts, cap).map(count => "{count}") == List.filled_by(
    amounts.size(),
    at => "{model.handfuls(denominations, amounts.first + at, cap).size}",
  )
}

test "breakdowns match the model" (picks: Picks, a: SmallAmount, b: SmallAmount, cap: Small?) {
  denominations = model.denominations_of(picks)
  amounts = Range { first: min(a, b), last: max(a, b) }
  found = breakdowns(denominations, amounts, cap)
  for amount in amounts.first..=amounts.last {
    sizes = model.handfuls(denominations, amount, cap).map(handful => handful.size)
    by_pieces = List.filled_by(
      (sizes.max() else -1) + 1,
      pieces => Nat.from_u64(u64(sizes.count(size => size == pieces))),
    )
    expect found[amount - amounts.first]
      == Breakdown { total: Nat.from_u64(u64(sizes.size)), by_pieces }
  }
}
