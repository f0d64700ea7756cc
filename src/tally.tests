import ./model { Parts, Picks, Small }

test "counts for several amounts match the model" (picks: Picks, parts: Parts, cap: Small?) {
  denominations = model.denominations_of(picks)
  amounts = model.amounts_of(parts)
  expect counts(denominations, amounts, cap).map(count => "{count}")
    == model.named(parts).map(amount => "{model.handfuls(denominations, amount, cap).size}")
}

test "breakdowns match the model" (picks: Picks, parts: Parts, cap: Small?) {
  denominations = model.denominations_of(picks)
  amounts = model.amounts_of(parts)
  found = breakdowns(denominations, amounts, cap)
  expect found.size == model.named(parts).size
  for at, amount in model.named(parts) {
    sizes = model.handfuls(denominations, amount, cap).map(handful => handful.size)
    by_pieces = List.filled_by(
      (sizes.max() else -1) + 1,
      pieces => Nat.from_u64(u64(sizes.count(size => size == pieces))),
    )
    expect found[at] == Breakdown { total: Nat.from_u64(u64(sizes.size)), by_pieces }
  }
}
