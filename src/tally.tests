import ./model { Parts, Picks, Small }
import ./walk { list_of }

test "counts for several amounts match the model" (picks: Picks, parts: Parts, cap: Small?) {
  denominations = model.denominations_of(picks)
  amounts = model.amounts_of(parts)
  found = Tally.of(denominations, amounts, cap, each(:totals, :by_pieces))
  expect list_of(amounts).map(amount => "{found.ways(amount)}")
    == model.named(parts).map(amount => "{model.handfuls(denominations, amount, cap).size}")
}

test "breakdowns match the model" (picks: Picks, parts: Parts, cap: Small?) {
  denominations = model.denominations_of(picks)
  amounts = model.amounts_of(parts)
  tally = Tally.of(denominations, amounts, cap, :by_pieces)
  found = list_of(amounts).map(amount => tally.breakdown(amount))
  expect found.size == model.named(parts).size
  for at, amount in model.named(parts) {
    sizes = model.handfuls(denominations, amount, cap).map(handful => handful.size)
    by_pieces = List.filled_by(
      (sizes.max() else -1) + 1,
      pieces => Nat.from_u64(u64(sizes.count(size => size == pieces))),
    )
    expect found[at] == Breakdown { total: Nat.from_u64(u64(sizes.size)), by_pieces }
  }
}
