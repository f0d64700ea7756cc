import ./model { Picks, Small, SmallAmount }

test "each rank has the model's combination" (picks: Picks, amount: SmallAmount, cap: Small?) {
  denominations = model.denominations_of(picks)
  index = Index.of(denominations, amount, cap)
  for rank, handful in model.handfuls(denominations, amount, cap) {
    counts = index.combination(amount, Nat.from_u64(u64(rank)))
    expect model.handful_of(denominations, counts) == handful
  }
}

test "a rank can outgrow 64 bits" {
  index = Index.of(List.filled_by(100, i => Denomination { value: i + 1 }), 500, none)
  last = index.ways(500).checked_sub(Nat.from_u64(1)) else panic("there are many ways")
  expect last.to_u64() is none
  expect index.combination(500, last) == [500] + List.filled(99, 0)
}
