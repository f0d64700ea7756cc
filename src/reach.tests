import ./model { Parts, Picks, Small }

fn gaps_of(denominations: [Denomination], written: Str, cap: Quantity? = none) -> List<Int> {
  amounts = Amounts.read(written) else panic("they're well formed")
  Reach.of(denominations, amounts.highest()).gaps(amounts, cap).map(gap => Int(gap))
}

test "gaps match the model" (picks: Picks, parts: Parts, cap: Small?) {
  denominations = model.denominations_of(picks)
  expect gaps_of(denominations, model.written(parts), cap)
    == model.gaps(denominations, model.named(parts), cap)
}

test "every count up to the stock can be used, and no more" {
  stock = each(0..40)
  expect gaps_of([Denomination { value: 1, stock }], "0..40").first() == stock + 1
}

test "the highest gap of 6, 9 and 20 is 43" {
  expect gaps_of([6, 9, 20].map(value => Denomination { value }), "0..1000").last() == 43
}

test "the largest value, stock and cap don't overflow" {
  most = Int.max_value()
  denominations = [Denomination { value: 2, stock: most }, Denomination { value: most }]
  expect gaps_of(denominations, "0..4", most) == [1, 3]
}
