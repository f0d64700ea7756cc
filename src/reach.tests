import ./model { Picks, Small, SmallAmount }

test "gaps match the model" (picks: Picks, first: SmallAmount, more: Small, cap: Small?) {
  denominations = model.denominations_of(picks)
  expect Reach.of(denominations, first + more).gaps(first, cap).map(gap => Int(gap))
    == model.gaps(denominations, first, first + more, cap)
}

test "every count up to the stock can be used, and no more" {
  stock = each(0..40)
  reach = Reach.of([Denomination { value: 1, stock }], 40)
  expect reach.gaps(0, none).first() == stock + 1
}

test "the highest gap of 6, 9 and 20 is 43" {
  expect Reach.of([6, 9, 20].map(value => Denomination { value }), 1000).gaps(0, none).last() == 43
}

test "the largest value, stock and cap don't overflow" {
  most = Int.max_value()
  reach = Reach.of([Denomination { value: 2, stock: most }, Denomination { value: most }], 4)
  expect reach.gaps(0, most) == [1, 3]
}
