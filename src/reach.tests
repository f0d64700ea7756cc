import ./model { Parts, Picks, Small, SmallValue }
import ./samples { parsed }
import ./walk { list_of }

fn gaps_of(denominations: [Denomination], written: Str, cap: Quantity? = none) -> List<Int> {
  amounts = parsed<Amounts>(written)
  Reach.of(denominations, amounts.highest()).gaps(amounts, cap).map(gap => Int(gap))
}

test "gaps match the model" (picks: Picks, parts: Parts, cap: Small?) {
  denominations = model.denominations_of(picks)
  expect gaps_of(denominations, model.written(parts), cap)
    == model.gaps(denominations, model.named(parts), cap)
}

test "trying a new denomination on each amount matches the model" (
  picks: Picks,
  value: SmallValue,
  stock: Small?,
  parts: Parts,
  cap: Small?,
) {
  others = model.denominations_of(picks).filter(other => other.value != value)
  last = Denomination { value, stock }
  amounts = model.amounts_of(parts)
  expect Reach.of(others, amounts.highest()).count_made_with(last, list_of(amounts), cap)
    == model.named(parts).size - model.gaps(others + [last], model.named(parts), cap).size
}

test "every count up to the stock can be used, and no more" {
  stock = each(0..40)
  expect gaps_of([Denomination { value: 1, stock }], "0..40").first() == stock + 1
}

test "the highest gap of 6, 9 and 20 is 43" {
  expect gaps_of([6, 9, 20].map(value => Denomination { value }), "0..1000").last() == 43
}

test "the largest value, stock and cap don't overflow" {
  most = Int.max_value()
  denominations = [Denomination { value: 2, stock: most }, Denomination { value: most }]
  expect gaps_of(denominations, "0..4", most) == [1, 3]

  reach = Reach.of(denominations[..1], 4)
  expect reach.count_made_with(Denomination { value: most, stock: most }, [0, 1, 4], most) == 2
  expect reach.count_made_with(Denomination { value: 1, stock: most }, [0, 1, 4], most) == 3
}
