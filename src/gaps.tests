import ./model { Parts, Picks, Small }
import ./samples { parsed }

test "the runs hold the model's gaps" (picks: Picks, parts: Parts, cap: Small?) {
  unit = each(1, 2, 3)
  denominations = model.denominations_of(picks)
    .map(denomination => Denomination { ..denomination, value: denomination.value * unit })
  found = find_gaps(denominations, model.amounts_of(parts), cap)
  expected = model.gaps(denominations, model.named(parts), cap)
  expect found.ranges.flat_map(
    run => List.filled_by(run.last - run.first + 1, at => run.first + at)
  ) == expected
  expect found.size() == expected.size
}

test "all that lies between two multiples is taken in one piece" {
  amounts = parsed<Amounts>("1..3000000000005")
  found = find_gaps([Denomination { value: 1_000_000_000_000, stock: 2 }], amounts, none)
  expect found.ranges.map(run => "{run}")
    == ["1..999999999999", "1000000000001..1999999999999", "2000000000001..3000000000005"]
}
