import ./model { Picks, Small, SmallAmount }

test "counts over a range match the model" (
  picks: Picks,
  a: SmallAmount,
  b: SmallAmount,
  cap: Small?,
) {
  denominations = model.denominations_of(picks)
  amounts = Amounts { first: min(a, b), last: max(a, b) }
  expect counts(denominations, amounts, cap).map(count => "{count}") == List.filled_by(
    amounts.size(),
    at => "{model.handfuls(denominations, amounts.first + at, cap).size}",
  )
}
