import ./model { Picks, Small }

test "advice matches the model" (
  picks: Picks,
  new_picks: Picks,
  first: Small,
  more: Small,
  cap: Small?,
) {
  current = model.denominations_of(picks)
  candidates = model.denominations_of(new_picks)
    .filter(candidate => current.all(have => have.value != candidate.value))
  amounts = Range { first, last: first + 2 * more }
  gaps = model.gaps(current, amounts.first, amounts.last, cap)
  closed = candidates
    .map(candidate => {
      left = model.gaps(current + [candidate], amounts.first, amounts.last, cap)
      gaps.count(gap => not left.has(gap))
    })
    .map(count => Int(count))

  most = closed.max() else 0
  expect advise(Supply.of(current), Supply.of(candidates), amounts, cap)
    == Advice { gaps: gaps.size, closed, best: if most > 0 { closed.find(most) } else { none } }
}
