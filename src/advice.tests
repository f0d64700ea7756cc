import ./model { Parts, Picks, Small }

test "advice matches the model" (picks: Picks, new_picks: Picks, parts: Parts, cap: Small?) {
  current = model.denominations_of(picks)
  candidates = model.denominations_of(new_picks)
    .filter(candidate => current.all(have => have.value != candidate.value))
  amounts = model.amounts_of(parts)
  gaps = model.gaps(current, model.named(parts), cap)
  closed = candidates
    .map(candidate => {
      left = model.gaps(current + [candidate], model.named(parts), cap)
      gaps.count(gap => not left.has(gap))
    })
    .map(count => Int(count))

  most = closed.max() else 0
  expect advise(Supply.of(current), Supply.of(candidates), amounts, cap)
    == Advice { gaps: gaps.size, closed, best: if most > 0 { closed.find(most) } else { none } }
}
