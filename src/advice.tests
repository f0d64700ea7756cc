import ./model { Parts, Picks, Small }
import ./supply { Denomination }

test "advice matches the model" (
  picks: Picks,
  new_picks: Picks,
  parts: Parts,
  key_parts: Parts?,
  cap: Small?,
) {
  current = model.denominations_of(picks)
  candidates = model.denominations_of(new_picks)
    .filter(candidate => current.all(have => have.value != candidate.value))

  // The key amounts are asked about too.
  var asked = model.amounts_of(parts), named = model.named(parts), keys = List<Int>()
  key = key_parts.map(model.amounts_of)
  if key_parts is some(more) {
    asked = Amounts { parts: asked.parts + model.amounts_of(more).parts }
    keys = model.named(more)
    named.extend(keys.filter(amount => not model.named(parts).has(amount)))
  }

  gaps = model.gaps(current, named, cap)
  closed = candidates.map(candidate => {
    left = model.gaps(current + [candidate], named, cap)
    made = gaps.filter(gap => not left.has(gap))
    Score { gaps: made.size, keys: made.count(gap => keys.has(gap)) }
  })

  most = closed.map(score => score.gaps).max() else 0
  most_keys = closed.filter(score => score.gaps == most).map(score => score.keys).max() else 0
  best = if most > 0 { closed.find(Score { gaps: most, keys: most_keys }) } else { none }
  expect advise(Supply.of(current), Supply.of(candidates), asked, key, cap)
    == Advice { gaps: gaps.size, closed, best }
}

test "the lowest key amount that isn't asked about is refused" {
  supply = Supply.of([Denomination { value: 3 }])
  amounts = model.amounts_of([:stepped(1, 9, 2)])
  key = model.amounts_of([:single(20), :range(5, 8)])
  expect advise(supply, Supply.of([]), amounts, key, none) fails StrayKey { amount: 6 }
}
