import ./model { Parts, Picks, Small }

test "advice matches the model" (
  picks: Picks,
  new_picks: Picks,
  parts: Parts,
  key_parts: Parts?,
  cap: Small?,
) {
  current = model.denominations_of(picks)
  candidates = model.denominations_of(new_picks)

  // The key amounts are asked about too.
  var asked = model.amounts_of(parts), named = model.named(parts), keys = List<Int>()
  key = key_parts.map(model.amounts_of)
  if key_parts is some(more) {
    asked = Amounts { parts: asked.parts + model.amounts_of(more).parts }
    keys = model.named(more)
    named.extend(keys.filter(amount => not model.named(parts).has(amount)))
  }

  gaps = model.gaps(current, named, cap)
  outcomes = candidates.map(candidate => {
    if current.first_where(have => have.value == candidate.value) is some(have) {
      return Outcome.left_out(have)
    }

    left = model.gaps(current + [candidate], named, cap)
    made = gaps.filter(gap => not left.has(gap))
    Outcome.scored(Score { gaps: made.size, keys: made.count(gap => keys.has(gap)) })
  })

  scores = outcomes.filter_map(outcome => if outcome is :scored(score) { score } else { none })
  most = scores.map(score => score.gaps).max() else 0
  most_keys = scores.filter(score => score.gaps == most).map(score => score.keys).max() else 0
  winner = Outcome.scored(Score { gaps: most, keys: most_keys })
  best = if most > 0 { outcomes.find(winner) } else { none }
  expect advise(Supply.of(current), Supply.of(candidates), asked, key, cap)
    == Advice { gaps: gaps.size, outcomes, best }
}

test "the lowest key amount that isn't asked about is refused" {
  supply = Supply.of([Denomination { value: 3 }])
  amounts = model.amounts_of([:stepped(1, 9, 2)])
  key = model.amounts_of([:single(20), :range(5, 8)])
  expect advise(supply, Supply.of([]), amounts, key, none) fails StrayKey { amount: 6 }
}
