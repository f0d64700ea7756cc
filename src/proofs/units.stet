// Lemmas about a question in units.
part of units

proof fn listing_from_in_units(
  others: [Denomination],
  last: Denomination,
  unit: Value,
  least: Int,
  amount: Int,
  cap: Int?,
) {
  require are_multiples(others, unit), last.value % unit == 0
  decreases (others.size, 1, max(0, amount + 1 - least * last.value))
  claim listing_from(others, last, least, amount, cap)
    == if amount % unit == 0 {
      listing_from(divided(others, unit), in_units(last, unit), least, amount / unit, cap)
    } else {
      []
    }

  value = in_units(last, unit).value
  left = amount - least * last.value
  prove last.value == value * unit
  congruence.divides_exactly(least * last.value, least * value, unit)
  congruence.same_phase(amount, least * last.value, 0, unit)
  if amount % unit == 0 {
    congruence.divides_exactly(left, amount / unit - least * value, unit)
    prove (left < 0) == (amount / unit - least * value < 0)
  }

  if left >= 0 and is_within(least, last.stock) {
    listing_from_in_units(others, last, unit, least + 1, amount, cap)
  }
}

// A multiple of the unit has the same combinations in units, and any other amount has none.
pub proof fn listing_in_units(denominations: [Denomination], unit: Value, amount: Int, cap: Int?) {
  require are_multiples(denominations, unit)
  decreases (denominations.size, 0, 0)
  claim listing(denominations, amount, cap)
    == if amount % unit == 0 {
      listing(divided(denominations, unit), amount / unit, cap)
    } else {
      []
    }

  if denominations.size > 0 {
    at = denominations.size - 1
    listing_from_in_units(denominations[..at], denominations[at], unit, 0, amount, cap)
  }
}

pub spec fn multiples_in(amounts: [Int], unit: Value) -> [Int] {
  decreases amounts.size
  claim if unit == 1 { result.size == amounts.size }

  amount = amounts.last() else return []
  multiples_in(amounts[..amounts.size - 1], unit)
    + if amount % unit == 0 { [amount / unit] } else { [] }
}

pub proof fn listed_in_units(amounts: Amounts, unit: Value, reduced: Amounts?) {
  require are_in_units(reduced, amounts, unit)
  claim listed(reduced) == multiples_in(amounts.listed(), unit)

  end = amounts.highest() + 1
  below_in_units(amounts, unit, reduced, end)
  if reduced is some(kept) { all_are_below(kept, end.ceil_div(unit)) }
}

proof fn below_in_units(amounts: Amounts, unit: Value, reduced: Amounts?, end: Int) {
  require are_in_units(reduced, amounts, unit), 0 <= end <= (1 << 56) + 1
  decreases end
  claim multiples_in(amounts.below(end), unit)
    == if reduced is some(kept) { kept.below(end.ceil_div(unit)) } else { [] }

  if end > 0 {
    amount = end - 1
    below_in_units(amounts, unit, reduced, amount)
  }
}
