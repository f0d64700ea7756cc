// Rewrites a question in the largest unit that it can have, since a table has a cell for each unit.
part proofs/units

import ./amounts { Amounts, all_are_below }
import ./combinations { is_within, less, listing, listing_from }
import ./congruence
import ./supply { Denomination, Quantity, Value }

pub spec fn are_multiples(denominations: [Denomination], unit: Value) -> Bool {
  every denomination in denominations { denomination.value % unit == 0 }
}

// This is for a value that's a multiple of the unit. It rounds up so that any other stays a value.
pub fn in_units(denomination: Denomination, unit: Value) -> Denomination {
  Denomination { ..denomination, value: denomination.value.ceil_div(unit) }
}

pub spec fn divided(denominations: [Denomination], unit: Value) -> [Denomination] {
  denominations.map(denomination => in_units(denomination, unit))
}

// `reduced` has just the multiples of the unit that are among the amounts, divided by it.
pub spec fn are_in_units(reduced: Amounts?, amounts: Amounts, unit: Value) -> Bool {
  every units: Int {
    (reduced is some(kept) and kept.has(units)) == amounts.has(units * unit)
  }
}

pub spec fn listed(amounts: Amounts?) -> [Int] {
  if amounts is some(given) { given.listed() } else { [] }
}

// A question as it was asked, and the same question in units. Each command makes its table for the
// second, and looks an amount up in it by `to_units`.
pub type Reduced {
  pub readonly denominations: ProofOnly<List<Denomination>>,
  pub readonly amounts: Amounts,
  pub readonly cap: Quantity?,
  pub readonly unit: Value,
  pub readonly divided: List<Denomination>,  // the denominations, in units
  pub readonly multiples: Amounts?,          // the amounts that are multiples of the unit, in units
  pub readonly highest: Size,                // how far a table has to go
}
  claim are_multiples(@denominations, @unit) and @divided == divided(@denominations, @unit)
  claim are_in_units(@multiples, @amounts, @unit)
  claim every units: Int {
    if @amounts.has(units * @unit) { units <= @highest }
  }

pub spec fn Reduced.is_about(
  self,
  denominations: [Denomination],
  amounts: Amounts,
  cap: Int?,
) -> Bool {
  @denominations == denominations and @amounts == amounts and @cap == cap
}

// The unit also divides any candidates, so that they can be added to the same table.
pub fn Reduced.of(
  denominations: [Denomination],
  amounts: Amounts,
  cap: Quantity?,
  candidates: [Denomination] = [],
) -> Reduced {
  claim result.is_about(denominations, amounts, cap) and are_multiples(candidates, result.unit)
  claim terminates

  unit = max(common_divisor(denominations).gcd(common_divisor(candidates)), 1)
  multiples = amounts.in_units(unit)
  highest = multiples?.highest() else 0
  Reduced {
    denominations: proof_only(denominations),
    amounts,
    cap,
    unit,
    divided: denominations.map(denomination => in_units(denomination, unit)),
    multiples,
    highest,
  }
}

// Returns where one of the amounts is in a table. It's none if the amount isn't a multiple of the
// unit, and then nothing makes it.
pub fn Reduced.to_units(self, amount: Size) -> Size? {
  proved require @amounts.has(amount)
  claim if result is some(units) {
    units <= @highest and listing(@denominations, amount, @cap) == listing(@divided, units, @cap)
  } else {
    listing(@denominations, amount, @cap).is_empty()
  }

  proof listing_in_units(@denominations, @unit, amount, @cap)
  if amount % @unit != 0 { return none }
  prove @amounts.has(amount / @unit * @unit)
  amount / @unit
}

// This is 0 if there are no denominations.
fn common_divisor(denominations: [Denomination]) -> Int {
  claim result >= 0
    and every denomination in denominations { result > 0 and denomination.value % result == 0 }

  var divisor = 0
  for denomination in denominations { divisor = denomination.value.gcd(divisor) }
  divisor
}
