// Rewrites a question in the largest unit that it can have, since a table has a cell for each unit.
part proofs/units

import ./amounts { Amounts, all_are_below }
import ./combinations { is_within, less, listing, listing_from }
import ./congruence
import ./supply { Denomination, Value }

pub spec fn are_multiples(denominations: [Denomination], unit: Value) -> Bool {
  every denomination in denominations { denomination.value % unit == 0 }
}

// This is for a value that's a multiple of the unit. It rounds up so that any other stays a value.
pub fn in_units(denomination: Denomination, unit: Value) -> Denomination {
  Denomination { ..denomination, value: denomination.value.ceil_div(unit) }
}

pub spec fn divided(denominations: [Denomination], unit: Value) -> [Denomination] {
  denominations.map(denomination => in_units(denomination, unit))
}

// `reduced` has just the multiples of the unit that are among the amounts, divided by it.
pub spec fn are_in_units(reduced: Amounts?, amounts: Amounts, unit: Value) -> Bool {
  every units: Int {
    (reduced is some(kept) and kept.has(units)) == amounts.has(units * unit)
  }
}

pub spec fn listed(amounts: Amounts?) -> [Int] {
  if amounts is some(given) { given.listed() } else { [] }
}

// Nothing makes an amount that isn't a multiple of the unit, so those are left out.
pub data Reduced { unit: Value, denominations: List<Denomination>, amounts: Amounts? }

pub spec fn Reduced.stands_for(self, denominations: [Denomination], amounts: Amounts) -> Bool {
  are_multiples(denominations, @unit)
    and @denominations == divided(denominations, @unit)
    and are_in_units(@amounts, amounts, @unit)
}

pub fn Reduced.of(
  denominations: [Denomination],
  amounts: Amounts,
  candidates: [Denomination] = [],
) -> Reduced {
  claim result.stands_for(denominations, amounts) and are_multiples(candidates, result.unit)
  claim terminates

  unit = max(common_divisor(denominations).gcd(common_divisor(candidates)), 1)
  Reduced {
    unit,
    denominations: denominations.map(denomination => in_units(denomination, unit)),
    amounts: amounts.in_units(unit),
  }
}

// This is 0 if there are no denominations.
fn common_divisor(denominations: [Denomination]) -> Int {
  claim result >= 0
    and every denomination in denominations { result > 0 and denomination.value % result == 0 }

  var divisor = 0
  for denomination in denominations { divisor = denomination.value.gcd(divisor) }
  divisor
}

// How far a table has to go.
pub fn Reduced.highest(self) -> Size { @amounts?.highest() else 0 }
