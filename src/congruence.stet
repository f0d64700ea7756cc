// Finds which multiples of one number fall on the steps of another, without going through them.
import ./series { Step }
import ./supply { Value }

// The numbers that are `phase` plus a multiple of `period`.
pub data Cycle { phase: Size, period: Step }

// Returns the numbers n for which `n * factor - target` is a multiple of `modulus`, if any.
pub fn solve(factor: Value, target: Size, modulus: Step) -> Cycle? {
  claim every n: Int {
    ((n * factor - target) % modulus == 0)
      == (result is some(cycle) and (n - cycle.phase) % cycle.period == 0)
  }

  (divisor, multiplier) = euclid(factor, modulus)
  if target % divisor != 0 { return none }
  period = modulus / divisor
  Cycle { phase: Size(i128(multiplier) * (target / divisor) % period), period }
}

// Returns the greatest common divisor, and what to multiply `factor` by to get that divisor plus a
// multiple of `modulus`.
fn euclid(factor: Value, modulus: Step) -> (Step, Size) {
  claim factor % result.0 == 0 and modulus % result.0 == 0
  claim (result.1 * factor - result.0) % modulus == 0

  var larger: Step = modulus, smaller: Size = factor % modulus
  var for_larger: Size = 0, for_smaller: Size = 1
  while smaller > 0 {
    invariant (for_larger * factor - larger) % modulus == 0
    invariant (for_smaller * factor - smaller) % modulus == 0
    decreases smaller

    rest = larger % smaller
    for_rest = Size((for_larger - i128(larger / smaller) * for_smaller).floor_mod(modulus))
    larger = smaller
    smaller = rest
    for_larger = for_smaller
    for_smaller = for_rest
  }

  (larger, for_larger)
}
