// Finds which multiples of one number fall on the steps of another, without going through them.
part proofs/congruence

import ./supply { Value }

pub type Divisor = Size where it >= 1

// The numbers that are `phase` plus a multiple of `period`.
pub data Cycle { phase: Size, period: Divisor }

// Returns the numbers n for which `n * factor - target` is a multiple of `modulus`, if any.
pub fn solve(factor: Value, target: Size, modulus: Divisor) -> Cycle? {
  claim every n: Int {
    ((n * factor - target) % modulus == 0)
      == (result is some(cycle) and (n - cycle.phase) % cycle.period == 0)
  }

  (divisor, multiplier) = euclid(factor, modulus)
  period = modulus / divisor
  solution = i128(multiplier) * (target / divisor)
  prove every n: Int {
    ((n * factor - target) % modulus == 0)
      == (target % divisor == 0 and (n - solution % period) % period == 0)
  } by {
    solutions(n, factor, target, modulus, divisor, multiplier)
  }

  if target % divisor != 0 { return none }
  Cycle { phase: Size(solution % period), period }
}

// Returns the greatest common divisor, and what to multiply `factor` by to get that divisor plus a
// multiple of `modulus`.
fn euclid(factor: Value, modulus: Divisor) -> (Divisor, Size) {
  claim factor % result.0 == 0 and modulus % result.0 == 0
  claim (result.1 * factor - result.0) % modulus == 0

  var larger: Divisor = modulus, smaller: Size = factor % modulus
  var for_larger: Size = 0, for_smaller: Size = 1

  // These build both numbers from the last two remainders, so the very last divides both.
  spec var a = 1, b = 0, c = factor / modulus, d = 1
  while smaller > 0 {
    invariant (for_larger * factor - larger) % modulus == 0
    invariant (for_smaller * factor - smaller) % modulus == 0
    invariant modulus == a * larger + b * smaller and factor == c * larger + d * smaller
    decreases smaller

    rest = larger % smaller
    for_rest = Size((for_larger - i128(larger / smaller) * for_smaller).floor_mod(modulus))
    spec quotient = larger / smaller

    // The new remainder and its multiplier are built from the last two in the same way.
    spec unreduced = for_larger - quotient * for_smaller
    proof combine(for_larger * factor - larger, -quotient, for_smaller * factor - smaller, modulus)
    proof combine(
      unreduced * factor - rest,
      -unreduced.floor_div(modulus) * factor,
      modulus,
      modulus,
    )
    spec next_a = a * quotient + b
    spec next_c = c * quotient + d
    spec b = a
    spec d = c
    spec a = next_a
    spec c = next_c
    larger = smaller
    smaller = rest
    for_larger = for_smaller
    for_smaller = for_rest
  }

  // The smaller remainder is now 0, so both numbers are multiples of the larger.
  proof divides_exactly(modulus, a, larger)
  proof divides_exactly(factor, c, larger)
  (larger, for_larger)
}
