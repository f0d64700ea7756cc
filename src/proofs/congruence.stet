// Lemmas about multiples.
part of congruence

pub proof fn divides_exactly(number: Int, times: Int, divisor: Int) {
  require divisor >= 1, number == times * divisor
  claim number % divisor == 0 and number / divisor == times
}

pub proof fn divides_multiples(number: Int, factor: Int, divisor: Int) {
  require factor >= 1, divisor >= 1, number % factor == 0, factor % divisor == 0
  claim number % divisor == 0
}

// Adding a multiple of one multiple to another gives a third.
pub proof fn combine(a: Int, times: Int, b: Int, divisor: Int) {
  require divisor >= 1, a % divisor == 0, b % divisor == 0
  claim (a + times * b) % divisor == 0
}

proof fn solutions(n: Int, factor: Int, target: Int, modulus: Int, divisor: Int, multiplier: Int) {
  require divisor >= 1, modulus >= 1, factor % divisor == 0, modulus % divisor == 0
  require (multiplier * factor - divisor) % modulus == 0

  spec period = modulus / divisor
  spec phase = multiplier * (target / divisor)
  claim period >= 1
  claim ((n * factor - target) % modulus == 0)
    == (target % divisor == 0 and (n - phase) % period == 0)

  f = factor / divisor
  y = (multiplier * factor - divisor) / modulus
  prove multiplier * f - 1 == y * period
  if (n * factor - target) % modulus == 0 {
    k = (n * factor - target) / modulus
    divides_exactly(target, n * f - k * period, divisor)
  }
}

// Numbers that differ by a multiple of the period are at the same place in the cycle.
pub proof fn same_phase(n: Int, a: Int, b: Int, period: Int) {
  require period >= 1, (a - b) % period == 0
  claim ((n - a) % period == 0) == ((n - b) % period == 0)
}
