// Refuses a key amount that isn't among the amounts that were asked about.
import ./amounts { Amounts }
import ./congruence
import ./marking { is_quicker_to_mark, marks_of }
import ./walk { Walk }

// This is empty just when no key amounts were given.
pub spec fn key_amounts(key: Amounts?) -> [Int] {
  claim result.is_empty() == (key is none)

  if key is some(given) { given.listed() } else { [] }
}

// One of the key amounts isn't among those that were asked about.
pub spec fn has_stray_key(key: Amounts?, amounts: Amounts) -> Bool {
  any amount in key_amounts(key) { not amounts.has(amount) }
}

pub data StrayKey { amount: Int }

pub fn refuse_strays(key: Amounts, amounts: Amounts) {
  claim fails == has_stray_key(key, amounts)
  claim if succeeds {
    every amount: Int { not key.has(amount) or amounts.has(amount) }
  }

  claim if fails StrayKey { amount } {
    key.listed().has(amount)
      and not amounts.listed().has(amount)
      and every other in key.listed() { other >= amount or amounts.listed().has(other) }
  }

  claim terminates

  prove every amount in key.listed() { key.has(amount) }
  if lowest_outside(key, amounts) is some(amount) { fail StrayKey { amount } }
}

// Returns the lowest of the amounts that isn't among `others`. It goes through them only up to the
// highest of `others`, however high these go.
fn lowest_outside(amounts: Amounts, others: Amounts) -> Size? {
  claim if result is some(lowest) { amounts.has(lowest) and not others.has(lowest) }
  claim every amount: Int {
    if amounts.has(amount) and not others.has(amount) {
      result is some(lowest) and lowest <= amount
    }
  }

  claim terminates

  limit = others.highest()
  if amounts.up_to(limit) is some(within) {
    // Where parts interleave closely, comparing marks is up to twice as fast as comparing walks. It
    // can't use the marks that Walk.of chooses, since each list has those in a unit of its own.
    if is_quicker_to_mark(within, limit) or is_quicker_to_mark(others, limit) {
      is_among_others = marks_of(others)
      for amount, is_named in marks_of(within) {
        if is_named and not is_among_others[amount] { return amount }
      }
    } else if walk_until_outside(within, others) is some(lowest) {
      return lowest
    }
  }

  amounts.parts.filter_map(part => part.above(limit)?.range.first).min()
}

fn walk_until_outside(amounts: Amounts, others: Amounts) -> Size? {
  claim if result is some(lowest) { amounts.has(lowest) and not others.has(lowest) }
  claim every amount: Int {
    if amounts.has(amount) and not others.has(amount) {
      result is some(lowest) and lowest <= amount
    }
  }

  claim terminates

  var own_walk = Walk.of(amounts), other_walk = Walk.of(others)
  var own = try own_walk.next(), among = try other_walk.next()
  loop {
    // The amounts below `own` are all among the others.
    invariant every amount: Int {
      if amount < own.range.first and amounts.has(amount) { others.has(amount) }
    }

    // From there, each list goes on as its series does, up to where its walk has got to.
    invariant own_walk.passed == own.range.last + 1 and other_walk.passed == among.range.last + 1
    invariant every amount in own.range.first..own_walk.passed {
      amounts.has(amount) == own.has(amount)
    }

    invariant every amount in own.range.first..other_walk.passed {
      others.has(amount) == among.has(amount)
    }

    decreases (other_walk.room(), (1 << 56) - own.range.first)

    first = own.range.first
    if among.range.last < first {
      among = other_walk.next() else return first
      continue
    }

    if first < among.range.first or (first - among.range.first) % among.step != 0 { return first }

    // If the steps agree, it needn't go an amount at a time.
    checked = if own.step % among.step == 0 { among.range.last } else { first }
    prove every amount in first..checked + 1 {
      if own.has(amount) { among.has(amount) }
    } by {
      if own.has(amount) and own.step % among.step == 0 {
        congruence.divides_multiples(amount - first, own.step, among.step)
      }
    }

    if own.above(checked) is some(rest) { own = rest } else { own = try own_walk.next() }
  }
}
