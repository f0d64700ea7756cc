// Finds which amounts can be made at all. That only takes the fewest pieces for each amount, so
// it's much cheaper than counting, and its cost doesn't depend on the cap.
part proofs/reach

import ./amounts { Amounts }
import ./caps
import ./combinations { is_within, listing_from, ways }
import ./marking { marks_of }
import ./supply { Denomination, Quantity }

pub spec fn is_gap(denominations: [Denomination], amount: Int, cap: Int?) -> Bool {
  ways(denominations, amount, cap) == 0
}

pub type Reach {
  pub readonly denominations: List<Denomination>,
  pub readonly highest: Size,
  fewest: List<Int>,  // This is above `highest` for an amount that no number of pieces makes.
}
  claim @fewest.size == @highest + 1 and every amount, pieces in @fewest {
    0 <= pieces <= @highest + 1
      and every cap in 0..=@highest { (pieces > cap) == is_gap(@denominations, amount, cap) }
  }

pub fn Reach.of(denominations: [Denomination], highest: Size) -> Reach {
  claim result.denominations == denominations and result.highest == highest
  claim terminates

  var fewest = List.filled(highest + 1, highest + 1)
  fewest[0] = 0
  var reach = Reach { denominations: [], highest, fewest }
  for denomination in denominations { reach = reach.adding(denomination) }

  reach
}

// Adds the pieces in bundles of 1, 2, 4 and so on, since some choice of those makes any count.
pub fn Reach.adding(take self, last: Denomination) -> Reach {
  claim result.denominations == (old self).denominations + [last]
    and result.highest == (old self).highest

  Reach { denominations, highest, fewest: before } = take self
  most = caps.most_of(last, highest)
  var fewest = before, added = 0
  while added < most {
    // The list is right for a stock of `added`.
    invariant 0 <= added <= most and is_fewest(fewest, denominations, last, added, highest)

    bundle = min(added + 1, most - added)
    spec without = fewest
    add_bundle(edit fewest, bundle, bundle * last.value)
    proof bundle_keeps_fewest(denominations, last, added, bundle, highest, without, fewest)
    added += bundle
  }

  proof ends_with_all(denominations, last, highest, fewest)
  Reach { denominations: denominations + [last], highest, fewest }
}

// Lets each amount use one bundle. Going downward keeps it from being used twice.
fn add_bundle(edit fewest: [Int], pieces: Size, worth: Size) {
  require worth >= 1
  proved require every count in fewest { 0 <= count <= fewest.size }
  claim has_bundle(old fewest, fewest, pieces, worth)

  for amount in reverse worth..fewest.size {
    fewest[amount] = min(fewest[amount], fewest[amount - worth] + pieces)
  }
}

pub fn Reach.makes(self, amount: Size, cap: Quantity?) -> Bool {
  proved require amount <= @highest
  claim result == not is_gap(@denominations, amount, cap)

  most = min(cap else @highest, @highest)
  proof caps.highest_is_cap_enough(@denominations, @highest, cap)
  proof fewest_tells_gaps(self, most, cap)
  @fewest[amount] <= most
}

// Returns those of the amounts that can't be made, from the lowest up. `suggest` goes through them
// again for each candidate, which is quicker with a plain list than with the runs of `find_gaps`.
pub fn Reach.gaps(self, amounts: Amounts, cap: Quantity?) -> List<Size> {
  proved require amounts.highest() <= @highest
  claim result == amounts.listed().filter(amount => is_gap(@denominations, amount, cap))
  claim terminates

  marks = marks_of(amounts)
  var gaps = List<Size>()
  for amount in amounts.lowest()..marks.size {
    invariant gaps == amounts.below(amount).filter(other => is_gap(@denominations, other, cap))

    if marks[amount] and not @makes(amount, cap) { gaps.push(amount) }
  }

  gaps
}

// Counts those of the amounts that can be made.
pub fn Reach.count_made(self, amounts: [Size], cap: Quantity?) -> Int {
  proved require every amount in amounts { amount <= @highest }
  claim result == amounts.count(amount => not is_gap(@denominations, amount, cap))
  claim terminates

  amounts.count(amount => @makes(amount, cap))
}

// Counts those of the amounts that could be made if `last` were added. It tries each number of
// pieces of `last` on each amount, so for a few amounts it's much quicker than `adding`.
pub fn Reach.count_made_with(self, last: Denomination, amounts: [Size], cap: Quantity?) -> Int {
  proved require every amount in amounts { amount <= @highest }
  claim result == amounts.count(amount => not is_gap(@denominations + [last], amount, cap))
  claim terminates

  most = min(cap else @highest, @highest)
  proof caps.highest_is_cap_enough(@denominations + [last], @highest, cap)
  amounts.count(amount => @makes_with(last, amount, most))
}

fn Reach.makes_with(self, last: Denomination, amount: Size, cap: Size) -> Bool {
  proved require amount <= @highest, cap <= @highest
  claim result == not is_gap(@denominations + [last], amount, cap)
  claim terminates

  most = min(last.stock else cap, cap)
  var used = 0, left: Int = amount
  while used <= most and left >= 0 {
    // Any combination has at least `used` pieces of `last`.
    invariant left == amount - used * last.value and 0 <= used
    invariant ways(@denominations + [last], amount, cap)
      == listing_from(@denominations, last, used, amount, cap).size

    proof fewest_tells_gaps(self, cap - used, cap - used)
    if @fewest[left] <= cap - used { return true }
    used += 1
    left -= last.value
  }

  proof none_over_cap(@denominations, last, used, amount, cap)
  false
}

// Guesses whether `count_made_with` is quicker than `adding`, for so many amounts with this mean.
pub fn Reach.is_quicker_to_try(
  self,
  last: Denomination,
  amounts: Size,
  mean: Size,
  cap: Quantity?,
) -> Bool {
  // A try jumps about in the table and branches, where a bundle runs straight through it.
  cost_of_a_try = 8
  tries = i128(amounts) * (min(caps.most_of(last, mean), cap else mean) + 1)
  bundles = caps.most_of(last, @highest).bit_width()
  tries * cost_of_a_try <= i128(@highest) * (bundles + 1) + @denominations.size
}
