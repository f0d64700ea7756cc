// Finds which amounts can be made at all. That only takes the fewest pieces for each amount, so
// it's much cheaper than counting, and its cost doesn't depend on the cap.
part proofs/reach

import ./amounts { Amounts }
import ./caps
import ./combinations { is_within, listing_from, ways }
import ./supply { Denomination, Quantity }

pub spec fn is_gap(denominations: [Denomination], amount: Int, cap: Int?) -> Bool {
  ways(denominations, amount, cap) == 0
}

pub type Reach {
  pub readonly denominations: List<Denomination>,
  pub readonly highest: Size,
  fewest: List<Int>,  // This is above `highest` for an amount that no number of pieces makes.
}
  claim @fewest.size == @highest + 1 and every amount, pieces in @fewest {
    0 <= pieces <= @highest + 1
      and every cap in 0..=@highest { (pieces > cap) == is_gap(@denominations, amount, cap) }
  }

pub fn Reach.of(denominations: [Denomination], highest: Size) -> Reach {
  claim result.denominations == denominations and result.highest == highest
  claim terminates

  var fewest = List.filled(highest + 1, highest + 1)
  fewest[0] = 0
  var reach = Reach { denominations: [], highest, fewest }
  for denomination in denominations { reach = reach.adding(denomination) }

  reach
}

// Adds the pieces in bundles of 1, 2, 4 and so on, since some choice of those makes any count.
pub fn Reach.adding(take self, last: Denomination) -> Reach {
  claim result.denominations == (old self).denominations + [last]
    and result.highest == (old self).highest

  Reach { denominations, highest, fewest: before } = take self
  most = caps.most_of(last, highest)
  var fewest = before, added = 0
  while added < most {
    // The list is right for a stock of `added`.
    invariant 0 <= added <= most and is_fewest(fewest, denominations, last, added, highest)

    bundle = min(added + 1, most - added)
    spec without = fewest
    add_bundle(edit fewest, bundle, bundle * last.value)
    proof bundle_keeps_fewest(denominations, last, added, bundle, highest, without, fewest)
    added += bundle
  }

  proof ends_with_all(denominations, last, highest, fewest)
  Reach { denominations: denominations + [last], highest, fewest }
}

// Lets each amount use one bundle. Going downward keeps it from being used twice.
fn add_bundle(edit fewest: [Int], pieces: Size, worth: Size) {
  require worth >= 1
  proved require every count in fewest { 0 <= count <= fewest.size }
  claim has_bundle(old fewest, fewest, pieces, worth)

  for amount in reverse worth..fewest.size {
    fewest[amount] = min(fewest[amount], fewest[amount - worth] + pieces)
  }
}

// Returns those of the amounts that can't be made, from the lowest up.
pub fn Reach.gaps(self, amounts: Amounts, cap: Quantity?) -> List<Size> {
  proved require amounts.highest() <= @highest
  claim result == amounts.listed().filter(amount => is_gap(@denominations, amount, cap))
  claim terminates

  most = caps.tightened(@denominations, @highest, cap)
  marks = amounts.marks()
  var gaps = List<Size>()
  for amount in amounts.lowest()..marks.size {
    invariant gaps == amounts.below(amount).filter(other => is_gap(@denominations, other, cap))

    proof fewest_tells_gaps(self, most, cap)
    if marks[amount] and @fewest[amount] > most { gaps.push(amount) }
  }

  gaps
}

// Counts those of the amounts that can be made.
pub fn Reach.count_made(self, amounts: [Size], cap: Quantity?) -> Int {
  proved require every amount in amounts { amount <= @highest }
  claim result == amounts.count(amount => not is_gap(@denominations, amount, cap))
  claim terminates

  most = caps.tightened(@denominations, @highest, cap)
  proof fewest_tells_gaps(self, most, cap)
  amounts.count(amount => @fewest[amount] <= most)
}
