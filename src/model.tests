// A slow and obvious model of the spec, which shares no logic with the program.
import ./amounts { Amounts }
import ./samples { parsed }
import ./supply { Denomination, Quantity }

pub type Small = Int where 0 <= it <= 6
pub type SmallValue = Int where 1 <= it <= 9
pub type SmallAmount = Int where 0 <= it <= 20
pub type Picks = List<(SmallValue, Small?)> where it.size <= 5

pub type End = Int where 0 <= it <= 26

// One part of a list of amounts. A range is typed with its lower end first.
pub type Part = single(End) | range(End, End) | stepped(End, End, step: SmallValue)

pub type Parts = List<Part> where 1 <= it.size <= 4

pub fn Part.word(self) -> Text {
  match self {
    :single(number) => "{number}"
    :range(a, b) => "{min(a, b)}..{max(a, b)}"
    :stepped(a, b, step) => "{min(a, b)}..{max(a, b)}/{step}"
  }
}

pub fn Part.numbers(self) -> List<Int> {
  match self {
    :single(number) => [number]
    :range(a, b) => counting_up(min(a, b), max(a, b), 1)
    :stepped(a, b, step) => counting_up(min(a, b), max(a, b), step)
  }
}

fn counting_up(first: Int, last: Int, step: Int) -> List<Int> {
  List.filled_by(last + 1, at => first + at * step).filter(number => number <= last)
}

pub fn written(parts: Parts) -> Text { parts.map(part => part.word()).join(",") }

// Each number that the parts name, once, from the lowest up.
pub fn named(parts: Parts) -> List<Int> {
  Set.of(parts.flat_map(part => part.numbers())).keys().sorted()
}

// Gives the same parts to the program.
pub fn amounts_of(parts: Parts) -> Amounts { parsed<Amounts>(written(parts)) }

// Makes denominations with different values, from the smallest up.
pub fn denominations_of(picks: Picks) -> List<Denomination> {
  var denominations = picks.map(((value, stock)) => Denomination { value, stock })
  denominations.sort_by(denomination => denomination.value)
  denominations.dedup_by(denomination => denomination.value)
  denominations
}

// Returns each handful of pieces that makes the amount, written from its largest piece down. The
// handfuls with larger pieces come first.
pub fn handfuls(denominations: [Denomination], amount: Int, cap: Quantity?) -> List<List<Int>> {
  var found = List<List<Int>>(), pending: List<List<Int>> = [[]]
  while pending.pop() is some(handful) {
    if handful.sum() == amount { found.push(handful) }
    for denomination in denominations {
      value = denomination.value
      if handful.sum() + value <= amount and handful.all(piece => piece >= value) {
        pending.push(handful + [value])
      }
    }
  }

  if cap is some(most) { found.retain(handful => handful.size <= most) }
  for denomination in denominations {
    stock = denomination.stock else continue
    found.retain(handful => handful.count(piece => piece == denomination.value) <= stock)
  }

  found.sorted().reversed()
}

// Writes counts of the denominations as a handful.
pub fn handful_of(denominations: [Denomination], counts: [Int]) -> List<Int> {
  var handful = List<Int>()
  for at, count in reverse counts { handful.grow_by(count, denominations[at].value) }
  handful
}

pub fn gaps(denominations: [Denomination], amounts: [Int], cap: Quantity?) -> List<Int> {
  amounts.filter(amount => handfuls(denominations, amount, cap).is_empty())
}
