// The pieces that there are to choose from, and how they're written on the command line.

pub type Value = Int where it >= 1
pub type Quantity = Int where it >= 0

// A stock of none means that there's no limit.
pub data Denomination { value: Value, stock: Quantity? = none }

pub Denomination is Shown {
  fn text(self) -> Text {
    if @stock is some(stock) { "{@value}:{stock}" } else { "{@value}" }
  }
}

pub Denomination is FromText {
  misfit = "must be VALUE or VALUE:STOCK in whole numbers below 2^63, with a value of 1 or more"

  fn read(text: Str) -> Denomination? {
    (digits, stock) = try cut_stock(text)
    Denomination { value: try Value.of(try digits.parse_digits(10)), stock }
  }
}

// Returns what comes before any :STOCK, and that stock. It's none if the stock is malformed.
pub fn cut_stock(text: Str) -> (Str, Quantity?)? {
  (before, after) = text.cut(':')
  digits = after else return (before, none)
  (before, try Quantity.of(try digits.parse_digits(10)))
}

// Any value and stock can be typed, with or without leading zeros, and means what it says.
pub proof fn reads_back(value: Value, stock: Quantity, value_width: u32, stock_width: u32) {
  claim Denomination.read("{value}") == Denomination { value }
  claim Denomination.read("{value}:{stock}") == Denomination { value, stock }
  claim Denomination.read(value.zero_pad(value_width)) == Denomination { value }
  claim Denomination.read("{value.zero_pad(value_width)}:{stock.zero_pad(stock_width)}")
    == Denomination { value, stock }

  number_reads_back(value, value_width)
  number_reads_back(stock, stock_width)
}

// A set of denominations, from the smallest up.
pub type Supply { pub readonly denominations: List<Denomination> }
  // No value appears twice. If one did, the same pieces could be counted as two combinations.
  claim every i in 1..@denominations.size { @denominations[i - 1].value < @denominations[i].value }

pub data RepeatedValue { value: Value }

pub spec fn is_repeated(listed: [Denomination], value: Int) -> Bool {
  listed.count(denomination => denomination.value == value) > 1
}

pub spec fn has_repeat(listed: [Denomination]) -> Bool {
  any denomination in listed { is_repeated(listed, denomination.value) }
}

pub spec fn share_a_value(a: [Denomination], b: [Denomination]) -> Bool {
  any x in a {
    any y in b { x.value == y.value }
  }
}

// The candidates that aren't denominations yet.
pub spec fn new_ones(denominations: [Denomination], candidates: [Denomination]) -> [Denomination] {
  candidates.filter(candidate => not share_a_value(denominations, [candidate]))
}

pub spec fn by_value(listed: [Denomination]) -> [Denomination] {
  listed.sorted_by(denomination => denomination.value)
}

pub fn Supply.of(listed: [Denomination]) -> Supply {
  claim if succeeds { is_permutation(result.denominations, listed) }
  claim if succeeds { result.denominations == by_value(listed) }

  // A list is refused only if a value really is repeated, and that's the value that's named.
  claim fails == has_repeat(listed)
  claim if fails RepeatedValue { value } { is_repeated(listed, value) }

  denominations = listed.sorted_by(denomination => denomination.value)
  for i in 1..denominations.size {
    value = denominations[i].value
    if denominations[i - 1].value == value { fail RepeatedValue { value } }
  }

  Supply { denominations }
}

// The order that denominations are given in makes no difference.
pub proof fn order_is_ignored(a: [Denomination], b: [Denomination]) {
  require is_permutation(a, b)
  claim if Supply.of(a) returns supply { Supply.of(b) == supply }

  if Supply.of(a) returns first and Supply.of(b) returns second {
    permutation_sorted(first.denominations, second.denominations, (x, y) => x.value < y.value)
  }
}

pub fn Supply.with_value(self, value: Int) -> Denomination? {
  claim result == @denominations.first_where(denomination => denomination.value == value)

  nearest = try @denominations.get(@denominations.partition_point(other => other.value < value))
  if nearest.value == value { nearest } else { none }
}

pub fn Supply.has_value(self, value: Int) -> Bool {
  claim result == @denominations.any(denomination => denomination.value == value)

  @with_value(value) is not none
}
