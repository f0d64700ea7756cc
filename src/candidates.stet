// The new denominations that `suggest` is asked to choose from.
import ./lists
import ./series { Series }
import ./supply {
  Denomination, Quantity, RepeatedValue, Supply, Value, by_value, cut_stock, has_repeat,
  is_repeated, share_a_value,
}

pub type Values = Series where it.range.first >= 1

// A range's stock goes to each of its values.
pub type Part = single(Denomination) | range(Values, stock: Quantity?)

// The candidates that a part gives, from the lowest up.
pub spec fn Part.given(self) -> [Denomination] {
  match self {
    :single(candidate) => [candidate]
    :range(values, stock) => range_list(0, values.size()).map(at => {
      Denomination { value: values.range.first + at * values.step, stock }
    })
  }
}

// A range gives each of its values with its stock, and nothing else.
pub proof fn range_gives_its_values(values: Values, stock: Quantity?, candidate: Denomination) {
  spec given = Part.range(values, stock).given()
  claim given.has(candidate) == (values.has(candidate.value) and candidate.stock == stock)

  if values.has(candidate.value) {
    prove given[(candidate.value - values.range.first) / values.step].value == candidate.value
  }
}

fn Part.size(self) -> Int {
  if self is :range(values, _) { values.size() } else { 1 }
}

fn Part.add_to(self, edit found: List<Denomination>) {
  claim found == old found + @given()

  match self {
    :single(candidate) => found.push(candidate)
    :range(values, stock) => for at in 0..values.size() {
      found.push(Denomination { value: values.range.first + at * values.step, stock })
    }
  }
}

pub Part is Shown {
  fn text(self) -> Text {
    match self {
      :single(candidate) => "{candidate}"
      :range(Series { range, step }, stock) => {
        suffix = if stock is some(most) { ":{most}" } else { "" }
        "{range.first}..{range.last}/{step}{suffix}"
      }
    }
  }
}

pub Part is FromText {
  misfit = "must be VALUE (below 2^63), FIRST..LAST or FIRST..LAST/STEP (up to 2^56, with the lower end first) in whole numbers from 1, and may end in :STOCK (from 0, below 2^63)"

  fn read(text: Str) -> Part? {
    claim if Denomination.read(text) is some(candidate) { result == :single(candidate) }

    if Denomination.read(text) is some(candidate) { return :single(candidate) }

    (values, stock) = try cut_stock(text)
    :range(try Values.of(try Series.read(values)), stock)
  }
}

pub data Candidates { parts: List<Part> } where parts.size > 0

pub Candidates is Shown {
  fn text(self) -> Text { lists.write(@parts) }
}

pub Candidates is FromText {
  misfit = "must be denominations or ranges with commas between them, such as 2,7:1,10..50/5"

  fn read(text: Str) -> Candidates? {
    claim result?.parts == if lists.read<Part>(text) returns parts { parts } else { none }

    Candidates { parts: lists.read<Part>(text) catch _ { return none } }
  }
}

// What all the parts give, with any repeats, and with any that are already denominations.
pub spec fn Candidates.given(self) -> [Denomination] { @parts.flat_map(part => part.given()) }

// One that's written by itself is already a denomination.
pub spec fn Candidates.names_one_of(self, denominations: [Denomination]) -> Bool {
  any part in @parts {
    part is :single(candidate) and share_a_value(denominations, [candidate])
  }
}

pub data NotNew { value: Value }

// Returns every candidate, from the lowest up. That includes any value from a range that's already
// in the supply, since only one that's written by itself is refused for that.
pub fn Candidates.offered(self, supply: Supply) -> Supply {
  claim fails == (has_repeat(@given()) or @names_one_of(supply.denominations))
  claim (fails RepeatedValue) == has_repeat(@given())
  claim if fails RepeatedValue { value } { is_repeated(@given(), value) }
  claim if fails NotNew { value } {
    supply.has_value(value)
      and any part in @parts { part is :single(candidate) and candidate.value == value }
  }

  claim if succeeds { result.denominations == by_value(@given()) }

  // Repeats are looked for first, since even a value that would be left out can't be given twice.
  offer = Supply.of(@list())
  singles = @parts.filter_map(part => if part is :single(candidate) { candidate } else { none })
  not_new = singles.map(candidate => candidate.value).filter(value => supply.has_value(value))
  if not_new.min() is some(value) { fail NotNew { value } }

  offer
}

fn Candidates.list(self) -> List<Denomination> {
  claim result == @given()

  // They share one block of memory, so that far too many are refused at once.
  var found = List<Denomination>()
  found.reserve(Int.of(@parts.sum(part => i128(part.size()))) else out_of_memory())
  for part in @parts { part.add_to(edit found) }
  found
}
