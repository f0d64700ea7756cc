// A list of counts that takes 8 bytes for each ordinary one, where a Nat takes about 56.
import big { Nat }

pub type Counts {
  cells: List<Int>,  // Each is a count, or else -1 for the first of `large`, -2 for the next...
  large: List<Nat>,
}
  claim every cell in @cells { cell >= -@large.size }

pub spec fn Counts.values(self) -> [Int] {
  @cells.map(cell => if cell >= 0 {
    cell
  } else if @large.get(-1 - cell) is some(count) {
    count.value()
  } else {
    0
  })
}

pub fn Counts.with_room(size: Int) -> Counts {
  require size >= 0
  claim result.values().is_empty()

  var cells = List<Int>()
  cells.reserve(size)
  Counts { cells, large: [] }
}

pub fn Counts.push(edit self, take count: Nat) {
  claim @values() == (old self).values() + [(old count).value()]

  if count.to_u64() is some(word) and Int.of(word) is some(small) {
    @cells.push(small)
  } else {
    @large.push(count)
    @cells.push(-@large.size)
  }
}

pub fn Counts.get(self, at: Int) -> Nat {
  claim 0 <= at < @values().size and result.value() == @values()[at]

  cell = @cells[at]
  if cell >= 0 { Nat.from_u64(u64(cell)) } else { @large[-1 - cell] }
}

test "counts read back, on both sides of 63 and 64 bits" {
  one = Nat.from_u64(1)
  pushed = [one.shl(64), Nat.zero(), one.shl(63), Nat.from_u64(u64(Int.max_value())), one.shl(200)]
  var counts = Counts.with_room(0)
  for count in pushed { counts.push(count) }
  for at, count in pushed { expect counts.get(at) == count }
}
