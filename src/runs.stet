// Joins neighboring gaps into ranges, as `gaps` prints them.
part proofs/runs

import ./ranges { Range }

// The first and the last of each run of consecutive amounts.
pub spec fn ends_of_runs(listed: [Int]) -> [(Int, Int)] {
  amount = listed.last() else return []
  earlier = ends_of_runs(listed[..listed.size - 1])
  if earlier.last() is some((first, last)) and last + 1 == amount {
    earlier[..earlier.size - 1] + [(first, amount)]
  } else {
    earlier + [(amount, amount)]
  }
}

// A list of numbers, with each run of consecutive ones joined into a range.
pub type Runs { pub readonly ranges: List<Range> }
  claim @ranges.map(run => (Int(run.first), Int(run.last))) == ends_of_runs(@numbers())

  // No two neighbors could have been joined.
  claim every at in 1..@ranges.size { @ranges[at - 1].last + 1 != @ranges[at].first }

pub spec fn Runs.numbers(self) -> [Int] {
  @ranges.flat_map(run => range_list(run.first, run.last + 1))
}

pub fn Runs.new() -> Runs {
  claim result.numbers().is_empty()

  Runs { ranges: [] }
}

pub fn Runs.reserve(edit self, more: Size) {
  claim @ranges == (old self).ranges

  @ranges.reserve(more)
}

pub fn Runs.add(edit self, range: Range) {
  claim @numbers() == (old self).numbers() + range_list(range.first, range.last + 1)

  proof ends_after_range(@numbers(), range.first, range.last)
  if @ranges.last() is some(run) and run.last + 1 == range.first {
    @ranges[@ranges.size - 1] = Range { first: run.first, last: range.last }
  } else {
    @ranges.push(range)
  }
}

pub fn Runs.size(self) -> i128 {
  claim result == @numbers().size

  @ranges.sum(run => i128(run.last - run.first + 1))
}
