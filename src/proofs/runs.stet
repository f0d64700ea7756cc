// Lemmas about runs of numbers.
part of runs

proof fn ends_after_range(listed: [Int], first: Int, last: Int) {
  require first <= last
  decreases last - first

  spec earlier = ends_of_runs(listed)
  claim ends_of_runs(listed + range_list(first, last + 1))
    == if earlier.last() is some((start, end)) and end + 1 == first {
      earlier[..earlier.size - 1] + [(start, last)]
    } else {
      earlier + [(first, last)]
    }

  if first < last { ends_after_range(listed, first, last - 1) }
}
