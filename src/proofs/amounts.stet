// Lemmas about the list of amounts.
part of amounts

// There are as many amounts as numbers from `first` up to `end` just when none is skipped.
pub proof fn fills_range(amounts: Amounts, first: Int, end: Int) {
  require 0 <= first <= end, amounts.below(first).is_empty()
  decreases end - first

  spec listed = amounts.below(end)
  claim listed.size <= end - first
  claim if listed.size == end - first { listed == range_list(first, end) }
  claim if every amount in first..end { amounts.has(amount) } { listed.size == end - first }

  if first < end { fills_range(amounts, first, end - 1) }
}

pub proof fn none_between(amounts: Amounts, start: Int, end: Int) {
  require start <= end, every amount in start..end { not amounts.has(amount) }
  decreases end - start
  claim amounts.below(end) == amounts.below(start)

  if start < end { none_between(amounts, start, end - 1) }
}

pub proof fn all_between(amounts: Amounts, start: Int, end: Int) {
  require 0 <= start <= end, every amount in start..end { amounts.has(amount) }
  decreases end - start
  claim amounts.below(end) == amounts.below(start) + range_list(start, end)

  if start < end { all_between(amounts, start, end - 1) }
}

// The amounts from `start` to the series' end are just those of the series.
pub spec fn Amounts.go_on_as(self, start: Int, series: Series) -> Bool {
  start <= series.range.first
    and every amount in start..series.range.last + 1 { @has(amount) == series.has(amount) }
}

// Where the amounts go on as a series does, this is the end of the first `count` of them.
pub spec fn end_after(series: Series, count: Int) -> Int {
  min(series.range.first + count * series.step, series.range.last + 1)
}

pub proof fn series_begins(amounts: Amounts, start: Int, series: Series) {
  require amounts.go_on_as(start, series)
  claim amounts.below(end_after(series, 0)) == amounts.below(start)
  claim end_after(series, series.size()) == series.range.last + 1

  none_between(amounts, start, series.range.first)
}

pub proof fn series_goes_on(amounts: Amounts, start: Int, series: Series, count: Int) {
  require amounts.go_on_as(start, series), 0 <= count < series.size()

  spec amount = series.range.first + count * series.step
  claim amounts.has(amount)
  claim amounts.below(end_after(series, count + 1))
    == amounts.below(end_after(series, count)) + [amount]

  none_between(amounts, amount + 1, end_after(series, count + 1))
}

pub proof fn all_are_below(amounts: Amounts, end: Int) {
  require amounts.highest() < end
  claim amounts.below(end) == amounts.listed()
}
