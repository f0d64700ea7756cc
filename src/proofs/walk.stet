// Lemmas about the unit of some amounts, and about counting them.
part of walk

// Only 0 is a multiple of 0.
spec fn is_multiple(number: Int, unit: Int) -> Bool {
  if unit <= 0 { number == 0 } else { number % unit == 0 }
}

spec fn all_are_multiples(part: Series, unit: Int) -> Bool {
  is_multiple(part.range.first, unit) and (part.size() <= 1 or is_multiple(part.step, unit))
}

proof fn stay_multiples(part: Series, unit: Size, divisor: Size) {
  require all_are_multiples(part, unit), is_multiple(unit, divisor)
  claim all_are_multiples(part, divisor)
}

proof fn series_is_counted(amounts: Amounts, start: Int, series: Series, count: Int) {
  require amounts.go_on_as(start, series), 0 <= count <= series.size()
  decreases count
  claim amounts.below(end_after(series, count)).size == amounts.below(start).size + count

  series_begins(amounts, start, series)
  if count > 0 {
    series_is_counted(amounts, start, series, count - 1)
    series_goes_on(amounts, start, series, count - 1)
  }
}

proof fn marks_are_counted(amounts: Amounts, marks: [Bool], unit: Step, first: Int, end: Int) {
  require 0 <= first <= end <= marks.size, amounts.below(first * unit).is_empty()
  require are_marks_of(marks, unit, amounts)
  decreases end - first
  claim marks[first..end].count(is_asked => is_asked) == amounts.below(end * unit).size

  if first < end {
    marks_are_counted(amounts, marks, unit, first, end - 1)
    none_between(amounts, (end - 1) * unit + 1, end * unit)
  }
}
