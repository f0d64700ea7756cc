// Words the answers, and passes them to `print` a line at a time.
import big { Nat }
import ./advice
import ./amounts { Amounts, runs }
import ./paging { Page, PageSize }
import ./reach { Reach }
import ./supply { Quantity, Supply }
import ./tally

// What every command is asked about.
pub data Question { supply: Supply, amounts: Amounts, cap: Quantity? }

// Unlike `with_noun`, this puts no commas in the number, so that a script can read it.
fn counted<T: Shown>(number: T, noun: Str) -> Text {
  digits = "{number}"
  if digits == "1" { "1 {noun}" } else { "{digits} {noun}s" }
}

pub fn counts<E>(question: Question, print: fn(Str) fails E) {
  Question { supply, amounts, cap } = question
  for at, count in tally.counts(supply.denominations, amounts, cap) {
    print("{amounts.first + at}: {counted(count, "way")}")
  }
}

pub fn breakdowns<E>(question: Question, print: fn(Str) fails E) {
  Question { supply, amounts, cap } = question
  for at, breakdown in tally.breakdowns(supply.denominations, amounts, cap) {
    print("{amounts.first + at}: {counted(breakdown.total, "way")}")
    for pieces, count in breakdown.by_pieces {
      if not count.is_zero() {
        print("  {counted(pieces, "piece")}: {counted(count, "way")}")
      }
    }
  }
}

pub data NoSuchPage { last: Nat }

pub fn page<E>(question: Question, number: Nat, size: PageSize, print: fn(Str) fails E) {
  Question { supply, amounts, cap } = question
  Page { rows, skipped, total } = paging.page(supply.denominations, amounts, cap, number, size)
  last = last_page(total, size)
  if number.compare(last) > 0 { fail NoSuchPage { last } }

  for at, row in rows {
    position = skipped.add(Nat.from_u64(u64(at + 1)))
    print("{position}. {row.amount} = {pieces_text(supply, row.counts)}")
  }

  print("page {number} of {last}, {counted(total, "way")} in all")
}

// Even an empty listing has a first page.
fn last_page(total: Nat, size: PageSize) -> Nat {
  claim result.value() == max(1, total.value().ceil_div(size))

  // No combination falls after the last page, and that page isn't empty unless they all are.
  claim total.value() <= result.value() * size
  claim result.value() == 1 or (result.value() - 1) * size < total.value()

  one = Nat.from_u64(1)
  before_last_row = total.checked_sub(one) else return one
  division =
    before_last_row.div_rem(Nat.from_u64(u64(size))) else panic("a page has room for a row")
  division.quotient.add(one)
}

// Writes the pieces from the largest down, as in "1x5 + 2x2".
fn pieces_text(supply: Supply, counts: [Int]) -> Text {
  var terms = List<Text>()
  for at, count in reverse counts {
    if count > 0 { terms.push("{count}x{supply.denominations[at].value}") }
  }

  if terms.is_empty() { "no pieces" } else { terms.join(" + ") }
}

pub fn gaps<E>(question: Question, print: fn(Str) fails E) {
  Question { supply, amounts, cap } = question
  found = Reach.of(supply.denominations, amounts.last).gaps(amounts.first, cap)
  for run in runs(found) { print("{run}") }
  print("{counted(found.size, "gap")} in {amounts}")
}

pub fn suggestion<E>(question: Question, candidates: Supply, print: fn(Str) fails E) {
  Question { supply, amounts, cap } = question
  found = advice.advise(supply, candidates, amounts, cap)
  print("{counted(found.gaps, "gap")} in {amounts}")
  for at, candidate in candidates.denominations { print("  {candidate} closes {found.closed[at]}") }

  print(
    if found.best is some(best) {
      "add {candidates.denominations[best]}, which leaves {counted(found.gaps - found.closed[best], "gap")}"
    } else {
      "no candidate closes a gap"
    }
  )
}
