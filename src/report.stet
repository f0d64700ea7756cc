// Words the answers, and passes them to `print` a line at a time.
import big { Nat }
import ./advice { advise }
import ./amounts { Amounts, fills_range }
import ./caps
import ./combinations { listing }
import ./gaps { find_gaps }
import ./paging { Cursor, PageSize, listings }
import ./ranges { Range }
import ./strays { has_stray_key, key_amounts }
import ./supply { Quantity, Supply }
import ./tally { Tally }
import ./transcript
import ./walk { list_of, size_of }

// What every command is asked about.
pub data Question { supply: Supply, amounts: Amounts, cap: Quantity? }

// A claim can't name the calls of a closure, so every line has to go through here.
pub fn say<E>(line: Str, print: fn(Str) fails E) { print(line) }

// The line is the one that comes next in `lines`, after those that have been said.
pub spec fn is_next(line: [u8], lines: [[u8]]) -> Bool {
  say.calls.size < lines.size and line == lines[say.calls.size]
}

// Unlike `with_noun`, this puts no commas in the number, so that a script can read it.
fn counted<T: Shown>(number: T, noun: Str) -> Text {
  claim result == transcript.counted("{number}", noun)

  digits = "{number}"
  if digits == "1" { "1 {noun}" } else { "{digits} {noun}s" }
}

pub fn counts<E>(question: Question, print: fn(Str) fails E) {
  spec lines =
    transcript.counts(question.supply.denominations, question.amounts.listed(), question.cap)
  claim before say(line, _) { is_next(line, lines) }
  claim if succeeds { say.calls.size == lines.size }
  claim succeeds or say failed _

  Question { supply, amounts, cap } = question
  found = Tally.of(supply.denominations, amounts, cap, :totals)
  for amount in list_of(amounts) { say("{amount}: {counted(found.ways(amount), "way")}", print) }
}

pub fn breakdowns<E>(question: Question, print: fn(Str) fails E) {
  spec lines =
    transcript.breakdowns(question.supply.denominations, question.amounts.listed(), question.cap)
  claim before say(line, _) { is_next(line, lines) }
  claim if succeeds { say.calls.size == lines.size }
  claim succeeds or say failed _

  Question { supply, amounts, cap } = question
  found = Tally.of(supply.denominations, amounts, cap, :by_pieces)
  for at, amount in list_of(amounts) {
    spec earlier = transcript.breakdowns(supply.denominations, amounts.listed()[..at], cap)

    invariant say.calls.size == earlier.size

    breakdown = found.breakdown(amount)
    spec listed = listing(supply.denominations, amount, cap)
    proof transcript.breakdowns_grow(supply.denominations, amounts.listed(), at + 1, cap)
    proof caps.no_more_pieces_than_amount(supply.denominations, amount, cap)
    proof transcript.no_more_pieces(listed, breakdown.by_pieces.size, amount + 1)
    say("{amount}: {counted(breakdown.total, "way")}", print)
    for pieces, count in breakdown.by_pieces {
      invariant say.calls.size == earlier.size + 1 + transcript.pieces_lines(listed, pieces).size

      proof transcript.pieces_lines_grow(listed, pieces + 1, breakdown.by_pieces.size)
      if not count.is_zero() {
        say("  {counted(pieces, "piece")}: {counted(count, "way")}", print)
      }
    }
  }
}

pub data NoSuchPage { last: Nat }

pub fn page<E>(question: Question, number: Nat, size: PageSize, print: fn(Str) fails E) {
  require not number.is_zero()
  spec lines = transcript.page(
    question.supply.denominations,
    question.amounts.listed(),
    question.cap,
    number.value(),
    size,
  )
  claim before say(line, _) { is_next(line, lines) }
  claim if succeeds { say.calls.size == lines.size }
  claim if lines.is_empty() { fails and say never called } else { succeeds or say failed _ }

  // A page is refused just when it isn't the first and would have no combination.
  spec in_all =
    listings(question.supply.denominations, question.amounts.listed(), question.cap).size
  claim (fails NoSuchPage) == (number.value() > 1 and (number.value() - 1) * size >= in_all)
  claim if fails NoSuchPage { last } { last.value() == transcript.page_count(in_all, size) }

  Question { supply, amounts, cap } = question
  skipped = rows_before(number, size)
  var cursor = Cursor.at(skipped, supply.denominations, amounts, cap)
  total = cursor.total()
  last = last_page(total, size)
  if number.compare(last) > 0 { fail NoSuchPage { last } }

  for shown in 0..size {
    invariant cursor.question.is_about(supply.denominations, amounts, cap)
    invariant say.calls.size == shown and cursor.position.value() == skipped.value() + shown
    invariant cursor.position.value() <= in_all

    row = cursor.next() else break
    say("{cursor.position}. {row.amount} = {pieces_text(supply, row.counts)}", print)
  }

  say("page {number} of {last}, {counted(total, "way")} in all", print)
}

fn rows_before(number: Nat, size: PageSize) -> Nat {
  require not number.is_zero()
  claim result.value() == (number.value() - 1) * size
  claim terminates

  earlier_pages = number.checked_sub(Nat.from_u64(1)) else panic("there's no page 0")
  earlier_pages.mul(Nat.from_u64(u64(size)))
}

// Even an empty listing has a first page.
fn last_page(total: Nat, size: PageSize) -> Nat {
  claim result.value() == transcript.page_count(total.value(), size)

  // No combination falls after the last page, and that page isn't empty unless they all are.
  claim total.value() <= result.value() * size
  claim result.value() == 1 or (result.value() - 1) * size < total.value()

  claim terminates

  one = Nat.from_u64(1)
  before_last_row = total.checked_sub(one) else return one
  division =
    before_last_row.div_rem(Nat.from_u64(u64(size))) else panic("a page has room for a row")
  division.quotient.add(one)
}

// Writes the pieces from the largest down, as in "1x5 + 2x2".
fn pieces_text(supply: Supply, counts: [Int]) -> Text {
  proved require counts.size == supply.denominations.size, every count in counts { count >= 0 }
  claim result == transcript.pieces_text(supply.denominations, counts)

  var terms = List<Text>()
  for at, count in reverse counts {
    invariant terms.map(term => term.bytes) == transcript.terms(supply.denominations, counts, at)

    if count > 0 { terms.push("{count}x{supply.denominations[at].value}") }
  }

  if terms.is_empty() { "no pieces" } else { terms.join(" + ") }
}

// Says which amounts a summary is about, as in "1..10" or "39 amounts".
fn extent(amounts: Amounts) -> Text {
  claim result == transcript.extent(amounts.listed())

  range = Range { first: amounts.lowest(), last: amounts.highest() }
  size = size_of(amounts)
  proof fills_range(amounts, range.first, range.last + 1)
  if size == range.last - range.first + 1 { "{range}" } else { counted(size, "amount") }
}

pub fn gaps<E>(question: Question, print: fn(Str) fails E) {
  spec lines =
    transcript.gaps(question.supply.denominations, question.amounts.listed(), question.cap)
  claim before say(line, _) { is_next(line, lines) }
  claim if succeeds { say.calls.size == lines.size }
  claim succeeds or say failed _

  Question { supply, amounts, cap } = question
  found = find_gaps(supply.denominations, amounts, cap)
  for run in found.ranges { say("{run}", print) }
  say("{counted(found.size(), "gap")} in {extent(amounts)}", print)
}

pub fn suggestion<E>(
  question: Question,
  candidates: Supply,
  key: Amounts?,
  print: fn(Str) fails E,
) {
  spec have = question.supply.denominations
  spec options = candidates.denominations
  spec asked = question.amounts.listed()
  spec keys = key_amounts(key)
  spec lines = transcript.suggestion(have, options, asked, keys, question.cap)
  claim before say(line, _) { is_next(line, lines) }
  claim if succeeds { say.calls.size == lines.size }
  claim if has_stray_key(key, question.amounts) {
    fails and say never called
  } else {
    succeeds or say failed _
  }

  Question { supply, amounts, cap } = question
  found = advise(supply, candidates, amounts, key, cap)
  say("{counted(found.gaps, "gap")} in {extent(amounts)}", print)

  for at, candidate in candidates.denominations {
    invariant say.calls.size
      == 1 + transcript.candidate_lines(have, options[..at], asked, keys, cap).size

    proof transcript.candidate_lines_grow(have, options, at + 1, asked, keys, cap)
    match found.outcomes[at] {
      :left_out(listed) => if listed.stock is not none {
        say("  {candidate.value} left out, already listed as {listed}", print)
      }
      :scored(score) if key is none => say("  {candidate} closes {score.gaps}", print)
      :scored(score) => say("  {candidate} closes {score.gaps}, {score.keys} of them key", print)
    }
  }

  if found.best is some(best) {
    proof transcript.verdict_names(have, options, asked, keys, cap, best)
    left = found.gaps - found.outcomes[best].score().gaps
    say("add {candidates.denominations[best]}, which leaves {counted(left, "gap")}", print)
  } else {
    say("no candidate closes a gap", print)
  }
}
