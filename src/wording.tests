// What each command should print, worked out from the model and README.md. It shares no logic with
// the program.
import ./model { Parts, Picks, Small }
import ./supply { Denomination }

type SomePicks = Picks where it.size > 0

// The part of a command line that every command has.
pub data Asked { picks: SomePicks, parts: Parts, cap: Small? }

// Leaves out each repeat of a value, and keeps the rest in the order that they were drawn.
pub fn as_typed(picks: Picks) -> List<Denomination> {
  var typed = List<Denomination>()
  for (value, stock) in picks {
    if typed.all(other => other.value != value) { typed.push(Denomination { value, stock }) }
  }

  typed
}

pub fn word_for(denomination: Denomination) -> Text {
  stock = denomination.stock else return "{denomination.value}"
  "{denomination.value}:{stock}"
}

// Writes the arguments that every command takes.
pub fn question_for(denominations: [Denomination], amounts: Str, cap: Small? = none) -> Text {
  limit = if cap is some(most) { " -m {most}" } else { "" }
  "{denominations.map(word_for).join(" ")} -a {amounts}{limit}"
}

pub fn Asked.denominations(self) -> List<Denomination> { as_typed(@picks) }

pub fn Asked.amounts(self) -> List<Int> { model.named(@parts) }

pub fn Asked.arguments(self) -> Text { question_for(@denominations(), model.written(@parts), @cap) }

// A question with its amounts written out, from the lowest up.
pub data Worked { denominations: List<Denomination>, amounts: List<Int>, cap: Small? }

pub fn Asked.worked(self) -> Worked {
  Worked { denominations: @denominations(), amounts: @amounts(), cap: @cap }
}

fn Worked.handfuls(self, amount: Int) -> List<List<Int>> {
  model.handfuls(@denominations, amount, @cap)
}

fn Worked.gaps(self, added: [Denomination] = []) -> List<Int> {
  model.gaps(@denominations + added, @amounts, @cap)
}

fn so_many(number: Int, noun: Str) -> Text { "{number} {noun}{if number == 1 { "" } else { "s" }}" }

fn span(first: Int, last: Int) -> Text {
  if first == last { "{first}" } else { "{first}..{last}" }
}

pub fn Worked.count_lines(self) -> List<Text> {
  var lines = List<Text>()
  for amount in @amounts {
    lines.push("{amount}: {so_many(@handfuls(amount).size, "way")}")
  }

  lines
}

pub fn Worked.pieces_lines(self) -> List<Text> {
  var lines = List<Text>()
  for amount in @amounts {
    sizes = @handfuls(amount).map(handful => handful.size).sorted()
    lines.push("{amount}: {so_many(sizes.size, "way")}")
    for same in sizes.chunks_by(size => size) {
      lines.push("  {so_many(same[0], "piece")}: {so_many(same.size, "way")}")
    }
  }

  lines
}

// The lines of each page in turn.
pub fn Worked.pages(self, size: Int) -> List<List<Text>> {
  var pages: List<List<Text>> = [[]], total = 0
  for amount in @amounts {
    for handful in @handfuls(amount) {
      var terms = List<Text>()
      for same in handful.chunks_by(piece => piece) { terms.push("{same.size}x{same[0]}") }
      if terms.is_empty() { terms.push("no pieces") }

      total += 1
      if pages[pages.size - 1].size == size { pages.push([]) }
      pages[pages.size - 1].push("{total}. {amount} = {terms.join(" + ")}")
    }
  }

  last = pages.size
  for at, edit page in pages {
    page.push("page {at + 1} of {last}, {so_many(total, "way")} in all")
  }

  pages
}

fn Worked.gap_total(self) -> Text {
  amounts = @amounts
  ends = amounts.filter(amount => not amounts.has(amount + 1))
  extent = if ends.size == 1 { span(amounts[0], ends[0]) } else { "{amounts.size} amounts" }
  "{so_many(@gaps().size, "gap")} in {extent}"
}

pub fn Worked.gaps_lines(self) -> List<Text> {
  gaps = @gaps()
  ends = gaps.filter(gap => not gaps.has(gap + 1))
  var lines = List<Text>()
  for at, start in gaps.filter(gap => not gaps.has(gap - 1)) { lines.push(span(start, ends[at])) }
  lines + [@gap_total()]
}

pub fn Worked.suggest_lines(self, candidates: [Denomination], keys: [Int] = []) -> List<Text> {
  var lines: List<Text> = [@gap_total()], verdict: Text = "no candidate closes a gap"
  var most = 0, most_keys = 0
  for candidate in candidates.sorted_by(candidate => candidate.value) {
    if @denominations.first_where(have => have.value == candidate.value) is some(have) {
      if have.stock is not none {
        lines.push("  {candidate.value} left out, already listed as {word_for(have)}")
      }

      continue
    }

    left = @gaps([candidate])
    closed = @gaps().count(gap => not left.has(gap))
    closed_keys = @gaps().count(gap => not left.has(gap) and keys.has(gap))
    credit = if keys.is_empty() { "" } else { ", {closed_keys} of them key" }
    lines.push("  {word_for(candidate)} closes {closed}{credit}")
    if closed > most or (closed == most and closed_keys > most_keys) {
      most = closed
      most_keys = closed_keys
      verdict = "add {word_for(candidate)}, which leaves {so_many(left.size, "gap")}"
    }
  }

  lines + [verdict]
}
