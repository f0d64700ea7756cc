// Limits on the time and memory that a question takes. test/large.sh tries larger ones.
import tasks
import server/scenarios { run_command }
import ../main { answer_within, with_tool }
import ../model { Part, Small, SmallValue }
import ../paging { PageSize }
import ../supply { Denomination }
import ../wording { Asked, Worked, question_for }
import ./outcomes { prints }

const little_memory = tasks.Limits { memory: 8 << 20 }
const little_time = tasks.Limits { cpu: :total(1s) }
const little_of_both = tasks.Limits { ..little_memory, cpu: little_time.cpu }

type Many = Int where 1 <= it <= 3000

type Price = Int where 200_000 <= it <= 300_000

type Unit = Int where 1 <= it <= 1 << 50

// How a part's small numbers are made large. All but the first give amounts between the multiples.
type Stretch = multiplied | shifted | askew | halved | around(Small)
type Strays = List<(Part, Stretch)> where it.size <= 3

fn first_line(arguments: Str, limits: tasks.Limits = little_memory) -> Text {
  answer_within(limits, arguments, most_lines: 1)[0]
}

fn values_up_to(highest: Int) -> List<Denomination> {
  List.filled_by(highest, at => Denomination { value: at + 1 })
}

// Returns the part as it's typed, and its amounts.
fn stretched(part: Part, stretch: Stretch, unit: Unit) -> (Text, List<Int>) {
  (factor, offset) = match stretch {
    :multiplied => (Int(unit), 0)
    :shifted => (Int(unit), 1)
    :askew => (unit + 1, 0)
    :halved => (unit.ceil_div(2), 0)
    :around(units) => (1, max(0, units * unit - 9))
  }

  numbers = part.numbers().map(number => number * factor + offset)
  step = if numbers is [first, second, ..] { second - first } else { 1 }
  ("{numbers[0]}..{numbers[numbers.size - 1]}/{step}", numbers)
}

fn times(denomination: Denomination, unit: Unit) -> Denomination {
  Denomination { ..denomination, value: denomination.value * unit }
}

test "a cap that's too high to matter costs nothing" with scenarios {
  with_tool(() => {
    expect run_command("count 1 2 5 -a 10 -m {Int.max_value()}") == prints(["10: 10 ways"])
    expect run_command("pieces 5 -a 5 -m {Int.max_value()}")
      == prints(["5: 1 way", "  1 piece: 1 way"])
  })
}

test "thousands of denominations can be listed from in little memory" {
  expect first_line("list {question_for(values_up_to(3000), "10")}") == "1. 10 = 1x10"
}

// At this size, a cost that grows with the square of their number is far over the limit.
test "every command takes little memory for each denomination" (highest: Many, cap: Small?) {
  command = each("count", "pieces", "list", "gaps", "suggest -c 3001")
  expect not first_line("{command} {question_for(values_up_to(highest), "3", cap)}").is_empty()
}

test "a page starts in little memory, however long it is" (size: PageSize, earlier: Small) {
  // There are over 10^21 combinations, so each of these pages is there, and is full.
  expect first_line("list {question_for(values_up_to(20), "1000")} -n {size} -p {earlier + 1}")
    .starts_with("{i128(earlier) * size + 1}. 1000 = ")
}

// At this size, going through every amount for each candidate is far over the limit.
test "a few gaps take little time for each candidate" (
  asked: Asked,
  prices: [Price; 3],
  stock: Small?,
  has_key: Bool,
) {
  set_time_limit(120s)
  tariff = question_for(asked.denominations(), prices.map(price => "{price}").join(","), asked.cap)
  suffix = if stock is some(most) { ":{most}" } else { "" }
  key = if has_key { " -k {prices[0]}" } else { "" }
  expect first_line("suggest {tariff} -c 1..20000{suffix}{key}", little_time).contains(" gap")
}

test "no gaps take little time for each candidate, whatever else there's a lot of" {
  (denominations, highest) = each((4, 300_000), (20_000, 10))
  expect first_line(
    "suggest {question_for(values_up_to(denominations), "1..{highest}")} -c 1..200000",
    little_time,
  ) == "0 gaps in 1..{highest}"
}

test "round numbers take little memory" {
  expect first_line("pieces 1000 2000 5000 10000 20000 50000 100000 -a 80000") == "80000: 2064 ways"
  expect first_line(
    "suggest 10000 20000 50000 100000 -a 10000..10000000/5000 -m 6 -c 5000..50000/5000"
  ) == "1947 gaps in 1999 amounts"
}

test "in any unit, with any amounts between its multiples, the answer is the model's and is cheap" (
  asked: Asked,
  strays: Strays,
  drawn: Unit,
  size: SmallValue,
) {
  set_time_limit(120s)
  unit = each(drawn, 1_000_000_000_000)
  parts = (asked.parts.map(part => (part, Stretch.multiplied)) + strays).map(
    ((part, stretch)) => stretched(part, stretch, unit)
  )
  worked = Worked {
    denominations: asked.denominations().map(denomination => times(denomination, unit)),
    amounts: Set.of(parts.flat_map(part => part.1)).keys().sorted(),
    cap: asked.cap,
  }

  question = question_for(worked.denominations, parts.map(part => part.0).join(","), asked.cap)
  expect answer_within(little_of_both, "count {question}") == worked.count_lines()
  expect answer_within(little_of_both, "pieces {question}") == worked.pieces_lines()
  expect answer_within(little_of_both, "gaps {question}") == worked.gaps_lines()

  pages = worked.pages(size)
  for at in [0, pages.size - 1] {
    expect answer_within(little_of_both, "list {question} -n {size} -p {at + 1}") == pages[at]
  }

  candidates = [3, 7].map(value => times(Denomination { value, stock: 2 }, unit))
  (key, keys) = parts[parts.size - 1]
  expect answer_within(
    little_of_both,
    "suggest {question} -c {3 * unit}..{7 * unit}/{4 * unit}:2 -k {key}",
  ) == worked.suggest_lines(candidates, keys)
}
