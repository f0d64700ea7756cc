// Compares what each command prints with the slow model, on drawn command lines.
import server/scenarios { run_command }
import ../main { with_tool }
import ../model { Part, Parts, Picks, Small, SmallValue }
import ../supply { Denomination }
import ../wording { Asked, as_typed, word_for }
import ./outcomes { prints, refuses, refuses_apart, refuses_key }
import ./spelling { Placing, TypedOption }

type Offers = List<(Part, Small?)> where 1 <= it.size <= 3

test "count, pieces and gaps print what the model does" (asked: Asked) with scenarios {
  with_tool(() => {
    expect run_command("count {asked.arguments()}") == prints(asked.worked().count_lines())
    expect run_command("pieces {asked.arguments()}") == prints(asked.worked().pieces_lines())
    expect run_command("gaps {asked.arguments()}") == prints(asked.worked().gaps_lines())
  })
}

test "list prints each of the model's pages, and refuses the next" (asked: Asked, size: SmallValue)
    with scenarios {
  with_tool(() => {
    command = "list {asked.arguments()} -n {size}"
    pages = asked.worked().pages(size)
    for at, page in pages { expect run_command("{command} -p {at + 1}") == prints(page) }
    expect run_command("{command} -p {pages.size + 1}") == refuses("the last page is {pages.size}")
  })
}

test "suggest prints what the model does" (asked: Asked, new_picks: Picks) with scenarios {
  candidates = as_typed(new_picks)
    .filter(candidate => asked.denominations().all(have => have.value != candidate.value))
  if candidates.is_empty() { return }

  with_tool(() => {
    expect run_command("suggest {asked.arguments()} -c {candidates.map(word_for).join(",")}")
      == prints(asked.worked().suggest_lines(candidates))
  })
}

test "suggest answers or refuses ranges of candidates as the model does" (
  asked: Asked,
  offers: Offers,
) with scenarios {
  words = offers.map(((part, stock)) => {
    if stock is some(most) { "{part.word()}:{most}" } else { part.word() }
  })

  values = offers.flat_map(((part, _)) => part.numbers()).sorted()
  owned = asked.denominations().map(denomination => Int(denomination.value))
  var given = List<Denomination>(), stale = List<Int>()
  for (part, stock) in offers {
    if part is :single(value) and owned.has(value) { stale.push(value) }
    for value in part.numbers() {
      if value > 0 { given.push(Denomination { value, stock }) }
    }
  }

  with_tool(() => {
    outcome = run_command("suggest {asked.arguments()} -c {words.join(",")}")
    if values.has(0) {
      expect outcome.exit_code == 2 and outcome.stdout == ""
    } else if values.first_where(value => values.count(other => other == value) > 1)
        is some(twice) {
      expect outcome == refuses("{twice} is listed twice")
    } else if stale.min() is some(value) {
      expect outcome == refuses("the candidate {value} is already a denomination")
    } else {
      expect outcome == prints(asked.worked().suggest_lines(given))
    }
  })
}

test "suggest answers or refuses key amounts as the model does" (asked: Asked, key: Parts)
    with scenarios {
  candidates = List.filled_by(12, at => Denomination { value: at + 1, stock: 2 })
  keys = model.named(key)
  strays = keys.filter(amount => not asked.amounts().has(amount))
  kept = keys.filter(amount => asked.amounts().has(amount))
  start = "suggest {asked.arguments()} -c 1..12:2 -k"
  with_tool(() => {
    outcome = run_command("{start} {model.written(key)}")
    if strays.min() is some(lowest) {
      expect outcome == refuses_key(lowest)
    } else {
      expect outcome == prints(asked.worked().suggest_lines(candidates, keys))
    }

    // Most drawn lists have a stray, so try them without it too.
    if not kept.is_empty() {
      expect run_command("{start} {kept.map(amount => "{amount}").join(",")}")
        == prints(asked.worked().suggest_lines(candidates, kept))
    }
  })
}

test "each value of a range gets one line, unless it's a denomination with no stock limit" (
  asked: Asked,
  step: SmallValue,
) with scenarios {
  values = Part.stepped(1, 12, step)
    .numbers()
    .filter(value => not asked.denominations().has(Denomination { value }))
  with_tool(() => {
    lines = run_command("suggest {asked.arguments()} -c 1..12/{step}").stdout.lines()
    expect lines[1..lines.size - 1].filter_map(line => line.words().first()?.to_int()) == values
  })
}

test "two ways of writing the same amounts get the same answer" (asked: Asked) with scenarios {
  command = each("count", "pieces", "list", "gaps", "suggest -c 10,11:1")
  start = "{command} {asked.denominations().map(word_for).join(" ")} -a"
  one_by_one = asked.amounts().reversed().map(amount => "{amount}").join(",")
  with_tool(() => {
    answer = run_command("{start} {model.written(asked.parts)}")
    expect answer.exit_code == 0 and run_command("{start} {one_by_one}") == answer
  })
}

test "wherever the options go, the answer is the model's unless one splits the denominations" (
  asked: Asked,
  placings: [Placing; 4],
  size: SmallValue,
  has_key: Bool,
) with scenarios {
  command = each("count", "pieces", "list", "gaps", "suggest")
  var given: List<(Char, Text, Text)> = [('a', "amounts", model.written(asked.parts))]
  if asked.cap is some(most) { given.push(('m', "max-pieces", "{most}")) }

  answer = match command {
    "count" => asked.worked().count_lines()
    "pieces" => asked.worked().pieces_lines()
    "gaps" => asked.worked().gaps_lines()
    "list" => {
      pages = asked.worked().pages(size)
      given.extend([('n', "page-size", "{size}"), ('p', "page", "{pages.size}")])
      pages[pages.size - 1]
    }
    else => {
      given.push(('c', "candidates", "10,11:1"))
      keys = if has_key { asked.parts[0].numbers() } else { List<Int>() }
      if has_key { given.push(('k', "key", asked.parts[0].word())) }
      asked.worked()
        .suggest_lines([Denomination { value: 10 }, Denomination { value: 11, stock: 1 }], keys)
    }
  }

  denominations = asked.denominations().map(word_for)
  var words: List<Text> = ["{command}"] + denominations + [""]
  var splits = List<Int>()
  for at, (letter, name, value) in given {
    option = TypedOption { letter, name, value, placing: placings[at] }
    position = option.position(denominations.size)
    words[position] = "{option.text()} {words[position]}"
    if 1 < position <= denominations.size { splits.push(position - 1) }
  }

  with_tool(() => {
    expect run_command(words.join(" "))
      == if splits.min() is some(at) { refuses_apart(denominations[at]) } else { prints(answer) }
  })
}
