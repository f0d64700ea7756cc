// These tests run the real main on a simulated machine.
import tasks
import server/scenarios { run_command, start_command }
import ./tests/outcomes { prints, refuses }

pub fn with_tool(scene: fn()) { scenarios.run(main, autostart: false, scene) }

const readme: Str = embed "../README.md"

test "each example in README.md prints what it shows" with scenarios {
  with_tool(() => {
    var commands = Set<Text>()
    for example in readme.split_text("\n    $ ways ").list()[1..] {
      // An example ends at the next one, or at a blank line.
      lines = example.cut_text("\n\n").0.lines()
      expect run_command(lines[0]) == prints(lines[1..].map(line => "{line.trim_prefix("    ")}"))
      commands.add(lines[0].cut(' ').0)
    }

    // Otherwise a change to the page's layout could leave nothing to run.
    expect commands == Set.of(["count", "pieces", "list", "gaps", "suggest"])
  })
}

test "count prints a line for each amount" with scenarios {
  with_tool(() => {
    expect run_command("count 5 2 --amounts 9..10") == prints(["9: 1 way", "10: 2 ways"])
    expect run_command("count 5 2 -a 0..1") == prints(["0: 1 way", "1: 0 ways"])
  })
}

test "count respects the stock and the cap" with scenarios {
  with_tool(() => {
    expect run_command("count 1 2 5 -a 10") == prints(["10: 10 ways"])
    expect run_command("count 1:2 2 5:1 -a 10") == prints(["10: 3 ways"])
    expect run_command("count 1 2 5:0 -a 10") == prints(["10: 6 ways"])
    expect run_command("count 1 2 5 -a 10 --max-pieces 4") == prints(["10: 2 ways"])
    expect run_command("count 1 -a 0..1 -m 0") == prints(["0: 1 way", "1: 0 ways"])
  })
}

test "a count that outgrows 64 bits is printed in full" with scenarios {
  with_tool(() => {
    expect run_command("count 1 2 5 10 20 50 100 200 -a 200000,0,200")
      == prints(["0: 1 way", "200: 73682 ways", "200000: 1278485667261622985452001 ways"])
  })
}

test "pieces breaks each count down, and leaves out the sizes that have no way" with scenarios {
  with_tool(() => {
    expect run_command("pieces 1 2 3 -a 4")
      == prints(["4: 4 ways", "  2 pieces: 2 ways", "  3 pieces: 1 way", "  4 pieces: 1 way"])
    expect run_command("pieces 1 5 -a 5..7 -m 2")
      == prints(["5: 1 way", "  1 piece: 1 way", "6: 1 way", "  2 pieces: 1 way", "7: 0 ways"])
    expect run_command("pieces 5 -a 0") == prints(["0: 1 way", "  0 pieces: 1 way"])
  })
}

test "list goes by amount, and then by the most of the largest piece" with scenarios {
  with_tool(() => {
    expect run_command("list 2 5 1:1 -a 5..6") == prints([
      "1. 5 = 1x5",
      "2. 5 = 2x2 + 1x1",
      "3. 6 = 1x5 + 1x1",
      "4. 6 = 3x2",
      "page 1 of 1, 4 ways in all",
    ])
    expect run_command("list 5 -a 0") == prints(["1. 0 = no pieces", "page 1 of 1, 1 way in all"])
    expect run_command("list 5 -a 10 -m 1") == prints(["page 1 of 1, 0 ways in all"])
  })
}

test "list shows one page, and refuses one that isn't there" with scenarios {
  with_tool(() => {
    expect run_command("list 2 5 1:1 -a 5..6 --page 2 --page-size 3")
      == prints(["4. 6 = 3x2", "page 2 of 2, 4 ways in all"])
    expect run_command("list 1 -a 1..40").stdout
      .ends_with("20. 20 = 20x1\npage 1 of 2, 40 ways in all\n")
    expect run_command("list 1 -a 1..40 -p 3") == refuses("the last page is 2")
    expect run_command("list 1 -a 1..40 -p 99999999999999999999999")
      == refuses("the last page is 2")
    expect run_command("list 5 -a 4 -p 2") == refuses("the last page is 1")
    expect run_command("list 5 -a 4 -p {"9".repeat(5001)}") == refuses("the last page is 1")
    expect run_command("list 5 -a 5 -n {Int.max_value()}")
      == prints(["1. 5 = 1x5", "page 1 of 1, 1 way in all"])
  })
}

test "gaps lists what can't be made, and joins neighbors into ranges" with scenarios {
  with_tool(() => {
    expect run_command("gaps 3 5 -a 0..20") == prints(["1..2", "4", "7", "4 gaps in 0..20"])
    expect run_command("gaps 3:1 5 -a 5..9") == prints(["6..7", "9", "3 gaps in 5..9"])
    expect run_command("gaps 1 4 -a 1..8 -m 3") == prints(["7", "1 gap in 1..8"])
    expect run_command("gaps 1 -a 8") == prints(["0 gaps in 8"])
  })
}

test "suggest scores each candidate, and picks the one that closes the most" with scenarios {
  with_tool(() => {
    expect run_command("suggest 3 5 -a 1..10 --candidates 4,2,7") == prints([
      "4 gaps in 1..10",
      "  2 closes 3",
      "  4 closes 2",
      "  7 closes 1",
      "add 2, which leaves 1 gap",
    ])
    expect run_command("suggest 10 -a 1..9 -c 1:2,3")
      == prints(["9 gaps in 1..9", "  1:2 closes 2", "  3 closes 3", "add 3, which leaves 6 gaps"])
  })
}

test "a tie goes to the smallest value, and a useless candidate isn't picked" with scenarios {
  with_tool(() => {
    expect run_command("suggest 1 -a 1..3 -m 1 -c 3,2")
      == prints(["2 gaps in 1..3", "  2 closes 1", "  3 closes 1", "add 2, which leaves 1 gap"])
    expect run_command("suggest 2 -a 1..3 -c 1:0,9")
      == prints(["2 gaps in 1..3", "  1:0 closes 0", "  9 closes 0", "no candidate closes a gap"])
  })
}

test "each value of a range is a candidate, unless it's already a denomination" with scenarios {
  with_tool(() => {
    expect run_command("suggest 1000 2500 5000 -a 1000..20000/500 -m 4 -c 500..3000/500,1")
      == prints([
        "15 gaps in 39 amounts",
        "  1 closes 0",
        "  500 closes 7",
        "  1500 closes 8",
        "  2000 closes 8",
        "  3000 closes 8",
        "add 1500, which leaves 7 gaps",
      ])
    expect run_command("suggest 3 5 -a 1,2,4,7,8 -c 1..5:1,7") == prints([
      "4 gaps in 5 amounts",
      "  1:1 closes 3",
      "  2:1 closes 2",
      "  4:1 closes 2",
      "  7 closes 1",
      "add 1:1, which leaves 1 gap",
    ])
    expect run_command("suggest 3 5 -a 1..10 -c 3..5/2")
      == prints(["4 gaps in 1..10", "no candidate closes a gap"])
  })
}

test "a value from a range gets a line if it's left out for a denomination with a stock"
    with scenarios {
  with_tool(() => {
    expect run_command("suggest 10:0 20 50 -a 10..100/10 -c 10..40/10") == prints([
      "2 gaps in 10 amounts",
      "  10 left out, already listed as 10:0",
      "  30 closes 1",
      "  40 closes 0",
      "add 30, which leaves 1 gap",
    ])
    expect run_command("suggest 10:0 20 50:1 -a 10..100/10 -c 10..60/10 -k 10,30") == prints([
      "2 gaps in 10 amounts",
      "  10 left out, already listed as 10:0",
      "  30 closes 1, 1 of them key",
      "  40 closes 0, 0 of them key",
      "  50 left out, already listed as 50:1",
      "  60 closes 0, 0 of them key",
      "add 30, which leaves 1 gap",
    ])

    // The line has the denomination's stock, and not the range's.
    expect run_command("suggest 10:1 -a 20 -c 10..10:5") == prints([
      "1 gap in 20",
      "  10 left out, already listed as 10:1",
      "no candidate closes a gap",
    ])
  })
}

test "values that are left out don't disturb the scores or the choice" with scenarios {
  with_tool(() => {
    expect run_command("suggest 20 50:1 -a 10..100/10,5..95/15 -m 3 -c 10..50/10:2 -k 35,30,100")
      == prints([
        "8 gaps in 14 amounts",
        "  10:2 closes 3, 1 of them key",
        "  30:2 closes 3, 2 of them key",
        "  40:2 closes 2, 1 of them key",
        "  50 left out, already listed as 50:1",
        "add 30:2, which leaves 5 gaps",
      ])
    expect run_command("suggest 10:1 25 -a 20 -c 10..25/15:5") == prints([
      "1 gap in 20",
      "  10 left out, already listed as 10:1",
      "no candidate closes a gap",
    ])
  })
}

test "count, pieces and list go through just the amounts that are named" with scenarios {
  with_tool(() => {
    expect run_command("count 5 2 -a 10,1,10") == prints(["1: 0 ways", "10: 2 ways"])
    expect run_command("pieces 1:2 2 5 -a 9,1..10/4,5 -m 4") == prints([
      "1: 1 way",
      "  1 piece: 1 way",
      "5: 2 ways",
      "  1 piece: 1 way",
      "  3 pieces: 1 way",
      "9: 2 ways",
      "  3 pieces: 1 way",
      "  4 pieces: 1 way",
    ])
    expect run_command("list 1:2 2 5 -a 10,3..7/4 -n 3 -p 2") == prints([
      "4. 7 = 3x2 + 1x1",
      "5. 10 = 2x5",
      "6. 10 = 1x5 + 2x2 + 1x1",
      "page 2 of 3, 8 ways in all",
    ])
  })
}

test "gaps are joined across parts, and never across an amount that isn't named" with scenarios {
  with_tool(() => {
    expect run_command("gaps 5 11 -a 8..9,1..3,12..18/2,7,13")
      == prints(["1..3", "7..9", "12..14", "18", "10 gaps in 11 amounts"])
  })
}

test "a summary gives a range just when the amounts come to one" with scenarios {
  with_tool(() => {
    expect run_command("gaps 3 5 -a 2..10/2,1..9/2")
      == prints(["1..2", "4", "7", "4 gaps in 1..10"])
    expect run_command("gaps 3 5 -a 7,7..9/3") == prints(["7", "1 gap in 7"])
    expect run_command("gaps 3 5 -a 7..{1 << 56}/{1 << 56}") == prints(["7", "1 gap in 7"])
    expect run_command("gaps 3 5 -a 7..9/2") == prints(["7", "1 gap in 2 amounts"])
  })
}

test "key amounts choose among the candidates that close the most gaps" with scenarios {
  with_tool(() => {
    expect run_command(
      "suggest 1000 2500 5000 -a 1000..20000/500 -m 4 -c 500..3000/500 --key 18000"
    )
      == prints([
        "15 gaps in 39 amounts",
        "  500 closes 7, 0 of them key",
        "  1500 closes 8, 0 of them key",
        "  2000 closes 8, 0 of them key",
        "  3000 closes 8, 1 of them key",
        "add 3000, which leaves 7 gaps",
      ])
    expect run_command("suggest 10 20 50 100 -a 85,95,110,155,180,275 -m 3 -c 35..75/10 -k 180,275")
      == prints([
        "5 gaps in 6 amounts",
        "  35 closes 3, 0 of them key",
        "  45 closes 3, 0 of them key",
        "  55 closes 3, 0 of them key",
        "  65 closes 3, 1 of them key",
        "  75 closes 3, 1 of them key",
        "add 65, which leaves 2 gaps",
      ])
    expect run_command("suggest 5 10 -a 1..12 -m 2 -c 1,2,7:1 --key=4,7,12") == prints([
      "10 gaps in 1..12",
      "  1 closes 4, 0 of them key",
      "  2 closes 4, 3 of them key",
      "  7:1 closes 2, 2 of them key",
      "add 2, which leaves 6 gaps",
    ])
  })
}

test "a short tariff is scored with stocks, a cap and key amounts" with scenarios {
  with_tool(() => {
    tariff = "100 500 1000 2500 10000 50000 -a 1999,4999,9999,24999,99999,499999 -m 4"
    candidates = "499..2499/1000,1,3333,8333:2,33333:3,499999:0"
    expect run_command("suggest {tariff} -c {candidates} -k 9999,99999") == prints([
      "6 gaps in 6 amounts",
      "  1 closes 0, 0 of them key",
      "  499 closes 2, 0 of them key",
      "  1499 closes 2, 0 of them key",
      "  2499 closes 3, 1 of them key",
      "  3333 closes 1, 1 of them key",
      "  8333:2 closes 0, 0 of them key",
      "  33333:3 closes 1, 1 of them key",
      "  499999:0 closes 0, 0 of them key",
      "add 2499, which leaves 3 gaps",
    ])
  })
}

test "a key amount counts once, and not at all if it can already be made" with scenarios {
  with_tool(() => {
    key = "18000,14500,17000,18000,5000..10000/5000"
    expect run_command("suggest -k {key} 1000 2500 5000 -a 1000..20000/500 -m 4 -c 500..3000/500")
      == prints([
        "15 gaps in 39 amounts",
        "  500 closes 7, 0 of them key",
        "  1500 closes 8, 0 of them key",
        "  2000 closes 8, 2 of them key",
        "  3000 closes 8, 1 of them key",
        "add 2000, which leaves 7 gaps",
      ])
  })
}

test "if no key amount is closed, the choice is made as it is without them" with scenarios {
  with_tool(() => {
    expect run_command("suggest 10 20 50 100 -a 85,95,110,155,180,275 -m 3 -c 25..45/10 -k 110")
      == prints([
        "5 gaps in 6 amounts",
        "  25 closes 2, 0 of them key",
        "  35 closes 3, 0 of them key",
        "  45 closes 3, 0 of them key",
        "add 35, which leaves 2 gaps",
      ])
    expect run_command("suggest 3 5 -a 1..10 -c 8,9 -k 1..2") == prints([
      "4 gaps in 1..10",
      "  8 closes 0, 0 of them key",
      "  9 closes 0, 0 of them key",
      "no candidate closes a gap",
    ])
  })
}

// SPEC.md says that no other candidate closes more gaps than the recommended one.
test "key amounts never get a candidate recommended over one that closes more gaps" with scenarios {
  with_tool(() => {
    expect run_command("suggest 5 10 -a 1..12 -m 2 -c 1,7:1 -k 7,12") == prints([
      "10 gaps in 1..12",
      "  1 closes 4, 0 of them key",
      "  7:1 closes 2, 2 of them key",
      "add 1, which leaves 6 gaps",
    ])
    expect run_command("suggest 10 20 50 100 -a 85,95,110,155,180,275 -m 3 -c 75,85 -k 275")
      == prints([
        "5 gaps in 6 amounts",
        "  75 closes 3, 1 of them key",
        "  85 closes 4, 0 of them key",
        "add 85, which leaves 1 gap",
      ])
  })
}

test "an amount that isn't a multiple of the common unit has no ways, and is a gap" with scenarios {
  with_tool(() => {
    expect run_command(
      "suggest 1000 2500 5000 -a 1250,1500,3750,6001,7500 -m 3 -c 1,250..750/250,1250:1"
    )
      == prints([
        "4 gaps in 5 amounts",
        "  1 closes 1",
        "  250 closes 3",
        "  500 closes 1",
        "  750 closes 1",
        "  1250:1 closes 2",
        "add 250, which leaves 1 gap",
      ])

    sizes = [12] + List.filled_by(18, at => 14 + at)
    lines = sizes.map(size => "  {size} pieces: 1 way")
    expect run_command("pieces 500000:2 1000000 2500000 -a 30000000,30000001")
      == prints(["30000000: 19 ways"] + lines + ["30000001: 0 ways"])
  })
}

test "list passes over the amounts between the multiples, even if that's all of them"
    with scenarios {
  with_tool(() => {
    expect run_command("list 4 6:1 -a 0..13") == prints([
      "1. 0 = no pieces",
      "2. 4 = 1x4",
      "3. 6 = 1x6",
      "4. 8 = 2x4",
      "5. 10 = 1x6 + 1x4",
      "6. 12 = 3x4",
      "page 1 of 1, 6 ways in all",
    ])
    expect run_command("list 4 6 -a 1..9/2 -p 2") == refuses("the last page is 1")
  })
}

test "gaps in a large unit are found in ranges with and without a step" with scenarios {
  with_tool(() => {
    amounts = "1..3000000000005,4000000000000..5000000000000/500000000000"
    expect run_command("gaps 1000000000000:2 -a {amounts}") == prints([
      "1..999999999999",
      "1000000000001..1999999999999",
      "2000000000001..3000000000005",
      "4000000000000",
      "4500000000000",
      "5000000000000",
      "3000000000006 gaps in 3000000000008 amounts",
    ])
  })
}

data ReaderLeft {}

// Answers a command line within the limits, for a reader that leaves once it has `most_lines`.
pub fn answer_within(limits: tasks.Limits, arguments: Str, most_lines: Int? = none) -> List<Text> {
  options = cli.parse<Options>("ways", arguments.words().list())
  tasks.isolated(limits: limits, () => {
    var lines = List<Text>()
    run(options, line => {
      lines.push(line)
      if lines.size == most_lines { fail ReaderLeft {} }
    }) catch ReaderLeft(_) {}

    lines
  })
}

test "the help gives the forms of amounts and candidates" with scenarios {
  with_tool(() => {
    expect run_command("--help").stdout.contains("AMOUNT, FIRST..LAST or FIRST..LAST/STEP")
    expect run_command("suggest --help").stdout.contains("10..50/5:2")
    expect run_command("suggest --help").stdout.contains("-k, --key LIST")
  })
}

test "help is given even if the denominations are split" with scenarios {
  with_tool(() => {
    help = run_command("suggest --help")
    expect help.exit_code == 0 and help.stdout.starts_with("usage: ways suggest")
    expect run_command("suggest 3 5 -a 1..10 -c 7 2 4 --help") == help
    expect run_command("suggest 3 -h 5") == help
    expect run_command("help suggest 3 -a 1 5") == help
  })
}

test "the help says that the denominations go together" with scenarios {
  with_tool(() => {
    expect run_command("--help").stdout.contains("Write the denominations together")
  })
}

test "a reader that goes away ends the tool with 141" with scenarios {
  with_tool(() => {
    process = start_command("count 1 -a 1..10")
    process.close_output()
    expect process.wait_for_exit(1m) == 141
  })
}
