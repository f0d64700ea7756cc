// Mistakes on the command line, and the near misses that are answered.
import server/scenarios { run_command }
import ../main { with_tool }
import ./outcomes { prints, refuses, refuses_apart, refuses_key, refuses_part, refuses_thousands }
import ./spelling { Placing, Spelling, TypedOption }

const page_rule = "--page must be a whole number, 1 or more (see --help)"

test "a mistake on the command line is refused" with scenarios {
  with_tool(() => {
    expect run_command("count 5 2 5:1 -a 10") == refuses("5 is listed twice")
    for arguments in [
      "count -a 10",
      "count 5",
      "count 0 -a 10",
      "count 1..5 -a 10",
      "count 5 -a 10..9",
      "count 5 -a 1 -a 2",
      "count 5 -a 10 -m -1",
      "list 5 -a 10 -p 0",
      "list 5 -a 10 -n 0",
      "suggest 5 -a 10",
      "suggest 5 -a 10 -c 2,",
      "suggest 5 -a 10 -c 2 -k",
      "suggest 5 -a 10 -c 2 -k 10 -k 10",
      "-k 10 suggest 5 -a 10 -c 2",
      "count 5 -a 10 -k 10",
      "pieces 5 -a 10 -k 10",
      "list 5 -a 10 --key 10",
      "gaps 5 -a 10 --key 10",
    ] {
      outcome = run_command(arguments)
      expect outcome.exit_code == 2 and outcome.stdout == ""
    }
  })
}

test "a page number that's refused isn't told that 0 would do" with scenarios {
  with_tool(() => {
    expect run_command("list 5 -a 10 -p -1") == refuses(page_rule)
  })
}

test "a number is taken, or else refused by a rule that it really breaks" (drawn: i128)
    with scenarios {
  number = each(drawn, 0, 1, i128(Int.max_value()), i128(Int.max_value()) + 1)
  value_rule = "must be VALUE or VALUE:STOCK in whole numbers below 2^63, with a value of 1 or more"
  answer = prints(["0: 1 way"])
  refusal = refuses("DENOMINATIONS {value_rule} (see --help)")
  with_tool(() => {
    expect run_command("count {number} -a 0")
      == if 1 <= number <= Int.max_value() { answer } else { refusal }
    expect run_command("count 5:{number} -a 0")
      == if 0 <= number <= Int.max_value() { answer } else { refusal }
    expect run_command("list 5 -a 4 -p {number}")
      == if number == 1 {
        prints(["page 1 of 1, 0 ways in all"])
      } else {
        refuses(if number > 1 { "the last page is 1" } else { page_rule })
      }
  })
}

test "the first bad part is quoted, however its option is spelled" (spelling: Spelling)
    with scenarios {
  too_high = (1 << 56) + 1
  bad = each("", "1.70", "x", "-3", "9..4", "1..{too_high}", "1..9/0", "1..9/{too_high}", "10/5")
  placing = Placing { spelling, place: :last }
  value = "87,10..20/5,{bad},7..6,190"
  amounts = TypedOption { letter: 'a', name: "amounts", value, placing }
  candidates = TypedOption { letter: 'c', name: "candidates", value, placing }
  key = TypedOption { letter: 'k', name: "key", value, placing }
  with_tool(() => {
    expect run_command("count 3 5 {amounts.text()}") == refuses_part(3, "--amounts", bad)
    expect run_command("{amounts.text()} gaps 3 5") == refuses_part(3, "--amounts", bad)
    expect run_command("suggest 3 5 -a 9 {candidates.text()}")
      == refuses_part(3, "--candidates", bad)
    expect run_command("suggest 3 5 -a 9 -c 2 {key.text()}") == refuses_part(3, "--key", bad)
  })
}

test "each list has its own rule for a part" with scenarios {
  with_tool(() => {
    expect run_command("count 10 20 50 -a 87,155,1.70,190") == refuses_part(3, "--amounts", "1.70")
    expect run_command("count 3 -a 0..5,1..5:2") == refuses_part(2, "--amounts", "1..5:2")
    expect run_command("count 3 --amounts=") == refuses_part(1, "--amounts", "")
    expect run_command("suggest 3 -a 9 -c 4..5:2,0..2") == refuses_part(2, "--candidates", "0..2")
    expect run_command("suggest 3 5 -a 1..10 -c 2,4 -k 4,9..7") == refuses_part(2, "--key", "9..7")
    expect run_command("suggest 3 -a 0..9 -c 2 -k 0,4:1") == refuses_part(2, "--key", "4:1")
  })
}

test "a comma for thousands is refused" with scenarios {
  with_tool(() => {
    expect run_command("count 500 1000 -a 1,000..2,000")
      == refuses_thousands(2, "--amounts", "000..2")
    expect run_command("suggest 1000 2500 -a 1000..5000/50 -c 500,1,050")
      == refuses_thousands(3, "--candidates", "050")
    expect run_command("suggest 3 -a 0..9 -c 2 -k 1,005") == refuses_thousands(2, "--key", "005")

    // The first bad part is quoted, whichever rule it breaks.
    expect run_command("count 3 -a 1,000.50,x") == refuses_thousands(2, "--amounts", "000.50")
    expect run_command("count 3 -a 1,x,000") == refuses_part(2, "--amounts", "x")
  })
}

test "other leading zeros are allowed, and 1,500 is two amounts" with scenarios {
  with_tool(() => {
    expect run_command("list 500:3 1000 2500 -a 050,1,500,03000,4999..5001 -m 4 -n 4 -p 2")
      == prints([
        "5. 5000 = 2x2500",
        "6. 5000 = 1x2500 + 2x1000 + 1x500",
        "page 2 of 2, 6 ways in all",
      ])
    expect run_command("count 500 -a 1,500") == prints(["1: 0 ways", "500: 1 way"])
    expect run_command("gaps 2 -a 1,00,05..009/002")
      == prints(["1", "5", "7", "9", "4 gaps in 5 amounts"])
  })
}

test "zeros in front are refused if they could follow a thousands comma, and else ignored"
    with scenarios {
  (start, option) = each(
    ("gaps 2000", "--amounts"),
    ("suggest 2000 -a 1..1300", "--candidates"),
    ("suggest 2000 -a 1..1300 -c 2", "--key"),
  )
  number = each(7, 99, 100, 1000)
  ending = each("", "..1200/50")
  with_tool(() => {
    answer = run_command("{start} {option} {number}{ending},1300")
    expect answer.exit_code == 0
    for width in 1..=5 {
      part = "{number.zero_pad(u32(width))}{ending}"
      expect run_command("{start} {option} {part},1300") == answer
      expect run_command("{start} {option} 1300,{part}")
        == if width == 3 and number < 100 { refuses_thousands(2, option, part) } else { answer }
    }
  })
}

test "a bad amount is reported before a bad candidate, or split denominations" with scenarios {
  with_tool(() => {
    expect run_command("suggest 3 -c x -a y") == refuses_part(1, "--amounts", "y")
    expect run_command("suggest 3 -k z -c x -a 9") == refuses_part(1, "--candidates", "x")
    expect run_command("count 3 -a 87, 155") == refuses_part(2, "--amounts", "")
  })
}

test "denominations that are split by an option are refused" with scenarios {
  with_tool(() => {
    expect run_command("suggest 3 5 -a 1..10 -c 7 2 4") == refuses_apart("2")
    expect run_command("gaps 3 5 --amounts 1 10") == refuses_apart("10")
    expect run_command("gaps 3 5 --amounts 1 947") == refuses_apart("947")
    expect run_command("list 1:2 2 --amounts=9..10 53:1") == refuses_apart("53:1")
    expect run_command("suggest -c 7 2 4 -a1..10 3 5") == refuses_apart("3")
    expect run_command("pieces 1 2 -m 3 5 -a 6") == refuses_apart("5")
    expect run_command("suggest -a 1..10 -c 2 3 5 -k 4 7") == refuses_apart("7")

    // The first one that stands apart is named, just as it was typed.
    expect run_command("count 1 -a 9 05:01 -m 3 7") == refuses_apart("05:01")

    // Neither `--` nor a value that starts with a dash hides the split.
    expect run_command("count 1 -a 5 -- 2") == refuses_apart("2")
    expect run_command("count -a 5 1 -m -0 2") == refuses_apart("2")
  })
}

test "options may come before and after denominations that are together" with scenarios {
  with_tool(() => {
    expect run_command("suggest -a 1..10 -c 7,2,4 3 5") == prints([
      "4 gaps in 1..10",
      "  2 closes 3",
      "  4 closes 2",
      "  7 closes 1",
      "add 2, which leaves 1 gap",
    ])
    expect run_command("-m 5 list -n 2 1:2 2 5 --amounts=10 -p 2")
      == prints(["3. 10 = 5x2", "page 2 of 2, 3 ways in all"])

    // Nothing shows that 2 and 4 were meant as candidates.
    expect run_command("suggest -a 1..10 -c 7 2 4")
      == prints(["5 gaps in 1..10", "  7 closes 2", "add 7, which leaves 3 gaps"])

    // `--` only ends the options, and isn't one itself.
    expect run_command("count -a 5 1 -- 2") == prints(["5: 3 ways"])
    expect run_command("count -m -0 1 2 -a 0") == prints(["0: 1 way"])
  })
}

test "a candidate has to be new" with scenarios {
  with_tool(() => {
    expect run_command("suggest 3 5:1 -a 1..9 -c 2,5")
      == refuses("the candidate 5 is already a denomination")
    expect run_command("suggest 3 5 -a 1..9 -c 2,2:1") == refuses("2 is listed twice")
  })
}

test "a value that two parts of the candidates give is refused" with scenarios {
  with_tool(() => {
    expect run_command("suggest 3 5 -a 1..10 -c 10..70/20,60..90/10")
      == refuses("70 is listed twice")
    expect run_command("suggest 3 5 -a 1..10 -c 1..3,3..4") == refuses("3 is listed twice")
  })
}

test "the lowest key amount that isn't among the amounts is refused" with scenarios {
  with_tool(() => {
    expect run_command("suggest 10 20 50 100 -a 85,95,110,155,180,275 -m 3 -c 35 -k 300,85,156")
      == refuses_key(156)
    expect run_command("suggest 3 5 -a 1..10 -c 2 -k 0..3") == refuses_key(0)
    expect run_command("suggest 3 5 -a 1..10 -c 2 -k 1..{1 << 56}") == refuses_key(11)

    // It's refused even if no candidate is left to score.
    expect run_command("suggest 3 5 -a 1..10 -c 3..5/2 -k {1 << 56}") == refuses_key(1 << 56)
  })
}

test "a repeat is reported first, then a candidate that isn't new, and then a key amount"
    with scenarios {
  with_tool(() => {
    expect run_command("suggest 3 5:1 -a 1..9 -c 5,1..3,3..4 -k 99") == refuses("3 is listed twice")
    expect run_command("suggest 3 5:1 -a 1..9 -c 2..4,5 -k 99")
      == refuses("the candidate 5 is already a denomination")
  })
}
