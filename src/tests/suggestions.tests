// Worked examples of suggest.
import server/scenarios { run_command }
import ../main { with_tool }
import ./outcomes { prints }

test "suggest scores each candidate, and picks the one that closes the most" with scenarios {
  with_tool(() => {
    expect run_command("suggest 3 5 -a 1..10 --candidates 4,2,7") == prints([
      "4 gaps in 1..10",
      "  2 closes 3",
      "  4 closes 2",
      "  7 closes 1",
      "add 2, which leaves 1 gap",
    ])
    expect run_command("suggest 10 -a 1..9 -c 1:2,3")
      == prints(["9 gaps in 1..9", "  1:2 closes 2", "  3 closes 3", "add 3, which leaves 6 gaps"])
  })
}

test "a tie goes to the smallest value, and a useless candidate isn't picked" with scenarios {
  with_tool(() => {
    expect run_command("suggest 1 -a 1..3 -m 1 -c 3,2")
      == prints(["2 gaps in 1..3", "  2 closes 1", "  3 closes 1", "add 2, which leaves 1 gap"])
    expect run_command("suggest 2 -a 1..3 -c 1:0,9")
      == prints(["2 gaps in 1..3", "  1:0 closes 0", "  9 closes 0", "no candidate closes a gap"])
  })
}

test "each value of a range is a candidate, unless it's already a denomination" with scenarios {
  with_tool(() => {
    expect run_command("suggest 1000 2500 5000 -a 1000..20000/500 -m 4 -c 500..3000/500,1")
      == prints([
        "15 gaps in 39 amounts",
        "  1 closes 0",
        "  500 closes 7",
        "  1500 closes 8",
        "  2000 closes 8",
        "  3000 closes 8",
        "add 1500, which leaves 7 gaps",
      ])
    expect run_command("suggest 3 5 -a 1,2,4,7,8 -c 1..5:1,7") == prints([
      "4 gaps in 5 amounts",
      "  1:1 closes 3",
      "  2:1 closes 2",
      "  4:1 closes 2",
      "  7 closes 1",
      "add 1:1, which leaves 1 gap",
    ])
    expect run_command("suggest 3 5 -a 1..10 -c 3..5/2")
      == prints(["4 gaps in 1..10", "no candidate closes a gap"])
  })
}

test "a value from a range gets a line if it's left out for a denomination with a stock"
    with scenarios {
  with_tool(() => {
    expect run_command("suggest 10:0 20 50 -a 10..100/10 -c 10..40/10") == prints([
      "2 gaps in 10 amounts",
      "  10 left out, already listed as 10:0",
      "  30 closes 1",
      "  40 closes 0",
      "add 30, which leaves 1 gap",
    ])
    expect run_command("suggest 10:0 20 50:1 -a 10..100/10 -c 10..60/10 -k 10,30") == prints([
      "2 gaps in 10 amounts",
      "  10 left out, already listed as 10:0",
      "  30 closes 1, 1 of them key",
      "  40 closes 0, 0 of them key",
      "  50 left out, already listed as 50:1",
      "  60 closes 0, 0 of them key",
      "add 30, which leaves 1 gap",
    ])

    // The line has the denomination's stock, and not the range's.
    expect run_command("suggest 10:1 -a 20 -c 10..10:5") == prints([
      "1 gap in 20",
      "  10 left out, already listed as 10:1",
      "no candidate closes a gap",
    ])
  })
}

test "values that are left out don't disturb the scores or the choice" with scenarios {
  with_tool(() => {
    expect run_command("suggest 20 50:1 -a 10..100/10,5..95/15 -m 3 -c 10..50/10:2 -k 35,30,100")
      == prints([
        "8 gaps in 14 amounts",
        "  10:2 closes 3, 1 of them key",
        "  30:2 closes 3, 2 of them key",
        "  40:2 closes 2, 1 of them key",
        "  50 left out, already listed as 50:1",
        "add 30:2, which leaves 5 gaps",
      ])
    expect run_command("suggest 10:1 25 -a 20 -c 10..25/15:5") == prints([
      "1 gap in 20",
      "  10 left out, already listed as 10:1",
      "no candidate closes a gap",
    ])
  })
}

test "key amounts choose among the candidates that close the most gaps" with scenarios {
  with_tool(() => {
    expect run_command(
      "suggest 1000 2500 5000 -a 1000..20000/500 -m 4 -c 500..3000/500 --key 18000"
    )
      == prints([
        "15 gaps in 39 amounts",
        "  500 closes 7, 0 of them key",
        "  1500 closes 8, 0 of them key",
        "  2000 closes 8, 0 of them key",
        "  3000 closes 8, 1 of them key",
        "add 3000, which leaves 7 gaps",
      ])
    expect run_command("suggest 10 20 50 100 -a 85,95,110,155,180,275 -m 3 -c 35..75/10 -k 180,275")
      == prints([
        "5 gaps in 6 amounts",
        "  35 closes 3, 0 of them key",
        "  45 closes 3, 0 of them key",
        "  55 closes 3, 0 of them key",
        "  65 closes 3, 1 of them key",
        "  75 closes 3, 1 of them key",
        "add 65, which leaves 2 gaps",
      ])
    expect run_command("suggest 5 10 -a 1..12 -m 2 -c 1,2,7:1 --key=4,7,12") == prints([
      "10 gaps in 1..12",
      "  1 closes 4, 0 of them key",
      "  2 closes 4, 3 of them key",
      "  7:1 closes 2, 2 of them key",
      "add 2, which leaves 6 gaps",
    ])
  })
}

test "a short tariff is scored with stocks, a cap and key amounts" with scenarios {
  with_tool(() => {
    tariff = "100 500 1000 2500 10000 50000 -a 1999,4999,9999,24999,99999,499999 -m 4"
    candidates = "499..2499/1000,1,3333,8333:2,33333:3,499999:0"
    expect run_command("suggest {tariff} -c {candidates} -k 9999,99999") == prints([
      "6 gaps in 6 amounts",
      "  1 closes 0, 0 of them key",
      "  499 closes 2, 0 of them key",
      "  1499 closes 2, 0 of them key",
      "  2499 closes 3, 1 of them key",
      "  3333 closes 1, 1 of them key",
      "  8333:2 closes 0, 0 of them key",
      "  33333:3 closes 1, 1 of them key",
      "  499999:0 closes 0, 0 of them key",
      "add 2499, which leaves 3 gaps",
    ])
  })
}

test "a key amount counts once, and not at all if it can already be made" with scenarios {
  with_tool(() => {
    key = "18000,14500,17000,18000,5000..10000/5000"
    expect run_command("suggest -k {key} 1000 2500 5000 -a 1000..20000/500 -m 4 -c 500..3000/500")
      == prints([
        "15 gaps in 39 amounts",
        "  500 closes 7, 0 of them key",
        "  1500 closes 8, 0 of them key",
        "  2000 closes 8, 2 of them key",
        "  3000 closes 8, 1 of them key",
        "add 2000, which leaves 7 gaps",
      ])
  })
}

test "if no key amount is closed, the choice is made as it is without them" with scenarios {
  with_tool(() => {
    expect run_command("suggest 10 20 50 100 -a 85,95,110,155,180,275 -m 3 -c 25..45/10 -k 110")
      == prints([
        "5 gaps in 6 amounts",
        "  25 closes 2, 0 of them key",
        "  35 closes 3, 0 of them key",
        "  45 closes 3, 0 of them key",
        "add 35, which leaves 2 gaps",
      ])
    expect run_command("suggest 3 5 -a 1..10 -c 8,9 -k 1..2") == prints([
      "4 gaps in 1..10",
      "  8 closes 0, 0 of them key",
      "  9 closes 0, 0 of them key",
      "no candidate closes a gap",
    ])
  })
}

// SPEC.md says that no other candidate closes more gaps than the recommended one.
test "key amounts never get a candidate recommended over one that closes more gaps" with scenarios {
  with_tool(() => {
    expect run_command("suggest 5 10 -a 1..12 -m 2 -c 1,7:1 -k 7,12") == prints([
      "10 gaps in 1..12",
      "  1 closes 4, 0 of them key",
      "  7:1 closes 2, 2 of them key",
      "add 1, which leaves 6 gaps",
    ])
    expect run_command("suggest 10 20 50 100 -a 85,95,110,155,180,275 -m 3 -c 75,85 -k 275")
      == prints([
        "5 gaps in 6 amounts",
        "  75 closes 3, 1 of them key",
        "  85 closes 4, 0 of them key",
        "add 85, which leaves 1 gap",
      ])
  })
}
