// Worked examples of count, pieces, list and gaps.
import server/scenarios { run_command }
import ../main { with_tool }
import ./outcomes { prints, refuses }

test "count prints a line for each amount" with scenarios {
  with_tool(() => {
    expect run_command("count 5 2 --amounts 9..10") == prints(["9: 1 way", "10: 2 ways"])
    expect run_command("count 5 2 -a 0..1") == prints(["0: 1 way", "1: 0 ways"])
  })
}

test "count respects the stock and the cap" with scenarios {
  with_tool(() => {
    expect run_command("count 1 2 5 -a 10") == prints(["10: 10 ways"])
    expect run_command("count 1:2 2 5:1 -a 10") == prints(["10: 3 ways"])
    expect run_command("count 1 2 5:0 -a 10") == prints(["10: 6 ways"])
    expect run_command("count 1 2 5 -a 10 --max-pieces 4") == prints(["10: 2 ways"])
    expect run_command("count 1 -a 0..1 -m 0") == prints(["0: 1 way", "1: 0 ways"])
  })
}

test "a count that outgrows 64 bits is printed in full" with scenarios {
  with_tool(() => {
    expect run_command("count 1 2 5 10 20 50 100 200 -a 200000,0,200")
      == prints(["0: 1 way", "200: 73682 ways", "200000: 1278485667261622985452001 ways"])
  })
}

test "pieces breaks each count down, and leaves out the sizes that have no way" with scenarios {
  with_tool(() => {
    expect run_command("pieces 1 2 3 -a 4")
      == prints(["4: 4 ways", "  2 pieces: 2 ways", "  3 pieces: 1 way", "  4 pieces: 1 way"])
    expect run_command("pieces 1 5 -a 5..7 -m 2")
      == prints(["5: 1 way", "  1 piece: 1 way", "6: 1 way", "  2 pieces: 1 way", "7: 0 ways"])
    expect run_command("pieces 5 -a 0") == prints(["0: 1 way", "  0 pieces: 1 way"])
  })
}

test "list goes by amount, and then by the most of the largest piece" with scenarios {
  with_tool(() => {
    expect run_command("list 2 5 1:1 -a 5..6") == prints([
      "1. 5 = 1x5",
      "2. 5 = 2x2 + 1x1",
      "3. 6 = 1x5 + 1x1",
      "4. 6 = 3x2",
      "page 1 of 1, 4 ways in all",
    ])
    expect run_command("list 5 -a 0") == prints(["1. 0 = no pieces", "page 1 of 1, 1 way in all"])
    expect run_command("list 5 -a 10 -m 1") == prints(["page 1 of 1, 0 ways in all"])
  })
}

test "list shows one page, and refuses one that isn't there" with scenarios {
  with_tool(() => {
    expect run_command("list 2 5 1:1 -a 5..6 --page 2 --page-size 3")
      == prints(["4. 6 = 3x2", "page 2 of 2, 4 ways in all"])
    expect run_command("list 1 -a 1..40").stdout
      .ends_with("20. 20 = 20x1\npage 1 of 2, 40 ways in all\n")
    expect run_command("list 1 -a 1..40 -p 3") == refuses("the last page is 2")
    expect run_command("list 1 -a 1..40 -p 99999999999999999999999")
      == refuses("the last page is 2")
    expect run_command("list 5 -a 4 -p 2") == refuses("the last page is 1")
    expect run_command("list 5 -a 4 -p {"9".repeat(5001)}") == refuses("the last page is 1")
    expect run_command("list 5 -a 5 -n {Int.max_value()}")
      == prints(["1. 5 = 1x5", "page 1 of 1, 1 way in all"])
  })
}

test "list passes over the amounts between the multiples, even if that's all of them"
    with scenarios {
  with_tool(() => {
    expect run_command("list 4 6:1 -a 0..13") == prints([
      "1. 0 = no pieces",
      "2. 4 = 1x4",
      "3. 6 = 1x6",
      "4. 8 = 2x4",
      "5. 10 = 1x6 + 1x4",
      "6. 12 = 3x4",
      "page 1 of 1, 6 ways in all",
    ])
    expect run_command("list 4 6 -a 1..9/2 -p 2") == refuses("the last page is 1")
  })
}

test "count, pieces and list go through just the amounts that are named" with scenarios {
  with_tool(() => {
    expect run_command("count 5 2 -a 10,1,10") == prints(["1: 0 ways", "10: 2 ways"])
    expect run_command("pieces 1:2 2 5 -a 9,1..10/4,5 -m 4") == prints([
      "1: 1 way",
      "  1 piece: 1 way",
      "5: 2 ways",
      "  1 piece: 1 way",
      "  3 pieces: 1 way",
      "9: 2 ways",
      "  3 pieces: 1 way",
      "  4 pieces: 1 way",
    ])
    expect run_command("list 1:2 2 5 -a 10,3..7/4 -n 3 -p 2") == prints([
      "4. 7 = 3x2 + 1x1",
      "5. 10 = 2x5",
      "6. 10 = 1x5 + 2x2 + 1x1",
      "page 2 of 3, 8 ways in all",
    ])
  })
}

test "gaps lists what can't be made, and joins neighbors into ranges" with scenarios {
  with_tool(() => {
    expect run_command("gaps 3 5 -a 0..20") == prints(["1..2", "4", "7", "4 gaps in 0..20"])
    expect run_command("gaps 3:1 5 -a 5..9") == prints(["6..7", "9", "3 gaps in 5..9"])
    expect run_command("gaps 1 4 -a 1..8 -m 3") == prints(["7", "1 gap in 1..8"])
    expect run_command("gaps 1 -a 8") == prints(["0 gaps in 8"])
  })
}

test "gaps are joined across parts, and never across an amount that isn't named" with scenarios {
  with_tool(() => {
    expect run_command("gaps 5 11 -a 8..9,1..3,12..18/2,7,13")
      == prints(["1..3", "7..9", "12..14", "18", "10 gaps in 11 amounts"])
  })
}

test "gaps in a large unit are found in ranges with and without a step" with scenarios {
  with_tool(() => {
    amounts = "1..3000000000005,4000000000000..5000000000000/500000000000"
    expect run_command("gaps 1000000000000:2 -a {amounts}") == prints([
      "1..999999999999",
      "1000000000001..1999999999999",
      "2000000000001..3000000000005",
      "4000000000000",
      "4500000000000",
      "5000000000000",
      "3000000000006 gaps in 3000000000008 amounts",
    ])
  })
}

test "a summary gives a range just when the amounts come to one" with scenarios {
  with_tool(() => {
    expect run_command("gaps 3 5 -a 2..10/2,1..9/2")
      == prints(["1..2", "4", "7", "4 gaps in 1..10"])
    expect run_command("gaps 3 5 -a 7,7..9/3") == prints(["7", "1 gap in 7"])
    expect run_command("gaps 3 5 -a 7..{1 << 56}/{1 << 56}") == prints(["7", "1 gap in 7"])
    expect run_command("gaps 3 5 -a 7..9/2") == prints(["7", "1 gap in 2 amounts"])
  })
}

test "an amount that isn't a multiple of the common unit has no ways, and is a gap" with scenarios {
  with_tool(() => {
    expect run_command(
      "suggest 1000 2500 5000 -a 1250,1500,3750,6001,7500 -m 3 -c 1,250..750/250,1250:1"
    )
      == prints([
        "4 gaps in 5 amounts",
        "  1 closes 1",
        "  250 closes 3",
        "  500 closes 1",
        "  750 closes 1",
        "  1250:1 closes 2",
        "add 250, which leaves 1 gap",
      ])

    sizes = [12] + List.filled_by(18, at => 14 + at)
    lines = sizes.map(size => "  {size} pieces: 1 way")
    expect run_command("pieces 500000:2 1000000 2500000 -a 30000000,30000001")
      == prints(["30000000: 19 ways"] + lines + ["30000001: 0 ways"])
  })
}
