# Ways to Make an Amount

`ways` is a command for choosing the values of stamps, vouchers or coins. You give it the values
that you have, which are your *denominations*, and the amounts that people need to pay. It finds the
*gaps*, which are the amounts that can't be made, and tells you which new value would close the most
of them. It can also count and list the ways to make each amount.

To build it, run `stet build`, which writes the program to tmp/main. Copy that file to a folder on
your PATH, and name it `ways`.

## Find the gaps, and choose a value to add
Say that you sell stamps of 10, 20, 50 and 100 cents. There are six postage rates, and an envelope
has room for three stamps. Ask which of the rates can't be paid exactly:

    $ ways gaps 10 20 50 100 --amounts 85,95,110,155,180,275 --max-pieces 3
    85
    95
    155
    180
    275
    5 gaps in 6 amounts

Only 110 can be paid. If you could print one more stamp, of 25, 75 or 85 cents, give those values to
`suggest` as *candidates*:

    $ ways suggest 10 20 50 100 --amounts 85,95,110,155,180,275 --max-pieces 3 --candidates 25,75,85
    5 gaps in 6 amounts
      25 closes 2
      75 closes 3
      85 closes 4
    add 85, which leaves 1 gap

It's proved that the gaps are exact, and that no other candidate closes more of them than the one
that's recommended. Reading the command line and writing the answer out are mostly only tested. The
last two sections of this page have the details.

## The commands
There are five commands, and each takes the same kind of question.

    ways COMMAND DENOMINATIONS... --amounts LIST [--max-pieces N]

Write a denomination as `5`, or as `5:3` if you have a *stock* of only three. Write a range of
amounts as `1..100`, or as `200..400/100` to go up in steps. `--max-pieces` puts a *cap* on the
number of pieces for one amount. `ways COMMAND --help` lists the options, with their short names.

### gaps
`gaps` lists the amounts that can't be made, and joins neighbors into a range.

    $ ways gaps 3 5 --amounts 1..10
    1..2
    4
    7
    4 gaps in 1..10

Gaps are joined only where every number between them was asked about. The summary counts the amounts
unless they come to one unbroken range.

    $ ways gaps 10 20 50 85 --amounts 87,155,170,190,200..400/100 --max-pieces 4
    87
    300
    400
    3 gaps in 7 amounts

### suggest
`suggest` scores each candidate, and recommends the one that closes the most gaps. A candidate may
have a stock too, and a tie goes to the smallest value.

    $ ways suggest 3 5 --amounts 1..10 --candidates 2,4,7:1
    4 gaps in 1..10
      2 closes 3
      4 closes 2
      7:1 closes 1
    add 2, which leaves 1 gap

You can also give a range of candidates, from 1 up. A stock after it goes to each of its values, as
in `5..500/5:2`. A value from a range is left out if it's already a denomination, but one that's
written by itself is refused for that. Any value that's given twice is refused.

    $ ways suggest 1000 2500 5000 -a 1000..20000/500 -m 4 --candidates 500..3000/500
    15 gaps in 39 amounts
      500 closes 7
      1500 closes 8
      2000 closes 8
      3000 closes 8
    add 1500, which leaves 7 gaps

If the denomination has a stock, a line says that the value was left out, since more of it might
help. To have it scored, leave it off the denominations.

    $ ways suggest 10:0 20 50 --amounts 10..100/10 --candidates 10..40/10
    2 gaps in 10 amounts
      10 left out, already listed as 10:0
      30 closes 1
      40 closes 0
    add 30, which leaves 1 gap

Name your *key amounts*, those that matter most, with `-k` or `--key LIST`. Write them as you write
`--amounts`. Each line then says how many of the gaps that the candidate closes are key.

    $ ways suggest 1000 2500 5000 -a 1000..20000/500 -m 4 -c 500..3000/500 --key 18000
    15 gaps in 39 amounts
      500 closes 7, 0 of them key
      1500 closes 8, 0 of them key
      2000 closes 8, 0 of them key
      3000 closes 8, 1 of them key
    add 3000, which leaves 7 gaps

Of the candidates that close the most gaps, the one that closes the most key amounts is recommended,
and then the smallest. One that closes fewer gaps is never recommended, however many are key, so
read the lines if you'd make that trade. A key amount that you can already make earns no credit, and
one that isn't among your `--amounts` is refused.

### count and pieces
`count` counts the combinations for each amount, and `pieces` breaks each count down by the number
of pieces.

    $ ways count 1:2 2 5 --amounts 9..10
    9: 3 ways
    10: 4 ways
    $ ways pieces 1:2 2 5 --amounts 10 --max-pieces 5
    10: 3 ways
      2 pieces: 1 way
      4 pieces: 1 way
      5 pieces: 1 way

### list
`list` shows the combinations a page at a time. Lower amounts come first, then the combinations with
more of the largest value, then of the next largest, and so on. `2x5` is two pieces of 5.

    $ ways list 1:2 2 5 --amounts 9..10 --page-size 3 --page 2
    4. 10 = 2x5
    5. 10 = 1x5 + 2x2 + 1x1
    6. 10 = 5x2
    page 2 of 3, 7 ways in all

## Writing a question
All the numbers are whole, so use cents if you need them.

A list of amounts or candidates has one or more parts, with commas between them and no spaces. A
part is a number such as `87`, a range such as `1..100`, which includes both ends, or a range with a
step. That starts at its first number and never passes its last, so `1..10/4` is 1, 5 and 9. Parts
may come in any order, and an amount that's named twice is asked about once.

**Write numbers without commas for thousands.** In any list, a part is refused if it follows a comma
and begins with a number of exactly three digits, the first of them 0, as in `1,000` or `1,050`.
That can't catch them all: `1,500` means 1 and 500. Other leading zeros are allowed. Because of
this rule, the order of parts can matter: `-c 050,7` is answered, and `-c 7,050` is refused.

**Write the denominations together.** Options may come before them or after them, and `--amounts`
and `--max-pieces` before the command too, but an option between two denominations is refused. That
catches a space in place of a comma or `..`, as in `ways gaps 3 5 --amounts 1 10`. It can't catch
one that leaves the denominations in a single run: in `ways suggest -a 1..10 -c 7 2 4`, the one
candidate is 7, and the denominations are 2 and 4.

## Exit codes
The command exits with 0 for any answer, 2 for a mistake on the command line, 3 if its output
couldn't be written, and 102 if the system refuses the memory that a question needs. If its reader
stops early, as `| head` does, it ends quietly with 141.

## Size
Counts have no limit, and the last page is as quick as the first. Time and memory grow with the
highest amount. With six coins, counting every amount up to a million takes under a second. For
`count`, `pieces` and `list`, they also grow with the cap. `pieces` with no cap is the most costly:
10000 with six coins from 1 takes about 15 s and 1.6 GB. `list` keeps a table for each denomination,
but a longer page takes no more memory.

A list of amounts takes about as long as one range up to the highest of them, unless it has ranges
with steps that interleave, such as `1..1000000/2,1..1000000/3`. Every command but `list` goes
through those an amount at a time, even in the large units that are described next. So billions of
such amounts can be slow, or run out of memory.

Round numbers cost no more than small ones. If the denominations and any candidates are all
multiples of one number, the work is done in that unit, and the answer is given in yours. So
`ways pieces 1000 2000 5000 10000 20000 50000 100000 -a 800000` takes about 0.1 s. But one
denomination or candidate that isn't round makes the unit smaller. An amount that isn't a multiple
of the unit has no ways and is a gap. It adds nothing to the tables, and costs something only where
it gets a line of its own, or where steps interleave.

`suggest` takes time for each candidate, but very little if the gaps are few: half a million
candidates for six prices up to 499999 take under a second. With many gaps, each candidate can
cost as much as one more denomination does.

**A generous cap can cost far more than none.** `ways list 1 5 10 25 50 100 -a 100000` takes 0.01 s,
but 22 s and 9 GB with `-m 2000`. So leave `--max-pieces` out unless you need it.

The command sets no limit of its own. A question that's far too large is refused at once, but one
whose tables each fit can fill the machine's memory, and the system may then kill it.

## What's proved
These hold for any denominations, stock, cap and amounts, unless the command runs out of memory, or
out of stack in the library for big numbers. Sorting the command line into options and
denominations is only tested, and so is writing the answer out (see the next section).

The answers follow these rules. src/combinations.stet defines a combination, and src/transcript.stet
defines the lines that are printed.
- An answer covers each amount that you asked about exactly once, and no other. Two ways of writing
  the same amounts get the same answer, if both are well formed.
- Every listed combination hits its amount exactly, and respects the stock and the cap.
- A count is the exact number of combinations. The same pieces in a different order count once.
- A breakdown has the exact count for each number of pieces, and adds up to the total.
- The pages together show every combination once, in the same order whatever the page size.
- An amount is called a gap if it can't be made, and only then.
- Every value of a range of candidates is scored, with the range's stock, unless it's already a
  denomination. Each gets exactly one line, unless it's a denomination with no stock limit.
- A candidate's score is the number of gaps that it closes among your amounts. None closes more than
  the one that's recommended, and one is recommended whenever any would close a gap.
- A candidate gets credit for a key amount once, and just when you can't make that amount now and
  can with the candidate. Key amounts only break a tie for the most gaps closed: the most key
  amounts win, and then the smallest value.
- The order that denominations or candidates are given in makes no difference, unless one order
  looks like a comma for thousands. So `-c 050,7` is answered, but `-c 7,050` is refused.
- Multiplying every value and amount by one number changes no count, score or choice.
- Each command makes just the lines that it should, in order, with every number in its place. It
  exits with 0 only if it made them all.
- Working out an answer and wording it never panics. Counting, finding a page's combinations,
  finding gaps and scoring candidates always come to an end, though that may take long (see Size).

Refusals follow these rules.
- If an option stands between two denominations, the command exits with 2 and gives no answer.
- Otherwise a well-formed question is refused for just these reasons, with no part of an answer:
  - A value is given twice among the denominations, or twice among the candidates.
  - A candidate that's written by itself is already a denomination.
  - A key amount isn't among the amounts. The lowest such amount is the one that's picked to report.
  - The page is past the end.

Numbers are read by these rules.
- A valid denomination, single candidate, amount or range of amounts is read by itself as what it
  says, with or without leading zeros.
- A list of amounts, key amounts or candidates is split at its commas, and no part is lost or added.
  It's refused just when a part can't be read, or is taken to follow a comma for thousands. Which
  parts are taken that way is only tested.

## What's only tested
- **Most of reading the command line is only tested.** That covers splitting it into options and
  denominations, however an option is spelled and wherever it's put. It covers reading a range of
  candidates, the cap and the page's number and size, and the default page size. It also covers
  refusing what's malformed, and naming its first bad part.
- **Writing the answer out is only tested.** That covers adding a newline to each line and writing
  it, the help, the error messages, and which exit code each other failure gets. It's proved only
  that there's one write for each line.

The tests compare all that each command prints with a slow model that tries every handful of
pieces, on small drawn inputs. They also run the examples on this page, and check large inputs
against known answers. Nothing is proved of speed. The tests limit the time for each candidate when
the gaps are few, and the time and memory for round numbers. The times and sizes above were measured
by hand.
