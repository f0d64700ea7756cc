// Reads the command line, and prints the report that it asks for.
import big { Nat }
import cli
import io
import ./amounts { Amounts }
import ./candidates { Candidates }
import ./flags { Flag }
import ./layout { Layout }
import ./mistakes
import ./paging { PageNumber, PageSize }
import ./report { Question, is_next, say }
import ./strays { has_stray_key, key_amounts }
import ./supply { Denomination, Quantity, Supply, by_value, has_repeat }
import ./transcript

// Finds which amounts can be made from a set of coins, stamps or vouchers, and how.
//
// Write each denomination as VALUE, or as VALUE:STOCK if you have only so many.
// Write the denominations together, with no option between them.
//
// Write amounts as AMOUNT, FIRST..LAST or FIRST..LAST/STEP, with commas between them and no spaces.
// Write candidates in the same way, from 1 up. Each part of them may end in :STOCK.
// Write the key amounts for suggest's --key as amounts. Each has to be among --amounts.
data Options {
  amounts: Amounts,       // the amounts to ask about, such as 87,1..20,100..500/50
  max_pieces: Quantity?,  // use at most this many pieces for an amount
  command: Command,
}

type Command =
  | count(denominations: Denominations)             // count the ways to make each amount
  | pieces(denominations: Denominations)            // break each count down by the number of pieces
  | list(denominations: Denominations, Paging)      // show a page of the combinations
  | gaps(denominations: Denominations)              // list the amounts that can't be made
  | suggest(denominations: Denominations, Suggest)  // pick the candidate that closes the most gaps

data Paging {
  page: PageNumber?,         // the page to show, from 1
  page_size: PageSize = 20,  // how many combinations a page has
}

data Suggest {
  candidates: Candidates,  // the new denominations to choose from, such as 2,7:1,10..50/5:2
  key: Amounts?,  // the amounts that matter most, which break a tie for the most gaps closed
}

type Denominations = List<Denomination> where it.size > 0

Options is cli.Cli {
  amounts as Flag.amounts.usage(), max_pieces as Flag.max_pieces.usage(), command as "COMMAND"
}

Paging is cli.Cli {
  page as Flag.page.usage(), page_size as Flag.page_size.usage()
}

Suggest is cli.Cli {
  candidates as Flag.candidates.usage(), key as Flag.key.usage()
}

fn Options.question(self, denominations: [Denomination]) -> Question {
  Question { supply: Supply.of(denominations), amounts: @amounts, cap: @max_pieces }
}

// The lines that answer a command line.
spec fn Options.answer(self) -> [[u8]] {
  amounts = @amounts.listed()
  match @command {
    :count(listed) => transcript.counts(by_value(listed), amounts, @max_pieces)
    :pieces(listed) => transcript.breakdowns(by_value(listed), amounts, @max_pieces)
    :list(listed, Paging { page, page_size }) => {
      number = if page is some(given) { given.number.value() } else { 1 }
      transcript.page(by_value(listed), amounts, @max_pieces, number, page_size)
    }
    :gaps(listed) => transcript.gaps(by_value(listed), amounts, @max_pieces)
    :suggest(listed, Suggest { candidates, key }) => transcript.suggestion(
      by_value(listed),
      by_value(candidates.given()),
      amounts,
      key_amounts(key),
      @max_pieces,
    )
  }
}

// A value is given twice, the page is past the end, or a key amount isn't among the amounts.
spec fn Options.is_mistaken(self) -> Bool {
  match @command {
    :count(listed) | :pieces(listed) | :gaps(listed) => has_repeat(listed)
    :list(listed, _) => has_repeat(listed) or @answer().is_empty()
    :suggest(listed, Suggest { candidates, key }) => has_repeat(listed)
      or has_repeat(candidates.given())
      or candidates.names_one_of(by_value(listed))
      or has_stray_key(key, @amounts)
  }
}

fn run<E>(options: Options, print: fn(Str) fails E) {
  claim before say(line, _) { is_next(line, options.answer()) }
  claim if succeeds { say.calls.size == options.answer().size }

  // Every other command line is answered, and one that's refused prints nothing.
  claim if options.is_mistaken() { fails and say never called } else { succeeds or say failed _ }

  // The only recursion is in `big`, which splits very long numbers to multiply and divide them.
  claim never panics except ["deep recursion"]

  match options.command {
    :count(denominations) => report.counts(options.question(denominations), print)
    :pieces(denominations) => report.breakdowns(options.question(denominations), print)
    :list(denominations, Paging { page, page_size }) => report.page(
      options.question(denominations),
      page?.number else Nat.from_u64(1),
      page_size,
      print,
    )
    :gaps(denominations) => report.gaps(options.question(denominations), print)
    :suggest(denominations, Suggest { candidates, key }) => {
      question = options.question(denominations)
      report.suggestion(question, candidates.offered(question.supply), key, print)
    }
  }
}

fn print_answer(options: Options) {
  // It answers these very options, and writes nothing if they're refused.
  claim before say(line, _) { is_next(line, options.answer()) }
  claim if succeeds { say.calls.size == options.answer().size }
  claim if options.is_mistaken() {
    fails and Stdout.write never called
  } else {
    succeeds or fails io.Error
  }

  // No line is written that didn't go through `say`, and none is dropped.
  claim if succeeds { Stdout.write.calls.size == say.calls.size } by {
    cases options.command  // The search is much longer without this.
  }

  io.with_stdout(add => run(options, line => add("{line}\n")))
}

fn report_lost_output(reason: io.Error) -> u8 {
  io.report(3, "ways: the output is incomplete: {reason}")
}

// `cli` would exit with 101 if the help couldn't be written.
fn print_help(help: [LogLine]) -> u8 {
  io.with_stdout(add => for line in help { add("{line}\n") }) catch e {
    return report_lost_output(e)
  }

  0
}

fn refuse(message: LogLine) -> u8 { io.report(2, "ways: {message}") }

fn report_mistake(mistake: cli.Error) -> u8 {
  if mistake.reason is not :invalid { return cli.report(mistake) }

  layout = cli.given<Layout>() catch _ { return cli.report(mistake) }
  refuse(mistakes.bad_part(layout, mistake.name) else return cli.report(mistake))
}

fn main() -> u8 {
  // It answers the question that was read, and only if the denominations are together.
  claim before print_answer(options) { cli.read<Options>(_, _, _, _, _) returned options }
  claim before print_answer(_) {
    any cli.given<Layout>() returned typed { not typed.is_split() }
  }

  // Split denominations are refused. Otherwise it exits with 0 just when the answer is complete.
  claim if cli.read<Options>(_, _, _, _, _) returned _ {
    if cli.given<Layout>() failed _ or any cli.given<Layout>() returned typed { typed.is_split() } {
      result == 2 and print_answer never called
    } else {
      print_answer.calls.size == 1 and (result == 0) == (print_answer returned _)
    }
  }

  options = cli.read<Options>("ways", reject_repeats: true, prints_help: false) catch e {
    return if e.reason is :help { print_help(e.help) } else { report_mistake(e) }
  }

  layout = cli.given<Layout>() catch _ { return refuse(mistakes.unknown_layout) }
  if layout.first_apart() is some(apart) { return refuse(mistakes.split_denominations(apart)) }

  print_answer(options) catch e {
    return match e {
      supply.RepeatedValue(repeated) => refuse(mistakes.repeated_value(repeated))
      candidates.NotNew(candidate) => refuse(mistakes.not_new(candidate))
      strays.StrayKey(stray) => refuse(mistakes.stray_key(stray))
      report.NoSuchPage(missing) => refuse(mistakes.no_such_page(missing))
      io.Error(reason) => report_lost_output(reason)
    }
  }

  0
}
