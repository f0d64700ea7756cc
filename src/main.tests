// Runs the real main for the tests in tests/, and tests README.md's examples, the help and a closed
// pipe.
import tasks
import server/scenarios { run_command, start_command }
import ./tests/outcomes { prints }

// Puts the command on a simulated machine, where the scene can run it.
pub fn with_tool(scene: fn()) { scenarios.run(main, autostart: false, scene) }

data ReaderLeft {}

// Answers a command line within the limits, for a reader that leaves once it has `most_lines`.
pub fn answer_within(limits: tasks.Limits, arguments: Str, most_lines: Int? = none) -> List<Text> {
  options = cli.parse<Options>("ways", arguments.words().list())
  tasks.isolated(limits: limits, () => {
    var lines = List<Text>()
    run(options, line => {
      lines.push(line)
      if lines.size == most_lines { fail ReaderLeft {} }
    }) catch ReaderLeft(_) {}

    lines
  })
}

const readme: Str = embed "../README.md"

test "each example in README.md prints what it shows" with scenarios {
  with_tool(() => {
    var commands = Set<Text>()
    for example in readme.split_text("\n    $ ways ").list()[1..] {
      // An example ends at the next one, or at a blank line.
      lines = example.cut_text("\n\n").0.lines()
      expect run_command(lines[0]) == prints(lines[1..].map(line => "{line.trim_prefix("    ")}"))
      commands.add(lines[0].cut(' ').0)
    }

    // Otherwise a change to the page's layout could leave nothing to run.
    expect commands == Set.of(["count", "pieces", "list", "gaps", "suggest"])
  })
}

test "the help gives the forms of amounts and candidates" with scenarios {
  with_tool(() => {
    expect run_command("--help").stdout.contains("AMOUNT, FIRST..LAST or FIRST..LAST/STEP")
    expect run_command("suggest --help").stdout.contains("10..50/5:2")
    expect run_command("suggest --help").stdout.contains("-k, --key LIST")
  })
}

test "help is given even if the denominations are split" with scenarios {
  with_tool(() => {
    help = run_command("suggest --help")
    expect help.exit_code == 0 and help.stdout.starts_with("usage: ways suggest")
    expect run_command("suggest 3 5 -a 1..10 -c 7 2 4 --help") == help
    expect run_command("suggest 3 -h 5") == help
    expect run_command("help suggest 3 -a 1 5") == help
  })
}

test "the help says that the denominations go together" with scenarios {
  with_tool(() => {
    expect run_command("--help").stdout.contains("Write the denominations together")
  })
}

test "a reader that goes away ends the tool with 141" with scenarios {
  with_tool(() => {
    process = start_command("count 1 -a 1..10")
    process.close_output()
    expect process.wait_for_exit(1m) == 141
  })
}
