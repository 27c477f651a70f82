import cli
import io
import system
import ./inventor { Recipe }
import ./journal
import ./parser
import ./record { Record }
import ./report { Report }
import ./scenario { Scenario }
import ./simulation

// Simulates billing shards that commit tariff changes by uncertain clocks.
type Command =
  | run(file: cli.FileOrDash, Luck)    // play a scenario, and print its timestamps, waits and calls
  | trace(file: cli.FileOrDash, Luck)  // play a scenario, and print every step
  | invent(Recipe)                     // print a random scenario

data Luck {
  seed: Int = 1,  // decides which packets are late, lost or repeated
}

Command is cli.Cli

const rule_broken: u8 = 1
const bad_input: u8 = 2

fn load(file: cli.FileOrDash) -> Scenario {
  parser.parse(io.reader_or_stdin(file.path()).read_all().utf8_lossy())
}

fn execute(command: Command) -> u8 {
  match command {
    :run(file, luck) => {
      scenario = load(file)
      summary = Report(scenario, Record.of_run(scenario, luck.seed))
      Console.print(summary.text.trim_end())
      if summary.rules_held { 0 } else { rule_broken }
    }
    :trace(file, luck) => {
      scenario = load(file)
      simulation.run(scenario, luck.seed, entry => Console.print(journal.line(scenario, entry)))
      0
    }
    :invent(recipe) => {
      inventor.invent(recipe, line => Console.print(line))
      0
    }
  }
}

fn main() -> u8 {
  command = cli.read<Command>("tariffs") catch e { return cli.report(e) }
  execute(command) catch e {
    match e {
      parser.BadLine(bad) =>
        io.report(bad_input, "tariffs: line {bad.number}: {system.unquoted_line(bad.message)}")
      io.Error(reason) => io.report(bad_input, "tariffs: {reason}")
    }
  }
}
