// What the tests of whole runs share: the lines that their scenarios begin with, and ways to play
// them.
import random
import ./audit { Rule }
import ./drift { setting_period }
import ./inventor { Recipe, invent }
import ./parser
import ./record { Record }
import ./report { Report }
import ./scenario { Scenario }
import ./simulation { Entry }
import ./timing { Micros }

pub const two_shards = "shard a holds plans basic\nshard b holds prices local\n"

// The launch doesn't write to `d`, so a test can give that any clock without holding the launch up.
const launch = """
  shard c holds prices roam
  shard d holds prices spare
  at 0s change launch via a: basic price local; local rate 10; roam rate 50
  """

fn after_launch(lines: Str) -> Scenario { parser.parse("{two_shards}{launch}\n{lines}") }

pub fn record_of(lines: Str) -> Record { Record.of_run(after_launch(lines), 1) }
pub fn report_of(lines: Str) -> Report { Report(after_launch(lines), record_of(lines)) }

pub fn entries_of(scene: Scenario, seed: Int) -> List<Entry> {
  var entries = List<Entry>()
  simulation.run(scene, seed, entry => entries.push(entry))
  entries
}

// There's no launch, so every entry comes from these lines.
pub fn two_shard_trace(lines: Str) -> List<Entry> {
  entries_of(parser.parse(two_shards + lines), 1)
}

pub fn cents(run: Record, pricing: Int) -> Int? { (try run.pricings[pricing].bill).cents() }

pub const all_ok = """
  No clock was seen out of its bounds.
  ok      a change begun after another finished has a larger timestamp
  ok      no timestamp is below a participant's proposal
  ok      no change was seen until its timestamp had passed
  ok      each change ended the same way on all of its shards
  ok      each read agrees with the final history
  ok      each repriced call cost the same
  """

pub fn ok_with(tables: Str, warnings: Str = "") -> Report {
  Report {
    text: "Times are in milliseconds.\n\n{tables}\n\n{warnings}{all_ok}\n",
    rules_held: true,
  }
}

// Each scale is as likely as the others, so that tiny lengths and ties are common.
pub data Lengths { shortest: Micros, scales: [Micros; 4] }

pub const up_to_an_hour = Lengths { shortest: 1, scales: [3, 200_000, 10_000_000, 3_600_000_000] }
pub const up_to_three_settings = Lengths { shortest: 0, scales: [0, 3, 20_000, 3 * setting_period] }

pub fn any_length(edit rng: random.Rng, lengths: Lengths) -> Micros {
  rng.between(lengths.shortest, lengths.scales[rng.below(4)])
}

pub type FewShards = Int where 2 <= it <= 5

pub fn invented(
  seed: Int,
  shards: FewShards,
  bad_clocks: Bool,
  schedules: Bool = false,
) -> Scenario {
  var text = ""
  invent(Recipe { seed, shards, events: 60, bad_clocks, schedules }, line => text += "{line}\n")
  parser.parse(text)
}

pub fn broken_rules(scene: Scenario, run: Record) -> List<Rule> {
  Rule.all.filter(rule => not audit.breaches(rule, scene, run).is_empty())
}
