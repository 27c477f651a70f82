// The nodes don't break the rules, so these tests forge the record of a run that did.
import ./parser

const text = """
  shard plans holds plans basic
  shard rates holds prices local
  at 0s change launch via plans: basic price local; local rate 10
  at 1s change rise via plans: local rate 20
  at 2s call ann via plans: plan basic seconds 60
  at 3s reprice ann via rates
  at 3s call early via rates: plan basic seconds 60 started 500ms
  """

fn broken_by(forge: fn(edit Record)) -> List<Rule> {
  scenario = parser.parse(text)
  var record = Record.of_run(scenario, 1)
  forge(edit record)
  Rule.all.filter(rule => not breaches(rule, scenario, record).is_empty())
}

test "an honest run breaks no rule" {
  expect broken_by((edit _) => {}) == []
}

test "each breach is caught" {
  expect broken_by((edit run) => run.changes[0].begun_turn = 1000) == [:real_order]
  expect broken_by((edit run) => run.changes[1].proposals[1] += 1) == [:above_proposals]
  expect broken_by((edit run) => run.changes[1].proposals.clear()) == [:above_proposals]
  expect broken_by((edit run) => run.changes[1].applied[1].0 = run.changes[1].proposals[1])
    == [:hidden]
  expect broken_by((edit run) => run.changes[0].applied[1].1 = :aborted) == [:all_or_nothing]
  expect broken_by((edit run) => run.changes[0].applied.clear()) == [:all_or_nothing]
  expect broken_by((edit run) => run.pricings[2].bill = none) == [:final_reads]
  expect broken_by((edit run) => run.pricings[1].bill = run.pricings[2].bill)
    == [:final_reads, :same_amount]
}

// `first` crashes while it waits, and finishes as `a` restarts. `second` is handed to `b` while
// it's down, and begins as `b` restarts, by a clock that's far behind. Both restart at 2s exactly.
fn misorders(crashes: Str) -> List<Text> {
  scenario = parser.parse("""
    shard a holds prices local
    shard b holds prices roaming
    clock b offset -1.5s
    at 1s change first via a: local rate 10
    {crashes}
    at 1.5s change second via b: roaming rate 20
    """)

  record = Record.of_run(scenario, 1)
  expect record.changes[0].finished_at == 2_000_000 and record.changes[1].begun_at == 2_000_000
  breaches(:real_order, scenario, record)
}

test "within one microsecond, it's the order of the steps that counts" {
  (a, b) = ("at 1001ms crash a for 999ms", "at 1001ms crash b for 999ms")
  expect misorders("{a}\n{b}") == ["second (505.000) began after first (1004.500) finished"]
  expect misorders("{b}\n{a}") == []
}
