// The nodes don't break the rules, so these tests forge the record of a run that did.
import ./change { Outcome }
import ./parser
import ./record { ChangeRecord }

const text = """
  shard plans holds plans basic
  shard rates holds prices local
  at 0s change launch via plans: basic price local; local rate 10
  at 1s change rise via plans: local rate 20
  at 2s call ann via plans: plan basic seconds 60
  at 3s reprice ann via rates
  at 3s call early via rates: plan basic seconds 60 started 500ms
  """

fn broken_by(forge: fn(edit Record)) -> List<Rule> {
  scenario = parser.parse(text)
  var record = Record.of_run(scenario, 1)
  forge(edit record)
  Rule.all.filter(rule => not breaches(rule, scenario, record).is_empty())
}

test "an honest run breaks no rule" {
  expect broken_by((edit _) => {}) == []
}

test "each breach is caught" {
  expect broken_by((edit run) => run.changes[0].begun_turn = 1000) == [:real_order]
  expect broken_by((edit run) => run.changes[1].proposals[1] += 1) == [:above_proposals]
  expect broken_by((edit run) => run.changes[1].proposals.clear()) == [:above_proposals]
  expect broken_by((edit run) => run.changes[1].applied[1].0 = run.changes[1].proposals[1])
    == [:hidden]
  expect broken_by((edit run) => run.changes[0].applied[1].1 = :aborted) == [:all_or_nothing]
  expect broken_by((edit run) => run.changes[0].applied.clear()) == [:all_or_nothing]
  expect broken_by((edit run) => run.pricings[2].bill = none) == [:final_reads]
  expect broken_by((edit run) => run.pricings[1].bill = run.pricings[2].bill)
    == [:final_reads, :same_amount]
}

fn timestamp_of(run: Record, change: Int) -> Micros {
  run.changes[change].timestamp() else panic("the honest run commits every change")
}

test "a change may be announced or applied just after its timestamp, but not at it" {
  (after, broken) = each((0, [Rule.hidden][..]), (1, []))
  change = each(0, 1)
  expect broken_by((edit run) => {
    run.changes[change].finished_at = timestamp_of(run, change) + after
  }) == broken

  expect broken_by((edit run) => {
    run.changes[0].applied[change].0 = timestamp_of(run, 0) + after
  }) == broken
}

test "every participant's vote and outcome is looked at" {
  shard = each(0, 1)
  expect broken_by((edit run) => run.changes[0].proposals[shard] = timestamp_of(run, 0)) == []
  expect broken_by((edit run) => run.changes[0].proposals[shard] = timestamp_of(run, 0) + 1)
    == [:above_proposals]
  expect broken_by((edit run) => _ = run.changes[0].applied.swap_remove(shard)) == [:all_or_nothing]
  expect broken_by((edit run) => {
    run.changes[0].applied[shard].1 = :committed(timestamp_of(run, 0) + 1)
  }) == [:all_or_nothing]
}

test "a shard can't commit a change that was aborted or never finished" {
  outcome: Outcome? = each(Outcome.aborted, none)
  expect broken_by((edit run) => run.changes[1].outcome = outcome)
    == [:all_or_nothing, :final_reads]
}

fn forged_bill(pricing: Int, forge: fn(edit Bill)) -> List<Rule> {
  broken_by((edit run) => if edit run.pricings[pricing].bill is some(bill) { forge(edit bill) })
}

test "a bill has to be for the call that was asked for, and have both of its versions" {
  expect forged_bill(2, (edit bill) => bill.call.started -= 1) == [:final_reads]
  expect forged_bill(2, (edit bill) => bill.call.length += 1) == [:final_reads]
  expect forged_bill(2, (edit bill) => bill.plan_version = none) == [:final_reads]
  expect forged_bill(2, (edit bill) => bill.price_version = none) == [:final_reads]
}

test "a repriced call may not cost a cent more or less, or lose its amount" {
  (pricing, seconds) = (each(0, 1), each(57, 63))
  both: List<Rule> = [:final_reads, :same_amount]
  expect forged_bill(pricing, (edit bill) => bill.call.length = seconds) == both
  expect forged_bill(pricing, (edit bill) => bill.price_version = none) == both
}

// With so few values, timestamps often tie and changes often overlap.
type Few = Int where 0 <= it <= 4
data Span { begun: Few, length: Few, timestamp: Few, is_aborted: Bool }

fn misordered(spans: [Span]) -> List<Text> {
  var lines = "shard a holds prices local\n", changes = List<ChangeRecord>()
  for number, span in spans {
    lines += "at 0s change c{number} via a: local rate 1\n"
    changes.push(ChangeRecord {
      begun_turn: 2 * span.begun,
      finished_turn: 2 * (span.begun + span.length) + 1,
      outcome: if span.is_aborted { :aborted } else { :committed(span.timestamp) },
    })
  }

  breaches(:real_order, parser.parse(lines), Record { changes, pricings: [] })
}

test "a later change can't have the timestamp of one that had finished" {
  first = Span { begun: 0, length: 0, timestamp: 2, is_aborted: false }
  expect misordered([first, Span { ..first, begun: 1 }])
    == ["c1 (0.002) began after c0 (0.002) finished"]
  expect misordered([first, Span { ..first, begun: 1, timestamp: 3 }]) == []
  expect misordered([first, first]) == []
}

test "the audit finds the same wrong orders as comparing every pair does" (spans: List<Span>) {
  committed = spans.filter(span => not span.is_aborted)
  expect misordered(spans).size == committed.count(later => committed.any(earlier => {
    earlier.begun + earlier.length < later.begun and earlier.timestamp >= later.timestamp
  }))
}

// `first` crashes while it waits, and finishes as `a` restarts. `second` is handed to `b` while
// it's down, and begins as `b` restarts, by a clock that's far behind. Both restart at 2s exactly.
fn misorders(crashes: Str) -> List<Text> {
  scenario = parser.parse("""
    shard a holds prices local
    shard b holds prices roaming
    clock b offset -1.5s
    at 1s change first via a: local rate 10
    {crashes}
    at 1.5s change second via b: roaming rate 20
    """)

  record = Record.of_run(scenario, 1)
  expect record.changes[0].finished_at == 2_000_000 and record.changes[1].begun_at == 2_000_000
  breaches(:real_order, scenario, record)
}

test "within one microsecond, it's the order of the steps that counts" {
  (a, b) = ("at 1001ms crash a for 999ms", "at 1001ms crash b for 999ms")
  expect misorders("{a}\n{b}") == ["second (505.000) began after first (1004.500) finished"]
  expect misorders("{b}\n{a}") == []
}

const scheduled = """
  shard plans holds plans basic
  shard rates holds prices local
  at 0s change launch via plans: basic price local; local rate 10
  at 1s change rise via plans from 5s: local rate 20
  at 2s change cut via plans: local rate 5
  at 4999999us call before via plans: plan basic seconds 60
  at 5s call after via plans: plan basic seconds 60
  """

test "a bill has a scheduled change from its start, and no sooner" {
  scenario = parser.parse(scheduled)
  var record = Record.of_run(scenario, 1)
  expect record.pricings.map(pricing => (try pricing.bill).cents()) == [5, 20]
  expect breaches(:final_reads, scenario, record) == []

  (forged, name) = each((0, "before"), (1, "after"))
  wrong = record.pricings[1 - forged].bill?.price_version
  if edit record.pricings[forged].bill is some(bill) { bill.price_version = wrong }
  expect breaches(:final_reads, scenario, record) == ["{name} got the wrong tariff"]
}

test "a bill can have a change whose withdrawal was too late, but not one that was in time" {
  scenario = parser.parse(scheduled + "\nat 6s withdraw rise as undo via plans")
  var record = Record.of_run(scenario, 1)
  record.changes[3].outcome = :committed(5_000_001)
  expect breaches(:final_reads, scenario, record) == []
  record.changes[3].outcome = :committed(5_000_000)
  expect breaches(:final_reads, scenario, record) == ["after got the wrong tariff"]
}
