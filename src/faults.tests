// One change and one call, under crashes, isolation and bad clocks.
import ./helpers { cents, record_of }
import ./record { Record }

// The clocks are set at 10s, so their doubt is then 4ms, and grows by 1us every 2ms. Left alone,
// `rise` is prepared at 10.001s, stamped at 10.002s and finished just after 10.009s.
fn rise_with(faults: Str) -> Record {
  record_of("""
    at 10s change rise via a: local rate 20
    at 10.006s call ann via d: plan basic seconds 60
    {faults}
    """)
}

test "a call during a commit wait is held, and gets the new price" {
  record = rise_with("")
  rise = record.changes[1]
  expect rise.timestamp() == 10_005_001 and rise.stamped_at == 10_002_000
  expect rise.finished_at == 10_009_007
  expect record.pricings[0].priced_at == 10_011_007 and cents(record, 0) == 20
}

test "a coordinator that crashes while it waits commits when it's back, and reads wait for it" {
  record = rise_with("at 10.008s crash a for 2s")
  expect record.changes[1].timestamp() == 10_005_001
  expect record.changes[1].finished_at == 12_008_000
  expect record.pricings[0].priced_at == 12_010_000 and cents(record, 0) == 20
}

test "a coordinator that crashes before the votes are in aborts" {
  record = rise_with("at 10.0015s crash a for 2s")
  expect record.changes[1].outcome == :aborted and cents(record, 0) == 10
}

test "a participant that crashes after its vote still gets the commit" {
  record = rise_with("at 10.003s crash b for 1s")
  expect record.changes[1].applied[1] == (11_560_007, :committed(10_005_001))
  expect cents(record, 0) == 20
}

test "a change gives up on a shard that it can't reach" {
  record = rise_with("at 9s isolate b for 1m")
  expect record.changes[1].outcome == :aborted and record.changes[1].finished_at == 13_150_000
  expect cents(record, 0) == 10
}

test "a request waits for its node, through crashes that overlap" {
  record = rise_with("at 9s crash a for 3s\nat 9.5s crash a for 1s")
  expect record.changes[1].begun_at == 12_000_000 and cents(record, 0) == 10
}

test "a crash and a clock that falls back don't reprice a call" {
  record = rise_with("""
    at 15s call bob via d: plan basic seconds 60
    at 16s crash b for 1ms
    at 16s jump b by -5s
    at 17s change cut via b: local rate 1
    at 40s reprice bob via a
    """)

  expect record.changes[2].timestamp() == 15_000_001
  expect cents(record, 1) == 20 and cents(record, 2) == 20
  expect record.out_of_bounds.keys() == [1]
}

test "a clock that falls back doesn't hold a call that was already priced" {
  record = rise_with("at 11s jump a by -1h\nat 12s reprice ann via d")
  expect record.pricings[1].holds.is_empty() and record.pricings[1].priced_at == 12_004_000
}

test "a clock that falls back doesn't hold a repeat of a query that was answered at once" {
  record = rise_with("""
    network delay 30ms
    at 15s call bob via d: plan basic seconds 60
    at 15.07s jump a by -1s
    """)

  expect record.pricings[1].priced_at == 15_120_000 and record.pricings[1].holds.is_empty()
}

// The clock on `a` is out of its bounds from 18s until it's set at 20s. Its timer fires just
// before that, and it then has to wait for the setting.
test "a bad clock that only draws out a commit wait is seen" {
  record = rise_with("""
    clock a drift -1000
    clock b doubt 2087ms
    at 17.891s change cut via a: local rate 1
    """)

  expect record.changes[2].finished_at == 20_000_000
  expect record.out_of_bounds.get(0) == 19_998_787
}

test "a call is held by the first change in its way, and by the one that lets it go" {
  record = rise_with("""
    at 10.0001s change second via a: local rate 30
    at 10.0002s change third via a: local rate 40
    """)

  holds = record.pricings[0].holds.keys()
  expect holds is [:undecided(first), :undecided(last)] and (first.number, last.number) == (1, 3)
  expect cents(record, 0) == 40
}
