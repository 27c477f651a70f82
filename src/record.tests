import ./helpers { cents, record_of }

// The clocks are set at 10s, so their doubt is then 4ms, and grows by 1us every 2ms. Left alone,
// `rise` is prepared at 10.001s, stamped at 10.002s and finished just after 10.009s.
fn rise_with(faults: Str) -> Record {
  record_of("""
    at 10s change rise via a: local rate 20
    at 10.006s call ann via d: plan basic seconds 60
    {faults}
    """)
}

test "a call during a commit wait is held, and gets the new price" {
  record = rise_with("")
  rise = record.changes[1]
  expect rise.timestamp() == 10_005_001 and rise.stamped_at == 10_002_000
  expect rise.finished_at == 10_009_007
  expect record.pricings[0].priced_at == 10_011_007 and cents(record, 0) == 20
}

test "a coordinator that crashes while it waits commits when it's back, and reads wait for it" {
  record = rise_with("at 10.008s crash a for 2s")
  expect record.changes[1].timestamp() == 10_005_001
  expect record.changes[1].finished_at == 12_008_000
  expect record.pricings[0].priced_at == 12_010_000 and cents(record, 0) == 20
}

test "a coordinator that crashes before the votes are in aborts" {
  record = rise_with("at 10.0015s crash a for 2s")
  expect record.changes[1].outcome == :aborted and cents(record, 0) == 10
}

test "a participant that crashes after its vote still gets the commit" {
  record = rise_with("at 10.003s crash b for 1s")
  expect record.changes[1].applied[1] == (11_560_007, :committed(10_005_001))
  expect cents(record, 0) == 20
}

test "a change gives up on a shard that it can't reach" {
  record = rise_with("at 9s isolate b for 1m")
  expect record.changes[1].outcome == :aborted and record.changes[1].finished_at == 13_150_000
  expect cents(record, 0) == 10
}

test "a request waits for its node, through crashes that overlap" {
  record = rise_with("at 9s crash a for 3s\nat 9.5s crash a for 1s")
  expect record.changes[1].begun_at == 12_000_000 and cents(record, 0) == 10
}

test "a crash and a clock that falls back don't reprice a call" {
  record = rise_with("""
    at 15s call bob via d: plan basic seconds 60
    at 16s crash b for 1ms
    at 16s jump b by -5s
    at 17s change cut via b: local rate 1
    at 40s reprice bob via a
    """)

  expect record.changes[2].timestamp() == 15_000_001
  expect cents(record, 1) == 20 and cents(record, 2) == 20
  expect record.out_of_bounds.keys() == [1]
}

test "a clock that falls back doesn't hold a call that was already priced" {
  record = rise_with("at 11s jump a by -1h\nat 12s reprice ann via d")
  expect record.pricings[1].holds.is_empty() and record.pricings[1].priced_at == 12_004_000
}

test "a clock that falls back doesn't hold a repeat of a query that was answered at once" {
  record = rise_with("""
    network delay 30ms
    at 15s call bob via d: plan basic seconds 60
    at 15.07s jump a by -1s
    """)

  expect record.pricings[1].priced_at == 15_120_000 and record.pricings[1].holds.is_empty()
}

// The clock on `a` is out of its bounds from 18s until it's set at 20s. Its timer fires just
// before that, and it then has to wait for the setting.
test "a bad clock that only draws out a commit wait is seen" {
  record = rise_with("""
    clock a drift -1000
    clock b doubt 2087ms
    at 17.891s change cut via a: local rate 1
    """)

  expect record.changes[2].finished_at == 20_000_000
  expect record.out_of_bounds.get(0) == 19_998_787
}

test "a call is held by the first change in its way, and by the one that lets it go" {
  record = rise_with("""
    at 10.0001s change second via a: local rate 30
    at 10.0002s change third via a: local rate 40
    """)

  holds = record.pricings[0].holds.keys()
  expect holds is [:undecided(first), :undecided(last)] and (first.number, last.number) == (1, 3)
  expect cents(record, 0) == 40
}

test "a commit wait ends when a clock that fell back is set, after that microsecond's lines" {
  (line, finished) = each(
    ("", 10_000_000),
    ("at 10s jump d by -1h", 20_000_000),
    ("at 10s crash d for 2s", 12_000_000),
    ("at 9s crash d for 1s", 10_000_000),
    ("at 3s crash d for 1s", 10_000_000),
    ("at 3s jump d by 1h", 10_000_000),  // A node isn't told of a jump.
  )

  record = record_of("""
    at 1s change rise via d: local rate 12
    at 1003ms jump d by -1h
    at 2s call ann via a: plan basic seconds 60
    at 20s reprice ann via a
    {line}
    """)

  expect record.changes[1].timestamp() == 1_005_501 and record.changes[1].finished_at == finished
  expect record.pricings[0].priced_at == finished + 2000
  expect cents(record, 0) == 12 and cents(record, 1) == 12
}

test "a good clock has less doubt once it's set, even on a node that's cut off" {
  line = each("", "at 9s isolate b for 2s")
  record = record_of("at 9999ms change rise via b: local rate 12\n{line}")
  expect record.changes[1].finished_at == 10_012_008
}

test "a setting that puts the clock back draws out a commit wait" {
  record = record_of("at 9s jump d by 2s\nat 9999ms change ahead via d: spare rate 1")
  expect record.changes[1].timestamp() == 12_008_000 and record.changes[1].finished_at == 12_013_008
}

test "a wait that one setting drew out ends at the next, though its first timer was right" {
  record = record_of("""
    clock d doubt 6s
    at 0s change slow via d: spare rate 1
    at 10s jump d by -1h
    """)

  expect record.changes[1].finished_at == 20_000_000
}

test "a wait of two years ends just before, at or just after its last setting" {
  lines = List.filled_by(12, i => "at {9988 + i}ms change y{i} via d: spare rate {i}\n")
  record = record_of("clock d doubt 365d\n" + lines.join(""))
  expect record.changes[1..].map(change => change.finished_at - 63_072_010_000_000)
    == [-2006, -1004, -4, 0, 0, 0, 0, 0, 1000, 2002, 3002, 4004]
}

const held_by_the_clock = "at 1s jump b by -1h\nat 2s call ann via a: plan basic seconds 60"

test "a read that's held by the clock is served when the clock is set" {
  record = record_of(held_by_the_clock)
  expect record.pricings[0].holds.keys() == [:too_early]
  expect record.pricings[0].priced_at == 10_001_000 and cents(record, 0) == 10
}

test "an undecided change can still hold that read" {
  record = record_of("""
    at 900ms change rise via d: local rate 12
    at 903ms crash d for 11s
    {held_by_the_clock}
    """)

  expect record.pricings[0].holds.keys() is [:too_early, :undecided(_)]
  expect record.pricings[0].priced_at == 11_905_000 and cents(record, 0) == 12
}

// The clock says that the timestamp has passed well before a timer of the wait's length would fire.
test "a commit wait keeps up with a fast clock that's within its bounds" {
  record = record_of("clock d doubt 2s drift 100000\nat 1s change x via d: spare rate 1")
  expect record.out_of_bounds.is_empty() and record.changes[1].finished_at == 4_638_929
}

test "a fast clock that's out of its bounds doesn't hurry a commit wait" {
  record = record_of("clock d drift 100000\nat 1s change x via d: spare rate 1")
  expect record.out_of_bounds.has(3) and record.changes[1].finished_at == 1_009_001
}
