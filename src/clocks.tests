// Waits on a clock: commit waits, and reads whose timestamp is still to come. Clocks are set every
// 10s.
import random
import server/scenarios { CommandResult, run_command }
import ./change { ChangeId }
import ./drift { Drift, DriftingClock, allowed_drift, setting_period }
import ./helpers {
  any_length, cents, entries_of, ok_with, record_of, report_of, two_shard_trace, two_shards,
  up_to_three_settings,
}
import ./main { with_tool }
import ./models { end_of_wait, reading_at }
import ./parser
import ./protocol { PricingId }
import ./scenario { Scenario, ShardSetup }
import ./simulation { Entry }
import ./tariff { NodeId }
import ./timing { Micros }

// Commit waits that cross a setting.

test "a commit wait ends when a clock that fell back is set, after that microsecond's lines" {
  (line, finished) = each(
    ("", 10_000_000),
    ("at 10s jump d by -1h", 20_000_000),
    ("at 10s crash d for 2s", 12_000_000),
    ("at 9s crash d for 1s", 10_000_000),
    ("at 3s crash d for 1s", 10_000_000),
    ("at 3s jump d by 1h", 10_000_000),  // A node isn't told of a jump.
  )

  record = record_of("""
    at 1s change rise via d: local rate 12
    at 1003ms jump d by -1h
    at 2s call ann via a: plan basic seconds 60
    at 20s reprice ann via a
    {line}
    """)

  expect record.changes[1].timestamp() == 1_005_501 and record.changes[1].finished_at == finished
  expect record.pricings[0].priced_at == finished + 2000
  expect cents(record, 0) == 12 and cents(record, 1) == 12
}

test "a good clock has less doubt once it's set, even on a node that's cut off" {
  line = each("", "at 9s isolate b for 2s")
  record = record_of("at 9999ms change rise via b: local rate 12\n{line}")
  expect record.changes[1].finished_at == 10_012_008
}

test "a setting that puts the clock back draws out a commit wait" {
  record = record_of("at 9s jump d by 2s\nat 9999ms change ahead via d: spare rate 1")
  expect record.changes[1].timestamp() == 12_008_000 and record.changes[1].finished_at == 12_013_008
}

test "a wait that one setting drew out ends at the next, though its first timer was right" {
  record = record_of("""
    clock d doubt 6s
    at 0s change slow via d: spare rate 1
    at 10s jump d by -1h
    """)

  expect record.changes[1].finished_at == 20_000_000
}

test "a wait of two years ends just before, at or just after its last setting" {
  lines = List.filled_by(12, i => "at {9988 + i}ms change y{i} via d: spare rate {i}\n")
  record = record_of("clock d doubt 365d\n" + lines.join(""))
  expect record.changes[1..].map(change => change.finished_at - 63_072_010_000_000)
    == [-2006, -1004, -4, 0, 0, 0, 0, 0, 1000, 2002, 3002, 4004]
}

fn settings_seen(lines: Str) -> List<Micros> {
  two_shard_trace(lines).filter(entry => entry.what is :clock_set(_)).map(entry => entry.time)
}

test "a long wait hears only of its last setting, and of that only if it moves the end" {
  (begun, seen) = each(("0s", List<Micros>()), ("1s", [63_072_000_000_000]))
  expect settings_seen("clock b doubt 365d\nat {begun} change x via b: local rate 1") == seen
}

test "a trace shows the setting that ends a wait" with scenarios {
  input = "shard a holds prices local\nat 1s change x via a: local rate 1\nat 1001ms jump a by -1h"
  with_tool(() => {
    expect run_command("trace -", input: input).stdout.contains("""
      10000.000  [9996.000, 10004.000]  a has its clock set, and checks whether the timestamp of x has passed
      10000.000  [9996.000, 10004.000]  a announces that x is committed at 1004.500
      """)
  })
}

// Reads that the clock holds.

const held_by_the_clock = "at 1s jump b by -1h\nat 2s call ann via a: plan basic seconds 60"

test "a read that's held by the clock is served when the clock is set" {
  record = record_of(held_by_the_clock)
  expect record.pricings[0].holds.keys() == [:too_early]
  expect record.pricings[0].priced_at == 10_001_000 and cents(record, 0) == 10
}

test "an undecided change can still hold that read" {
  record = record_of("""
    at 900ms change rise via d: local rate 12
    at 903ms crash d for 11s
    {held_by_the_clock}
    """)

  expect record.pricings[0].holds.keys() is [:too_early, :undecided(_)]
  expect record.pricings[0].priced_at == 11_905_000 and cents(record, 0) == 12
}

test "a setting leaves alone a read that a repeat has already got past the clock" {
  held = "at 1s call ann via b: plan basic seconds 1\nat 0s jump a by -1h\n"
  expect settings_seen(held) == [setting_period]
  expect settings_seen(held + "at 2s jump a by 1h") == []
}

test "a trace shows a setting that lets a read go" with scenarios {
  input = """
    shard a holds plans basic
    shard b holds prices local
    at 9900ms jump a by -1h
    at 9960ms call ann via b: plan basic seconds 60

    """

  stdout = """
     9900.000  [-3590108.950, -3590091.050]  a has its clock jump by -3600000.000
     9960.000  [9951.020, 9968.980]  b is asked to price ann
     9961.000  [-3590047.981, -3590030.019]  a hears from b: what was basic at 9960.000?
     9961.000  [-3590047.981, -3590030.019]  a holds a read for ann until its timestamp may have come
    10000.000  [9996.000, 10004.000]  a has its clock set, and checks whether it can read basic at 9960.000 yet
    10001.000  [9996.999, 10005.001]  b hears from a: basic at 9960.000 wasn't set
    10001.000  [9996.999, 10005.001]  b finds no tariff for ann

    """

  with_tool(() => {
    expect run_command("trace -", input: input) == CommandResult { stdout }
  })
}

// Clocks that run fast.

// The clock says that the timestamp has passed well before a timer of the wait's length would fire.
test "a commit wait keeps up with a fast clock that's within its bounds" {
  record = record_of("clock d doubt 2s drift 100000\nat 1s change x via d: spare rate 1")
  expect record.out_of_bounds.is_empty() and record.changes[1].finished_at == 4_638_929
}

test "a fast clock that's out of its bounds doesn't hurry a commit wait" {
  record = record_of("clock d drift 100000\nat 1s change x via d: spare rate 1")
  expect record.out_of_bounds.has(3) and record.changes[1].finished_at == 1_009_001
}

test "a commit wait keeps up with a clock that's only a little fast" with scenarios {
  input = """
    shard a holds plans basic
    shard b holds prices local
    clock b doubt 2s drift 550
    at 1s change x via b: local rate 12

    """

  stdout = """
    Times are in milliseconds.

    change     begun  timestamp      wait  finished  proposals
    x       1000.000   3001.050  4000.802  5000.802  b 3001.050

    call  timestamp  asked  wait  held by  plan  price  seconds  cents

    No clock was seen out of its bounds.
    ok      a change begun after another finished has a larger timestamp
    ok      no timestamp is below a participant's proposal
    ok      no change was seen until its timestamp had passed
    ok      each change ended the same way on all of its shards
    ok      each read agrees with the final history
    ok      each repriced call cost the same

    """

  with_tool(() => {
    expect run_command("run -", input: input) == CommandResult { stdout }
  })
}

test "a call on another node's bad clock doesn't lengthen a commit wait" {
  report = report_of("""
    clock d drift 100000
    clock b doubt 2s drift 100000
    at 10s call bob via d: plan basic seconds 60
    at 21s change x via b: local rate 12
    at 24s call ann via a: plan basic seconds 60
    """)

  expect report == ok_with("""
    change      begun  timestamp      wait   finished  proposals
    launch      0.000   2001.101  2004.106   2006.106  a 4.000, b 2001.101, c 5.001
    x       21000.000  23100.500  3638.929  24638.929  b 23100.500

    call  timestamp      asked     wait  held by  plan          price         seconds  cents
    bob   10000.000  10000.000    4.000  -        basic@launch  local@launch       60     10
    ann   24000.000  24000.000  639.929  x        basic@launch  local@x            60     12
    """)
}

test "a commit wait isn't lengthened by a jump that its clock has got over, or by another's" {
  report = report_of("""
    clock b doubt 2s drift 100000
    at 12s jump b by 1h
    at 13s call bob via a: plan basic seconds 60
    at 21s change x via b: local rate 12
    at 22s jump c by 1h
    at 23s call cy via c: plan basic seconds 60
    at 24s call ann via a: plan basic seconds 60
    """)

  expect report.rules_held and report.text.contains("""
    change      begun  timestamp      wait   finished  proposals
    launch      0.000   2001.101  2004.106   2006.106  a 4.000, b 2001.101, c 5.001
    x       21000.000  23100.500  3638.929  24638.929  b 23100.500

    call  timestamp      asked     wait  held by  plan          price         seconds  cents
    bob   13000.000  13000.000    2.000  -        basic@launch  local@launch       60     10
    cy    23000.000  23000.000    4.000  -        basic@launch  local@launch       60     10
    ann   24000.000  24000.000  639.929  x        basic@launch  local@x            60     12

    The clock on b was out of its bounds at 12000.000.
    The clock on c was out of its bounds at 22000.000.
    """)
}

// Random runs around settings.

fn any_shift(edit rng: random.Rng) -> Micros {
  any_length(edit rng, up_to_three_settings) * [-1, 1][rng.below(2)]
}

// Changes, calls and faults, many of them at or near a setting. No clock gains on the true time by
// more than its doubt grows. The plan is never written, so each call is just one read, on `a`.
fn around_settings(seed: Int) -> Scenario {
  var rng = random.new(seed), text = two_shards + "network delay {rng.below(2)}ms\n"
  for node in ["a", "b"] {
    text += "clock {node} doubt {any_length(edit rng, up_to_three_settings)}us offset {any_shift(edit rng)}us"
    text += " drift {rng.between(-2 * allowed_drift, allowed_drift)}\n"
  }

  for i in 0..20 {
    node = ["a", "b"][rng.below(2)]
    event = match rng.below(10) {
      0 => "crash {node} for {any_length(edit rng, up_to_three_settings)}us"
      1 => "isolate {node} for {any_length(edit rng, up_to_three_settings)}us"
      2..=4 => "jump {node} by {any_shift(edit rng)}us"
      5..=7 => "change c{i} via {node}: local rate 1"
      else => "call c{i} via {node}: plan basic seconds 1"
    }

    text += "at {rng.between(3, 6) * setting_period + any_shift(edit rng)}us {event}\n"
  }

  parser.parse(text)
}

test "each change is announced once, just when a node that looked at every setting would" (
  seed: Int,
) {
  scene = around_settings(seed)
  var timestamps = Map<ChangeId, Micros>(), ends = Map<ChangeId, Micros>()
  simulation.run(scene, seed, entry => match entry.what {
    :told(:stamped(id, timestamp)) => {
      timestamps[id] = timestamp
      ends[id] = end_of_wait(scene, entry, now => timestamp + 1 - now.earliest)
    }
    :crashed => {
      expect ends.all((_, end) => end >= entry.time)
      ends.retain((id, _) => id.coordinator != entry.node)
    }
    :restarted => for id, timestamp in timestamps {
      if id.coordinator != entry.node { continue }
      ends[id] = end_of_wait(scene, entry, now => timestamp + 1 - now.earliest)
    }
    :told(:finished(id, :committed(timestamp))) => {
      expect timestamps.swap_remove(id) == timestamp and timestamp < entry.reading.earliest
      expect ends.swap_remove(id) == entry.time
    }
    else => {}
  })

  expect timestamps.is_empty()
}

test "no read is held by the clock longer than by a node that looked at every setting" (seed: Int) {
  var scene = around_settings(seed), ends = Map<PricingId, Micros>()
  scene.network.delay = 0  // So an answer arrives, or is missed, when it's sent.
  simulation.run(scene, seed, entry => {
    expect ends.all((_, end) => end >= entry.time)
    match entry.what {
      :told(:held(id, :too_early)) if not ends.has(id) =>
        ends[id] = end_of_wait(scene, entry, now => scene.pricings[id].call.started - now.latest)
      :received(_, :answer(query, _)) | :missed(_, :answer(query, _)) =>
        _ = ends.swap_remove(query.pricing)
      :crashed if entry.node == 0 => ends.clear()
      else => {}
    }
  })

  expect ends.is_empty()
}

// Just enough doubt to keep a clock within its bounds between jumps, however it drifts.
fn widen_doubt(edit clock: DriftingClock) {
  clock.doubt += clock.offset.abs() + clock.drift.abs() * setting_period / 1_000_000
}

// Clocks jump, and drift by any amount. Only some have the doubt to stay in bounds between jumps.
fn with_any_clocks(seed: Int, clocks: [(Drift, Bool); 2]) -> Scenario {
  var scene = around_settings(seed)
  for node, (drift, is_good) in clocks {
    edit clock = scene.shards[node].clock
    clock.drift = drift
    if is_good {
      widen_doubt(edit clock)
      clock.doubt += 1  // For `is_steady`, which allows for rounding.
    }
  }

  scene
}

// Whether the node stayed up between these times, and its clock stayed in bounds and didn't jump.
fn is_steady(scene: Scenario, node: NodeId, start: Micros, end: Micros) -> Bool {
  for (at, event) in scene.events {
    if start <= at <= end and event is :jump(hit, _) | :crash(hit, _) and hit == node {
      return false
    }
  }

  // A clock is furthest off at one end of a stretch between settings, give or take its rounding.
  var times: List<Micros> = [start, end]
  for period in start / setting_period..end / setting_period {
    times += [(period + 1) * setting_period - 1, (period + 1) * setting_period]
  }

  times.all(time => {
    reading = reading_at(scene, node, time)
    reading.earliest < time <= reading.latest
  })
}

// Each commit, with when it got its timestamp and the entry that announces it.
data Commit { timestamp: Micros, stamped_at: Micros, announced: Entry }

fn commits_in(entries: [Entry]) -> List<Commit> {
  var stamped_at = Map<ChangeId, Micros>(), commits = List<Commit>()
  for entry in entries {
    if entry.what is :told(:stamped(id, _)) { stamped_at[id] = entry.time }
    :told(:finished(id, :committed(timestamp))) = entry.what else continue
    expect timestamp < entry.reading.earliest
    commits.push(Commit { timestamp, stamped_at: stamped_at[id], announced: entry })
  }

  commits
}

// Whether its coordinator's clock didn't allow the announcement 2us sooner, or at any time before.
fn is_prompt(scene: Scenario, commit: Commit) -> Bool {
  var before = commit.announced.time - 2
  while before >= commit.stamped_at {
    if reading_at(scene, commit.announced.node, before).earliest > commit.timestamp { return false }
    before -= before % setting_period + 1  // A clock is furthest on just before it's set.
  }

  true
}

test "a steady coordinator announces within 1us of its clock allowing it, whatever came before" (
  seed: Int,
  clocks: [(Drift, Bool); 2],
) {
  scene = with_any_clocks(seed, clocks)
  for commit in commits_in(entries_of(scene, seed)) {
    if is_steady(scene, commit.announced.node, commit.stamped_at, commit.announced.time) {
      expect is_prompt(scene, commit)
    }
  }
}

// `is_steady` excuses a clock at the very edge of its bounds. Here no commit is excused.
test "a clock with just enough doubt stays in bounds, and announces every commit within 1us" (
  seed: Int,
  drifts: [Drift; 2],
) {
  var scene = around_settings(seed)
  scene.events.retain(line => line.1 is not :jump(_, _) | :crash(_, _))
  for node, drift in drifts {
    scene.shards[node].clock.drift = drift
    widen_doubt(edit scene.shards[node].clock)
  }

  entries = entries_of(scene, seed)
  expect entries.all(entry => entry.reading.contains(entry.time))
  for commit in commits_in(entries) { expect is_prompt(scene, commit) }
}

test "a bystander that reads its bad clock alters no step on any other node" (
  seed: Int,
  clocks: [(Drift, Bool); 2],
  at: u8,
) {
  var scene = with_any_clocks(seed, clocks)
  alone = entries_of(scene, seed)

  scene.shards.push(ShardSetup { name: "c", clock: DriftingClock { offset: setting_period } })
  scene.events.push((Int(at) * 250_000, :crash(2, 0)))  // It reads its clock as it restarts.
  expect entries_of(scene, seed).filter(entry => entry.node != 2) == alone
}
