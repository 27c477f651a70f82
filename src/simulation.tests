// A run's rules would also hold if its faults never happened, so these tests see that they do.
import ./drift { Drift, DriftingClock, allowed_drift, setting_period }
import ./helpers { any_length, entries_of, two_shard_trace, two_shards, up_to_three_settings }
import ./models { end_of_wait, reading_at }
import ./parser
import ./scenario { ShardSetup }

// Each call sends one query to `a` at 1s, and asks again if it has no answer 50ms later.
fn calls(count: Size, via: Str) -> Text {
  List.filled_by(count, i => "at 1s call c{i} via {via}: plan basic seconds 1\n").join("")
}

fn arrivals(entries: [Entry]) -> List<Micros> {
  entries.filter(entry => entry.what is :received(_, :query(_))).map(entry => entry.time)
}

test "the network loses its share of packets" {
  loss = each(10, 60)
  first_tries =
    arrivals(two_shard_trace(calls(2000, "b") + "network loss {loss}")).count(at => at == 1_001_000)
  expect (first_tries - 20 * (100 - loss)).abs() < 80
}

test "the network delivers its share of packets a second time" {
  repeat = each(10, 60)
  times = arrivals(two_shard_trace(calls(2000, "b") + "network repeat {repeat}"))
  expect times[..2000].all(at => at == 1_001_000) and times[2000..].all(at => at == 1_002_000)
  expect (times.size - 2000 - 20 * repeat).abs() < 80
}

test "a packet takes the delay, and up to the jitter more" {
  times = arrivals(two_shard_trace(calls(100, "b") + "network delay 2ms jitter 2us"))
  expect Set.of(times).keys() == [1_002_000, 1_002_001, 1_002_002]
}

test "a node's messages to itself arrive at once, and once, whatever the network does" {
  faults = "network loss 99 repeat 99 jitter 1s\nat 0s isolate a for 2s"
  expect arrivals(two_shard_trace(calls(20, "a") + faults)) == List.filled(20, 1_000_000)
}

test "a packet is lost if either end is cut off as it leaves or as it arrives" {
  node = each("a", "b")
  when = each("999.9ms", "1000.9ms")
  expect arrivals(two_shard_trace(calls(1, "b") + "at {when} isolate {node} for 200us"))
    == [1_051_000]
}

test "a short isolation doesn't end a long one" {
  faults = "at 0s isolate a for 1100ms\nat 1ms isolate a for 1ms"
  expect arrivals(two_shard_trace(calls(1, "b") + faults)) == [1_151_000]
}

test "a request is repeated at doubling pauses of up to a minute" {
  tries = two_shard_trace(calls(1, "b") + "at 0s crash a for 4m")
    .filter(entry => entry.what is :missed(_, _))
    .map(entry => entry.time)
  expect List.filled_by(tries.size - 1, i => (tries[i + 1] - tries[i]) / 1000)
    == [50, 100, 200, 400, 800, 1600, 3200, 6400, 12_800, 25_600, 51_200, 60_000, 60_000]
}

test "requests to a node that's down begin in order when it's back" {
  asked =
    two_shard_trace(calls(3, "b") + "at 0s crash b for 2s").filter(entry => entry.what is :asked(_))
  expect asked.map(entry => (entry.time, entry.what))
    == [(2_000_000, :asked(0)), (2_000_000, :asked(1)), (2_000_000, :asked(2))]
}

fn settings_seen(lines: Str) -> List<Micros> {
  two_shard_trace(lines).filter(entry => entry.what is :clock_set(_)).map(entry => entry.time)
}

test "a long wait hears only of its last setting, and of that only if it moves the end" {
  (begun, seen) = each(("0s", List<Micros>()), ("1s", [63_072_000_000_000]))
  expect settings_seen("clock b doubt 365d\nat {begun} change x via b: local rate 1") == seen
}

test "a setting leaves alone a read that a repeat has already got past the clock" {
  held = calls(1, "b") + "at 0s jump a by -1h\n"
  expect settings_seen(held) == [setting_period]
  expect settings_seen(held + "at 2s jump a by 1h") == []
}

fn any_shift(edit rng: random.Rng) -> Micros {
  any_length(edit rng, up_to_three_settings) * [-1, 1][rng.below(2)]
}

// Changes, calls and faults, many of them at or near a setting. No clock gains on the true time by
// more than its doubt grows. The plan is never written, so each call is just one read, on `a`.
fn around_settings(seed: Int) -> Scenario {
  var rng = random.new(seed), text = two_shards + "network delay {rng.below(2)}ms\n"
  for node in ["a", "b"] {
    text += "clock {node} doubt {any_length(edit rng, up_to_three_settings)}us offset {any_shift(edit rng)}us"
    text += " drift {rng.between(-2 * allowed_drift, allowed_drift)}\n"
  }

  for i in 0..20 {
    node = ["a", "b"][rng.below(2)]
    event = match rng.below(10) {
      0 => "crash {node} for {any_length(edit rng, up_to_three_settings)}us"
      1 => "isolate {node} for {any_length(edit rng, up_to_three_settings)}us"
      2..=4 => "jump {node} by {any_shift(edit rng)}us"
      5..=7 => "change c{i} via {node}: local rate 1"
      else => "call c{i} via {node}: plan basic seconds 1"
    }

    text += "at {rng.between(3, 6) * setting_period + any_shift(edit rng)}us {event}\n"
  }

  parser.parse(text)
}

test "each change is announced once, just when a node that looked at every setting would" (
  seed: Int,
) {
  scene = around_settings(seed)
  var timestamps = Map<ChangeId, Micros>(), ends = Map<ChangeId, Micros>()
  run(scene, seed, entry => match entry.what {
    :told(:stamped(id, timestamp)) => {
      timestamps[id] = timestamp
      ends[id] = end_of_wait(scene, entry, now => timestamp + 1 - now.earliest)
    }
    :crashed => {
      expect ends.all((_, end) => end >= entry.time)
      ends.retain((id, _) => id.coordinator != entry.node)
    }
    :restarted => for id, timestamp in timestamps {
      if id.coordinator != entry.node { continue }
      ends[id] = end_of_wait(scene, entry, now => timestamp + 1 - now.earliest)
    }
    :told(:finished(id, :committed(timestamp))) => {
      expect timestamps.swap_remove(id) == timestamp and timestamp < entry.reading.earliest
      expect ends.swap_remove(id) == entry.time
    }
    else => {}
  })

  expect timestamps.is_empty()
}

test "no read is held by the clock longer than by a node that looked at every setting" (seed: Int) {
  var scene = around_settings(seed), ends = Map<PricingId, Micros>()
  scene.network.delay = 0  // So an answer arrives, or is missed, when it's sent.
  run(scene, seed, entry => {
    expect ends.all((_, end) => end >= entry.time)
    match entry.what {
      :told(:held(id, :too_early)) if not ends.has(id) =>
        ends[id] = end_of_wait(scene, entry, now => scene.pricings[id].call.started - now.latest)
      :received(_, :answer(query, _)) | :missed(_, :answer(query, _)) =>
        _ = ends.swap_remove(query.pricing)
      :crashed if entry.node == 0 => ends.clear()
      else => {}
    }
  })

  expect ends.is_empty()
}

// Just enough doubt to keep a clock within its bounds between jumps, however it drifts.
fn widen_doubt(edit clock: DriftingClock) {
  clock.doubt += clock.offset.abs() + clock.drift.abs() * setting_period / 1_000_000
}

// Clocks jump, and drift by any amount. Only some have the doubt to stay in bounds between jumps.
fn with_any_clocks(seed: Int, clocks: [(Drift, Bool); 2]) -> Scenario {
  var scene = around_settings(seed)
  for node, (drift, is_good) in clocks {
    edit clock = scene.shards[node].clock
    clock.drift = drift
    if is_good {
      widen_doubt(edit clock)
      clock.doubt += 1  // For `is_steady`, which allows for rounding.
    }
  }

  scene
}

// Whether the node stayed up between these times, and its clock stayed in bounds and didn't jump.
fn is_steady(scene: Scenario, node: NodeId, start: Micros, end: Micros) -> Bool {
  for (at, event) in scene.events {
    if start <= at <= end and event is :jump(hit, _) | :crash(hit, _) and hit == node {
      return false
    }
  }

  // A clock is furthest off at one end of a stretch between settings, give or take its rounding.
  var times: List<Micros> = [start, end]
  for period in start / setting_period..end / setting_period {
    times += [(period + 1) * setting_period - 1, (period + 1) * setting_period]
  }

  times.all(time => {
    reading = reading_at(scene, node, time)
    reading.earliest < time <= reading.latest
  })
}

// Each commit, with when it got its timestamp and the entry that announces it.
data Commit { timestamp: Micros, stamped_at: Micros, announced: Entry }

fn commits_in(entries: [Entry]) -> List<Commit> {
  var stamped_at = Map<ChangeId, Micros>(), commits = List<Commit>()
  for entry in entries {
    if entry.what is :told(:stamped(id, _)) { stamped_at[id] = entry.time }
    :told(:finished(id, :committed(timestamp))) = entry.what else continue
    expect timestamp < entry.reading.earliest
    commits.push(Commit { timestamp, stamped_at: stamped_at[id], announced: entry })
  }

  commits
}

// Whether its coordinator's clock didn't allow the announcement 2us sooner, or at any time before.
fn is_prompt(scene: Scenario, commit: Commit) -> Bool {
  var before = commit.announced.time - 2
  while before >= commit.stamped_at {
    if reading_at(scene, commit.announced.node, before).earliest > commit.timestamp { return false }
    before -= before % setting_period + 1  // A clock is furthest on just before it's set.
  }

  true
}

test "a steady coordinator announces within 1us of its clock allowing it, whatever came before" (
  seed: Int,
  clocks: [(Drift, Bool); 2],
) {
  scene = with_any_clocks(seed, clocks)
  for commit in commits_in(entries_of(scene, seed)) {
    if is_steady(scene, commit.announced.node, commit.stamped_at, commit.announced.time) {
      expect is_prompt(scene, commit)
    }
  }
}

// `is_steady` excuses a clock at the very edge of its bounds. Here no commit is excused.
test "a clock with just enough doubt stays in bounds, and announces every commit within 1us" (
  seed: Int,
  drifts: [Drift; 2],
) {
  var scene = around_settings(seed)
  scene.events.retain(line => line.1 is not :jump(_, _) | :crash(_, _))
  for node, drift in drifts {
    scene.shards[node].clock.drift = drift
    widen_doubt(edit scene.shards[node].clock)
  }

  entries = entries_of(scene, seed)
  expect entries.all(entry => entry.reading.contains(entry.time))
  for commit in commits_in(entries) { expect is_prompt(scene, commit) }
}

test "a bystander that reads its bad clock alters no step on any other node" (
  seed: Int,
  clocks: [(Drift, Bool); 2],
  at: u8,
) {
  var scene = with_any_clocks(seed, clocks)
  alone = entries_of(scene, seed)

  scene.shards.push(ShardSetup { name: "c", clock: DriftingClock { offset: setting_period } })
  scene.events.push((Int(at) * 250_000, :crash(2, 0)))  // It reads its clock as it restarts.
  expect entries_of(scene, seed).filter(entry => entry.node != 2) == alone
}
