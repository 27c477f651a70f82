// Invented scenarios have many changes, calls and faults under way at once.
import ./audit { Rule }
import ./bill { Call }
import ./change { Change, Limit }
import ./fate { fates }
import ./helpers { entries_of }
import ./parser
import ./record { Record }
import ./report { Report }
import ./scenario { Percent, Pricing, Scenario }
import ./simulation
import ./tariff { Definition, Item }
import ./timing

type FewShards = Int where 2 <= it <= 5

fn invented(seed: Int, shards: FewShards, bad_clocks: Bool, schedules: Bool = false) -> Scenario {
  var text = ""
  invent(Recipe { seed, shards, events: 60, bad_clocks, schedules }, line => text += "{line}\n")
  parser.parse(text)
}

fn broken_rules(scene: Scenario, run: Record) -> List<Rule> {
  Rule.all.filter(rule => not audit.breaches(rule, scene, run).is_empty())
}

test "with good clocks every rule holds" (
  seed: Int,
  shards: FewShards,
  loss: Percent,
  repeat: Percent,
  jitter: u16,
) {
  var scene = invented(seed, shards, false, each(false, true))
  (scene.network.repeat, scene.network.jitter) = (repeat, jitter)
  scene.network.loss = loss / 2  // test/large.sh tries the worst network, which takes longer.
  expect broken_rules(scene, Record.of_run(scene, seed)) == []
}

test "bad clocks can only break the rules about real time" (seed: Int, shards: FewShards) {
  scene = invented(seed, shards, true, each(false, true))
  expect broken_rules(scene, Record.of_run(scene, seed)).all(rule => rule is :real_order | :hidden)
}

fn is_withdrawn(scene: Scenario, run: Record, number: Int, from: Int) -> Bool {
  scene.changes.any(named => {
    named.change.kind is :withdrawal(target)
      and target.change.number == number
      and run.changes[named.change.id.number].timestamp() is some(timestamp)
      and timestamp <= from
  })
}

// A slow model: the last committed write to start by the time, found by looking at every change.
fn in_force(scene: Scenario, run: Record, item: Item, time: Int) -> Definition? {
  var latest = (0, 0), found: Definition? = none
  for number, named in scene.changes {
    writes = named.change.writes.get(item.shard) else continue
    definition = writes.get(item.name) else continue
    timestamp = run.changes[number].timestamp() else continue
    start = match named.change.kind {
      :ordinary => timestamp
      :scheduled(from) if not is_withdrawn(scene, run, number, from) => max(from, timestamp)
      else => continue
    }

    if start <= time and latest <= (start, timestamp) {
      (latest, found) = ((start, timestamp), definition)
    }
  }

  found
}

fn model_cents(scene: Scenario, run: Record, pricing: Int) -> Int? {
  call = scene.pricings[pricing].call
  some(:plan(plan)) = in_force(scene, run, call.plan, call.started) else return none
  some(:price(rate)) = in_force(scene, run, plan.price, call.started) else return none
  var billed = 0
  while plan.free + billed < call.length { billed += plan.step }
  billed.mul_div(rate.units, 60_000, :half_up)
}

test "every call costs what a plain model says" (seed: Int, shards: FewShards, bad_clocks: Bool) {
  scene = invented(seed, shards, bad_clocks, each(false, true))
  run = Record.of_run(scene, seed)
  for id, pricing in run.pricings {
    expect pricing.bill is some(bill) and bill.cents() == model_cents(scene, run, id)
  }
}

// Reads an item long after all else is over. A pricer takes any item for a plan, and puts the
// version that it finds on the bill.
fn read_afterward(edit scene: Scenario, item: Item, timestamp: Int) {
  scene.events.push((3600 * timing.second, :price(scene.pricings.size)))
  call = Call { plan: item, started: timestamp, length: 0 }
  scene.pricings.push(Pricing { name: "read{scene.pricings.size}", call, via: item.shard })
}

// The invented calls read only some of what's written, so this reads all of it.
test "every committed write shows from its start on, and no aborted or withdrawn one does" (
  seed: Int,
  shards: FewShards,
  bad_clocks: Bool,
) {
  var scene = invented(seed, shards, bad_clocks, each(false, true))
  for number, change in Record.of_run(scene, seed).changes {
    timestamp = change.timestamp() else change.finished_at
    var times: List<Int> = [timestamp - 1, timestamp]
    if scene.changes[number].change.kind is :scheduled(from) { times += [from - 1, from] }
    for shard, writes in copy scene.changes[number].change.writes {
      for name, _ in writes {
        for time in times { read_afterward(edit scene, Item { shard, name }, time) }
      }
    }
  }

  run = Record.of_run(scene, seed)
  expect audit.breaches(:final_reads, scene, run) == []
  for id, pricing in scene.pricings {
    expect run.pricings[id].bill is some(bill)
      and bill.plan_version?.definition
        == in_force(scene, run, pricing.call.plan, pricing.call.started)
  }
}

// The record keeps only the last of each, so the audit wouldn't see an earlier one.
test "each change ends once, on just its own shards, and each call is priced once" (
  seed: Int,
  shards: FewShards,
  bad_clocks: Bool,
) {
  scene = invented(seed, shards, bad_clocks, each(false, true))
  var finished = List<Int>(), applied = List<(Int, Int)>(), priced = List<Int>()
  simulation.run(scene, seed, entry => match entry.what {
    :told(:finished(id, _)) => finished.push(id.number)
    :told(:applied(id, _)) => applied.push((id.number, entry.node))
    :told(:priced(id, _)) => priced.push(id)
    else => {}
  })

  var participants = List<(Int, Int)>()
  for number, named in scene.changes {
    for shard, _ in named.change.writes { participants.push((number, shard)) }
  }

  expect finished.sorted() == List.filled_by(scene.changes.size, number => number)
  expect applied.sorted() == participants.sorted()
  expect priced.sorted() == List.filled_by(scene.pricings.size, id => id)
}

test "the trace has the step that sent each message, and each that set a commit wait" (
  seed: Int,
  shards: FewShards,
  bad_clocks: Bool,
) {
  set_time_limit(120s)
  var scene = invented(seed, shards, bad_clocks, each(false, true))
  (scene.network.repeat, scene.network.jitter) = (0, 0)  // So an arrival says when it was sent.
  entries = entries_of(scene, seed)

  var steps = Set<(Int, Int)>(), stamped_at = Map<Int, Int>()
  for at, entry in entries {
    steps.add((entry.node, entry.time))
    match entry.what {
      :received(from, _) if from != entry.node =>
        expect steps.has((from, entry.time - scene.network.delay))
      :told(:stamped(id, _)) => stamped_at[id.number] = entry.time
      // A wait ends when an earlier reading said that it would, unless it ends at once or in a
      // restart.
      :told(:finished(id, :committed(timestamp))) if entry.time > stamped_at[id.number] =>
        expect entries[..at].any(step => {
          step.node == entry.node
            and if step.time == entry.time {
              step.what is :restarted
            } else {
              entry.time - step.time == timestamp + 1 - step.reading.earliest
            }
        })
      else => {}
    }
  }
}

test "invented changes write to several shards, and to several items on one" {
  changes = invented(each(0..5), 4, false).changes[1..].map(named => named.change)
  expect changes.any(change => change.writes.size > 1)
  expect changes.any(change => change.writes.any((_, writes) => writes.size > 1))
}

test "invented runs reach commits, aborts, held reads and wrong orders" {
  var commits = 0, aborts = 0, held = 0, misordered = 0
  for seed in 0..20 {
    scene = invented(seed, 4, true)
    run = Record.of_run(scene, seed)
    commits += run.changes.count(change => change.timestamp() is not none)
    aborts += run.changes.count(change => change.outcome == :aborted)
    held += run.pricings.count(pricing => pricing.holds.any(hold => hold is :undecided(_)))
    misordered += audit.breaches(:real_order, scene, run).size
  }

  expect commits > 5 * aborts and aborts > 0 and held > 0 and misordered > 0
}

test "schedules only add lines, even with no other events" (seed: Int, events: u8) {
  recipe = Recipe { seed, events: each(0, events), bad_clocks: false, schedules: false }
  var plain = "", scheduled = ""
  invent(recipe, line => plain += "{line}\n")
  invent(Recipe { ..recipe, schedules: true }, line => scheduled += "{line}\n")
  expect scheduled.starts_with(plain) and not plain.contains(" from ")
  expect parser.parse(scheduled).changes.any(named => named.change.kind is :withdrawal(_))
}

test "invented schedules start on time and late, are withdrawn in time and late, and hold reads" {
  var on_time = 0, late = 0, withdrawn = 0, too_late = 0, held = 0
  for seed in 0..5 {
    scene = invented(seed, 4, false, true)
    run = Record.of_run(scene, seed)
    for number, fate in fates(scene, run) {
      from = scene.changes[number].change.kind.from() else continue
      if fate.start == from { on_time += 1 } else if fate.start is not none { late += 1 }
      withdrawn += fate.withdrawn_by.size
      too_late += fate.too_late.size
      for id in fate.withdrawn_by {
        held += run.pricings.count(pricing => pricing.holds.has(:undecided(id)))
      }
    }
  }

  expect [on_time, late, withdrawn, too_late].all(count => count >= 5) and held > 0
}

// Most changes and withdrawals get a limit. Without jitter, a vote often arrives just at it.
fn invented_with_limits(seed: Int, shards: FewShards, bad_clocks: Bool) -> Scenario {
  var scene = invented(seed, shards, bad_clocks, true), rng = random.new(seed)
  if rng.below(2) == 0 { scene.network.jitter = 0 }
  for edit named in scene.changes[1..] {
    longest_ms = [0, 3, 60, 400, 10_000][rng.below(5)]
    named.change.limit = Limit.of(rng.between(0, longest_ms) * timing.millisecond + rng.below(2))
  }

  scene
}

fn line_time(scene: Scenario, number: Size) -> Int {
  line = scene.events.first_where(line => line.1 == :change(number)) else panic("it has a line")
  line.0
}

// A slow model: when a change with this limit is aborted, by the entries from its beginning on.
fn model_abort(change: Change, limit: Limit, handed_at: Int, entries: [simulation.Entry]) -> Int? {
  if handed_at + limit <= entries[0].time { return entries[0].time }
  deadline = entries[0].time + limit
  var missing = Set.of(change.writes.keys()), has_crashed = false
  for entry in entries {
    if entry.node != change.id.coordinator { continue }
    match entry.what {
      :crashed if entry.time <= deadline => has_crashed = true
      :restarted if has_crashed => return entry.time
      :received(from, :vote(id, _)) if id == change.id and entry.time < deadline =>
        _ = missing.swap_remove(from)
      else => {}
    }

    if missing.is_empty() { return none }
  }

  deadline
}

test "a change with a limit is aborted just when a plain model says, and otherwise commits" (
  seed: Int,
  shards: FewShards,
  bad_clocks: Bool,
) {
  scene = invented_with_limits(seed, shards, bad_clocks)
  (entries, run) = (entries_of(scene, seed), Record.of_run(scene, seed))
  for number, ended in run.changes {
    change = scene.changes[number].change
    limit = change.limit else continue
    handed_at = line_time(scene, number)
    if model_abort(change, limit, handed_at, entries[ended.begun_turn..]) is some(time) {
      expect ended.outcome == :aborted and ended.finished_at == time
    } else {
      expect ended.timestamp() is not none
    }
  }
}

test "no limit breaks a rule, or has a call billed by an aborted change" (
  seed: Int,
  shards: FewShards,
  bad_clocks: Bool,
) {
  scene = invented_with_limits(seed, shards, bad_clocks)
  run = Record.of_run(scene, seed)
  expect broken_rules(scene, run).all(rule => bad_clocks and rule is :real_order | :hidden)
  for id, pricing in run.pricings {
    expect pricing.bill is some(bill) and bill.cents() == model_cents(scene, run, id)
  }
}

test "a limit that's too far off to abort a change or hurry a request alters no step of a run" (
  seed: Int,
  shards: FewShards,
  bad_clocks: Bool,
  spare: u16,
) {
  var scene = invented(seed, shards, bad_clocks, true)
  unlimited = entries_of(scene, seed)
  for number, change in Record.of_run(scene, seed).changes {
    stamped_at = change.stamped_at else continue
    waited = change.begun_at - line_time(scene, number)
    voting = stamped_at - change.begun_at

    // The first pause is never shortened, and a shortened one ends halfway to the limit or later.
    needed = if voting < 50_000 { voting } else { 2 * voting + 1 }
    scene.changes[number].change.limit = Limit.of(max(waited, needed) + 1 + spare)
  }

  expect entries_of(scene, seed) == unlimited
}

test "the report names just the commits that are announced after their limits, and says how long" (
  seed: Int,
  shards: FewShards,
  bad_clocks: Bool,
) {
  scene = invented_with_limits(seed, shards, bad_clocks)
  var deadlines = Map<Int, Int>(), late = List<(Int, Text)>()
  for entry in entries_of(scene, seed) {
    match entry.what {
      :begun(id) if scene.changes[id.number].change.limit is some(limit) =>
        deadlines[id.number] = entry.time + limit
      :told(:finished(id, :committed(_)))
          if deadlines.get(id.number) is some(deadline) and deadline < entry.time => {
        by = timing.in_ms(entry.time - deadline)
        late.push((id.number, "{scene.change_name(id)} finished {by} after its limit."))
      }
      else => {}
    }
  }

  run = Record.of_run(scene, seed)
  printed = Report(scene, run)
  expect printed.text.lines().filter(line => line.contains("limit")).join("\n")
    == late.sorted().map(((_, line)) => line).join("\n")
  expect printed.rules_held == broken_rules(scene, run).is_empty()
}

test "runs with limits reach aborts at them, votes just at them, and commits on both sides" {
  var aborts = 0, ties = 0, in_time = 0, late = 0
  for seed in 0..20 {
    scene = invented_with_limits(seed, 4, false)
    entries = entries_of(scene, seed)
    for number, change in Record.of_run(scene, seed).changes {
      deadline = change.begun_at + (scene.changes[number].change.limit else continue)
      if change.outcome == :aborted and change.finished_at == deadline { aborts += 1 }
      if change.timestamp() is not none {
        if change.finished_at <= deadline { in_time += 1 } else { late += 1 }
      }

      ties += entries.count(entry => {
        entry.time == deadline and entry.what is :received(_, :vote(id, _)) and id.number == number
      })
    }
  }

  expect [aborts, ties, in_time, late].all(count => count >= 5)
}
