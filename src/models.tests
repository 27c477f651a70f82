// Slow, plain models that random runs are compared with. They share no logic with the nodes, the
// alarms or the audit, and have to stay that way.
import ./change { Change, Limit }
import ./drift { setting_period }
import ./record { Record }
import ./scenario { Scenario }
import ./simulation { Entry }
import ./tariff { Definition, Item, NodeId }
import ./timing { Micros, Reading }

fn is_withdrawn(scene: Scenario, run: Record, number: Int, from: Int) -> Bool {
  scene.changes.any(named => {
    named.change.kind is :withdrawal(target)
      and target.change.number == number
      and run.changes[named.change.id.number].timestamp() is some(timestamp)
      and timestamp <= from
  })
}

// The last committed write to start by the time, found by looking at every change.
pub fn in_force(scene: Scenario, run: Record, item: Item, time: Int) -> Definition? {
  var latest = (0, 0), found: Definition? = none
  for number, named in scene.changes {
    writes = named.change.writes.get(item.shard) else continue
    definition = writes.get(item.name) else continue
    timestamp = run.changes[number].timestamp() else continue
    start = match named.change.kind {
      :ordinary => timestamp
      :scheduled(from) if not is_withdrawn(scene, run, number, from) => max(from, timestamp)
      else => continue
    }

    if start <= time and latest <= (start, timestamp) {
      (latest, found) = ((start, timestamp), definition)
    }
  }

  found
}

pub fn model_cents(scene: Scenario, run: Record, pricing: Int) -> Int? {
  call = scene.pricings[pricing].call
  some(:plan(plan)) = in_force(scene, run, call.plan, call.started) else return none
  some(:price(rate)) = in_force(scene, run, plan.price, call.started) else return none
  var billed = 0
  while plan.free + billed < call.length { billed += plan.step }
  billed.mul_div(rate.units, 60_000, :half_up)
}

// When a change with this limit is aborted, by the entries from its beginning on.
pub fn model_abort(change: Change, limit: Limit, handed_at: Int, entries: [Entry]) -> Int? {
  if handed_at + limit <= entries[0].time { return entries[0].time }
  deadline = entries[0].time + limit
  var missing = Set.of(change.writes.keys()), has_crashed = false
  for entry in entries {
    if entry.node != change.id.coordinator { continue }
    match entry.what {
      :crashed if entry.time <= deadline => has_crashed = true
      :restarted if has_crashed => return entry.time
      :received(from, :vote(id, _)) if id == change.id and entry.time < deadline =>
        _ = missing.swap_remove(from)
      else => {}
    }

    if missing.is_empty() { return none }
  }

  deadline
}

// What a clock says once the scenario's lines of that microsecond have been played.
pub fn reading_at(scene: Scenario, node: NodeId, time: Micros) -> Reading {
  var clock = copy scene.shards[node].clock
  for (at, event) in scene.events.sorted_by(line => line.0) {
    if at <= time and event is :jump(jumper, amount) and jumper == node { clock.jump(at, amount) }
  }

  clock.reading(time)
}

// When a wait ends, on a node that looks at every setting, and after the time that was said to be
// left.
pub fn end_of_wait(scene: Scenario, start: Entry, left: fn(Reading) -> Micros) -> Micros {
  var time = start.time
  loop {
    rest = left(reading_at(scene, start.node, time))
    if rest <= 0 { return time }
    time += min(rest, setting_period - time % setting_period)
  }
}
