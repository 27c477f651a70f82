// The rules of the whole system, on invented scenarios. Those have many changes, calls and faults
// under way at once.
import ./audit
import ./bill { Call }
import ./helpers { FewShards, broken_rules, entries_of, invented }
import ./models { in_force, model_cents }
import ./record { Record }
import ./scenario { Percent, Pricing, Scenario }
import ./simulation
import ./tariff { Item }
import ./timing

test "with good clocks every rule holds" (
  seed: Int,
  shards: FewShards,
  loss: Percent,
  repeat: Percent,
  jitter: u16,
) {
  var scene = invented(seed, shards, false, each(false, true))
  (scene.network.repeat, scene.network.jitter) = (repeat, jitter)
  scene.network.loss = loss / 2  // test/large.sh tries the worst network, which takes longer.
  expect broken_rules(scene, Record.of_run(scene, seed)) == []
}

test "bad clocks can only break the rules about real time" (seed: Int, shards: FewShards) {
  scene = invented(seed, shards, true, each(false, true))
  expect broken_rules(scene, Record.of_run(scene, seed)).all(rule => rule is :real_order | :hidden)
}

test "every call costs what a plain model says" (seed: Int, shards: FewShards, bad_clocks: Bool) {
  scene = invented(seed, shards, bad_clocks, each(false, true))
  run = Record.of_run(scene, seed)
  for id, pricing in run.pricings {
    expect pricing.bill is some(bill) and bill.cents() == model_cents(scene, run, id)
  }
}

// Reads an item long after all else is over. A pricer takes any item for a plan, and puts the
// version that it finds on the bill.
fn read_afterward(edit scene: Scenario, item: Item, timestamp: Int) {
  scene.events.push((3600 * timing.second, :price(scene.pricings.size)))
  call = Call { plan: item, started: timestamp, length: 0 }
  scene.pricings.push(Pricing { name: "read{scene.pricings.size}", call, via: item.shard })
}

// The invented calls read only some of what's written, so this reads all of it.
test "every committed write shows from its start on, and no aborted or withdrawn one does" (
  seed: Int,
  shards: FewShards,
  bad_clocks: Bool,
) {
  var scene = invented(seed, shards, bad_clocks, each(false, true))
  for number, change in Record.of_run(scene, seed).changes {
    timestamp = change.timestamp() else change.finished_at
    var times: List<Int> = [timestamp - 1, timestamp]
    if scene.changes[number].change.kind is :scheduled(from) { times += [from - 1, from] }
    for shard, writes in copy scene.changes[number].change.writes {
      for name, _ in writes {
        for time in times { read_afterward(edit scene, Item { shard, name }, time) }
      }
    }
  }

  run = Record.of_run(scene, seed)
  expect audit.breaches(:final_reads, scene, run) == []
  for id, pricing in scene.pricings {
    expect run.pricings[id].bill is some(bill)
      and bill.plan_version?.definition
        == in_force(scene, run, pricing.call.plan, pricing.call.started)
  }
}

// The record keeps only the last of each, so the audit wouldn't see an earlier one.
test "each change ends once, on just its own shards, and each call is priced once" (
  seed: Int,
  shards: FewShards,
  bad_clocks: Bool,
) {
  scene = invented(seed, shards, bad_clocks, each(false, true))
  var finished = List<Int>(), applied = List<(Int, Int)>(), priced = List<Int>()
  simulation.run(scene, seed, entry => match entry.what {
    :told(:finished(id, _)) => finished.push(id.number)
    :told(:applied(id, _)) => applied.push((id.number, entry.node))
    :told(:priced(id, _)) => priced.push(id)
    else => {}
  })

  var participants = List<(Int, Int)>()
  for number, named in scene.changes {
    for shard, _ in named.change.writes { participants.push((number, shard)) }
  }

  expect finished.sorted() == List.filled_by(scene.changes.size, number => number)
  expect applied.sorted() == participants.sorted()
  expect priced.sorted() == List.filled_by(scene.pricings.size, id => id)
}

test "the trace has the step that sent each message, and each that set a commit wait" (
  seed: Int,
  shards: FewShards,
  bad_clocks: Bool,
) {
  set_time_limit(120s)
  var scene = invented(seed, shards, bad_clocks, each(false, true))
  (scene.network.repeat, scene.network.jitter) = (0, 0)  // So an arrival says when it was sent.
  entries = entries_of(scene, seed)

  var steps = Set<(Int, Int)>(), stamped_at = Map<Int, Int>()
  for at, entry in entries {
    steps.add((entry.node, entry.time))
    match entry.what {
      :received(from, _) if from != entry.node =>
        expect steps.has((from, entry.time - scene.network.delay))
      :told(:stamped(id, _)) => stamped_at[id.number] = entry.time
      // A wait ends when an earlier reading said that it would, unless it ends at once or in a
      // restart.
      :told(:finished(id, :committed(timestamp))) if entry.time > stamped_at[id.number] =>
        expect entries[..at].any(step => {
          step.node == entry.node
            and if step.time == entry.time {
              step.what is :restarted
            } else {
              entry.time - step.time == timestamp + 1 - step.reading.earliest
            }
        })
      else => {}
    }
  }
}
