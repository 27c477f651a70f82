import ./audit
import ./fate { fates }
import ./helpers { invented }
import ./parser
import ./record { Record }

test "invented changes write to several shards, and to several items on one" {
  changes = invented(each(0..5), 4, false).changes[1..].map(named => named.change)
  expect changes.any(change => change.writes.size > 1)
  expect changes.any(change => change.writes.any((_, writes) => writes.size > 1))
}

test "invented runs reach commits, aborts, held reads and wrong orders" {
  var commits = 0, aborts = 0, held = 0, misordered = 0
  for seed in 0..20 {
    scene = invented(seed, 4, true)
    run = Record.of_run(scene, seed)
    commits += run.changes.count(change => change.timestamp() is not none)
    aborts += run.changes.count(change => change.outcome == :aborted)
    held += run.pricings.count(pricing => pricing.holds.any(hold => hold is :undecided(_)))
    misordered += audit.breaches(:real_order, scene, run).size
  }

  expect commits > 5 * aborts and aborts > 0 and held > 0 and misordered > 0
}

test "schedules only add lines, even with no other events" (seed: Int, events: u8) {
  recipe = Recipe { seed, events: each(0, events), bad_clocks: false, schedules: false }
  var plain = "", scheduled = ""
  invent(recipe, line => plain += "{line}\n")
  invent(Recipe { ..recipe, schedules: true }, line => scheduled += "{line}\n")
  expect scheduled.starts_with(plain) and not plain.contains(" from ")
  expect parser.parse(scheduled).changes.any(named => named.change.kind is :withdrawal(_))
}

test "invented schedules start on time and late, are withdrawn in time and late, and hold reads" {
  var on_time = 0, late = 0, withdrawn = 0, too_late = 0, held = 0
  for seed in 0..5 {
    scene = invented(seed, 4, false, true)
    run = Record.of_run(scene, seed)
    for number, fate in fates(scene, run) {
      from = scene.changes[number].change.kind.from() else continue
      if fate.start == from { on_time += 1 } else if fate.start is not none { late += 1 }
      withdrawn += fate.withdrawn_by.size
      too_late += fate.too_late.size
      for id in fate.withdrawn_by {
        held += run.pricings.count(pricing => pricing.holds.has(:undecided(id)))
      }
    }
  }

  expect [on_time, late, withdrawn, too_late].all(count => count >= 5) and held > 0
}
