import ./audit
import ./change { Limit }
import ./fate { fates }
import ./helpers { FewShards, broken_rules, entries_of, invented }
import ./models { model_abort, model_cents }
import ./parser
import ./record { Record }
import ./report { Report }
import ./scenario { Scenario }
import ./timing

test "invented changes write to several shards, and to several items on one" {
  changes = invented(each(0..5), 4, false).changes[1..].map(named => named.change)
  expect changes.any(change => change.writes.size > 1)
  expect changes.any(change => change.writes.any((_, writes) => writes.size > 1))
}

test "invented runs reach commits, aborts, held reads and wrong orders" {
  var commits = 0, aborts = 0, held = 0, misordered = 0
  for seed in 0..20 {
    scene = invented(seed, 4, true)
    run = Record.of_run(scene, seed)
    commits += run.changes.count(change => change.timestamp() is not none)
    aborts += run.changes.count(change => change.outcome == :aborted)
    held += run.pricings.count(pricing => pricing.holds.any(hold => hold is :undecided(_)))
    misordered += audit.breaches(:real_order, scene, run).size
  }

  expect commits > 5 * aborts and aborts > 0 and held > 0 and misordered > 0
}

test "schedules only add lines, even with no other events" (seed: Int, events: u8) {
  recipe = Recipe { seed, events: each(0, events), bad_clocks: false, schedules: false }
  var plain = "", scheduled = ""
  invent(recipe, line => plain += "{line}\n")
  invent(Recipe { ..recipe, schedules: true }, line => scheduled += "{line}\n")
  expect scheduled.starts_with(plain) and not plain.contains(" from ")
  expect parser.parse(scheduled).changes.any(named => named.change.kind is :withdrawal(_))
}

test "invented schedules start on time and late, are withdrawn in time and late, and hold reads" {
  var on_time = 0, late = 0, withdrawn = 0, too_late = 0, held = 0
  for seed in 0..5 {
    scene = invented(seed, 4, false, true)
    run = Record.of_run(scene, seed)
    for number, fate in fates(scene, run) {
      from = scene.changes[number].change.kind.from() else continue
      if fate.start == from { on_time += 1 } else if fate.start is not none { late += 1 }
      withdrawn += fate.withdrawn_by.size
      too_late += fate.too_late.size
      for id in fate.withdrawn_by {
        held += run.pricings.count(pricing => pricing.holds.has(:undecided(id)))
      }
    }
  }

  expect [on_time, late, withdrawn, too_late].all(count => count >= 5) and held > 0
}

// Most changes and withdrawals get a limit. Without jitter, a vote often arrives just at it.
fn invented_with_limits(seed: Int, shards: FewShards, bad_clocks: Bool) -> Scenario {
  var scene = invented(seed, shards, bad_clocks, true), rng = random.new(seed)
  if rng.below(2) == 0 { scene.network.jitter = 0 }
  for edit named in scene.changes[1..] {
    longest_ms = [0, 3, 60, 400, 10_000][rng.below(5)]
    named.change.limit = Limit.of(rng.between(0, longest_ms) * timing.millisecond + rng.below(2))
  }

  scene
}

fn line_time(scene: Scenario, number: Size) -> Int {
  line = scene.events.first_where(line => line.1 == :change(number)) else panic("it has a line")
  line.0
}

test "a change with a limit is aborted just when a plain model says, and otherwise commits" (
  seed: Int,
  shards: FewShards,
  bad_clocks: Bool,
) {
  scene = invented_with_limits(seed, shards, bad_clocks)
  (entries, run) = (entries_of(scene, seed), Record.of_run(scene, seed))
  for number, ended in run.changes {
    change = scene.changes[number].change
    limit = change.limit else continue
    handed_at = line_time(scene, number)
    if model_abort(change, limit, handed_at, entries[ended.begun_turn..]) is some(time) {
      expect ended.outcome == :aborted and ended.finished_at == time
    } else {
      expect ended.timestamp() is not none
    }
  }
}

test "no limit breaks a rule, or has a call billed by an aborted change" (
  seed: Int,
  shards: FewShards,
  bad_clocks: Bool,
) {
  scene = invented_with_limits(seed, shards, bad_clocks)
  run = Record.of_run(scene, seed)
  expect broken_rules(scene, run).all(rule => bad_clocks and rule is :real_order | :hidden)
  for id, pricing in run.pricings {
    expect pricing.bill is some(bill) and bill.cents() == model_cents(scene, run, id)
  }
}

test "a limit that's too far off to abort a change or hurry a request alters no step of a run" (
  seed: Int,
  shards: FewShards,
  bad_clocks: Bool,
  spare: u16,
) {
  var scene = invented(seed, shards, bad_clocks, true)
  unlimited = entries_of(scene, seed)
  for number, change in Record.of_run(scene, seed).changes {
    stamped_at = change.stamped_at else continue
    waited = change.begun_at - line_time(scene, number)
    voting = stamped_at - change.begun_at

    // The first pause is never shortened, and a shortened one ends halfway to the limit or later.
    needed = if voting < 50_000 { voting } else { 2 * voting + 1 }
    scene.changes[number].change.limit = Limit.of(max(waited, needed) + 1 + spare)
  }

  expect entries_of(scene, seed) == unlimited
}

test "the report names just the commits that are announced after their limits, and says how long" (
  seed: Int,
  shards: FewShards,
  bad_clocks: Bool,
) {
  scene = invented_with_limits(seed, shards, bad_clocks)
  var deadlines = Map<Int, Int>(), late = List<(Int, Text)>()
  for entry in entries_of(scene, seed) {
    match entry.what {
      :begun(id) if scene.changes[id.number].change.limit is some(limit) =>
        deadlines[id.number] = entry.time + limit
      :told(:finished(id, :committed(_)))
          if deadlines.get(id.number) is some(deadline) and deadline < entry.time => {
        by = timing.in_ms(entry.time - deadline)
        late.push((id.number, "{scene.change_name(id)} finished {by} after its limit."))
      }
      else => {}
    }
  }

  run = Record.of_run(scene, seed)
  printed = Report(scene, run)
  expect printed.text.lines().filter(line => line.contains("limit")).join("\n")
    == late.sorted().map(((_, line)) => line).join("\n")
  expect printed.rules_held == broken_rules(scene, run).is_empty()
}

test "runs with limits reach aborts at them, votes just at them, and commits on both sides" {
  var aborts = 0, ties = 0, in_time = 0, late = 0
  for seed in 0..20 {
    scene = invented_with_limits(seed, 4, false)
    entries = entries_of(scene, seed)
    for number, change in Record.of_run(scene, seed).changes {
      deadline = change.begun_at + (scene.changes[number].change.limit else continue)
      if change.outcome == :aborted and change.finished_at == deadline { aborts += 1 }
      if change.timestamp() is not none {
        if change.finished_at <= deadline { in_time += 1 } else { late += 1 }
      }

      ties += entries.count(entry => {
        entry.time == deadline and entry.what is :received(_, :vote(id, _)) and id.number == number
      })
    }
  }

  expect [aborts, ties, in_time, late].all(count => count >= 5)
}
