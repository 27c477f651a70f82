// Checks a finished run against the rules. It works from the scenario and the true times, and
// shares no logic with the nodes.
import ./bill { Bill }
import ./fate { fates }
import ./history { Version }
import ./record { Record, Turn }
import ./scenario { Scenario }
import ./tariff { Item }
import ./timing { Micros, in_ms }

pub table Rule    | title: Str {
  real_order      | "a change begun after another finished has a larger timestamp"
  above_proposals | "no timestamp is below a participant's proposal"
  hidden          | "no change was seen until its timestamp had passed"
  all_or_nothing  | "each change ended the same way on all of its shards"
  final_reads     | "each read agrees with the final history"
  same_amount     | "each repriced call cost the same"
}

// Describes each way in which the run broke the rule.
pub fn breaches(rule: Rule, scenario: Scenario, record: Record) -> List<Text> {
  match rule {
    :real_order => out_of_order(commits(scenario, record))
    :above_proposals => below_proposals(scenario, record)
    :hidden => seen_early(scenario, record)
    :all_or_nothing => half_made(scenario, record)
    :final_reads => wrong_tariffs(scenario, record)
    :same_amount => changed_amounts(scenario, record)
  }
}

data Commit { number: Size, name: Text, timestamp: Micros, begun: Turn, finished: Turn }

fn commits(scenario: Scenario, record: Record) -> List<Commit> {
  var found = List<Commit>()
  for number, change in record.changes {
    timestamp = change.timestamp() else continue
    name = scenario.changes[number].name
    found.push(Commit {
      number,
      name,
      timestamp,
      begun: change.begun_turn,
      finished: change.finished_turn,
    })
  }

  found
}

fn out_of_order(all: [Commit]) -> List<Text> {
  by_finish = all.sorted_by(commit => commit.finished)
  var found = List<Text>(), finished_count = 0, highest: Commit? = none
  for later in all.sorted_by(commit => commit.begun) {
    while by_finish.get(finished_count) is some(next) and next.finished < later.begun {
      if next.timestamp >= (highest?.timestamp else next.timestamp) { highest = next }
      finished_count += 1
    }

    if highest is some(earlier) and later.timestamp <= earlier.timestamp {
      found.push("{later.label()} began after {earlier.label()} finished")
    }
  }

  found
}

fn Commit.label(self) -> Text { "{@name} ({in_ms(@timestamp)})" }

fn below_proposals(scenario: Scenario, record: Record) -> List<Text> {
  var found = List<Text>()
  for commit in commits(scenario, record) {
    proposals = record.changes[commit.number].proposals
    for shard, _ in scenario.changes[commit.number].change.writes {
      if proposals.get(shard) is some(proposal) and proposal <= commit.timestamp { continue }
      found.push("{scenario.shards[shard].name} didn't vote for {commit.label()}")
    }
  }

  found
}

fn seen_early(scenario: Scenario, record: Record) -> List<Text> {
  commits(scenario, record).filter_map(commit => {
    change = record.changes[commit.number]
    var first_seen = change.finished_at
    for _, (time, _) in change.applied { first_seen = min(first_seen, time) }
    if first_seen > commit.timestamp { return none }
    "{commit.label()} was seen at {in_ms(first_seen)}"
  })
}

fn half_made(scenario: Scenario, record: Record) -> List<Text> {
  var found = List<Text>()
  for number, named in scenario.changes {
    change = record.changes[number]
    for shard, _ in named.change.writes {
      if change.applied.get(shard) is some((_, outcome)) and change.outcome == outcome { continue }
      found.push("{scenario.shards[shard].name} disagrees about {named.name}")
    }
  }

  found
}

fn wrong_tariffs(scenario: Scenario, record: Record) -> List<Text> {
  timelines = final_timelines(scenario, record)
  var found = List<Text>()
  for id, pricing in scenario.pricings {
    call = pricing.call
    var expected = Bill { call, plan_version: look_up(timelines, call.plan, call.started) }
    if expected.plan_version?.definition is some(:plan(plan)) {
      expected.price_version = look_up(timelines, plan.price, call.started)
    }

    if record.pricings[id].bill != expected { found.push("{pricing.name} got the wrong tariff") }
  }

  found
}

// Each item's versions and their starts, oldest first.
type Timelines = Map<Item, List<(Micros, Version)>>

fn final_timelines(scenario: Scenario, record: Record) -> Timelines {
  all = fates(scenario, record)
  starts = commits(scenario, record).filter_map(commit => {
    (try all[commit.number].start, commit.timestamp, commit.number)
  })

  var timelines = Timelines()
  for (start, timestamp, number) in starts.sorted() {
    change = scenario.changes[number].change
    for shard, writes in change.writes {
      for name, definition in writes {
        version = Version { timestamp, change: change.id, definition, from: change.kind.from() }
        timelines.get_or_insert(Item { shard, name }, []).push((start, version))
      }
    }
  }

  timelines
}

fn look_up(timelines: Timelines, item: Item, timestamp: Micros) -> Version? {
  versions = try timelines.get(item)
  (_, version) = try versions.get(versions.partition_point(((start, _)) => start <= timestamp) - 1)
  version
}

fn changed_amounts(scenario: Scenario, record: Record) -> List<Text> {
  var first_bills = Map<Text, Bill>(), found = List<Text>()
  for id, pricing in scenario.pricings {
    if record.pricings[id].bill is some(bill)
        and first_bills.get_or_insert(pricing.name, bill).cents() != bill.cents() {
      found.push("the amount for {pricing.name} changed")
    }
  }

  found
}
