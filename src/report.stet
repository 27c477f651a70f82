// Writes up a run: its timestamps, waits and priced calls, and whether the rules held.
import unicode { format_table }
import ./audit { Rule }
import ./change { ChangeId }
import ./fate { fates }
import ./history { Version }
import ./protocol { Hold }
import ./record { ChangeRecord, PricingRecord, Record }
import ./scenario { Pricing, Scenario }
import ./timing { in_ms }

pub data Report { text: Text, rules_held: Bool }

pub fn Report.new(scenario: Scenario, record: Record) -> Report {
  var text = "Times are in milliseconds.\n\n"
  text += change_table(scenario, record) + "\n"
  if scenario.changes.any(named => named.change.kind is :scheduled(_)) {
    text += schedule_table(scenario, record) + "\n"
  }

  text += call_table(scenario, record) + "\n"
  text += late_lines(scenario, record)
  text += no_amount_line(scenario, record)
  text += clock_lines(scenario, record)

  var rules_held = true
  for rule in Rule.all {
    breaches = audit.breaches(rule, scenario, record)
    text += if breaches.is_empty() { "ok      {rule.title}\n" } else { "BROKEN  {rule.title}\n" }
    for breach in breaches { text += "          {breach}\n" }
    rules_held = rules_held and breaches.is_empty()
  }

  Report { text, rules_held }
}

fn change_table(scenario: Scenario, record: Record) -> Text {
  var rows: List<List<Text>> = [["change", "begun", "timestamp", "wait", "finished", "proposals"]]
  for number, change in record.changes {
    rows.push(change_row(scenario, scenario.changes[number].name, change))
  }

  format_table(rows, [:left, :right, :right, :right, :right])
}

fn change_row(scenario: Scenario, name: Str, change: ChangeRecord) -> List<Text> {
  outcome = change.outcome else panic("a coordinator ends every change that it begins")
  timestamp = match outcome {
    :committed(time) => in_ms(time)
    :aborted => "aborted"
  }

  wait = change.stamped_at.map(stamped => in_ms(change.finished_at - stamped)) else "-"
  proposals = change.proposals.map((shard, time) => "{scenario.shards[shard].name} {in_ms(time)}")
  [
    name,
    in_ms(change.begun_at),
    timestamp,
    wait,
    in_ms(change.finished_at),
    listed(proposals.sorted()),
  ]
}

fn schedule_table(scenario: Scenario, record: Record) -> Text {
  var rows: List<List<Text>> = [
    ["scheduled", "from", "starts", "late by", "withdrawn by", "too late"],
  ]
  for number, fate in fates(scenario, record) {
    from = scenario.changes[number].change.kind.from() else continue
    why_never = if record.changes[number].outcome == :aborted { "aborted" } else { "withdrawn" }
    rows.push([
      scenario.changes[number].name,
      in_ms(from),
      fate.start.map(start => in_ms(start)) else why_never,
      if fate.start is some(start) and start > from { in_ms(start - from) } else { "-" },
      change_names(scenario, fate.withdrawn_by),
      change_names(scenario, fate.too_late),
    ])
  }

  format_table(rows, [:left, :right, :right, :right])
}

fn change_names(scenario: Scenario, ids: [ChangeId]) -> Text {
  listed(ids.map(id => "{scenario.change_name(id)}"))
}

fn call_table(scenario: Scenario, record: Record) -> Text {
  var rows: List<List<Text>> = [
    ["call", "timestamp", "asked", "wait", "held by", "plan", "price", "seconds", "cents"],
  ]
  for id, pricing in scenario.pricings {
    rows.push(call_row(scenario, pricing, record.pricings[id]))
  }

  format_table(rows, [:left, :right, :right, :right, :left, :left, :left, :right, :right])
}

fn call_row(scenario: Scenario, pricing: Pricing, priced: PricingRecord) -> List<Text> {
  bill = priced.bill else panic("a node keeps asking until the call is priced")
  [
    pricing.name,
    in_ms(pricing.call.started),
    in_ms(priced.asked_at),
    in_ms(priced.priced_at - priced.asked_at),
    listed(priced.holds.map(hold => hold_name(scenario, hold))),
    version_name(scenario, pricing.call.plan.name, bill.plan_version),
    bill.plan().map(plan => version_name(scenario, plan.price.name, bill.price_version)) else "-",
    "{pricing.call.length}",
    bill.cents().map(cents => "{cents}") else "-",
  ]
}

fn hold_name(scenario: Scenario, hold: Hold) -> Text {
  match hold {
    :undecided(id) => scenario.change_name(id)
    :too_early => "(clock)"
  }
}

// A version goes by the name of the change that wrote it.
fn version_name(scenario: Scenario, item: Str, version: Version?) -> Text {
  if version is some(found) { "{item}@{scenario.change_name(found.change)}" } else { "no {item}" }
}

fn late_lines(scenario: Scenario, record: Record) -> Text {
  var text = ""
  for number, change in record.changes {
    named = scenario.changes[number]
    limit = named.change.limit else continue
    late_by = change.finished_at - change.begun_at - limit
    if change.timestamp() is not none and late_by > 0 {
      text += "{named.name} finished {in_ms(late_by)} after its limit.\n"
    }
  }

  text
}

fn no_amount_line(scenario: Scenario, record: Record) -> Text {
  var names = Set<Text>()  // So a repriced call counts once.
  for id, pricing in scenario.pricings {
    if record.pricings[id].bill?.cents() is none { names.add(pricing.name) }
  }

  if names.is_empty() { "" } else { "Calls with no amount: {names.size}.\n" }
}

fn clock_lines(scenario: Scenario, record: Record) -> Text {
  if record.out_of_bounds.is_empty() { return "No clock was seen out of its bounds.\n" }
  record.out_of_bounds
    .map(
      (
        node,
        time,
      ) => "The clock on {scenario.shards[node].name} was out of its bounds at {in_ms(time)}.\n"
    )
    .join("")
}

fn listed(items: [Text]) -> Text {
  if items.is_empty() { "-" } else { items.join(", ") }
}
