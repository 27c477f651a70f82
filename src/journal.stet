// Describes each thing that happens in a run, in a line.
import ./change { ChangeId, Outcome }
import ./protocol { Message, Notice, PricingId, Query, Timer }
import ./scenario { Scenario }
import ./simulation { Entry, Happening }
import ./timing { in_ms }

pub fn line(scenario: Scenario, entry: Entry) -> Text {
  clock = "[{in_ms(entry.reading.earliest)}, {in_ms(entry.reading.latest)}]"
  node = scenario.shards[entry.node].name
  "{in_ms(entry.time).pad_start(9)}  {clock.pad_end(20)}  {node} {happening(scenario, entry.what)}"
}

fn happening(scenario: Scenario, what: Happening) -> Text {
  match what {
    :begun(id) => "begins {scenario.change_name(id)}"
    :asked(id) => "is asked to price {scenario.pricings[id].name}"
    :received(from, sent) => "hears from {scenario.shards[from].name}: {message(scenario, sent)}"
    :missed(from, sent) => "misses from {scenario.shards[from].name}: {message(scenario, sent)}"
    :woke(timer) => waking(scenario, timer)
    :clock_set(timer) => "has its clock set, and {waking(scenario, timer)}"
    :told(told) => notice(scenario, told)
    :crashed => "crashes"
    :restarted => "restarts"
    :isolated(length) => "is cut off for {in_ms(length)}"
    :jumped(amount) => "has its clock jump by {in_ms(amount)}"
  }
}

fn message(scenario: Scenario, sent: Message) -> Text {
  match sent {
    :prepare(id, _) => "prepare {scenario.change_name(id)}"
    :vote(id, proposal) => "I propose {in_ms(proposal)} for {scenario.change_name(id)}"
    :decision(id, outcome) => ending(scenario, id, outcome)
    :confirmation(id) => "I have the outcome of {scenario.change_name(id)}"
    :query(query) => "what was {subject(query)}?"
    :answer(query, some(version)) =>
      "{subject(query)} was set by {scenario.change_name(version.change)}"
    :answer(query, none) => "{subject(query)} wasn't set"
  }
}

fn waking(scenario: Scenario, timer: Timer) -> Text {
  match timer {
    :limit_reached(id) if scenario.changes[id.number].change.limit is not none =>
      "still lacks a vote for {scenario.change_name(id)}, at its limit"
    :votes_due(id, _) | :limit_reached(id) => "still lacks a vote for {scenario.change_name(id)}"
    :commit_wait(id) => "checks whether the timestamp of {scenario.change_name(id)} has passed"
    :confirmations_due(id, _) => "repeats the outcome of {scenario.change_name(id)}"
    :answer_due(query, _) => "asks again: what was {subject(query)}?"
    :early_query(_, query) => "checks whether it can read {subject(query)} yet"
  }
}

fn notice(scenario: Scenario, told: Notice) -> Text {
  match told {
    :stamped(id, timestamp) => "stamps {scenario.change_name(id)} with {in_ms(timestamp)}"
    :finished(id, outcome) => "announces that {ending(scenario, id, outcome)}"
    :applied(id, outcome) => "records that {ending(scenario, id, outcome)}"
    :held(id, :undecided(change)) =>
      "{holding(scenario, id)} {scenario.change_name(change)} is decided"
    :held(id, :too_early) => "{holding(scenario, id)} its timestamp may have come"
    :released(id, last) =>
      "releases a read for {scenario.pricings[id].name}, as {scenario.change_name(last)} is decided"
    :priced(id, bill) if bill.cents() is some(cents) =>
      "prices {scenario.pricings[id].name} at {cents.with_noun("cent", "cents")}"
    :priced(id, _) => "finds no tariff for {scenario.pricings[id].name}"
  }
}

fn ending(scenario: Scenario, id: ChangeId, outcome: Outcome) -> Text {
  match outcome {
    :committed(timestamp) => "{scenario.change_name(id)} is committed at {in_ms(timestamp)}"
    :aborted => "{scenario.change_name(id)} is aborted"
  }
}

fn holding(scenario: Scenario, id: PricingId) -> Text {
  "holds a read for {scenario.pricings[id].name} until"
}

fn subject(query: Query) -> Text { "{query.item.name} at {in_ms(query.timestamp)}" }
