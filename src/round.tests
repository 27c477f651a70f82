import ./change { ChangeId, Writes }
import ./tariff { Definition }
import ./timing { around }

const id = ChangeId { number: 7, coordinator: 0 }

fn prices_on(shard: NodeId) -> Writes {
  Map.of_pairs([("day{shard}", Definition.price(10)), ("night{shard}", Definition.price(5))])
}

fn begun_at_100() -> Round {
  var writes = Map<NodeId, Writes>()
  for shard in 1..=2 { writes[shard] = prices_on(shard) }
  Round(Change { id, writes }, around(100))
}

fn waiting_for_130() -> Round {
  var round = begun_at_100()
  _ = round.step(:vote(1, 130), around(101))
  _ = round.step(:vote(2, 110), around(102))
  round
}

fn announcement(outcome: Outcome) -> List<Action> {
  [
    :tell(:finished(id, outcome)),
    :send(1, :decision(id, outcome)),
    :send(2, :decision(id, outcome)),
    :set_timer(50_000, :confirmations_due(id, 50_000)),
  ]
}

test "each participant is sent all of its own writes" {
  var round = begun_at_100()
  expect round.start(0) == [
    :send(1, :prepare(id, Share { writes: prices_on(1) })),
    :send(2, :prepare(id, Share { writes: prices_on(2) })),
    :set_timer(50_000, :votes_due(id, 50_000)),
  ]
}

test "the highest proposal wins, and stays hidden until it has surely passed" {
  var round = waiting_for_130()
  expect round.stage == :waiting(130)
  cue = each(Cue.commit_wait_over, Cue.restart)
  expect round.step(cue, around(135)) == [:set_timer(1, :commit_wait(id))]
  expect round.step(cue, around(136)) == announcement(:committed(130))
}

test "the timestamp isn't before the change began, however slow the voters' clocks are" {
  var round = begun_at_100()
  for shard in 1..=2 { _ = round.step(:vote(shard, 50), around(101)) }
  expect round.stage == :waiting(105)
}

test "a repeated vote or a stranger's doesn't stand in for a missing one" {
  var round = begun_at_100()
  for shard in [1, 1, 3] { expect round.step(:vote(shard, 110), around(101)) == [] }
  expect round.step(:votes_due(50_000), around(101)) == [
    :send(2, :prepare(id, Share { writes: prices_on(2) })),
    :set_timer(100_000, :votes_due(id, 100_000)),
  ]
}

test "a crash or a long silence aborts a change that lacks votes" {
  var round = begun_at_100()
  cue = each(Cue.restart, Cue.limit_reached)
  expect round.step(cue, around(200)) == announcement(:aborted)
  for shard in 1..=2 { expect round.step(:vote(shard, 110), around(201)) == [] }
}

test "without `within`, the sixth pause is the one that ends at the limit" {
  var round = begun_at_100(), actions = round.start(0)
  for pause in [50_000, 100_000, 200_000, 400_000, 800_000] {
    expect actions[2..] == [:set_timer(pause, :votes_due(id, pause))]
    actions = round.step(:votes_due(pause), around(200))
  }

  expect actions[2..] == [:set_timer(1_600_000, :limit_reached(id))]
}

test "a limit doesn't end a commit wait" {
  var round = waiting_for_130()
  expect round.step(:limit_reached, around(103)) == [] and round.stage == :waiting(130)
}

test "the outcome is repeated until every participant confirms it" {
  var round = waiting_for_130()
  _ = round.step(:commit_wait_over, around(200))
  _ = round.step(:confirmation(1), around(200))
  expect round.step(:restart, around(300)) == announcement(:committed(130))[2..]

  _ = round.step(:confirmation(2), around(300))
  expect round.is_over() and round.step(:confirmations_due(50_000), around(400)) == []
}
