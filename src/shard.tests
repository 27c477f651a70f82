import ./change { Kind }
import ./tariff
import ./timing { around }

const first = ChangeId { number: 1, coordinator: 0 }
const second = ChangeId { number: 2, coordinator: 0 }

fn local_price(kind: Kind = :ordinary) -> Share {
  Share { writes: Map.of_pairs([("local", tariff.Definition.price(10))]), kind }
}

fn found(change: ChangeId, timestamp: Micros, from: Micros? = none) -> ReadResult {
  :answer(Version { timestamp, change, definition: :price(10), from })
}

test "a read waits only for a change that could alter it" {
  var shard = Shard()
  expect shard.prepare(first, local_price(), around(100)) == 105
  expect shard.read("local", 104, around(200)) == :answer(none)
  expect shard.read("local", 105, around(200)) == :undecided(first)
  expect shard.read("abroad", 105, around(200)) == :answer(none)

  shard.decide(first, :committed(110))
  expect shard.read("local", 109, around(200)) == :answer(none)
  expect shard.read("local", 110, around(200)) == found(first, 110)
}

test "a read of the future waits, and doesn't hold up changes" {
  var shard = Shard()
  expect shard.read("local", 106, around(100)) == :too_early
  expect shard.prepare(first, local_price(), around(100)) == 105
}

test "a clock that falls back can't put a change under a read or a commit" {
  var shard = Shard()
  expect shard.read("local", 900, around(900)) == :answer(none)
  expect shard.prepare(first, local_price(), around(100)) == 901
  shard.decide(first, :committed(950))
  expect shard.prepare(second, local_price(), around(100)) == 951
}

test "repeated requests change nothing" {
  var shard = Shard()
  for time in [100, 300] {
    expect shard.prepare(first, local_price(), around(time)) == 105
    shard.decide(first, :committed(105))
  }

  expect shard.histories["local"].versions.size == 1
  expect shard.read("local", 400, around(400)) == found(first, 105)
}

test "an aborted change leaves no trace, even if the abort arrives first" {
  var shard = Shard()
  _ = shard.prepare(first, local_price(), around(100))
  shard.decide(first, :aborted)
  shard.decide(second, :aborted)
  _ = shard.prepare(second, local_price(), around(100))
  expect shard.read("local", 200, around(200)) == :answer(none)
}

test "a scheduled change holds no read and raises no proposal before its time" {
  var shard = Shard()
  expect shard.prepare(first, local_price(:scheduled(500)), around(100)) == 105
  expect shard.read("local", 499, around(500)) == :answer(none)
  expect shard.read("local", 500, around(500)) == :undecided(first)

  shard = Shard()
  _ = shard.prepare(first, local_price(:scheduled(500)), around(100))
  shard.decide(first, :committed(110))
  expect shard.read("local", 110, around(120)) == :answer(none)
  expect shard.prepare(second, local_price(), around(120)) == 125
}

test "a scheduled change starts at the later of its time and its timestamp" {
  (from, start) = each((100, 110), (110, 110), (111, 111))
  var shard = Shard()
  _ = shard.prepare(first, local_price(:scheduled(from)), around(100))
  expect shard.read("local", 104, around(200)) == :answer(none)
  shard.decide(first, :committed(110))
  expect shard.read("local", start - 1, around(200)) == :answer(none)
  expect shard.read("local", start, around(200)) == found(first, 110, from)
}

fn withdrawal_from_500() -> Share {
  local_price(:withdrawal(Target { change: first, from: 500 }))
}

test "a withdrawal in time stops a change that's committed, undecided or not yet heard of" {
  (outcome, answer) = each(
    (Outcome.committed(500), ReadResult.answer(none)),
    (Outcome.committed(501), found(first, 600, 500)),
    (Outcome.aborted, found(first, 600, 500)),
  )

  var shard = Shard()
  _ = shard.prepare(second, withdrawal_from_500(), around(100))
  turn = each(0..3)
  if turn == 0 { shard.decide(second, outcome) }
  _ = shard.prepare(first, local_price(:scheduled(500)), around(100))
  if turn == 1 { shard.decide(second, outcome) }
  shard.decide(first, :committed(600))
  if turn == 2 { shard.decide(second, outcome) }
  expect shard.read("local", 600, around(600)) == answer
}

test "a withdrawal holds only reads of its items from their time, and only if it may be in time" {
  (time, at_500) = each((495, ReadResult.undecided(second)), (496, ReadResult.answer(none)))
  var shard = Shard()
  _ = shard.prepare(second, withdrawal_from_500(), around(time))
  expect shard.read("local", 499, around(600)) == :answer(none)
  expect shard.read("local", each(500, 600), around(600)) == at_500
  expect shard.read("abroad", 500, around(600)) == :answer(none)
}

test "a clock that falls back can't withdraw a change that has been read" {
  var shard = Shard()
  _ = shard.prepare(first, local_price(:scheduled(500)), around(100))
  shard.decide(first, :committed(110))
  expect shard.read("local", 500, around(500)) == found(first, 110, 500)
  expect shard.prepare(second, withdrawal_from_500(), around(200)) == 501
  shard.decide(second, :committed(501))
  expect shard.read("local", 500, around(200)) == found(first, 110, 500)
}

test "a read is held by the lowest proposal in its way, whichever would start first" {
  var shard = Shard()
  _ = shard.prepare(second, local_price(:scheduled(500)), around(100))
  _ = shard.prepare(first, local_price(), around(200))
  expect shard.read("local", 499, around(500)) == :undecided(first)
  expect shard.read("local", 500, around(500)) == :undecided(second)
}
