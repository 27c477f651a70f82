import ./change { Share }
import ./history { Version }
import ./tariff { Definition, Item }
import ./timing { around }

const first = ChangeId { number: 1, coordinator: 1 }
const second = ChangeId { number: 2, coordinator: 1 }
const query = Query { pricing: 0, item: Item { shard: 0, name: "local" }, timestamp: 200 }
const version = Version { timestamp: 110, change: first, definition: :price(10) }

fn prepared_for(changes: [ChangeId]) -> Node {
  var node = Node()
  for id in changes {
    writes: Map<Text, Definition> = Map.of_pairs([("local", Definition.price(10))])
    expect node.receive(1, :prepare(id, Share { writes }), around(100))
      == [:send(1, :vote(id, 105))]
  }

  node
}

test "a held query is answered as soon as the last change in its way is decided" {
  var node = prepared_for([first, second])
  expect node.receive(2, :query(query), around(300)) == [:tell(:held(0, :undecided(first)))]
  expect node.receive(1, :decision(first, :committed(110)), around(300))
    == [:tell(:applied(first, :committed(110))), :send(1, :confirmation(first))]

  actions = node.receive(1, :decision(second, :aborted), around(300))
  expect actions == [
    :tell(:applied(second, :aborted)),
    :tell(:released(0, second)),
    :send(2, :answer(query, version)),
    :send(1, :confirmation(second)),
  ]
}

test "a crash loses held queries, but not votes" {
  var node = prepared_for([first])
  _ = node.receive(2, :query(query), around(300))
  _ = node.handle(:restart, around(400))
  expect node.receive(1, :decision(first, :committed(110)), around(400))
    == [:tell(:applied(first, :committed(110))), :send(1, :confirmation(first))]
  expect node.receive(2, :query(query), around(400)) == [:send(2, :answer(query, version))]
}

test "a query about the future is answered when its time may have come" {
  var node = Node()
  expect node.receive(2, :query(query), around(100)).has(:set_timer(95, :early_query(2, query)))
  expect node.receive(2, :query(query), around(150)) == []
  expect node.handle(:timer(:early_query(2, query)), around(195))
    == [:send(2, :answer(query, none))]
}

test "a query that's still early gets a new timer when its old one fires or is lost" {
  var node = Node()
  wait = Action.set_timer(95, :early_query(2, query))
  expect node.receive(2, :query(query), around(100)).has(wait)

  // The clock has been set back meanwhile.
  expect node.handle(:timer(:early_query(2, query)), around(100)).has(wait)

  _ = node.handle(:restart, around(100))
  expect node.receive(2, :query(query), around(100)).has(wait)
}

// With so few values, changes often share an item or a proposal, and reads often fall on one.
type Few = Int where 0 <= it <= 3
data Undecided { names: List<Few>, proposal: Few, turn: u8 }
data Read { name: Few, timestamp: Few }

fn exactly(time: Few) -> Reading { Reading { earliest: 100 + time, latest: 100 + time } }

fn is_in_the_way(change: Undecided, asked: Read) -> Bool {
  change.names.has(asked.name) and change.proposal <= asked.timestamp
}

// The reads that the node dealt with in one step, and those of them that it answered.
fn handled(actions: [Action]) -> (List<PricingId>, List<PricingId>) {
  var touched = List<PricingId>(), answered = List<PricingId>()
  for action in actions {
    match action {
      :tell(:held(pricing, _)) => touched.push(pricing)
      :send(_, :answer(asked, _)) => answered.push(asked.pricing)
      else => {}
    }
  }

  ((touched + answered).sorted(), answered.sorted())
}

test "a held read costs nothing until its way is clear, and is then answered once" (
  changes: List<Undecided>,
  reads: List<Read>,
) {
  var node = Node(), left = List<(ChangeId, Undecided)>()
  for number, change in changes {
    id = ChangeId { number, coordinator: 1 }
    writes = Map.of(change.names, name => ("p{name}", Definition.price(10)))
    _ = node.receive(1, :prepare(id, Share { writes }), exactly(change.proposal))
    left.push((id, change))
  }

  for pricing, asked in reads {
    item = Item { shard: 0, name: "p{asked.name}" }
    repeated = Query { pricing, item, timestamp: 100 + asked.timestamp }
    for _ in 0..2 { _ = node.receive(2, :query(repeated), around(300)) }
  }

  left.sort_by(((_, change)) => change.turn)
  while left.pop() is some((id, change)) {
    var cleared = List<PricingId>()
    for pricing, asked in reads {
      if is_in_the_way(change, asked)
          and not left.any(((_, other)) => is_in_the_way(other, asked)) {
        cleared.push(pricing)
      }
    }

    outcome: Outcome = if change.turn % 2 == 0 { :aborted } else { :committed(103) }
    expect handled(node.receive(1, :decision(id, outcome), around(300))) == (cleared, cleared)
  }
}
