import ./history { Version }
import ./tariff { Definition, Item }

const first = ChangeId { number: 1, coordinator: 1 }
const second = ChangeId { number: 2, coordinator: 1 }
const query = Query { pricing: 0, item: Item { shard: 0, name: "local" }, timestamp: 200 }
const version = Version { timestamp: 110, change: first, definition: :price(10) }

fn around(time: Int) -> Reading { Reading { earliest: time - 5, latest: time + 5 } }

fn prepared_for(changes: [ChangeId]) -> Node {
  var node = Node()
  for id in changes {
    writes: Map<Text, Definition> = Map.of_pairs([("local", Definition.price(10))])
    expect node.receive(1, :prepare(id, writes), around(100)) == [:send(1, :vote(id, 105))]
  }

  node
}

test "a held query is answered as soon as the last change in its way is decided" {
  var node = prepared_for([first, second])
  expect node.receive(2, :query(query), around(300)) == [:tell(:held(0, :undecided(first)))]
  expect node.receive(1, :decision(first, :committed(110)), around(300)) == [
    :tell(:applied(first, :committed(110))),
    :tell(:held(0, :undecided(second))),
    :send(1, :confirmation(first)),
  ]

  actions = node.receive(1, :decision(second, :aborted), around(300))
  expect actions.has(:send(2, :answer(query, version)))
}

test "a crash loses held queries, but not votes" {
  var node = prepared_for([first])
  _ = node.receive(2, :query(query), around(300))
  _ = node.handle(:restart, around(400))
  expect node.receive(1, :decision(first, :committed(110)), around(400))
    == [:tell(:applied(first, :committed(110))), :send(1, :confirmation(first))]
  expect node.receive(2, :query(query), around(400)) == [:send(2, :answer(query, version))]
}

test "a query about the future is answered when its time may have come" {
  var node = Node()
  expect node.receive(2, :query(query), around(100)).has(:set_timer(95, :early_query(2, query)))
  expect node.receive(2, :query(query), around(150)) == []
  expect node.handle(:timer(:early_query(2, query)), around(195))
    == [:send(2, :answer(query, none))]
}

test "a query that's still early gets a new timer when its old one fires or is lost" {
  var node = Node()
  wait = Action.set_timer(95, :early_query(2, query))
  expect node.receive(2, :query(query), around(100)).has(wait)

  // The clock has been set back meanwhile.
  expect node.handle(:timer(:early_query(2, query)), around(100)).has(wait)

  _ = node.handle(:restart, around(100))
  expect node.receive(2, :query(query), around(100)).has(wait)
}
