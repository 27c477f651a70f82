import ./change { Change, ChangeId, Writes }

// Runs a change on one node, whose clock is off by `error` and admits to 10. Returns its timestamp.
fn commit_on(edit cluster: Cluster, node: NodeId, error: Micros) -> Micros {
  id = ChangeId { number: node, coordinator: node }
  var writes = Map<NodeId, Writes>()
  writes[node] = Map()

  reading = clock(cluster, error)
  begun = cluster.prompt(node, :begin(Change { id, writes }, 0), reading)
  voted = cluster.deliver(begun.sent[0], reading)
  (delay, timer) = cluster.deliver(voted.sent[0], reading).timers[0]

  cluster.advance_to(cluster.now + delay)
  notices = cluster.prompt(node, :timer(timer), clock(cluster, error)).notices
  [:finished(_, :committed(timestamp))] = notices else panic("the wait should be over")
  timestamp
}

fn clock(cluster: Cluster, error: Micros) -> Reading {
  Reading { earliest: cluster.now + error - 10, latest: cluster.now + error + 10 }
}

test "the wait is just enough for the fastest clock followed by the slowest" {
  var cluster = Cluster(2)
  expect commit_on(edit cluster, 0, 10) == 20
  expect commit_on(edit cluster, 1, -10) == 21
  expect cluster.clocks_held
}

test "one microsecond out of bounds breaks the order, and is noticed" {
  var cluster = Cluster(2)
  expect commit_on(edit cluster, 0, 10) == 20
  expect commit_on(edit cluster, 1, -11) == 20
  expect not cluster.clocks_held
}
