// The rules in NOTES.md, for every state that a cluster can reach.
part of cluster

// If `first` had finished by some moment, and `second` began then or later, it has a larger
// timestamp.
pub proof fn order_is_real(then: Cluster, first: ChangeId, later: Cluster, second: ChangeId) {
  require then.clocks_held and later.clocks_held
  require later.begun_at.get(second) is some(time) and time >= then.now

  claim every low: Micros {
    every high: Micros {
      if then.has_committed(first, low) and later.has_committed(second, high) { low < high }
    }
  }
}

// A shard holds only committed versions. With good clocks, their timestamps have passed.
pub proof fn nothing_shows_early(cluster: Cluster, node: NodeId, name: Text, version: Version) {
  require node < cluster.nodes.size and cluster.nodes[node].shard.holds(name, version)

  claim cluster.has_committed(version.change, version.timestamp)
  claim if cluster.clocks_held { version.timestamp < cluster.now }

  heard_from_coordinator(cluster, version.change, node)
}

// A read sees every change to its item that starts at or before its timestamp, even one that
// commits after it was answered, and sees nothing else.
pub proof fn reads_miss_nothing(
  then: Cluster,
  later: Cluster,
  item: Item,
  timestamp: Micros,
  answer: Version?,
) {
  require then.is_final(item, timestamp, answer) and later.keeps_answers_of(then)

  claim later.is_in_force(item, timestamp, answer)

  prove later.is_final(item, timestamp, answer)

  if answer is some(seen) { stores_what_was_written(later, item, seen) }
  prove every version: Version {
    if later.has_written(item, version) and version.start() <= timestamp {
      later.nodes[item.shard].shard.holds(item.name, version)
    }
  } by {
    // Its shard voted for it, so the answer wouldn't be final if the shard hadn't heard the
    // outcome.
    no_proposal_is_higher(later, version.change, version.timestamp)
    voted_for_the_writes(later, version.change, item.shard)
    prove later.nodes[item.shard].shard.outcomes.has(version.change)
    stores_what_was_written(later, item, version)
  }
}

// A bill has the plan that was in force when its call started, and that plan's price at that time.
pub proof fn bills_by_the_tariff_in_force(then: Cluster, later: Cluster, bill: Bill) {
  require then.confirms(bill) and later.keeps_answers_of(then)

  claim later.is_in_force(bill.call.plan, bill.call.started, bill.plan_version)
  claim if bill.plan_version?.definition is some(:plan(plan)) {
    later.is_in_force(plan.price, bill.call.started, bill.price_version)
  }

  // The plan's version is a read's final answer.
  reads_miss_nothing(then, later, bill.call.plan, bill.call.started, bill.plan_version)
  if bill.plan() is some(named) {
    // So is the price's.
    reads_miss_nothing(then, later, named.price, bill.call.started, bill.price_version)
  }
}

// Nobody is billed by a change that was aborted or is still undecided, or that took effect after
// their call started. With good clocks, no bill shows a change before its timestamp has passed.
pub proof fn no_bill_is_premature(cluster: Cluster, bill: Bill, version: Version) {
  require cluster.confirms(bill)
  require bill.plan_version == version or bill.price_version == version

  claim cluster.has_committed(version.change, version.timestamp)
  claim version.timestamp <= bill.call.started
  claim if cluster.change(version.change)?.kind is some(:scheduled(from)) {
    from <= bill.call.started
  }

  claim if cluster.clocks_held { version.timestamp < cluster.now }

  bills_by_the_tariff_in_force(cluster, cluster, bill)
}

// Two bills for one call have the same versions and the same amount, whatever happened in between.
pub proof fn repricing_agrees(then: Cluster, first: Bill, later: Cluster, second: Bill) {
  require later.keeps_answers_of(then)
  require then.confirms(first) and later.confirms(second) and first.call == second.call

  claim first == second and first.cents() == second.cents()
}

// Each step keeps the answers of the state before it, so any number of steps do.
pub proof fn answers_last(first: Cluster, second: Cluster, third: Cluster) {
  require second.keeps_answers_of(first) and third.keeps_answers_of(second)

  claim third.keeps_answers_of(first)
}

// No two shards disagree about whether a change was committed, or at what timestamp.
pub proof fn shards_agree(cluster: Cluster, id: ChangeId, one: NodeId, other: NodeId) {
  require one < cluster.nodes.size and other < cluster.nodes.size

  claim if cluster.nodes[one].shard.outcomes.get(id) is some(here)
      and cluster.nodes[other].shard.outcomes.get(id) is some(there) {
    here == there
  }

  // Both heard it from one coordinator, which never takes back a decision.
  heard_from_coordinator(cluster, id, one)
  heard_from_coordinator(cluster, id, other)
}

// Once a shard has heard a change's outcome, it holds all that the change wrote there if it was
// committed, and nothing else from that change.
pub proof fn stores_what_was_written(cluster: Cluster, item: Item, version: Version) {
  require item.shard < cluster.nodes.size

  spec shard = cluster.nodes[item.shard].shard
  claim shard.holds(item.name, version)
    == (cluster.has_written(item, version) and shard.outcomes.has(version.change))

  heard_from_coordinator(cluster, version.change, item.shard)
  voted_for_the_writes(cluster, version.change, item.shard)
}

// By the time that a committed change's round is over, each of its writes is on its shard.
pub proof fn no_write_is_lost(cluster: Cluster, item: Item, version: Version) {
  require cluster.has_written(item, version)
  require cluster.nodes[version.change.coordinator].rounds[version.change].is_over()

  claim item.shard < cluster.nodes.size
    and cluster.nodes[item.shard].shard.holds(item.name, version)

  prove cluster.nodes[version.change.coordinator].believes(
    item.shard,
    :confirmation(version.change),
  )

  stores_what_was_written(cluster, item, version)
}

proof fn voted_for_the_writes(cluster: Cluster, id: ChangeId, node: NodeId) {
  require node < cluster.nodes.size

  claim if cluster.nodes[node].shard.voted_for.get(id) is some(share) {
    cluster.change(id) is some(change) and change.asks(node, share)
  }

  if cluster.nodes[node].shard.voted_for.get(id) is some(held) {
    prove cluster.nodes[node].believes(id.coordinator, :prepare(id, held))
  }
}

proof fn heard_from_coordinator(cluster: Cluster, id: ChangeId, node: NodeId) {
  require node < cluster.nodes.size

  claim if cluster.nodes[node].shard.outcomes.get(id) is some(outcome) {
    cluster.is_true(id.coordinator, node, :decision(id, outcome))
  }
}

// Every participant of a committed change voted for it, and proposed no more than its timestamp.
pub proof fn no_proposal_is_higher(cluster: Cluster, id: ChangeId, timestamp: Micros) {
  require cluster.has_committed(id, timestamp)

  claim every participant, _ in cluster.nodes[id.coordinator].rounds[id].change.writes {
    participant < cluster.nodes.size
      and cluster.nodes[participant].shard.proposals.get(id) is some(proposal)
      and proposal <= timestamp
  }

  spec coordinator = cluster.nodes[id.coordinator]
  prove every voter, proposal in coordinator.rounds[id].votes {
    coordinator.believes(voter, :vote(id, proposal))
  }
}

proof fn conclusion_is_final(
  cluster: Cluster,
  node: NodeId,
  query: Query,
  version: Version?,
  bill: Bill,
) {
  require node < cluster.nodes.size
    and cluster.nodes[node].pricer.may_conclude(query, version, bill)
  require cluster.is_final(query.item, query.timestamp, version)

  claim cluster.confirms(bill)

  if bill.plan() is not none {
    spec about_plan = Message.answer(Query { ..query, item: bill.call.plan }, bill.plan_version)
    prove cluster.nodes[node].believes(bill.call.plan.shard, about_plan)
    prove cluster.is_true(bill.call.plan.shard, node, about_plan)
  }
}
