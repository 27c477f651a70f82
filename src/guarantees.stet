// The rules in NOTES.md, for every state that a cluster can reach.
part of cluster

// If `first` had finished by some moment, and `second` began then or later, it has a larger
// timestamp.
pub proof fn order_is_real(then: Cluster, first: ChangeId, later: Cluster, second: ChangeId) {
  require then.clocks_held and later.clocks_held
  require later.begun_at.get(second) is some(time) and time >= then.now

  claim every low: Micros {
    every high: Micros {
      if then.has_committed(first, low) and later.has_committed(second, high) { low < high }
    }
  }
}

// A shard holds only committed versions. With good clocks, their timestamps have passed.
pub proof fn nothing_shows_early(cluster: Cluster, node: NodeId, name: Text, version: Version) {
  require node < cluster.nodes.size and cluster.nodes[node].shard.holds(name, version)

  claim cluster.has_committed(version.change, version.timestamp)
  claim if cluster.clocks_held { version.timestamp < cluster.now }

  heard_from_coordinator(cluster, version.change, node)
}

// A read sees every change to its item that starts at or before its timestamp, even one that
// commits after it was answered, and sees nothing else.
pub proof fn reads_miss_nothing(
  then: Cluster,
  later: Cluster,
  item: Item,
  timestamp: Micros,
  answer: Version?,
) {
  require then.is_final(item, timestamp, answer) and later.keeps_answers_of(then)

  claim later.is_in_force(item, timestamp, answer)

  prove later.is_final(item, timestamp, answer)

  if answer is some(seen) { holds_what_starts(later, item, timestamp, answer, seen) }
  prove every version: Version {
    if later.starts_by(item, version, timestamp) {
      later.nodes[item.shard].shard.holds(item.name, version)
    }
  } by {
    // The answer wouldn't be final if the shard were still waiting to hear of this version.
    holds_what_starts(later, item, timestamp, answer, version)
  }
}

// Up to a final answer's timestamp, a shard holds just the versions that start.
proof fn holds_what_starts(
  cluster: Cluster,
  item: Item,
  timestamp: Micros,
  answer: Version?,
  version: Version,
) {
  require cluster.is_final(item, timestamp, answer) and start_of(version) <= timestamp

  spec shard = cluster.nodes[item.shard].shard
  claim shard.holds(item.name, version) == cluster.starts_by(item, version, timestamp)

  stores_what_was_written(cluster, item, version)
  if cluster.has_written(item, version) {
    has_heard(cluster, item, timestamp, answer, version.change, version.timestamp)
  }

  if version.target() is some(target) {
    withdraws_only_as_told(cluster, item, target)
    prove every id: ChangeId {
      if cluster.withdraws(id, item, target) { shard.withdraws(id, item.name, target) }
    } by {
      if cluster.nodes[id.coordinator].rounds[id].stage is :decided(:committed(stamp)) {
        has_heard(cluster, item, timestamp, answer, id, stamp)
      }

      agrees_on_withdrawal(cluster, id, item, target)
    }
  }
}

// A shard voted for each committed change to its item, so an answer isn't final until the shard has
// heard the outcome of every one that takes effect by then.
proof fn has_heard(
  cluster: Cluster,
  item: Item,
  timestamp: Micros,
  answer: Version?,
  id: ChangeId,
  stamp: Micros,
) {
  require cluster.is_final(item, timestamp, answer) and cluster.has_committed(id, stamp)
  require cluster.change(id) is some(change)
    and change.definition_of(item) is not none
    and change.kind.takes_effect(stamp) is some(time)
    and time <= timestamp

  claim cluster.nodes[item.shard].shard.outcomes.has(id)

  no_proposal_is_higher(cluster, id, stamp)
  voted_for_the_writes(cluster, id, item.shard)
}

// A bill has the plan that was in force when its call started, and that plan's price at that time.
pub proof fn bills_by_the_tariff_in_force(then: Cluster, later: Cluster, bill: Bill) {
  require then.confirms(bill) and later.keeps_answers_of(then)

  claim later.is_in_force(bill.call.plan, bill.call.started, bill.plan_version)
  claim if bill.plan_version?.definition is some(:plan(plan)) {
    later.is_in_force(plan.price, bill.call.started, bill.price_version)
  }

  // The plan's version is a read's final answer.
  reads_miss_nothing(then, later, bill.call.plan, bill.call.started, bill.plan_version)
  if bill.plan() is some(named) {
    // So is the price's.
    reads_miss_nothing(then, later, named.price, bill.call.started, bill.price_version)
  }
}

// Nobody is billed by a change that was aborted or is still undecided, or that took effect after
// their call started. With good clocks, no bill shows a change before its timestamp has passed.
pub proof fn no_bill_is_premature(cluster: Cluster, bill: Bill, version: Version) {
  require cluster.confirms(bill)
  require bill.plan_version == version or bill.price_version == version

  claim cluster.has_committed(version.change, version.timestamp)
  claim version.timestamp <= bill.call.started
  claim if cluster.change(version.change)?.kind is some(:scheduled(from)) {
    from <= bill.call.started
  }

  claim if cluster.clocks_held { version.timestamp < cluster.now }

  bills_by_the_tariff_in_force(cluster, cluster, bill)
}

// Nobody is billed by a change that's withdrawn in time, even if the withdrawal commits after the
// bill was made.
pub proof fn no_bill_is_withdrawn(
  then: Cluster,
  later: Cluster,
  bill: Bill,
  version: Version,
  id: ChangeId,
  timestamp: Micros,
) {
  require then.confirms(bill) and later.keeps_answers_of(then)
  require bill.plan_version == version or bill.price_version == version
  require later.has_faithful_withdrawals(version.change) and later.has_committed(id, timestamp)

  claim if later.change(id)?.kind is some(:withdrawal(target)) and target.change == version.change {
    timestamp > target.from
  }

  bills_by_the_tariff_in_force(then, later, bill)
}

// Whether each withdrawal of this change was begun with the change's own time and writes. The
// parser sees to that. A node can't, as the change may not have begun.
pub spec fn Cluster.has_faithful_withdrawals(self, scheduled: ChangeId) -> Bool {
  every id: ChangeId {
    if @change(id) is some(withdrawal)
        and withdrawal.kind is :withdrawal(target)
        and target.change == scheduled
        and @change(scheduled) is some(change) {
      change.kind == :scheduled(target.from) and identical(change.writes, withdrawal.writes)
    }
  }
}

// At any time, either all of a change's writes have started, or none has.
pub proof fn writes_start_together(
  cluster: Cluster,
  one: Item,
  here: Version,
  other: Item,
  there: Version,
  time: Micros,
) {
  require cluster.has_written(one, here) and cluster.has_written(other, there)
  require here.change == there.change and cluster.has_faithful_withdrawals(here.change)

  claim cluster.starts_by(one, here, time) == cluster.starts_by(other, there, time)
}

// Two bills for one call have the same versions and the same amount, whatever happened in between.
pub proof fn repricing_agrees(then: Cluster, first: Bill, later: Cluster, second: Bill) {
  require later.keeps_answers_of(then)
  require then.confirms(first) and later.confirms(second) and first.call == second.call

  claim first == second and first.cents() == second.cents()
}

// Each step keeps the answers of the state before it, so any number of steps do.
pub proof fn answers_last(first: Cluster, second: Cluster, third: Cluster) {
  require second.keeps_answers_of(first) and third.keeps_answers_of(second)

  claim third.keeps_answers_of(first)
}

// No two shards disagree about whether a change was committed, or at what timestamp.
pub proof fn shards_agree(cluster: Cluster, id: ChangeId, one: NodeId, other: NodeId) {
  require one < cluster.nodes.size and other < cluster.nodes.size

  claim if cluster.nodes[one].shard.outcomes.get(id) is some(here)
      and cluster.nodes[other].shard.outcomes.get(id) is some(there) {
    here == there
  }

  // Both heard it from one coordinator, which never takes back a decision.
  heard_from_coordinator(cluster, id, one)
  heard_from_coordinator(cluster, id, other)
}

// An aborted change, at its limit or otherwise, is committed on no shard and leaves no version
// there. By the time that its round is over, each of its shards has recorded the abort.
pub proof fn aborts_everywhere(cluster: Cluster, id: ChangeId, node: NodeId) {
  require cluster.has_ended(id, :aborted) and node < cluster.nodes.size

  spec shard = cluster.nodes[node].shard
  spec round = cluster.nodes[id.coordinator].rounds[id]
  claim shard.outcomes.get(id) is none | some(:aborted)
  claim if round.is_over() and round.change.writes.has(node) { shard.outcomes.get(id) == :aborted }
  claim every name: Text {
    every version: Version {
      if shard.holds(name, version) { version.change != id }
    }
  }

  heard_from_coordinator(cluster, id, node)
  if round.is_over() and round.change.writes.has(node) {
    prove cluster.nodes[id.coordinator].believes(node, :confirmation(id))
  }
}

// Nobody is billed by an aborted change, even by a bill that was made before the abort.
pub proof fn no_bill_is_aborted(then: Cluster, later: Cluster, bill: Bill, version: Version) {
  require then.confirms(bill) and later.keeps_answers_of(then)
  require bill.plan_version == version or bill.price_version == version

  claim not later.has_ended(version.change, :aborted)

  bills_by_the_tariff_in_force(then, later, bill)
}

// Once a shard has heard a change's outcome, it holds all that the change wrote there if it was
// committed and isn't withdrawn, and nothing else from that change.
pub proof fn stores_what_was_written(cluster: Cluster, item: Item, version: Version) {
  require item.shard < cluster.nodes.size

  spec shard = cluster.nodes[item.shard].shard
  claim shard.holds(item.name, version)
    == (cluster.has_written(item, version)
      and shard.outcomes.has(version.change)
      and not (version.target() is some(target) and shard.has_withdrawn(item.name, target)))

  heard_from_coordinator(cluster, version.change, item.shard)
  voted_for_the_writes(cluster, version.change, item.shard)
}

// A shard withdraws a write only for a withdrawal that committed in time.
pub proof fn withdraws_only_as_told(cluster: Cluster, item: Item, target: Target) {
  require item.shard < cluster.nodes.size

  spec shard = cluster.nodes[item.shard].shard
  claim if shard.has_withdrawn(item.name, target) {
    any id: ChangeId { cluster.withdraws(id, item, target) }
  }

  prove every id: ChangeId {
    if shard.withdraws(id, item.name, target) { cluster.withdraws(id, item, target) }
  } by {
    agrees_on_withdrawal(cluster, id, item, target)
  }
}

proof fn agrees_on_withdrawal(cluster: Cluster, id: ChangeId, item: Item, target: Target) {
  require item.shard < cluster.nodes.size

  spec shard = cluster.nodes[item.shard].shard
  claim shard.withdraws(id, item.name, target)
    == (cluster.withdraws(id, item, target) and shard.outcomes.has(id))

  heard_from_coordinator(cluster, id, item.shard)
  voted_for_the_writes(cluster, id, item.shard)
}

// By the time that a committed change's round is over, each of its writes is on its shard, unless
// it was withdrawn in time.
pub proof fn no_write_is_lost(cluster: Cluster, item: Item, version: Version) {
  require cluster.has_written(item, version)
  require cluster.nodes[version.change.coordinator].rounds[version.change].is_over()

  claim item.shard < cluster.nodes.size
    and (cluster.nodes[item.shard].shard.holds(item.name, version)
      or cluster.has_withdrawn(item, version))

  prove cluster.nodes[version.change.coordinator].believes(
    item.shard,
    :confirmation(version.change),
  )

  stores_what_was_written(cluster, item, version)
  if version.target() is some(target) { withdraws_only_as_told(cluster, item, target) }
}

proof fn voted_for_the_writes(cluster: Cluster, id: ChangeId, node: NodeId) {
  require node < cluster.nodes.size

  claim if cluster.nodes[node].shard.voted_for.get(id) is some(share) {
    cluster.change(id) is some(change) and change.asks(node, share)
  }

  if cluster.nodes[node].shard.voted_for.get(id) is some(held) {
    prove cluster.nodes[node].believes(id.coordinator, :prepare(id, held))
  }
}

proof fn heard_from_coordinator(cluster: Cluster, id: ChangeId, node: NodeId) {
  require node < cluster.nodes.size

  claim if cluster.nodes[node].shard.outcomes.get(id) is some(outcome) {
    cluster.is_true(id.coordinator, node, :decision(id, outcome))
  }
}

// Every participant of a committed change voted for it, and proposed no more than its timestamp.
pub proof fn no_proposal_is_higher(cluster: Cluster, id: ChangeId, timestamp: Micros) {
  require cluster.has_committed(id, timestamp)

  claim every participant, _ in cluster.nodes[id.coordinator].rounds[id].change.writes {
    participant < cluster.nodes.size
      and cluster.nodes[participant].shard.proposals.get(id) is some(proposal)
      and proposal <= timestamp
  }

  spec coordinator = cluster.nodes[id.coordinator]
  prove every voter, proposal in coordinator.rounds[id].votes {
    coordinator.believes(voter, :vote(id, proposal))
  }
}

proof fn conclusion_is_final(
  cluster: Cluster,
  node: NodeId,
  query: Query,
  version: Version?,
  bill: Bill,
) {
  require node < cluster.nodes.size
    and cluster.nodes[node].pricer.may_conclude(query, version, bill)
  require cluster.is_final(query.item, query.timestamp, version)

  claim cluster.confirms(bill)

  if bill.plan() is not none {
    spec about_plan = Message.answer(Query { ..query, item: bill.call.plan }, bill.plan_version)
    prove cluster.nodes[node].believes(bill.call.plan.shard, about_plan)
    prove cluster.is_true(bill.call.plan.shard, node, about_plan)
  }
}
