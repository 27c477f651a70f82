// The nodes, the messages between them and the true time. The caller decides what each clock says,
// which packets arrive, how often and in what order, and when a node restarts.
part guarantees

import ./bill { Bill, Call }
import ./change { Change, ChangeId, Outcome, Target }
import ./history { Version }
import ./node { Node, Prompt }
import ./protocol { Action, Message, Notice, PricingId, Query, Timer }
import ./tariff { Item, NodeId }
import ./timing { Micros, Reading }

pub type PacketId = Int
pub data Packet { from: NodeId, to: NodeId, message: Message }

// What a node did in one step.
pub data Effects {
  sent: List<PacketId> = [],
  timers: List<(Micros, Timer)> = [],
  notices: List<Notice> = [],
}

pub fn Effects.is_empty(self) -> Bool {
  @sent.is_empty() and @timers.is_empty() and @notices.is_empty()
}

pub type Cluster {
  pub readonly nodes: List<Node>,
  pub readonly in_flight: Map<PacketId, Packet> = Map(),
  next_packet: PacketId = 0,
  pub readonly now: Micros = 0,  // The true time, which no node can see.
  // Every reading so far contained the true time. It's for the claims, and no wait may go by it.
  clocks_held: Bool = true,
  pub readonly begun_at: ProofOnly<SpecMap<ChangeId, Micros>> =
    proof_only(SpecMap<ChangeId, Micros>()),
  // The call that each node was last asked to price under each number.
  pub readonly asked: ProofOnly<SpecMap<(NodeId, PricingId), Call>> =
    proof_only(SpecMap<(NodeId, PricingId), Call>()),
}
  // With good clocks, whatever has been committed has a timestamp in the past.
  claim if @clocks_held {
    every node in @nodes { node.commits_are_before(@now) }
  }
  // Only a change's own coordinator has a round for it.
  claim every index, node in @nodes {
    every id: ChangeId { node.change(id) is none or id.coordinator == index }
  }
  // With good clocks, no change began later than its coordinator thought possible.
  claim every node in @nodes {
    every id: ChangeId {
      if @clocks_held and node.begun(id) is some(reading) {
        @begun_at.get(id) is some(time) and time <= reading.latest
      }
    }
  }
  // Whatever a packet says, or a node has come to believe, its sender still stands by.
  claim every _, packet in @in_flight { @is_true(packet.from, packet.to, packet.message) }
  claim every index, node in @nodes {
    every sender: NodeId {
      every message: Message {
        if node.believes(sender, message) { @is_true(sender, index, message) }
      }
    }
  }
  // A node prices only the calls that it was asked to.
  claim every index, node in @nodes {
    every pricing: PricingId {
      if node.pricer.call(pricing) is some(call) { @asked.get((index, pricing)) == call }
    }
  }
  // Only a request is recorded as one.
  claim every method except [prompt] {
    identical(@begun_at, old @begun_at) and identical(@asked, old @asked)
  }
  // Only a reading can count against the clocks.
  claim every method except [prompt, deliver] { @clocks_held == old @clocks_held }
  // No step, on any node, alters what a read has answered.
  claim every method { @keeps_answers_of(old self) }
  // Nor does any alter how a change ended, or what it was begun with.
  claim every method {
    every id: ChangeId {
      every outcome: Outcome {
        if (old self).has_ended(id, outcome) { @has_ended(id, outcome) }
      }
    }
  }
  claim every method {
    every id: ChangeId {
      if (old self).change(id) is some(change) { identical(@change(id), change) }
    }
  }

pub spec fn Cluster.is_true(self, sender: NodeId, to: NodeId, message: Message) -> Bool {
  sender < @nodes.size and @nodes[sender].stands_by(to, message)
}

// The change that was begun under this id.
pub spec fn Cluster.change(self, id: ChangeId) -> Change? {
  (try @nodes.get(id.coordinator)).change(id)
}

// Whether a committed change wrote this version of the item. It asks only the change's coordinator.
pub spec fn Cluster.has_written(self, item: Item, version: Version) -> Bool {
  @has_committed(version.change, version.timestamp)
    and @change(version.change) is some(change)
    and change.definition_of(item) == version.definition
    and change.kind == if version.from is some(from) { :scheduled(from) } else { :ordinary }
}

// Whether this withdrawal of the target's write has committed in time. It too asks only the
// coordinator.
pub spec fn Cluster.withdraws(self, id: ChangeId, item: Item, target: Target) -> Bool {
  @nodes.get(id.coordinator) is some(node)
    and node.rounds.get(id) is some(round)
    and round.stage is :decided(:committed(timestamp))
    and timestamp <= target.from
    and round.change.kind == :withdrawal(target)
    and round.change.definition_of(item) is not none
}

pub spec fn Cluster.has_withdrawn(self, item: Item, version: Version) -> Bool {
  version.from is some(from) and any id: ChangeId {
    @withdraws(id, item, Target { change: version.change, from })
  }
}

// Whether a committed change wrote this version, and it starts at or before the time.
pub spec fn Cluster.starts_by(self, item: Item, version: Version, time: Micros) -> Bool {
  @has_written(item, version) and start_of(version) <= time and not @has_withdrawn(item, version)
}

pub spec fn start_of(version: Version) -> Micros {
  if version.from is some(from) and from > version.timestamp { from } else { version.timestamp }
}

pub spec fn Cluster.has_ended(self, id: ChangeId, outcome: Outcome) -> Bool {
  id.coordinator < @nodes.size and @nodes[id.coordinator].has_decided(id, outcome)
}

// Whether the change's coordinator has finished it, with this timestamp.
pub spec fn Cluster.has_committed(self, id: ChangeId, timestamp: Micros) -> Bool {
  @has_ended(id, :committed(timestamp))
}

// Whether this version applies to the item at this timestamp, and no change can still alter that.
pub spec fn Cluster.is_final(self, item: Item, timestamp: Micros, version: Version?) -> Bool {
  item.shard < @nodes.size and @nodes[item.shard].shard.is_final(item.name, timestamp, version)
}

// Whether this is the last version to start by the timestamp, of all that committed changes wrote
// to the item. It's stated without the shards' state or their code, so that it can judge them.
pub spec fn Cluster.is_in_force(self, item: Item, timestamp: Micros, answer: Version?) -> Bool {
  (if answer is some(found) { @starts_by(item, found, timestamp) }) and every other: Version {
    if @starts_by(item, other, timestamp) {
      answer is some(found)
        and (start_of(other), other.timestamp, other.change.number)
          <= (start_of(found), found.timestamp, found.change.number)
    }
  }
}

pub spec fn Cluster.keeps_answers_of(self, earlier: Cluster) -> Bool {
  @nodes.size == earlier.nodes.size
    and every index, node in @nodes { node.shard.keeps_answers_of(earlier.nodes[index].shard) }
}

// Whether the bill has the final versions, at the call's start, of its plan and that plan's price.
pub spec fn Cluster.confirms(self, bill: Bill) -> Bool {
  @is_final(bill.call.plan, bill.call.started, bill.plan_version)
    and if bill.plan() is some(plan) {
      @is_final(plan.price, bill.call.started, bill.price_version)
    } else {
      bill.price_version is none
    }
}

// Whether what a node tells its users is so.
pub spec fn Cluster.bears_out(self, node: NodeId, notice: Notice) -> Bool {
  match notice {
    :priced(pricing, bill) => @asked.get((node, pricing)) == bill.call and @confirms(bill)
    :finished(id, outcome) => node == id.coordinator and @has_ended(id, outcome)
    :applied(id, outcome) => node < @nodes.size and @nodes[node].shard.outcomes.get(id) == outcome
    :stamped(_, _) | :held(_, _) | :released(_, _) => true
  }
}

pub fn Cluster.new(node_count: Size) -> Cluster {
  claim result.clocks_held

  Cluster { nodes: List.filled(node_count, Node()) }
}

pub fn Cluster.advance_to(edit self, time: Micros) {
  require time >= @now

  @now = time
}

pub fn Cluster.prompt(edit self, node: NodeId, prompt: Prompt, reading: Reading) -> Effects {
  require node < @nodes.size
  require if prompt is :begin(change, _) { change.id.coordinator == node }
  claim @clocks_held == (old @clocks_held and reading.earliest <= @now <= reading.latest)
  claim every notice in result.notices { @bears_out(node, notice) }
  claim every notice in result.notices { (old @nodes)[node].may_announce(notice, reading) }
  claim if prompt is :begin(change, _) { identical(@change(change.id), change) }
  claim if prompt is :begin(change, waited) and change.is_stale(waited) {
    @has_ended(change.id, :aborted)
  }

  claim identical(
    @begun_at,
    if prompt is :begin(change, _) {
      (old @begun_at).with_entry(change.id, @now)
    } else {
      old @begun_at
    },
  )
  claim identical(
    @asked,
    if prompt is :price(pricing, call) {
      (old @asked).with_entry((node, pricing), call)
    } else {
      old @asked
    },
  )

  @clocks_held = @clocks_held and reading.contains(@now)
  actions = @nodes[node].handle(prompt, reading)
  if prompt is :begin(change, _) {
    @begun_at = proof_only(@begun_at.with_entry(change.id, @now))
  } else if prompt is :price(pricing, call) {
    @asked = proof_only(@asked.with_entry((node, pricing), call))
  }

  @carry_out(node, actions)
}

// The packet stays in flight, and may arrive again, until it's discarded.
pub fn Cluster.deliver(edit self, id: PacketId, reading: Reading) -> Effects {
  require @in_flight.has(id)
  claim @clocks_held == (old @clocks_held and reading.earliest <= @now <= reading.latest)
  claim every notice in result.notices { @bears_out((old @in_flight)[id].to, notice) }
  claim every notice in result.notices {
    (old @nodes)[(old @in_flight)[id].to].may_announce(notice, reading)
  }

  Packet { from, to, message } = @in_flight[id]
  @clocks_held = @clocks_held and reading.contains(@now)
  spec before = self
  actions = @nodes[to].receive(from, message, reading)

  // A new bill rests on answers that were already final before this step.
  prove every action in actions {
    if action is :tell(:priced(_, bill)) { before.confirms(bill) }
  } by {
    if action is :tell(:priced(_, made)) and message is :answer(query, version) {
      conclusion_is_final(before, to, query, version, made)
    }
  }

  @carry_out(to, actions)
}

pub fn Cluster.discard(edit self, id: PacketId) { _ = @in_flight.swap_remove(id) }

fn Cluster.carry_out(edit self, from: NodeId, actions: [Action]) -> Effects {
  proved require from < @nodes.size and every action in actions { @nodes[from].may_do(action) }
  claim identical(@nodes, old @nodes)
  claim every notice in result.notices { actions.has(:tell(notice)) }

  var effects = Effects {}
  for action in actions {
    match action {
      :send(to, message) => {
        @in_flight[@next_packet] = Packet { from, to, message }
        effects.sent.push(@next_packet)
        @next_packet += 1
      }
      :set_timer(delay, timer) => effects.timers.push((delay, timer))
      :tell(notice) => effects.notices.push(notice)
    }
  }

  effects
}
