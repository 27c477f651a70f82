// A change to the tariff, and how it ends.
import ./tariff { Definition, Item, NodeId }
import ./timing { Micros }

pub data ChangeId { number: Size, coordinator: NodeId }

pub ChangeId is Ordered

// What a change writes on one shard, by name.
pub type Writes = Map<Text, Definition>

// A scheduled change and its time. A withdrawal carries both, since it may reach a shard first.
pub data Target { change: ChangeId, from: Micros }

pub type Kind = ordinary | scheduled(from: Micros) | withdrawal(Target)

pub fn Kind.from(self) -> Micros? {
  if self is :scheduled(from) { from } else { none }
}

// The earliest read that a change can alter, if it commits with this timestamp. It's none for a
// withdrawal that's too late.
pub fn Kind.takes_effect(self, timestamp: Micros) -> Micros? {
  match self {
    :ordinary => timestamp
    :scheduled(from) => max(from, timestamp)
    :withdrawal(target) => if timestamp <= target.from { target.from } else { none }
  }
}

// How long a change may wait for its coordinator, and then for its votes, in elapsed time.
pub type Limit = Micros where it > 0

// The shards that a change writes to are its participants. A withdrawal has the writes that it
// calls off.
pub data Change {
  id: ChangeId,
  writes: Map<NodeId, Writes>,
  kind: Kind = :ordinary,
  limit: Limit? = none,
}

// Whether a change that has waited this long for its coordinator has waited its whole limit.
pub spec fn Change.is_stale(self, waited: Micros) -> Bool { waited >= (@limit else 3_150_000) }

// What one participant is asked to vote for.
pub data Share { writes: Writes, kind: Kind = :ordinary }

pub spec fn Change.asks(self, shard: NodeId, share: Share) -> Bool {
  identical(@writes.get(shard), share.writes) and @kind == share.kind
}

// What the change writes to this item, if anything.
pub spec fn Change.definition_of(self, item: Item) -> Definition? {
  (try @writes.get(item.shard)).get(item.name)
}

pub type Outcome = committed(timestamp: Micros) | aborted
