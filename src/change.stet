// A change to the tariff, and how it ends.
import ./tariff { Definition, Item, NodeId }
import ./timing { Micros }

pub data ChangeId { number: Size, coordinator: NodeId }

pub ChangeId is Ordered

// What a change writes on one shard, by name.
pub type Writes = Map<Text, Definition>

// The shards that a change writes to are its participants.
pub data Change { id: ChangeId, writes: Map<NodeId, Writes> }

// What the change writes to this item, if anything.
pub spec fn Change.definition_of(self, item: Item) -> Definition? {
  (try @writes.get(item.shard)).get(item.name)
}

pub type Outcome = committed(timestamp: Micros) | aborted
