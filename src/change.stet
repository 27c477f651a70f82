// A change to the tariff, and how it ends.
import ./tariff { Definition, NodeId }
import ./timing { Micros }

pub data ChangeId { number: Size, coordinator: NodeId }

// What a change writes on one shard, by name.
pub type Writes = Map<Text, Definition>

// The shards that a change writes to are its participants.
pub data Change { id: ChangeId, writes: Map<NodeId, Writes> }

pub type Outcome = committed(timestamp: Micros) | aborted
