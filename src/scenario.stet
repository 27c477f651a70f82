// What to simulate: the shards, their clocks, the network, and what happens when.
import ./bill { Call }
import ./change { Change, ChangeId }
import ./drift { DriftingClock }
import ./protocol { PricingId }
import ./tariff { NodeId }
import ./timing { Micros, millisecond }

// A network that lost every packet would never let a run end.
pub const max_percent = 99

pub type Percent = Int where 0 <= it <= max_percent

pub data Network {
  delay: Micros = millisecond,
  jitter: Micros = 0,  // A packet takes up to this much longer.
  loss: Percent = 0,
  repeat: Percent = 0,
}

pub data ShardSetup { name: Text, clock: DriftingClock = DriftingClock {} }
pub data NamedChange { name: Text, change: Change }

// A request to price a call. Each repricing is another, with the same name and call.
pub data Pricing { name: Text, call: Call, via: NodeId }

pub type Event =
  | change(number: Size)
  | price(PricingId)
  | crash(NodeId, length: Micros)
  | isolate(NodeId, length: Micros)
  | jump(NodeId, amount: Micros)

pub data Scenario {
  shards: List<ShardSetup> = [],
  network: Network = Network {},
  changes: List<NamedChange> = [],
  pricings: List<Pricing> = [],
  events: List<(Micros, Event)> = [],
}

pub fn Scenario.change_name(self, id: ChangeId) -> Str { @changes[id.number].name }

// The node that has to be up to begin this change or price this call. It's none for a fault.
pub fn Scenario.handed_to(self, event: Event) -> NodeId? {
  match event {
    :change(number) => @changes[number].change.id.coordinator
    :price(id) => @pricings[id].via
    :crash(_, _) | :isolate(_, _) | :jump(_, _) => none
  }
}
