// The queries that a shard can't answer yet. Each waits for some changes to be decided, or for the
// shard's clock to say that its timestamp may have come.
import sorted { SortedMap }
import ./pending { Pending }
import ./protocol { PricingId, Query }
import ./tariff { NodeId }
import ./timing { Micros }

// One item's queries, by their timestamps and who asked. A repeat takes its original's place.
type Line = SortedMap<(Micros, NodeId, PricingId), Query>

pub type HeldQueries {
  for_changes: Map<Text, Line> = Map(),  // By item.
  for_clock: Set<(NodeId, Query)> = Set(),
}

pub fn HeldQueries.new() -> HeldQueries { HeldQueries {} }

// Returns false if the query was already waiting for the clock.
pub fn HeldQueries.hold_for_clock(edit self, from: NodeId, query: Query) -> Bool {
  @for_clock.add((from, query))
}

// Returns false if the query wasn't waiting for the clock.
pub fn HeldQueries.release_from_clock(edit self, from: NodeId, query: Query) -> Bool {
  @for_clock.swap_remove((from, query))
}

pub fn HeldQueries.hold_for_changes(edit self, from: NodeId, query: Query) {
  edit line = @for_changes.get_or_insert(query.item.name, SortedMap.new())
  _ = line.put((query.timestamp, from, query.pricing), query)
}

// Takes out the queries about these items that no undecided change could still alter.
pub fn HeldQueries.take_cleared(
  edit self,
  names: [Text],
  pending: Pending,
) -> List<(NodeId, Query)> {
  var cleared = List<(NodeId, Query)>()
  for name in names {
    edit line = @for_changes.get(name) else continue
    while line.first() is some(entry) and pending.in_way_of(name, entry.value.timestamp) is none {
      (_, from, _) = entry.key
      cleared.push((from, entry.value))
      _ = line.pop_first()
    }
  }

  cleared
}
