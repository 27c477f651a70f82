// The queries that a shard can't answer until some changes are decided.
import sorted { SortedMap }
import ./pending { Pending }
import ./protocol { PricingId, Query }
import ./tariff { NodeId }
import ./timing { Micros }

// One item's queries, by their timestamps and who asked. A repeat takes its original's place.
type Line = SortedMap<(Micros, NodeId, PricingId), Query>

pub type HeldQueries { by_item: Map<Text, Line> = Map() }

pub fn HeldQueries.new() -> HeldQueries { HeldQueries {} }

pub fn HeldQueries.add(edit self, from: NodeId, query: Query) {
  edit line = @by_item.get_or_insert(query.item.name, SortedMap.new())
  _ = line.put((query.timestamp, from, query.pricing), query)
}

// Takes out the queries about these items that no undecided change could still alter.
pub fn HeldQueries.take_cleared(
  edit self,
  names: [Text],
  pending: Pending,
) -> List<(NodeId, Query)> {
  var cleared = List<(NodeId, Query)>()
  for name in names {
    edit line = @by_item.get(name) else continue
    while line.first() is some(entry) and pending.in_way_of(name, entry.value.timestamp) is none {
      (_, from, _) = entry.key
      cleared.push((from, entry.value))
      _ = line.pop_first()
    }
  }

  cleared
}
