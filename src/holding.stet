// The queries that a shard can't answer until some changes are decided.
import sorted { SortedMap }
import ./protocol { PricingId, Query }
import ./tariff { NodeId }
import ./timing { Micros }

// One item's queries, by their timestamps and who asked. A repeat takes its original's place.
type Line = SortedMap<(Micros, NodeId, PricingId), Query>

pub type HeldQueries { by_item: Map<Text, Line> = Map() }

pub fn HeldQueries.new() -> HeldQueries { HeldQueries {} }

pub fn HeldQueries.add(edit self, from: NodeId, query: Query) {
  edit line = @by_item.get_or_insert(query.item.name, SortedMap.new())
  _ = line.put((query.timestamp, from, query.pricing), query)
}

// Takes out the item's queries whose timestamps are before the limit, or all if there's no limit.
pub fn HeldQueries.take_before(edit self, name: Str, limit: Micros?) -> List<(NodeId, Query)> {
  var taken = List<(NodeId, Query)>()
  edit line = @by_item.get(name) else return taken
  while line.first() is some(entry) {
    (timestamp, from, _) = entry.key
    if limit is some(end) and timestamp >= end { break }
    taken.push((from, entry.value))
    _ = line.pop_first()
  }

  taken
}
