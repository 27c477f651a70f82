// A shard's undecided changes, by the items that they write, so that a read needn't look at the
// rest.
import sorted { SortedMap }
import ./change { ChangeId, Writes }
import ./timing { Micros }

// A change, and the lowest timestamp that it may take.
pub type Proposed = (Micros, ChangeId)

pub type Pending { by_item: Map<Text, SortedMap<Proposed, ()>> = Map() }
  claim every _, changes in @by_item { changes.is_valid() }

pub fn Pending.new() -> Pending {
  claim every name: Text {
    every change: Proposed { not result.has(name, change) }
  }

  Pending {}
}

pub spec fn Pending.has(self, name: Str, change: Proposed) -> Bool {
  @by_item.get(name) is some(changes) and changes.has(change)
}

// Returns a change to the item that could land at or before the timestamp, if there's any. It's the
// one with the lowest proposal.
pub fn Pending.in_way_of(self, name: Str, timestamp: Micros) -> ChangeId? {
  claim if result is some(id) {
    any proposal: Micros { @has(name, (proposal, id)) and proposal <= timestamp }
  }

  claim every other: Proposed {
    if @has(name, other) and other.0 <= timestamp { result is not none }
  }

  (proposal, id) = (try (try @by_item.get(name)).first()).key
  prove @has(name, (proposal, id))
  if proposal <= timestamp { id } else { none }
}

pub fn Pending.add(edit self, change: Proposed, writes: Writes) {
  claim every name: Text {
    every other: Proposed {
      @has(name, other) == ((old self).has(name, other) or (other == change and writes.has(name)))
    }
  }

  for name, _ in writes {
    invariant every _, changes in @by_item { changes.is_valid() }
    invariant every item: Text {
      every other: Proposed {
        @has(item, other)
          == ((old self).has(item, other)
            or (other == change and writes.has(item) and not _rest.has(item)))
      }
    }

    _ = @by_item.get_or_insert(name, SortedMap.new()).put(change, ())
  }
}

pub fn Pending.remove(edit self, change: Proposed, writes: Writes) {
  claim every name: Text {
    every other: Proposed {
      @has(name, other)
        == ((old self).has(name, other) and not (other == change and writes.has(name)))
    }
  }

  for name, _ in writes {
    invariant every _, changes in @by_item { changes.is_valid() }
    invariant every item: Text {
      every other: Proposed {
        @has(item, other)
          == ((old self).has(item, other)
            and not (other == change and writes.has(item) and not _rest.has(item)))
      }
    }

    if edit @by_item.get(name) is some(changes) { _ = changes.remove(change) }
  }
}
