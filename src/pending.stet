// A shard's undecided changes, by the items that they write, so that a read needn't look at the
// rest.
import sorted { SortedMap }
import ./change { ChangeId, Writes }
import ./timing { Micros }

pub data Proposed {
  holds_from: Micros,  // The earliest read that the change may alter.
  proposal: Micros,    // The lowest timestamp that it may take.
  id: ChangeId,
}

pub Proposed is Ordered

pub type Pending { by_item: Map<Text, SortedMap<Proposed, ()>> = Map() }
  claim every _, changes in @by_item { changes.is_valid() }

pub fn Pending.new() -> Pending {
  claim every name: Text {
    every change: Proposed { not result.has(name, change) }
  }

  Pending {}
}

pub spec fn Pending.has(self, name: Str, change: Proposed) -> Bool {
  @by_item.get(name) is some(changes) and changes.has(change)
}

// Returns a change that could alter a read of the item at the timestamp, if there's any.
pub fn Pending.in_way_of(self, name: Str, timestamp: Micros) -> ChangeId? {
  claim if result is some(id) {
    any change: Proposed {
      @has(name, change) and change.id == id and change.holds_from <= timestamp
    }
  }

  claim every other: Proposed {
    if @has(name, other) and other.holds_from <= timestamp { result is not none }
  }

  first = (try (try @by_item.get(name)).first()).key
  prove @has(name, first)
  if first.holds_from <= timestamp { first.id } else { none }
}

pub fn Pending.add(edit self, change: Proposed, writes: Writes) {
  claim every name: Text {
    every other: Proposed {
      @has(name, other) == ((old self).has(name, other) or (other == change and writes.has(name)))
    }
  }

  for name, _ in writes {
    invariant every _, changes in @by_item { changes.is_valid() }
    invariant every item: Text {
      every other: Proposed {
        @has(item, other)
          == ((old self).has(item, other)
            or (other == change and writes.has(item) and not _rest.has(item)))
      }
    }

    _ = @by_item.get_or_insert(name, SortedMap.new()).put(change, ())
  }
}

pub fn Pending.remove(edit self, change: Proposed, writes: Writes) {
  claim every name: Text {
    every other: Proposed {
      @has(name, other)
        == ((old self).has(name, other) and not (other == change and writes.has(name)))
    }
  }

  for name, _ in writes {
    invariant every _, changes in @by_item { changes.is_valid() }
    invariant every item: Text {
      every other: Proposed {
        @has(item, other)
          == ((old self).has(item, other)
            and not (other == change and writes.has(item) and not _rest.has(item)))
      }
    }

    if edit @by_item.get(name) is some(changes) { _ = changes.remove(change) }
  }
}
