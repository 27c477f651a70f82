// A shard's undecided changes, by the items that they write, so that a read needn't look at the
// rest.
import sorted { SortedMap }
import ./change { ChangeId, Writes }
import ./timing { Micros }

// A change, and the lowest timestamp that it may take.
pub type Proposed = (Micros, ChangeId)

pub type Pending { by_item: Map<Text, SortedMap<Proposed, ()>> = Map() }
  claim every _, changes in @by_item { changes.is_valid() }

pub fn Pending.new() -> Pending {
  claim every name: Text {
    every change: Proposed { not result.has(name, change) }
  }

  Pending {}
}

pub spec fn Pending.has(self, name: Str, change: Proposed) -> Bool {
  @by_item.get(name) is some(changes) and changes.has(change)
}

// Returns the item's change with the lowest proposal.
pub fn Pending.first(self, name: Str) -> Proposed? {
  claim if result is some(found) { @has(name, found) }
  claim every other: Proposed {
    if @has(name, other) { result is some(found) and found.0 <= other.0 }
  }

  (try (try @by_item.get(name)).first()).key
}

pub fn Pending.add(edit self, change: Proposed, writes: Writes) {
  claim every name: Text {
    every other: Proposed {
      @has(name, other) == ((old self).has(name, other) or (other == change and writes.has(name)))
    }
  }

  for name, _ in writes {
    _ = @by_item.get_or_insert(name, SortedMap.new()).put(change, ())
  }
}

pub fn Pending.remove(edit self, change: Proposed, writes: Writes) {
  claim every name: Text {
    every other: Proposed {
      @has(name, other)
        == ((old self).has(name, other) and not (other == change and writes.has(name)))
    }
  }

  for name, _ in writes {
    if edit @by_item.get(name) is some(changes) { _ = changes.remove(change) }
  }
}
