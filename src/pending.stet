// A shard's undecided changes, by the items that they write, so that a read needn't look at the
// rest.
import ./change { ChangeId, Writes }
import ./pending_tree { PendingTree, Proposed }
import ./timing { Micros }

pub type Pending { by_item: Map<Text, PendingTree> = Map() }
  claim every _, changes in @by_item { changes.is_valid() }

pub fn Pending.new() -> Pending {
  claim every name: Text {
    every change: Proposed { not result.has(name, change) }
  }

  Pending {}
}

pub spec fn Pending.has(self, name: Str, change: Proposed) -> Bool {
  @by_item.get(name) is some(changes) and changes.has(change)
}

// Returns a change that could alter a read of the item at the timestamp, if there's any. It's the
// one with the lowest proposal.
pub fn Pending.in_way_of(self, name: Str, timestamp: Micros) -> Proposed? {
  claim if result is some(found) { @has(name, found) and found.holds_from <= timestamp }
  claim every other: Proposed {
    if @has(name, other) and other.holds_from <= timestamp {
      result is some(found) and found.proposal <= other.proposal
    }
  }

  (try @by_item.get(name)).lowest_holding(timestamp)
}

pub fn Pending.add(edit self, change: Proposed, writes: Writes) {
  claim every name: Text {
    every other: Proposed {
      @has(name, other) == ((old self).has(name, other) or (other == change and writes.has(name)))
    }
  }

  for name, _ in writes {
    invariant every _, changes in @by_item { changes.is_valid() }
    invariant every item: Text {
      every other: Proposed {
        @has(item, other)
          == ((old self).has(item, other)
            or (other == change and writes.has(item) and not _rest.has(item)))
      }
    }

    @by_item.get_or_insert(name, :empty).add(change)
  }
}

pub fn Pending.remove(edit self, change: Proposed, writes: Writes) {
  claim every name: Text {
    every other: Proposed {
      @has(name, other)
        == ((old self).has(name, other) and not (other == change and writes.has(name)))
    }
  }

  for name, _ in writes {
    invariant every _, changes in @by_item { changes.is_valid() }
    invariant every item: Text {
      every other: Proposed {
        @has(item, other)
          == ((old self).has(item, other)
            and not (other == change and writes.has(item) and not _rest.has(item)))
      }
    }

    if edit @by_item.get(name) is some(changes) { changes.remove(change) }
  }
}
