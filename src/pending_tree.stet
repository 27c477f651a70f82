// One item's undecided changes. A held read names the lowest proposal that's in its way, and any
// number of lower ones may be scheduled for after the read, so a sorted map would have to scan.
// This is a treap: a search tree that stays balanced because its branches have scrambled ranks.
import splitmix
import ./change { ChangeId }
import ./timing { Micros }

pub data Proposed {
  proposal: Micros,  // The lowest timestamp that the change may take.
  id: ChangeId,
  holds_from: Micros,  // The earliest read that it may alter.
}

pub Proposed is Ordered

pub type PendingTree = empty | branch(Branch)

pub type Branch {
  lower: PendingTree,
  change: Proposed,
  higher: PendingTree,
  holds_from: Micros,  // The earliest read that any of its changes may alter.
}

pub spec fn PendingTree.has(self, change: Proposed) -> Bool {
  self is :branch(top) and (top.change == change or top.lower.has(change) or top.higher.has(change))
}

pub spec fn PendingTree.is_valid(self) -> Bool {
  :branch(top) = self else return true
  top.lower.is_valid()
    and top.higher.is_valid()
    and (every other: Proposed {
      if top.lower.has(other) { other < top.change }
    })
    and (every other: Proposed {
      if top.higher.has(other) { top.change < other }
    })
    and top.holds_from == top.lower.sooner_of(top.higher.sooner_of(top.change.holds_from))
}

pub fn PendingTree.lowest_holding(self, timestamp: Micros) -> Proposed? {
  proved require @is_valid()
  claim (result is not none) == @holds(timestamp)
  claim if result is some(found) { @has(found) and found.holds_from <= timestamp }
  claim every other: Proposed {
    if @has(other) and other.holds_from <= timestamp { result is some(found) and found <= other }
  }

  proof none_holds_sooner(self)
  if not @holds(timestamp) { return none }
  :branch(top) = self else return none
  if top.lower.lowest_holding(timestamp) is some(lower) { return lower }
  if top.change.holds_from <= timestamp { top.change } else { top.higher.lowest_holding(timestamp) }
}

pub fn PendingTree.add(edit self, change: Proposed) {
  proved require @is_valid()
  claim @is_valid()
  claim every other: Proposed { @has(other) == ((old self).has(other) or other == change) }

  (lower, higher) = split(replace(edit self, :empty), change)
  self = merge(merge(lower, join(:empty, change, :empty)), higher)
}

pub fn PendingTree.remove(edit self, change: Proposed) {
  proved require @is_valid()
  claim @is_valid()
  claim every other: Proposed { @has(other) == ((old self).has(other) and other != change) }

  (lower, higher) = split(replace(edit self, :empty), change)
  self = merge(lower, higher)
}

fn PendingTree.holds(self, timestamp: Micros) -> Bool {
  self is :branch(top) and top.holds_from <= timestamp
}

proof fn none_holds_sooner(all: PendingTree) {
  require all.is_valid()

  claim every change: Proposed {
    if all.has(change) { all.holds(change.holds_from) }
  }

  if all is :branch(top) {
    none_holds_sooner(top.lower)
    none_holds_sooner(top.higher)
  }
}

fn PendingTree.sooner_of(self, time: Micros) -> Micros {
  if self is :branch(top) { min(top.holds_from, time) } else { time }
}

fn join(take lower: PendingTree, change: Proposed, take higher: PendingTree) -> PendingTree {
  holds_from = lower.sooner_of(higher.sooner_of(change.holds_from))
  :branch(Branch { lower, change, higher, holds_from })
}

// Returns the changes below the key, and those above it.
fn split(take all: PendingTree, key: Proposed) -> (PendingTree, PendingTree) {
  proved require all.is_valid()
  claim result.0.is_valid() and result.1.is_valid()
  claim every other: Proposed {
    result.0.has(other) == ((old all).has(other) and other < key)
  }

  claim every other: Proposed {
    result.1.has(other) == ((old all).has(other) and key < other)
  }

  :branch(top) = take all else return (:empty, :empty)
  Branch { lower, change, higher, .. } = take top
  if change < key {
    (below, above) = split(higher, key)
    (join(lower, change, below), above)
  } else if key < change {
    (below, above) = split(lower, key)
    (below, join(above, change, higher))
  } else {
    (lower, higher)
  }
}

fn merge(take low: PendingTree, take high: PendingTree) -> PendingTree {
  proved require low.is_valid() and high.is_valid()
  proved require every a: Proposed {
    every b: Proposed {
      if low.has(a) and high.has(b) { a < b }
    }
  }

  claim result.is_valid()
  claim every other: Proposed {
    result.has(other) == ((old low).has(other) or (old high).has(other))
  }

  if low.rank() > high.rank() {
    :branch(top) = take low else return high
    join(take top.lower, top.change, merge(take top.higher, high))
  } else {
    :branch(top) = take high else return low
    join(merge(low, take top.lower), top.change, take top.higher)
  }
}

// An empty tree outranks any other, so that merging with it ends at once.
fn PendingTree.rank(self) -> u64 {
  if self is :branch(top) { splitmix.mix(u64(top.change.id.number)) } else { u64.max_value() }
}
