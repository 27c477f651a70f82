// Every committed version of one price or plan, but for those that were withdrawn.
import ./change { ChangeId, Target }
import ./tariff { Definition }
import ./timing { Micros }

pub data Version {
  timestamp: Micros,
  change: ChangeId,
  definition: Definition,
  from: Micros? = none,  // The time that its change was scheduled for.
}

pub fn Version.start(self) -> Micros { max(@timestamp, @from else @timestamp) }

// Changes may share a start, and even a timestamp. Every shard breaks the tie in the same way.
pub fn Version.is_newer_than(self, other: Version) -> Bool {
  (@start(), @timestamp, @change.number) > (other.start(), other.timestamp, other.change.number)
}

// What a withdrawal has to name to call this version off. It's none if it wasn't scheduled.
pub fn Version.target(self) -> Target? { Target { change: @change, from: try @from } }

pub type History {
  pub readonly versions: List<Version> = [],
  pub readonly withdrawn: Set<Target> = Set(),
}
  claim every later in 0..@versions.size {
    every earlier in 0..later { not @versions[earlier].is_newer_than(@versions[later]) }
  }

pub fn History.new() -> History { History {} }

pub fn History.at(self, timestamp: Micros) -> Version? {
  // It's the newest version that has started by the timestamp, if there's any.
  claim if result is some(found) { @versions.has(found) and found.start() <= timestamp }
  claim every version in @versions {
    if version.start() <= timestamp { result is some(found) and not version.is_newer_than(found) }
  }

  count = @count_up_to(timestamp)
  if count == 0 { none } else { @versions[count - 1] }
}

fn History.count_up_to(self, timestamp: Micros) -> Int {
  claim 0 <= result <= @versions.size
  claim every i, version in @versions { (version.start() <= timestamp) == (i < result) }

  @versions.partition_point(version => version.start() <= timestamp)
}

// Versions may be added in any order, and one that's already withdrawn is left out.
pub fn History.add(edit self, version: Version) {
  claim every other: Version {
    @versions.has(other)
      == ((other == version and not @has_withdrawn(version)) or (old @versions).has(other))
  }

  claim every earlier: Micros {
    if earlier < version.start() { @at(earlier) == (old self).at(earlier) }
  }

  if @has_withdrawn(version) { return }
  position = @versions.partition_point(other => version.is_newer_than(other))
  @versions.insert(position, version)
}

pub fn History.has_withdrawn(self, version: Version) -> Bool {
  version.target() is some(target) and @withdrawn.has(target)
}

// Calls off a scheduled version, whether or not it has been added yet.
pub fn History.withdraw(edit self, target: Target) {
  claim every other: Version {
    @versions.has(other) == ((old @versions).has(other) and other.target() != target)
  }

  claim every earlier: Micros {
    if earlier < target.from { @at(earlier) == (old self).at(earlier) }
  }

  @withdrawn.add(target)
  @versions.retain(version => version.target() != target)
}
