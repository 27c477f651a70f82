// What a shard keeps on its disk: its versions, and the promises that it has made about them.
import ./change { ChangeId, Outcome, Share, Target, Writes }
import ./history { History, Version }
import ./pending { Pending }
import ./pending_tree { Proposed }
import ./timing { Micros, Reading }

// A change that this shard has voted for, and whose outcome it hasn't heard.
data Prepared { proposal: Micros, share: Share }

type Histories = Map<Text, History>

pub type Shard {
  histories: Histories = Map(),
  undecided: Map<ChangeId, Prepared> = Map(),
  pub readonly pending: Pending = Pending(),  // The same changes, by item.
  floor: Micros = 0,                          // Every proposal from now on will be above this.
  pub readonly proposals: Map<ChangeId, Micros> = Map(),
  pub readonly outcomes: Map<ChangeId, Outcome> = Map(),
  // What each vote was for. Once a change is decided, only proofs need that.
  pub readonly voted_for: ProofOnly<SpecMap<ChangeId, Share>> =
    proof_only(SpecMap<ChangeId, Share>()),
}
  claim every id, prepared in @undecided {
    @proposals.get(id) == prepared.proposal
      and not @outcomes.has(id)
      and identical(@voted_for.get(id), prepared.share)
  }
  claim every name: Text {
    every change: Proposed {
      @pending.has(name, change)
        == (@undecided.get(change.id) is some(prepared)
          and prepared.proposed(change.id) == change
          and prepared.share.writes.has(name))
    }
  }
  claim every id, _ in @proposals { @undecided.has(id) or @outcomes.has(id) }
  claim every id: ChangeId { @voted_for.has(id) == @proposals.has(id) }
  claim every id, outcome in @outcomes { outcome is :aborted or @proposals.has(id) }
  // It holds exactly the writes that it voted for and that were committed, at their timestamps,
  // unless they're withdrawn.
  claim every name: Text {
    every version: Version {
      @holds(name, version)
        == (@outcomes.get(version.change) == :committed(version.timestamp)
          and @voted_for.get(version.change) is some(share)
          and makes(share, name, version)
          and not is_withdrawn(@histories, name, version.target()))
    }
  }
  // A write is withdrawn just if a withdrawal of it has committed in time.
  claim every name: Text {
    every target: Target {
      @has_withdrawn(name, target) == any id: ChangeId { @withdraws(id, name, target) }
    }
  }
  // Once a read's answer is final, nothing changes it.
  claim every method { @keeps_answers_of(old self) }

pub type ReadResult =
  | answer(Version?)
  | undecided(ChangeId)  // This change may yet take effect at or before the timestamp.
  | too_early            // The timestamp is surely still to come.

pub fn Shard.new() -> Shard { Shard {} }

pub spec fn Shard.holds(self, name: Str, version: Version) -> Bool {
  has_version(@histories, name, version)
}

pub spec fn Shard.has_withdrawn(self, name: Str, target: Target) -> Bool {
  is_withdrawn(@histories, name, target)
}

// Whether the shard has heard that this withdrawal of the target's write committed in time.
pub spec fn Shard.withdraws(self, id: ChangeId, name: Str, target: Target) -> Bool {
  @outcomes.get(id) is some(:committed(timestamp))
    and timestamp <= target.from
    and @voted_for.get(id) is some(share)
    and share.kind == :withdrawal(target)
    and share.writes.has(name)
}

// Whether this is what a read finds, and no change can still land at or before its timestamp.
pub spec fn Shard.is_final(self, name: Str, timestamp: Micros, answer: Version?) -> Bool {
  timestamp <= @floor
    and (every _, prepared in @undecided { not prepared.may_alter(name, timestamp) })
    and answer == version_at(@histories, name, timestamp)
}

pub spec fn Shard.keeps_answers_of(self, earlier: Shard) -> Bool {
  every name: Text {
    every timestamp: Micros {
      every answer: Version? {
        if earlier.is_final(name, timestamp, answer) { @is_final(name, timestamp, answer) }
      }
    }
  }
}

// Votes for a change, and returns the lowest timestamp that it may take. If it's asked again, it
// gives the same one.
pub fn Shard.prepare(edit self, id: ChangeId, share: Share, now: Reading) -> Micros {
  claim @proposals.get(id) == result

  // A new proposal can't be before the true time, if the clock is good. It's later than the clock
  // needs only to get past the floor, since that makes the commit wait longer.
  claim if not (old @proposals).has(id) {
    result >= now.latest and (result == now.latest or result == old @floor + 1)
  }

  if @proposals.get(id) is some(earlier) { return earlier }
  proposal = max(now.latest, @floor + 1)
  @proposals[id] = proposal
  @voted_for = proof_only(@voted_for.with_entry(id, share))

  // An abort can overtake the request to prepare.
  if not @outcomes.has(id) {
    prepared = Prepared { proposal, share }
    if prepared.proposed(id) is some(change) { @pending.add(change, share.writes) }
    @undecided[id] = prepared
  }

  proposal
}

// The items that a change would write or withdraw here, if it's undecided.
pub fn Shard.items_awaiting(self, id: ChangeId) -> List<Text> {
  prepared = @undecided.get(id) else return []
  prepared.share.writes.keys()
}

// Applies a change's outcome, unless it already has.
pub fn Shard.decide(edit self, id: ChangeId, outcome: Outcome) {
  require if outcome is :committed(timestamp) {
    @proposals.get(id) is some(proposal) and proposal <= timestamp
  }

  // The type's claims say what's stored for each recorded outcome. This adds that it's recorded.
  claim @outcomes.get(id) == ((old @outcomes).get(id) else outcome)
  claim identical(@voted_for, old @voted_for)

  if @outcomes.has(id) { return }
  @outcomes[id] = outcome
  prepared = @undecided.swap_remove(id) else return
  share = prepared.share
  if prepared.proposed(id) is some(change) { @pending.remove(change, share.writes) }
  :committed(timestamp) = outcome else return
  @floor = max(@floor, timestamp)
  match share.kind {
    :ordinary | :scheduled(_) => add_versions(edit @histories, id, timestamp, share)
    :withdrawal(_) if share.kind.takes_effect(timestamp) is none => {}
    :withdrawal(target) => withdraw_versions(edit @histories, target, share.writes)
  }
}

pub fn Shard.read(edit self, name: Str, timestamp: Micros, now: Reading) -> ReadResult {
  // Only a final answer is given.
  claim if result is :answer(answer) { @is_final(name, timestamp, answer) }

  // A read never waits without cause, and never if its answer is final already.
  claim every answer: Version? {
    if (old self).is_final(name, timestamp, answer) { result == :answer(answer) }
  }

  claim (result is :too_early) == (timestamp > now.latest and timestamp > old @floor)
  claim if result is :undecided(id) {
    @undecided.get(id) is some(held) and held.may_alter(name, timestamp)
  }

  // Of the changes in its way, it names one with the lowest proposal.
  claim if result is :undecided(id) {
    every _, other in @undecided {
      if other.may_alter(name, timestamp) { @proposals[id] <= other.proposal }
    }
  }

  // Answering now would raise the floor, and so make the next changes wait longer.
  if timestamp > max(now.latest, @floor) { return :too_early }

  // The floor rises even if the read has to wait, so that newer changes can't hold it up too.
  @floor = max(@floor, timestamp)

  prove every id, prepared in @undecided {
    if prepared.proposed(id) is some(change) {
      @pending.has(name, change) == prepared.share.writes.has(name)
    }
  }

  if @pending.in_way_of(name, timestamp) is some(lowest) { return :undecided(lowest.id) }
  :answer(version_at(@histories, name, timestamp))
}

// Returns none for a withdrawal that's sure to be too late, which is in no read's way.
fn Prepared.proposed(self, id: ChangeId) -> Proposed? {
  Proposed { holds_from: try @share.kind.takes_effect(@proposal), proposal: @proposal, id }
}

spec fn Prepared.may_alter(self, name: Str, timestamp: Micros) -> Bool {
  @share.writes.has(name) and match @share.kind {
    :ordinary => @proposal <= timestamp
    :scheduled(from) => @proposal <= timestamp and from <= timestamp
    :withdrawal(target) => @proposal <= target.from <= timestamp
  }
}

// Whether a commit of the share gives the item a version with this definition and schedule.
spec fn makes(share: Share, name: Str, version: Version) -> Bool {
  share.writes.get(name) == version.definition
    and share.kind.from() == version.from
    and share.kind is not :withdrawal(_)
}

spec fn is_withdrawn(histories: Histories, name: Str, target: Target?) -> Bool {
  histories.get(name) is some(history) and target is some(named) and history.withdrawn.has(named)
}

spec fn has_version(histories: Histories, name: Str, version: Version) -> Bool {
  histories.get(name) is some(history) and history.versions.has(version)
}

fn version_at(histories: Histories, name: Str, timestamp: Micros) -> Version? {
  (try histories.get(name)).at(timestamp)
}

fn add_versions(edit histories: Histories, change: ChangeId, timestamp: Micros, share: Share) {
  proved require share.kind is not :withdrawal(_)

  claim every name: Text {
    every target: Target {
      is_withdrawn(histories, name, target) == is_withdrawn(old histories, name, target)
    }
  }

  claim every name: Text {
    every version: Version {
      has_version(histories, name, version)
        == (has_version(old histories, name, version)
          or (version.change == change
            and version.timestamp == timestamp
            and makes(share, name, version)
            and not is_withdrawn(old histories, name, version.target())))
    }
  }

  claim every name: Text {
    every time: Micros {
      if time < max(timestamp, share.kind.from() else timestamp) or not share.writes.has(name) {
        version_at(histories, name, time) == version_at(old histories, name, time)
      }
    }
  }

  for name, definition in share.writes {
    invariant every item: Text {
      every version: Version {
        has_version(histories, item, version)
          == (has_version(old histories, item, version)
            or (version.change == change
              and version.timestamp == timestamp
              and makes(share, item, version)
              and not is_withdrawn(old histories, item, version.target())
              and not _rest.has(item)))
      }
    }

    invariant every item: Text {
      every target: Target {
        is_withdrawn(histories, item, target) == is_withdrawn(old histories, item, target)
      }
    }

    added = Version { timestamp, change, definition, from: share.kind.from() }
    histories.get_or_insert(name, History()).add(added)
  }
}

fn withdraw_versions(edit histories: Histories, target: Target, writes: Writes) {
  claim every name: Text {
    every version: Version {
      has_version(histories, name, version)
        == (has_version(old histories, name, version)
          and not (version.target() == target and writes.has(name)))
    }
  }

  claim every name: Text {
    every other: Target {
      is_withdrawn(histories, name, other)
        == (is_withdrawn(old histories, name, other) or (other == target and writes.has(name)))
    }
  }

  claim every name: Text {
    every time: Micros {
      if time < target.from or not writes.has(name) {
        version_at(histories, name, time) == version_at(old histories, name, time)
      }
    }
  }

  for name, _ in writes {
    invariant every item: Text {
      every version: Version {
        has_version(histories, item, version)
          == (has_version(old histories, item, version)
            and not (version.target() == target and writes.has(item) and not _rest.has(item)))
      }
    }

    invariant every item: Text {
      every other: Target {
        is_withdrawn(histories, item, other)
          == (is_withdrawn(old histories, item, other)
            or (other == target and writes.has(item) and not _rest.has(item)))
      }
    }

    histories.get_or_insert(name, History()).withdraw(target)
  }
}
