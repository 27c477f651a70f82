// What a shard keeps on its disk: its versions, and the promises that it has made about them.
import ./change { ChangeId, Outcome, Writes }
import ./history { History, Version }
import ./pending { Pending, Proposed }
import ./timing { Micros, Reading }

// A change that this shard has voted for, and whose outcome it hasn't heard.
data Prepared { proposal: Micros, writes: Writes }

type Histories = Map<Text, History>

pub type Shard {
  histories: Histories = Map(),
  undecided: Map<ChangeId, Prepared> = Map(),
  pub readonly pending: Pending = Pending(),  // The same changes, by item.
  floor: Micros = 0,                          // Every proposal from now on will be above this.
  pub readonly proposals: Map<ChangeId, Micros> = Map(),
  pub readonly outcomes: Map<ChangeId, Outcome> = Map(),
  // The writes that each vote was for. Once a change is decided, only proofs need them.
  pub readonly voted_for: ProofOnly<SpecMap<ChangeId, Writes>> =
    proof_only(SpecMap<ChangeId, Writes>()),
}
  claim every id, prepared in @undecided {
    @proposals.get(id) == prepared.proposal
      and not @outcomes.has(id)
      and identical(@voted_for.get(id), prepared.writes)
  }
  claim every name: Text {
    every change: Proposed {
      @pending.has(name, change)
        == (@undecided.get(change.1) is some(prepared)
          and prepared.proposal == change.0
          and prepared.writes.has(name))
    }
  }
  claim every id, _ in @proposals { @undecided.has(id) or @outcomes.has(id) }
  claim every id: ChangeId { @voted_for.has(id) == @proposals.has(id) }
  claim every id, outcome in @outcomes { outcome is :aborted or @proposals.has(id) }
  // It holds exactly the writes that it voted for and that were committed, at their timestamps.
  claim every name: Text {
    every version: Version {
      @holds(name, version)
        == (@outcomes.get(version.change) == :committed(version.timestamp)
          and @voted_for.get(version.change) is some(writes)
          and writes.get(name) == version.definition)
    }
  }
  // Once a read's answer is final, nothing changes it.
  claim every method { @keeps_answers_of(old self) }

pub type ReadResult =
  | answer(Version?)
  | undecided(ChangeId)  // This change may yet commit at or before the timestamp.
  | too_early            // The timestamp is surely still to come.

pub fn Shard.new() -> Shard { Shard {} }

pub spec fn Shard.holds(self, name: Str, version: Version) -> Bool {
  has_version(@histories, name, version)
}

// Whether this is what a read finds, and no change can still land at or before its timestamp.
pub spec fn Shard.is_final(self, name: Str, timestamp: Micros, answer: Version?) -> Bool {
  timestamp <= @floor
    and (every _, prepared in @undecided { not prepared.may_alter(name, timestamp) })
    and answer == version_at(@histories, name, timestamp)
}

pub spec fn Shard.keeps_answers_of(self, earlier: Shard) -> Bool {
  every name: Text {
    every timestamp: Micros {
      every answer: Version? {
        if earlier.is_final(name, timestamp, answer) { @is_final(name, timestamp, answer) }
      }
    }
  }
}

// Votes for a change, and returns the lowest timestamp that it may take. If it's asked again, it
// gives the same one.
pub fn Shard.prepare(edit self, id: ChangeId, writes: Writes, now: Reading) -> Micros {
  claim @proposals.get(id) == result

  // A new proposal can't be before the true time, if the clock is good. It's later than the clock
  // needs only to get past the floor, since that makes the commit wait longer.
  claim if not (old @proposals).has(id) {
    result >= now.latest and (result == now.latest or result == old @floor + 1)
  }

  if @proposals.get(id) is some(earlier) { return earlier }
  proposal = max(now.latest, @floor + 1)
  @proposals[id] = proposal
  @voted_for = proof_only(@voted_for.with_entry(id, writes))

  // An abort can overtake the request to prepare.
  if not @outcomes.has(id) {
    @undecided[id] = Prepared { proposal, writes }
    @pending.add((proposal, id), writes)
  }

  proposal
}

// The items that a change would write here, if it's undecided.
pub fn Shard.items_awaiting(self, id: ChangeId) -> List<Text> {
  prepared = @undecided.get(id) else return []
  prepared.writes.keys()
}

// Applies a change's outcome, unless it already has.
pub fn Shard.decide(edit self, id: ChangeId, outcome: Outcome) {
  require if outcome is :committed(timestamp) {
    @proposals.get(id) is some(proposal) and proposal <= timestamp
  }

  // A commit stores all that was prepared.
  claim if (old @undecided).get(id) is some(held) and outcome is :committed(timestamp) {
    every name, definition in held.writes {
      @holds(name, Version { timestamp, change: id, definition })
    }
  }

  if @outcomes.has(id) { return }
  @outcomes[id] = outcome
  prepared = @undecided.swap_remove(id) else return
  @pending.remove((prepared.proposal, id), prepared.writes)
  if outcome is :committed(timestamp) {
    add_versions(edit @histories, id, timestamp, prepared.writes)
    @floor = max(@floor, timestamp)
  }
}

pub fn Shard.read(edit self, name: Str, timestamp: Micros, now: Reading) -> ReadResult {
  // Only a final answer is given.
  claim if result is :answer(answer) { @is_final(name, timestamp, answer) }

  // A read never waits without cause, and never if its answer is final already.
  claim every answer: Version? {
    if (old self).is_final(name, timestamp, answer) { result == :answer(answer) }
  }

  claim (result is :too_early) == (timestamp > now.latest and timestamp > old @floor)
  claim if result is :undecided(id) {
    @undecided.get(id) is some(held) and held.proposal <= timestamp and held.writes.has(name)
  }

  // Answering now would raise the floor, and so make the next changes wait longer.
  if timestamp > max(now.latest, @floor) { return :too_early }

  // The floor rises even if the read has to wait, so that newer changes can't hold it up too.
  @floor = max(@floor, timestamp)
  if @pending.in_way_of(name, timestamp) is some(id) { return :undecided(id) }

  prove every id, prepared in @undecided {
    @pending.has(name, (prepared.proposal, id)) == prepared.writes.has(name)
  }

  :answer(version_at(@histories, name, timestamp))
}

spec fn Prepared.may_alter(self, name: Str, timestamp: Micros) -> Bool {
  @proposal <= timestamp and @writes.has(name)
}

spec fn has_version(histories: Histories, name: Str, version: Version) -> Bool {
  histories.get(name) is some(history) and history.versions.has(version)
}

fn version_at(histories: Histories, name: Str, timestamp: Micros) -> Version? {
  (try histories.get(name)).at(timestamp)
}

fn add_versions(edit histories: Histories, change: ChangeId, timestamp: Micros, writes: Writes) {
  claim every name: Text {
    every version: Version {
      has_version(histories, name, version)
        == (has_version(old histories, name, version)
          or (version.change == change
            and version.timestamp == timestamp
            and writes.get(name) == version.definition))
    }
  }

  claim every name: Text {
    every time: Micros {
      if time < timestamp or not writes.has(name) {
        version_at(histories, name, time) == version_at(old histories, name, time)
      }
    }
  }

  for name, definition in writes {
    invariant every item: Text {
      every version: Version {
        has_version(histories, item, version)
          == (has_version(old histories, item, version)
            or (version.change == change
              and version.timestamp == timestamp
              and writes.get(item) == version.definition
              and not _rest.has(item)))
      }
    }

    histories.get_or_insert(name, History()).add(Version { timestamp, change, definition })
  }
}
