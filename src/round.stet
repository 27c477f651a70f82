// A coordinator's rules for one change: collect the votes, pick a timestamp, wait until that has
// surely passed, and only then announce it.
import ./change { Change, Outcome, Share }
import ./protocol { Action, first_pause, next_pause }
import ./tariff { NodeId }
import ./timing { Micros, Reading, millisecond }

const default_limit = 3150 * millisecond

pub type Stage = voting | waiting(timestamp: Micros) | decided(Outcome)

pub type Cue =
  | vote(from: NodeId, proposal: Micros)
  | votes_due(pause: Micros)
  | limit_reached
  | commit_wait_over
  | confirmation(from: NodeId)
  | confirmations_due(pause: Micros)
  | restart

pub type Round {
  pub readonly change: Change,
  pub readonly begun: Reading,
  pub readonly votes: Map<NodeId, Micros> = Map(),
  pub readonly stage: Stage = :voting,
  pub readonly elapsed: Micros = 0,  // From when it began to its latest request for votes.
  unconfirmed: Set<NodeId>,          // The participants that may not have heard the outcome.
}
  claim if @stage.timestamp() is some(timestamp) { @allows(timestamp) }
  // A change that has its timestamp keeps it, and can't be aborted.
  claim every method {
    if (old @stage).timestamp() is some(timestamp) { @stage.timestamp() == timestamp }
  }
  // A decision is never taken back.
  claim every method {
    if old @stage is :decided(_) { @stage == old @stage }
  }

// The timestamp isn't before the change began, or below any participant's proposal. It's no higher
// than that needs either, since that would make the commit wait longer.
pub spec fn Round.allows(self, timestamp: Micros) -> Bool {
  timestamp >= @begun.latest
    and (every shard, _ in @change.writes {
      @votes.get(shard) is some(proposal) and proposal <= timestamp
    })
    and (timestamp == @begun.latest
      or any shard, _ in @change.writes { @votes.get(shard) == timestamp })
}

// A round sends each participant all of its writes, announces only the outcome that it has reached,
// and speaks for no shard or pricer. A timer for its limit ends at that limit.
pub spec fn Round.may_do(self, action: Action) -> Bool {
  match action {
    :send(_, :decision(id, outcome)) | :tell(:finished(id, outcome)) =>
      id == @change.id and @stage == :decided(outcome)
    :send(to, :prepare(id, share)) => id == @change.id and @change.asks(to, share)
    :set_timer(delay, :limit_reached(id)) => id == @change.id and @ends_at_limit(delay)
    :tell(:stamped(_, _)) | :set_timer(_, _) => true
    else => false
  }
}

// Whether a timer of this length, set with the latest request for votes, ends at the limit.
pub spec fn Round.ends_at_limit(self, delay: Micros) -> Bool {
  delay == (@change.limit else (3_150_000 - @elapsed))
}

// Whether these actions send the outcome to all who may lack it, and set a timer to do so again.
pub spec fn Round.repeats(self, outcome: Outcome, actions: [Action]) -> Bool {
  every shard in @unconfirmed {
    actions.has(:send(shard, :decision(@change.id, outcome)))
      and actions.last() is some(:set_timer(_, :confirmations_due(id, _)))
      and id == @change.id
  }
}

// Whether the round takes this participant to have heard the outcome, and so no longer sends it.
pub spec fn Round.is_confirmed_by(self, shard: NodeId) -> Bool {
  @change.writes.has(shard) and not @unconfirmed.has(shard)
}

pub fn Stage.timestamp(self) -> Micros? {
  match self {
    :waiting(timestamp) | :decided(:committed(timestamp)) => timestamp
    :voting | :decided(:aborted) => none
  }
}

pub fn Round.new(change: Change, now: Reading) -> Round {
  Round { change, begun: now, unconfirmed: Set.of(change.writes.keys()) }
}

// The change has already waited this long for its coordinator, which was down.
pub fn Round.start(edit self, waited: Micros) -> List<Action> {
  proved require @stage is :voting

  // A change that's this stale could override its own correction.
  if waited >= @limit() { @decide(:aborted) } else { @ask_for_votes(first_pause) }
}

pub fn Round.is_over(self) -> Bool { @unconfirmed.is_empty() }

pub fn Round.step(edit self, cue: Cue, now: Reading) -> List<Action> {
  // A change commits only when its timestamp has surely passed.
  claim if @stage is :decided(:committed(timestamp)) {
    @stage == old @stage or timestamp < now.earliest
  }

  // It's announced once, in the step that decides it.
  claim result.count(action => action is :tell(:finished(_, _)))
    == if @stage is :decided(_) and old @stage is not :decided(_) { 1 } else { 0 }

  // A change is aborted just if it's still waiting for a vote at its limit, or at a restart.
  claim if old @stage != :decided(:aborted) {
    (@stage == :decided(:aborted)) == (old @stage is :voting and cue is :limit_reached | :restart)
  }

  // It pauses for at least 50ms between requests, and beyond that for at most half the time left.
  claim if cue is :votes_due(_) and @stage is :voting and @change.limit is some(limit) {
    result.last() is some(:set_timer(delay, :votes_due(_, _)))
      and (delay == 50_000 or 50_000 < delay <= (limit - @elapsed) / 2)
  }

  // It waits no longer than its clock requires.
  claim if cue is :commit_wait_over | :restart and @stage is :waiting(timestamp) {
    timestamp >= now.earliest
      and result is [:set_timer(delay, :commit_wait(_))]
      and now.earliest + delay == timestamp + 1
  }

  claim every action in result {
    if action is :set_timer(delay, :commit_wait(_)) {
      @stage is :waiting(timestamp) and now.earliest + delay == timestamp + 1
    }
  }

  claim every action in result { @may_do(action) }
  claim every shard: NodeId {
    if @is_confirmed_by(shard) {
      (old self).is_confirmed_by(shard) or cue == :confirmation(shard)
    }
  }

  // After a crash or a silence, it sends the outcome to each participant that hasn't confirmed it.
  claim if cue is :restart | :confirmations_due(_) and @stage is :decided(outcome) {
    @repeats(outcome, result)
  }

  claim identical(@change, old @change) and @begun == old @begun
  claim every voter, proposal in @votes {
    (old @votes).get(voter) == proposal or cue == :vote(voter, proposal)
  }

  match (@stage, cue) {
    (:voting, :vote(from, proposal)) => @count_vote(from, proposal, now)
    (:voting, :votes_due(pause)) => {
      @elapsed += pause
      @ask_for_votes(next_pause(pause))
    }
    // Aborting after a crash means that votes needn't be saved as they come in.
    (:voting, :limit_reached | :restart) => @decide(:aborted)
    (:waiting(timestamp), :commit_wait_over | :restart) => @commit_or_wait(timestamp, now)
    // The limit doesn't end a commit wait. The change can't show yet, and mustn't be aborted.
    (:waiting(_), :limit_reached) => []
    (:decided(_), :confirmation(from)) => {
      _ = @unconfirmed.swap_remove(from)
      []
    }
    (:decided(outcome), :confirmations_due(pause)) => @announce(outcome, next_pause(pause))
    (:decided(outcome), :restart) => @announce(outcome, first_pause)
    else => []  // A late message or timer, from an earlier stage.
  }
}

fn Round.limit(self) -> Micros { @change.limit else default_limit }

fn Round.ask_for_votes(self, usual_pause: Micros) -> List<Action> {
  claim every action in result { @may_do(action) }
  claim result.count(action => action is :tell(:finished(_, _))) == 0

  var actions = List<Action>()
  for shard, writes in @change.writes {
    if @votes.has(shard) { continue }
    actions.push(:send(shard, :prepare(@change.id, Share { writes, kind: @change.kind })))
  }

  @set_vote_timers(edit actions, usual_pause)
  actions
}

// Sets the timers that follow a request for votes. This is all that `within` alters, but for the
// limit's length. Timers that end in one microsecond fire in the order that they were set.
fn Round.set_vote_timers(self, edit actions: List<Action>, usual_pause: Micros) {
  left = @limit() - @elapsed
  var pause = usual_pause
  if @change.limit is not none {
    // The limit's timer is set first, so that it comes before any vote or pause in its microsecond.
    if @elapsed == 0 { actions.push(:set_timer(left, :limit_reached(@change.id))) }

    // The pauses shorten as the limit nears, so that a shard that's back by then is still asked.
    pause = max(first_pause, min(usual_pause, left / 2))
  } else if left <= usual_pause {
    // The default limit's timer takes the place of the last pause, so most changes never need it.
    return actions.push(:set_timer(left, :limit_reached(@change.id)))
  }

  actions.push(:set_timer(pause, :votes_due(@change.id, pause)))
}

fn Round.count_vote(edit self, from: NodeId, proposal: Micros, now: Reading) -> List<Action> {
  require @stage is :voting

  @votes[from] = proposal
  timestamp = @lowest_timestamp() else return []
  [:tell(:stamped(@change.id, timestamp))] + @commit_or_wait(timestamp, now)
}

// Returns none while a vote is missing.
fn Round.lowest_timestamp(self) -> Micros? {
  var timestamp = @begun.latest
  for shard, _ in @change.writes { timestamp = max(timestamp, try @votes.get(shard)) }
  timestamp
}

fn Round.commit_or_wait(edit self, timestamp: Micros, now: Reading) -> List<Action> {
  proved require (@stage is :voting or @stage == :waiting(timestamp)) and @allows(timestamp)

  if now.is_surely_after(timestamp) { return @decide(:committed(timestamp)) }
  @stage = :waiting(timestamp)
  [:set_timer(timestamp + 1 - now.earliest, :commit_wait(@change.id))]
}

fn Round.decide(edit self, outcome: Outcome) -> List<Action> {
  proved require @stage is :voting or (@stage is :waiting(chosen) and outcome == :committed(chosen))
  proved require if outcome is :committed(timestamp) { @allows(timestamp) }

  @stage = :decided(outcome)
  [:tell(:finished(@change.id, outcome))] + @announce(outcome, first_pause)
}

fn Round.announce(self, outcome: Outcome, pause: Micros) -> List<Action> {
  claim if @stage == :decided(outcome) {
    every action in result { @may_do(action) }
  }

  claim @repeats(outcome, result)
  claim result.count(action => action is :tell(:finished(_, _))) == 0

  if @is_over() { return [] }
  var actions = List<Action>()
  for shard in @unconfirmed { actions.push(:send(shard, :decision(@change.id, outcome))) }
  actions + [:set_timer(pause, :confirmations_due(@change.id, pause))]
}
