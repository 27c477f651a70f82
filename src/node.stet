// The rules that every node follows. A node holds a shard, coordinates the changes that are handed
// to it, and prices the calls that are. It knows the time only from its own clock's readings.
import ./bill { Call }
import ./change { Change, ChangeId, Outcome }
import ./holding { HeldQueries }
import ./pricer { Pricer }
import ./protocol { Action, Message, Notice, PricingId, Query, Timer }
import ./round { Cue, Round }
import ./shard { Shard }
import ./tariff { NodeId }
import ./timing { Micros, Reading }

// All but the held queries is saved before a step's actions are carried out, and survives a
// crash.
pub type Node {
  pub readonly shard: Shard = Shard(),
  pub readonly rounds: Map<ChangeId, Round> = Map(),
  open_rounds: Set<ChangeId> = Set(),
  pub readonly pricer: Pricer = Pricer(),
  held_queries: HeldQueries = HeldQueries(),
}
  claim every id, round in @rounds { round.change.id == id }
  // A restart resumes only the open rounds, so none is closed while a participant may need it.
  claim every id, round in @rounds { round.is_over() or @open_rounds.has(id) }
  claim every method { @keeps_word_of(old self) }
  claim every method { @keeps_decisions_of(old self) }
  claim every method { @shard.keeps_answers_of(old @shard) }

// What makes a node act, other than a message. A crash loses the node's timers.
pub type Prompt =
  | begin(Change, waited: Micros)  // It was handed over that long ago, while the node was down.
  | price(PricingId, Call)
  | timer(Timer)
  | clock_set(Timer)  // A setting has made this timer's length wrong, so it won't fire.
  | restart

pub fn Node.new() -> Node { Node {} }

// The change that was handed to this node to coordinate.
pub spec fn Node.change(self, id: ChangeId) -> Change? { @rounds.get(id)?.change }

pub spec fn Node.has_decided(self, id: ChangeId, outcome: Outcome) -> Bool {
  @rounds.get(id) is some(round) and round.stage == :decided(outcome)
}

// Whether the node's saved state bears out a message from it to that recipient.
pub spec fn Node.stands_by(self, to: NodeId, message: Message) -> Bool {
  match message {
    :prepare(id, share) => @change(id) is some(change) and change.asks(to, share)
    :vote(id, proposal) => @shard.proposals.get(id) == proposal
    :decision(id, outcome) => @has_decided(id, outcome)
    :answer(query, version) => @shard.is_final(query.item.name, query.timestamp, version)
    :confirmation(id) => @shard.outcomes.has(id)
    :query(_) => true
  }
}

// A node never takes back a write, a vote, a decision or an answer.
pub spec fn Node.keeps_word_of(self, earlier: Node) -> Bool {
  every to: NodeId {
    every message: Message {
      if earlier.stands_by(to, message) { @stands_by(to, message) }
    }
  }
}

pub spec fn Node.keeps_decisions_of(self, earlier: Node) -> Bool {
  every id: ChangeId {
    every outcome: Outcome {
      if earlier.has_decided(id, outcome) { @has_decided(id, outcome) }
    }
  }
}

// Whether the node's saved state relies on this message from that sender.
pub spec fn Node.believes(self, sender: NodeId, message: Message) -> Bool {
  match message {
    :prepare(id, share) => sender == id.coordinator and identical(@shard.voted_for.get(id), share)
    :vote(id, proposal) => @rounds.get(id) is some(round) and round.votes.get(sender) == proposal
    :decision(id, outcome) => sender == id.coordinator and @shard.outcomes.get(id) == outcome
    :answer(query, version) => sender == query.item.shard and @pricer.believes(query, version)
    :confirmation(id) => @rounds.get(id) is some(round) and round.is_confirmed_by(sender)
    :query(_) => false
  }
}

pub spec fn Node.may_do(self, action: Action) -> Bool {
  match action {
    :send(to, message) => @stands_by(to, message)
    :tell(:finished(id, outcome)) => @has_decided(id, outcome)
    :tell(:applied(id, outcome)) => @shard.outcomes.get(id) == outcome
    :set_timer(delay, :limit_reached(id)) =>
      @rounds.get(id) is some(round) and round.ends_at_limit(delay)
    else => true
  }
}

// A node announces only a change that it hadn't decided, and a commit only once its clock allows.
pub spec fn Node.may_announce(self, notice: Notice, now: Reading) -> Bool {
  if notice is :finished(id, outcome) {
    not @has_decided(id, outcome)
      and if outcome is :committed(timestamp) { timestamp < now.earliest }
  }
}

// Whether all that the node has committed has a timestamp before this time.
pub spec fn Node.commits_are_before(self, time: Micros) -> Bool {
  every _, round in @rounds {
    if round.stage is :decided(:committed(timestamp)) { timestamp < time }
  }
}

// What the clock said when the node began this change.
pub spec fn Node.begun(self, id: ChangeId) -> Reading? { @rounds.get(id)?.begun }

pub fn Node.handle(edit self, prompt: Prompt, now: Reading) -> List<Action> {
  // It says only what it stands by, and comes to believe nothing new.
  claim every action in result { @may_do(action) }
  claim every sender: NodeId {
    every heard: Message {
      if @believes(sender, heard) { (old self).believes(sender, heard) }
    }
  }

  // It commits only at timestamps that have surely passed.
  claim every time: Micros {
    if time >= now.earliest and (old self).commits_are_before(time) { @commits_are_before(time) }
  }

  claim every id: ChangeId {
    @begun(id)
      == if prompt is :begin(change, _) and change.id == id { now } else { (old self).begun(id) }
  }

  claim every id: ChangeId {
    identical(
      @change(id),
      if prompt is :begin(change, _) and change.id == id { change } else { (old self).change(id) },
    )
  }

  claim every action in result {
    if action is :tell(notice) { (old self).may_announce(notice, now) }
  }

  // After a setting, a change is announced, or waits for just what the clock now says is left.
  claim if prompt is :clock_set(:commit_wait(id))
      and (old @rounds).get(id)?.stage is some(:waiting(timestamp)) {
    if timestamp < now.earliest {
      result.has(:tell(:finished(id, :committed(timestamp))))
    } else {
      result.has(:set_timer(timestamp + 1 - now.earliest, :commit_wait(id)))
    }
  }

  // A change is aborted as it begins just if it's stale, and then asks for no votes.
  claim if prompt is :begin(change, waited) {
    @has_decided(change.id, :aborted) == change.is_stale(waited)
  }

  claim if prompt is :begin(change, waited) and change.is_stale(waited) {
    result.has(:tell(:finished(change.id, :aborted)))
      and every action in result { action is not :send(_, :prepare(_, _)) }
  }

  // Otherwise its limit is timed from when it begins, and aborts it if a vote is still missing.
  claim if prompt is :begin(change, waited) and change.limit is some(limit) and waited < limit {
    result.has(:set_timer(limit, :limit_reached(change.id)))
  }

  claim if prompt is :timer(:limit_reached(id)) and (old @rounds).get(id)?.stage is some(:voting) {
    result.has(:tell(:finished(id, :aborted)))
  }

  // Nothing else aborts a change, but a crash.
  claim every id: ChangeId {
    if @has_decided(id, :aborted) and not (old self).has_decided(id, :aborted) {
      match prompt {
        :restart => true
        :timer(:limit_reached(due)) => due == id
        :begin(change, waited) => change.id == id and change.is_stale(waited)
        else => false
      }
    }
  }

  // It prices a call just as it was asked to.
  claim every pricing: PricingId {
    @pricer.call(pricing)
      == if prompt is :price(asked, call) and asked == pricing {
        call
      } else {
        (old @pricer).call(pricing)
      }
  }

  // Only an answer can finish a bill.
  claim every action in result { action is not :tell(:priced(_, _)) }

  match prompt {
    :begin(change, waited) => @begin(change, waited, now)
    :price(pricing, call) => @pricer.start(pricing, call)
    :timer(timer) => @wake(timer, now)
    :clock_set(timer) => @follow_setting(timer, now)
    :restart => @restart(now)
  }
}

pub fn Node.receive(edit self, from: NodeId, message: Message, now: Reading) -> List<Action> {
  require (message.author() else from) == from

  // It says only what it stands by, and comes to believe only what it was just told.
  claim every action in result { @may_do(action) }
  claim every sender: NodeId {
    every heard: Message {
      if @believes(sender, heard) {
        (old self).believes(sender, heard) or (sender == from and identical(heard, message))
      }
    }
  }

  // It commits only at timestamps that have surely passed.
  claim every time: Micros {
    if time >= now.earliest and (old self).commits_are_before(time) { @commits_are_before(time) }
  }

  claim every id: ChangeId { @begun(id) == (old self).begun(id) }
  claim every id: ChangeId { identical(@change(id), (old self).change(id)) }

  claim every action in result {
    if action is :tell(notice) { (old self).may_announce(notice, now) }
  }

  // No message aborts a change.
  claim every id: ChangeId {
    @has_decided(id, :aborted) == (old self).has_decided(id, :aborted)
  }

  // No message alters a call, and a bill is for the call that has its number.
  claim every pricing: PricingId {
    @pricer.call(pricing) is none or @pricer.call(pricing) == (old @pricer).call(pricing)
  }

  claim every action in result {
    if action is :tell(:priced(pricing, bill)) {
      (old @pricer).call(pricing) == bill.call
        and message is :answer(query, version)
        and (old @pricer).may_conclude(query, version, bill)
    }
  }

  match message {
    :prepare(id, share) => [:send(from, :vote(id, @shard.prepare(id, share, now)))]
    :vote(id, proposal) => @step_round(id, :vote(from, proposal), now)
    :decision(id, outcome) => @apply(id, outcome, now) + [:send(from, :confirmation(id))]
    :confirmation(id) => @step_round(id, :confirmation(from), now)
    :query(query) => @serve(from, query, now)
    :answer(query, version) => @pricer.take_answer(query, version)
  }
}

fn Node.begin(edit self, change: Change, waited: Micros, now: Reading) -> List<Action> {
  require not @rounds.has(change.id)

  var round = Round(change, now)
  actions = round.start(waited)
  @rounds[change.id] = round
  @open_rounds.add(change.id)
  actions
}

fn Node.wake(edit self, timer: Timer, now: Reading) -> List<Action> {
  match timer {
    :votes_due(id, pause) => @step_round(id, :votes_due(pause), now)
    :limit_reached(id) => @step_round(id, :limit_reached, now)
    :commit_wait(id) => @step_round(id, :commit_wait_over, now)
    :confirmations_due(id, pause) => @step_round(id, :confirmations_due(pause), now)
    :answer_due(query, pause) => @pricer.ask_again(query, pause)
    :early_query(from, query) => {
      _ = @held_queries.release_from_clock(from, query)
      @serve(from, query, now)
    }
  }
}

fn Node.follow_setting(edit self, timer: Timer, now: Reading) -> List<Action> {
  match timer {
    :commit_wait(id) => @step_round(id, :commit_wait_over, now)
    :early_query(from, query) => {
      // A repeat of the query may already have got past the clock.
      was_held = @held_queries.release_from_clock(from, query)
      if was_held { @serve(from, query, now) } else { [] }
    }
    else => panic("a pause doesn't depend on the clock")
  }
}

fn Node.step_round(edit self, id: ChangeId, cue: Cue, now: Reading) -> List<Action> {
  edit round = @rounds.get(id) else panic("only a change's coordinator gets its votes and timers")
  actions = round.step(cue, now)
  if round.is_over() { _ = @open_rounds.swap_remove(id) }
  actions
}

fn Node.apply(edit self, id: ChangeId, outcome: Outcome, now: Reading) -> List<Action> {
  if @shard.outcomes.has(id) { return [] }
  names = @shard.items_awaiting(id)
  @shard.decide(id, outcome)

  var actions: List<Action> = [:tell(:applied(id, outcome))]
  for (from, query) in @held_queries.take_cleared(names, @shard.pending) {
    actions += [:tell(:released(query.pricing, id))] + @serve(from, query, now)
  }

  actions
}

fn Node.serve(edit self, from: NodeId, query: Query, now: Reading) -> List<Action> {
  found = @shard.read(query.item.name, query.timestamp, now)
  if found is not :too_early { _ = @held_queries.release_from_clock(from, query) }
  match found {
    :answer(version) => [:send(from, :answer(query, version))]
    :undecided(id) => {
      @held_queries.hold_for_changes(from, query)
      [:tell(:held(query.pricing, :undecided(id)))]
    }
    :too_early => {
      // It has one timer, however often it's asked.
      if not @held_queries.hold_for_clock(from, query) { return [] }
      delay = query.timestamp - now.latest
      [:tell(:held(query.pricing, :too_early)), :set_timer(delay, :early_query(from, query))]
    }
  }
}

fn Node.restart(edit self, now: Reading) -> List<Action> {
  claim every action in result {
    if action is :tell(notice) { (old self).may_announce(notice, now) }
  }

  @held_queries = HeldQueries()
  var actions = @pricer.resume()
  for id in @open_rounds.keys() { actions += @step_round(id, :restart, now) }
  actions
}
