// The rules that every node follows. A node holds a shard, coordinates the changes that are handed
// to it, and prices the calls that are. It knows the time only from its own clock's readings.
part node_claims

import ./bill { Call }
import ./change { Change, ChangeId, Outcome }
import ./holding { HeldQueries }
import ./pricer { Pricer }
import ./protocol { Action, Message, Notice, PricingId, Query, Timer }
import ./round { Cue, Round }
import ./shard { Shard }
import ./tariff { NodeId }
import ./timing { Micros, Reading }

// All but the held queries is saved before a step's actions are carried out, and survives a
// crash.
pub type Node {
  pub readonly shard: Shard = Shard(),
  pub readonly rounds: Map<ChangeId, Round> = Map(),
  open_rounds: Set<ChangeId> = Set(),
  pub readonly pricer: Pricer = Pricer(),
  held_queries: HeldQueries = HeldQueries(),
}
  claim every id, round in @rounds { round.change.id == id }
  // A restart resumes only the open rounds, so none is closed while a participant may need it.
  claim every id, round in @rounds { round.is_over() or @open_rounds.has(id) }
  claim every method { @keeps_word_of(old self) }
  claim every method { @keeps_decisions_of(old self) }
  claim every method { @shard.keeps_answers_of(old @shard) }

// What makes a node act, other than a message. A crash loses the node's timers.
pub type Prompt =
  | begin(Change, waited: Micros)  // It was handed over that long ago, while the node was down.
  | price(PricingId, Call)
  | timer(Timer)
  | clock_set(Timer)  // A setting has made this timer's length wrong, so it won't fire.
  | restart

pub fn Node.new() -> Node { Node {} }

pub fn Node.handle(edit self, prompt: Prompt, now: Reading) -> List<Action> {
  claim stays_truthful(old self, self, result)
  claim begins_only_as_asked(old self, self, prompt, now)
  claim waits_out_doubt(old self, self, now, result)
  claim follows_settings(old self, prompt, now, result)
  claim keeps_limits(old self, self, prompt, result)
  claim prices_only_as_asked(old self, self, prompt, result)

  match prompt {
    :begin(change, waited) => @begin(change, waited, now)
    :price(pricing, call) => @pricer.start(pricing, call)
    :timer(timer) => @wake(timer, now)
    :clock_set(timer) => @follow_setting(timer, now)
    :restart => @restart(now)
  }
}

pub fn Node.receive(edit self, from: NodeId, message: Message, now: Reading) -> List<Action> {
  require (message.author() else from) == from

  // It says only what it stands by, and comes to believe only what it was just told.
  claim every action in result { @may_do(action) }
  claim every sender: NodeId {
    every heard: Message {
      if @believes(sender, heard) {
        (old self).believes(sender, heard) or (sender == from and identical(heard, message))
      }
    }
  }

  claim every id: ChangeId { @begun(id) == (old self).begun(id) }
  claim every id: ChangeId { identical(@change(id), (old self).change(id)) }
  claim waits_out_doubt(old self, self, now, result)

  // No message aborts a change.
  claim every id: ChangeId {
    @has_decided(id, :aborted) == (old self).has_decided(id, :aborted)
  }

  // No message alters a call, and a bill is for the call that has its number.
  claim every pricing: PricingId {
    @pricer.call(pricing) is none or @pricer.call(pricing) == (old @pricer).call(pricing)
  }

  claim every action in result {
    if action is :tell(:priced(pricing, bill)) {
      (old @pricer).call(pricing) == bill.call
        and message is :answer(query, version)
        and (old @pricer).may_conclude(query, version, bill)
    }
  }

  match message {
    :prepare(id, share) => [:send(from, :vote(id, @shard.prepare(id, share, now)))]
    :vote(id, proposal) => @step_round(id, :vote(from, proposal), now)
    :decision(id, outcome) => @apply(id, outcome, now) + [:send(from, :confirmation(id))]
    :confirmation(id) => @step_round(id, :confirmation(from), now)
    :query(query) => @serve(from, query, now)
    :answer(query, version) => @pricer.take_answer(query, version)
  }
}

fn Node.begin(edit self, change: Change, waited: Micros, now: Reading) -> List<Action> {
  require not @rounds.has(change.id)

  var round = Round(change, now)
  actions = round.start(waited)
  @rounds[change.id] = round
  @open_rounds.add(change.id)
  actions
}

fn Node.wake(edit self, timer: Timer, now: Reading) -> List<Action> {
  match timer {
    :votes_due(id, pause) => @step_round(id, :votes_due(pause), now)
    :limit_reached(id) => @step_round(id, :limit_reached, now)
    :commit_wait(id) => @step_round(id, :commit_wait_over, now)
    :confirmations_due(id, pause) => @step_round(id, :confirmations_due(pause), now)
    :answer_due(query, pause) => @pricer.ask_again(query, pause)
    :early_query(from, query) => {
      _ = @held_queries.release_from_clock(from, query)
      @serve(from, query, now)
    }
  }
}

fn Node.follow_setting(edit self, timer: Timer, now: Reading) -> List<Action> {
  match timer {
    :commit_wait(id) => @step_round(id, :commit_wait_over, now)
    :early_query(from, query) => {
      // A repeat of the query may already have got past the clock.
      was_held = @held_queries.release_from_clock(from, query)
      if was_held { @serve(from, query, now) } else { [] }
    }
    else => panic("a pause doesn't depend on the clock")
  }
}

fn Node.step_round(edit self, id: ChangeId, cue: Cue, now: Reading) -> List<Action> {
  edit round = @rounds.get(id) else panic("only a change's coordinator gets its votes and timers")
  actions = round.step(cue, now)
  if round.is_over() { _ = @open_rounds.swap_remove(id) }
  actions
}

fn Node.apply(edit self, id: ChangeId, outcome: Outcome, now: Reading) -> List<Action> {
  if @shard.outcomes.has(id) { return [] }
  names = @shard.items_awaiting(id)
  @shard.decide(id, outcome)

  var actions: List<Action> = [:tell(:applied(id, outcome))]
  for (from, query) in @held_queries.take_cleared(names, @shard.pending) {
    actions += [:tell(:released(query.pricing, id))] + @serve(from, query, now)
  }

  actions
}

fn Node.serve(edit self, from: NodeId, query: Query, now: Reading) -> List<Action> {
  found = @shard.read(query.item.name, query.timestamp, now)
  if found is not :too_early { _ = @held_queries.release_from_clock(from, query) }
  match found {
    :answer(version) => [:send(from, :answer(query, version))]
    :undecided(id) => {
      @held_queries.hold_for_changes(from, query)
      [:tell(:held(query.pricing, :undecided(id)))]
    }
    :too_early => {
      // It has one timer, however often it's asked.
      if not @held_queries.hold_for_clock(from, query) { return [] }
      delay = query.timestamp - now.latest
      [:tell(:held(query.pricing, :too_early)), :set_timer(delay, :early_query(from, query))]
    }
  }
}

fn Node.restart(edit self, now: Reading) -> List<Action> {
  claim stays_truthful(old self, self, result)
  claim waits_out_doubt(old self, self, now, result)
  claim prices_only_as_asked(old self, self, :restart, result)

  @held_queries = HeldQueries()
  var actions = @pricer.resume()
  for id in @open_rounds.keys() {
    invariant waits_out_doubt(old self, self, now, actions)

    actions += @step_round(id, :restart, now)
  }

  actions
}
