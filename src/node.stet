// The rules that every node follows. A node holds a shard, coordinates the changes that are handed
// to it, and prices the calls that are. It knows the time only from its own clock's readings.
import ./bill { Call }
import ./change { Change, ChangeId, Outcome }
import ./pricer { Pricer }
import ./protocol { Action, Message, PricingId, Query, Timer }
import ./round { Cue, Round }
import ./shard { Shard }
import ./tariff { NodeId }
import ./timing { Reading }

// All but the waiting queries is saved before a step's actions are carried out, and survives a
// crash.
pub type Node {
  pub readonly shard: Shard = Shard(),
  pub readonly rounds: Map<ChangeId, Round> = Map(),
  open_rounds: Set<ChangeId> = Set(),
  pub readonly pricer: Pricer = Pricer(),
  held_queries: Map<ChangeId, Set<(NodeId, Query)>> = Map(),
  early_queries: Set<(NodeId, Query)> = Set(),  // Each has one timer, however often it's asked.
}

// What makes a node act, other than a message. A crash loses the node's timers.
pub type Prompt = begin(Change) | price(PricingId, Call) | timer(Timer) | restart

pub fn Node.new() -> Node { Node {} }

pub fn Node.handle(edit self, prompt: Prompt, now: Reading) -> List<Action> {
  match prompt {
    :begin(change) => @begin(change, now)
    :price(pricing, call) => @pricer.start(pricing, call)
    :timer(:votes_due(id, pause)) => @step_round(id, :votes_due(pause), now)
    :timer(:commit_wait(id)) => @step_round(id, :commit_wait_over, now)
    :timer(:confirmations_due(id, pause)) => @step_round(id, :confirmations_due(pause), now)
    :timer(:answer_due(query, pause)) => @pricer.ask_again(query, pause)
    :timer(:early_query(from, query)) => {
      _ = @early_queries.swap_remove((from, query))
      @serve(from, query, now)
    }
    :restart => @restart(now)
  }
}

pub fn Node.receive(edit self, from: NodeId, message: Message, now: Reading) -> List<Action> {
  match message {
    :prepare(id, writes) => [:send(from, :vote(id, @shard.prepare(id, writes, now)))]
    :vote(id, proposal) => @step_round(id, :vote(from, proposal), now)
    :decision(id, outcome) => @apply(id, outcome, now) + [:send(from, :confirmation(id))]
    :confirmation(id) => @step_round(id, :confirmation(from), now)
    :query(query) => @serve(from, query, now)
    :answer(query, version) => @pricer.take_answer(query, version)
  }
}

fn Node.begin(edit self, change: Change, now: Reading) -> List<Action> {
  require not @rounds.has(change.id)

  round = Round(change, now)
  @rounds[change.id] = round
  @open_rounds.add(change.id)
  round.start()
}

fn Node.step_round(edit self, id: ChangeId, cue: Cue, now: Reading) -> List<Action> {
  edit round = @rounds.get(id) else panic("only a change's coordinator gets its votes and timers")
  actions = round.step(cue, now)
  if round.is_over() { _ = @open_rounds.swap_remove(id) }
  actions
}

fn Node.apply(edit self, id: ChangeId, outcome: Outcome, now: Reading) -> List<Action> {
  if @shard.outcomes.has(id) { return [] }
  @shard.decide(id, outcome)

  var actions: List<Action> = [:tell(:applied(id, outcome))]
  if @held_queries.swap_remove(id) is some(queries) {
    for (from, query) in queries { actions += @serve(from, query, now) }
  }

  actions
}

fn Node.serve(edit self, from: NodeId, query: Query, now: Reading) -> List<Action> {
  match @shard.read(query.item.name, query.timestamp, now) {
    :answer(version) => [:send(from, :answer(query, version))]
    :undecided(id) => {
      @held_queries.get_or_insert(id, Set()).add((from, query))
      [:tell(:held(query.pricing, :undecided(id)))]
    }
    :too_early if @early_queries.has((from, query)) => []
    :too_early => {
      @early_queries.add((from, query))
      delay = query.timestamp - now.latest
      [:tell(:held(query.pricing, :too_early)), :set_timer(delay, :early_query(from, query))]
    }
  }
}

fn Node.restart(edit self, now: Reading) -> List<Action> {
  @held_queries.clear()
  @early_queries.clear()
  var actions = @pricer.resume()
  for id in @open_rounds.keys() { actions += @step_round(id, :restart, now) }
  actions
}
