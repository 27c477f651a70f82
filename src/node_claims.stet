// What the claims in node.stet mean: first the rules that a step keeps, and then their terms.
part of node

// A node says only what it stands by, and a prompt has it believe nothing new. So it's only by
// messages that nodes come to agree on votes, outcomes and reads.
pub spec fn stays_truthful(before: Node, after: Node, actions: [Action]) -> Bool {
  (every action in actions { after.may_do(action) }) and every sender: NodeId {
    every heard: Message {
      if after.believes(sender, heard) { before.believes(sender, heard) }
    }
  }
}

// A node keeps each change just as it was handed over, and what its clock said then. That reading
// is what puts a change's timestamp above those of the changes that had already finished.
pub spec fn begins_only_as_asked(before: Node, after: Node, prompt: Prompt, now: Reading) -> Bool {
  every id: ChangeId {
    if prompt is :begin(change, _) and change.id == id {
      after.begun(id) == now and identical(after.change(id), change)
    } else {
      after.begun(id) == before.begun(id) and identical(after.change(id), before.change(id))
    }
  }
}

// A node commits only at timestamps that have surely passed, and announces nothing early or twice.
pub spec fn waits_out_doubt(before: Node, after: Node, now: Reading, actions: [Action]) -> Bool {
  (every time: Micros {
    if time >= now.earliest and before.commits_are_before(time) { after.commits_are_before(time) }
  })
    and every action in actions {
      if action is :tell(notice) { before.may_announce(notice, now) }
    }
}

// After a setting, a change is announced, or waits for just what the clock now says is left.
pub spec fn follows_settings(
  before: Node,
  prompt: Prompt,
  now: Reading,
  actions: [Action],
) -> Bool {
  if prompt is :clock_set(:commit_wait(id))
      and before.rounds.get(id)?.stage is some(:waiting(timestamp)) {
    if timestamp < now.earliest {
      actions.has(:tell(:finished(id, :committed(timestamp))))
    } else {
      any action in actions {
        action is :set_timer(delay, :commit_wait(waiting))
          and waiting == id
          and delay == timestamp + 1 - now.earliest
      }
    }
  }
}

// A change is aborted at its limit, and not before it unless its coordinator crashes.
pub spec fn keeps_limits(before: Node, after: Node, prompt: Prompt, actions: [Action]) -> Bool {
  match prompt {
    // A stale change is aborted as it begins, and asks for no votes.
    :begin(change, waited) if change.is_stale(waited) => {
      aborts_no_other(before, after, change.id)
        and after.has_decided(change.id, :aborted)
        and actions.has(:tell(:finished(change.id, :aborted)))
        and every action in actions { action is not :send(_, :prepare(_, _)) }
    }
    // Any other isn't, and its `within` is timed from when it begins.
    :begin(change, _) => {
      aborts_no_other(before, after, change.id)
        and not after.has_decided(change.id, :aborted)
        and if change.limit is some(limit) {
          actions.has(:set_timer(limit, :limit_reached(change.id)))
        }
    }
    // The limit aborts it if a vote is still missing.
    :timer(:limit_reached(id)) if before.rounds.get(id)?.stage is some(:voting) =>
      aborts_no_other(before, after, id) and actions.has(:tell(:finished(id, :aborted)))
    :restart => true
    :price(_, _) | :timer(_) | :clock_set(_) => aborts_no_other(before, after, none)
  }
}

pub spec fn aborts_no_other(before: Node, after: Node, allowed: ChangeId?) -> Bool {
  every id: ChangeId {
    if after.has_decided(id, :aborted) { before.has_decided(id, :aborted) or allowed == id }
  }
}

// A node prices a call just as it was asked to, and only an answer can finish the bill.
pub spec fn prices_only_as_asked(
  before: Node,
  after: Node,
  prompt: Prompt,
  actions: [Action],
) -> Bool {
  (every pricing: PricingId {
    after.pricer.call(pricing)
      == if prompt is :price(asked, call) and asked == pricing {
        call
      } else {
        before.pricer.call(pricing)
      }
  }) and every action in actions { action is not :tell(:priced(_, _)) }
}

// The change that was handed to this node to coordinate.
pub spec fn Node.change(self, id: ChangeId) -> Change? { @rounds.get(id)?.change }

pub spec fn Node.has_decided(self, id: ChangeId, outcome: Outcome) -> Bool {
  @rounds.get(id) is some(round) and round.stage == :decided(outcome)
}

// Whether the node's saved state bears out a message from it to that recipient.
pub spec fn Node.stands_by(self, to: NodeId, message: Message) -> Bool {
  match message {
    :prepare(id, share) => @change(id) is some(change) and change.asks(to, share)
    :vote(id, proposal) => @shard.proposals.get(id) == proposal
    :decision(id, outcome) => @has_decided(id, outcome)
    :answer(query, version) => @shard.is_final(query.item.name, query.timestamp, version)
    :confirmation(id) => @shard.outcomes.has(id)
    :query(_) => true
  }
}

// A node never takes back a write, a vote, a decision or an answer.
pub spec fn Node.keeps_word_of(self, earlier: Node) -> Bool {
  every to: NodeId {
    every message: Message {
      if earlier.stands_by(to, message) { @stands_by(to, message) }
    }
  }
}

// This follows from `keeps_word_of`, but only by way of a message that carries the decision. The
// proofs of Node.restart, Cluster.prompt and Cluster.deliver have none to go by, and need it as is.
pub spec fn Node.keeps_decisions_of(self, earlier: Node) -> Bool {
  every id: ChangeId {
    every outcome: Outcome {
      if earlier.has_decided(id, outcome) { @has_decided(id, outcome) }
    }
  }
}

// Whether the node's saved state relies on this message from that sender.
pub spec fn Node.believes(self, sender: NodeId, message: Message) -> Bool {
  match message {
    :prepare(id, share) => sender == id.coordinator and identical(@shard.voted_for.get(id), share)
    :vote(id, proposal) => @rounds.get(id) is some(round) and round.votes.get(sender) == proposal
    :decision(id, outcome) => sender == id.coordinator and @shard.outcomes.get(id) == outcome
    :answer(query, version) => sender == query.item.shard and @pricer.believes(query, version)
    :confirmation(id) => @rounds.get(id) is some(round) and round.is_confirmed_by(sender)
    :query(_) => false
  }
}

pub spec fn Node.may_do(self, action: Action) -> Bool {
  match action {
    :send(to, message) => @stands_by(to, message)
    :tell(:finished(id, outcome)) => @has_decided(id, outcome)
    :tell(:applied(id, outcome)) => @shard.outcomes.get(id) == outcome
    :set_timer(delay, :limit_reached(id)) =>
      @rounds.get(id) is some(round) and round.ends_at_limit(delay)
    else => true
  }
}

// A node announces only a change that it hadn't decided, and a commit only once its clock allows.
pub spec fn Node.may_announce(self, notice: Notice, now: Reading) -> Bool {
  if notice is :finished(id, outcome) {
    not @has_decided(id, outcome)
      and if outcome is :committed(timestamp) { timestamp < now.earliest }
  }
}

// Whether all that the node has committed has a timestamp before this time.
pub spec fn Node.commits_are_before(self, time: Micros) -> Bool {
  every _, round in @rounds {
    if round.stage is :decided(:committed(timestamp)) { timestamp < time }
  }
}

// What the clock said when the node began this change.
pub spec fn Node.begun(self, id: ChangeId) -> Reading? { @rounds.get(id)?.begun }
