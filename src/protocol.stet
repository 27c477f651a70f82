// What nodes say to each other, and what a node asks of the machine that it runs on.
import ./bill { Bill }
import ./change { ChangeId, Outcome, Share }
import ./history { Version }
import ./tariff { Item, NodeId }
import ./timing { Edge, Micros, millisecond, second }

// Each time that a call is priced has its own number.
pub type PricingId = Size

pub data Query { pricing: PricingId, item: Item, timestamp: Micros }

// Any message may be lost, delayed, overtaken or delivered twice.
pub type Message =
  | prepare(ChangeId, Share)
  | vote(ChangeId, proposal: Micros)
  | decision(ChangeId, Outcome)
  | confirmation(ChangeId)
  | query(Query)
  | answer(Query, Version?)

// Returns the only node that may send this message, if there's just one.
pub fn Message.author(self) -> NodeId? {
  match self {
    :prepare(id, _) | :decision(id, _) => id.coordinator
    :answer(query, _) => query.item.shard
    :vote(_, _) | :confirmation(_) | :query(_) => none
  }
}

// A timer that repeats a request carries its own length, so that the next one can be longer.
pub type Timer =
  | votes_due(ChangeId, pause: Micros)
  | limit_reached(ChangeId)
  | commit_wait(ChangeId)
  | confirmations_due(ChangeId, pause: Micros)
  | answer_due(Query, pause: Micros)
  | early_query(from: NodeId, Query)

// The edge of the clock's range that the timer waits on, or none if it only measures a pause.
pub fn Timer.edge(self) -> Edge? {
  match self {
    :commit_wait(_) => :earliest
    :early_query(_, _) => :latest
    :votes_due(_, _) | :limit_reached(_) | :confirmations_due(_, _) | :answer_due(_, _) => none
  }
}

// Why a shard can't answer a query yet.
pub type Hold = undecided(ChangeId) | too_early

// What a node tells its users.
pub type Notice =
  | stamped(ChangeId, timestamp: Micros)  // The commit wait has begun.
  | finished(ChangeId, Outcome)
  | applied(ChangeId, Outcome)  // This node's shard has heard the outcome.
  | held(PricingId, Hold)
  | released(PricingId, ChangeId)  // That was the last undecided change in the read's way.
  | priced(PricingId, Bill)

pub type Action = send(to: NodeId, Message) | set_timer(delay: Micros, Timer) | tell(Notice)

pub const first_pause = 50 * millisecond
const longest_pause = 60 * second

// How long to wait for a reply, after waiting for `pause` in vain.
pub fn next_pause(pause: Micros) -> Micros { min(2 * pause, longest_pause) }
