// The rules for pricing a call: read its plan, and then that plan's price, both at the timestamp of
// the call's start.
import ./bill { Bill, Call }
import ./history { Version }
import ./protocol { Action, PricingId, Query, first_pause, next_pause }
import ./timing { Micros }

pub type Pricer { pub readonly drafts: Map<PricingId, Bill> = Map() }

pub fn Pricer.new() -> Pricer { Pricer {} }

// The call that it's pricing under this number.
pub spec fn Pricer.call(self, pricing: PricingId) -> Call? { @drafts.get(pricing)?.call }

// Whether an unfinished bill relies on this answer about its plan.
pub spec fn Pricer.believes(self, query: Query, version: Version?) -> Bool {
  @drafts.get(query.pricing) is some(draft)
    and query.item == draft.call.plan
    and query.timestamp == draft.call.started
    and version is not none
    and draft.plan_version == version
}

// Whether the bill is made of just this answer, and of what the pricer believed before it.
pub spec fn Pricer.may_conclude(self, query: Query, version: Version?, bill: Bill) -> Bool {
  query.timestamp == bill.call.started
    and if bill.plan() is some(plan) {
      query.item == plan.price
        and bill.price_version == version
        and @believes(Query { ..query, item: bill.call.plan }, bill.plan_version)
    } else {
      query.item == bill.call.plan and bill.plan_version == version and bill.price_version is none
    }
}

pub fn Pricer.start(edit self, pricing: PricingId, call: Call) -> List<Action> {
  draft = Bill { call }
  @drafts[pricing] = draft
  ask(next_query(pricing, draft), first_pause)
}

pub fn Pricer.take_answer(edit self, query: Query, version: Version?) -> List<Action> {
  draft = @draft_awaiting(query) else return []
  if draft.plan() is not none {
    return @finish(query.pricing, Bill { ..draft, price_version: version })
  }

  with_plan = Bill { call: draft.call, plan_version: version }
  if with_plan.plan() is none { return @finish(query.pricing, with_plan) }
  @drafts[query.pricing] = with_plan
  ask(next_query(query.pricing, with_plan), first_pause)
}

pub fn Pricer.ask_again(self, query: Query, pause: Micros) -> List<Action> {
  if @draft_awaiting(query) is none { [] } else { ask(query, next_pause(pause)) }
}

pub fn Pricer.resume(self) -> List<Action> {
  claim every action in result { action is :send(_, :query(_)) | :set_timer(_, _) }

  var actions = List<Action>()
  for pricing, draft in @drafts { actions += ask(next_query(pricing, draft), first_pause) }
  actions
}

fn Pricer.draft_awaiting(self, query: Query) -> Bill? {
  draft = try @drafts.get(query.pricing)
  if next_query(query.pricing, draft) == query { draft } else { none }
}

fn Pricer.finish(edit self, pricing: PricingId, bill: Bill) -> List<Action> {
  _ = @drafts.swap_remove(pricing)
  [:tell(:priced(pricing, bill))]
}

fn next_query(pricing: PricingId, draft: Bill) -> Query {
  item = if draft.plan() is some(plan) { plan.price } else { draft.call.plan }
  Query { pricing, item, timestamp: draft.call.started }
}

fn ask(query: Query, pause: Micros) -> List<Action> {
  [:send(query.item.shard, :query(query)), :set_timer(pause, :answer_due(query, pause))]
}
