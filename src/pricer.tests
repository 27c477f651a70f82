import ./change { ChangeId }
import ./tariff { Item, Plan }

const basic = Item { shard: 0, name: "basic" }
const local = Item { shard: 1, name: "local" }
const call = Call { plan: basic, started: 500, length: 90 }
const plan_query = Query { pricing: 3, item: basic, timestamp: 500 }
const price_query = Query { pricing: 3, item: local, timestamp: 500 }

const launch = ChangeId { number: 0, coordinator: 0 }

const plan_version = Version {
  timestamp: 9,
  change: launch,
  definition: :plan(Plan { price: local }),
}

const price_version = Version { timestamp: 9, change: launch, definition: :price(10) }

test "the plan and then its price are read at the call's start" {
  var pricer = Pricer()
  expect pricer.start(3, call)[0] == :send(0, :query(plan_query))
  expect pricer.take_answer(plan_query, plan_version)[0] == :send(1, :query(price_query))

  bill = Bill { call, plan_version, price_version }
  expect pricer.take_answer(price_query, price_version) == [:tell(:priced(3, bill))]
  expect bill.cents() == 15
  expect pricer.take_answer(price_query, price_version) == []
}

test "only the open question is repeated, and a repeated answer is ignored" {
  var pricer = Pricer()
  _ = pricer.start(3, call)
  _ = pricer.take_answer(plan_query, plan_version)
  expect pricer.take_answer(plan_query, plan_version) == []
  expect pricer.ask_again(plan_query, first_pause) == []
  expect pricer.ask_again(price_query, first_pause)[0] == :send(1, :query(price_query))
  expect pricer.resume()[0] == :send(1, :query(price_query))
}

test "a call with no plan or no price has no amount" {
  var pricer = Pricer()
  _ = pricer.start(3, call)
  expect pricer.take_answer(plan_query, none) == [:tell(:priced(3, Bill { call }))]
  expect Bill { call }.cents() is none and Bill { call, plan_version }.cents() is none
}
