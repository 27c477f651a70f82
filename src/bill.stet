// A call, and the versions of the tariff that applied to it.
import ./history { Version }
import ./tariff { Item, Plan, Rate, Seconds }
import ./timing { Micros }

pub data Call { plan: Item, started: Micros, length: Seconds }

// A version is none if nothing had been committed under its name when the call started.
pub data Bill { call: Call, plan_version: Version? = none, price_version: Version? = none }

pub fn Bill.plan(self) -> Plan? {
  :plan(plan) = (try @plan_version).definition else return none
  plan
}

pub fn Bill.rate(self) -> Rate? {
  :price(rate) = (try @price_version).definition else return none
  rate
}

// Returns none if the call had no tariff.
pub fn Bill.cents(self) -> Int? {
  // It's what the whole call costs under the two versions on the bill.
  claim if @plan_version?.definition is some(:plan(plan))
      and @price_version?.definition is some(:price(rate)) {
    result == plan.cents(rate, @call.length)
  } else {
    result is none
  }

  (try @plan()).cents(try @rate(), @call.length)
}
