// Prices, plans, and what a call costs under them.

// These limits keep the product of a rate and a call's length within 64 bits.
pub const max_seconds = 1_000_000_000
pub const max_rate: FineCents = 1_000_000

pub type Seconds = Int where 0 <= it <= max_seconds
pub type Step = Int where 1 <= it <= max_seconds
pub type FineCents = Decimal(3)
pub type Rate = FineCents where 0 <= it <= max_rate  // Cents per minute.

pub type NodeId = Size

// The name of a price or a plan, and the shard that holds it.
pub data Item { shard: NodeId, name: Text }

// A call's first seconds are free, and the rest are billed in whole steps at the named price.
pub data Plan { price: Item, free: Seconds = 0, step: Step = 1 }

pub type Definition = price(Rate) | plan(Plan)

pub fn Plan.billed_seconds(self, length: Seconds) -> Int {
  // It's the fewest whole steps that cover what isn't free.
  claim result >= 0 and result % @step == 0 and result >= length - @free
  claim result == 0 or result - @step < length - @free

  max(length - @free, 0).ceil_div(@step) * @step
}

const units_per_cent = 1000

pub fn Plan.cents(self, rate: Rate, length: Seconds) -> Int {
  // It's the whole cent nearest to the exact amount, and a half goes up.
  claim -30_000 < result * 60_000 - @billed_seconds(length) * rate.units <= 30_000

  // Nobody is paid to make a call, or charged for one that fits in the free seconds.
  claim result >= 0
  claim if length <= @free { result == 0 }

  divisor = 60 * units_per_cent
  (@billed_seconds(length) * rate.units + divisor / 2) / divisor
}
