# Notes

## Open questions about the spec
- **Must a read repeat even when a clock is out of its bounds?** The spec says "always", so here it must. A shard saves the highest timestamp that it has answered for, and puts later changes above it.
- **What is a tariff?** The spec doesn't say. Here a price is cents per minute, and a plan names a price, some free seconds and a billing step. A call is priced whole by the tariff at its start, and rounded once, to the nearest cent, with a half going up.
- **May two overlapping changes get the same timestamp?** Here they may. A change only writes, so changes take no locks and never refuse each other. In a tie, the one further down the scenario wins, on every shard.

## Rules that must always hold
1. While clocks stay within their bounds, a change begun after another finished gets a larger timestamp.
2. A change's timestamp is no lower than what any of its shards proposed.
3. While clocks stay within their bounds, nobody sees a change until its timestamp has passed.
4. A read at a given timestamp always returns the same tariff, whatever crashes and whatever the clocks say. So it waits for any undecided change that could alter its answer.
5. Pricing a call again gives the same whole-cent amount.
6. A change takes effect on all of its shards, at one timestamp, or on none.
