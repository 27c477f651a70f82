# Notes

## Open questions about the spec
None.

## Rules that must always hold
1. While clocks stay within their bounds, a change begun after another finished gets a larger timestamp.
2. A change's timestamp is no lower than what any of its shards proposed.
3. While clocks stay within their bounds, nobody sees a change until its timestamp has passed.
4. A read at a given timestamp always returns the same tariff, whatever crashes and whatever the clocks say. It gets its item's version with the latest start at or before that timestamp, whatever is scheduled or withdrawn afterwards. So it waits for any undecided change that could start by then, or could withdraw one that does.
5. A call is priced by the tariff in force at its start, so pricing it again gives the same whole-cent amount.
6. A change starts with all of its writes on all of its shards, at one time, or never.
7. If a coordinator stays up through a commit wait, and its own clock stays within its bounds and doesn't jump, it announces the change within a microsecond of that clock next saying that the timestamp has passed.
8. No change is announced before its coordinator's clock says so, or announced twice, however often the clock is set.
9. Whatever the clocks say, no call is billed by a change before that change starts, or by one that's withdrawn in time.
10. A change that's aborted, at its limit or otherwise, is aborted on all of its shards, and bills no call.
11. While its coordinator stays up, a change that's waiting for a vote isn't aborted before its limit.
12. A change that waited its whole limit for its coordinator never commits.

## Other rules
- A price is cents per minute, and a plan names a price, some free seconds and a billing step. A call is priced whole by the tariff at its start, and rounded once, to the nearest cent, with a half going up.
- A committed change starts at the later of its timestamp and its `from`, if it has one. `from` can't be before its line's time, and has no effect on a proposal or a commit wait.
- Overlapping changes may get the same timestamp, and never refuse each other. Between equal starts the higher timestamp wins, and then the one further down the scenario, on every shard.
- A withdrawal is a change on the shards of a scheduled change from an earlier line. It's in time if it commits with a timestamp at or before that change's `from`, and the change then never starts, even if it's undecided or hasn't begun. A later one does nothing, even if the change starts later still.
- An undecided scheduled change holds reads of its items from the later of its `from` and the shard's proposal. An undecided withdrawal holds them from that `from`, on a shard whose proposal for it is in time.
- An undecided change holds reads until it's decided, even if it can no longer matter, as when it's already withdrawn.
- The table of scheduled changes lists a change's committed withdrawals even if the change aborted. Starting late breaks no rule.
- When a node's clock is set, each wait on that clock goes by the new reading. A change whose timestamp has surely passed is announced in that microsecond. A read held by `(clock)` whose timestamp may have come is served, though an undecided change can still hold it. Any other waits for what the clock now says is left, which may be longer than before.
- Once a change has its timestamp, its wait goes only by what its coordinator's clock says from then on. It keeps up with a clock that drifts by more than 500 parts per million, if that clock is within its bounds when it says that the timestamp has passed. Otherwise a wait lasts for the time that its clock said was left, or until a setting.
- A node looks at a setting after the scenario's lines of that microsecond, even if it's isolated. One that's down looks when it restarts. A node isn't told of a jump, however small.
- A change is aborted if a vote is still missing at its limit, which is 3.15 s unless it has `within`. If its coordinator crashes before the votes are in, it's aborted at the restart, whatever the limit. Nothing tries it again. An abort breaks no rule, so it doesn't change the exit code.
- `within` is above zero. For the votes it's elapsed time from `begun`, whatever the clocks say. A vote that arrives in the limit's microsecond is too late, though `proposals` lists it. A withdrawal doesn't inherit its change's limit.
- A change whose votes are in before its limit commits after the usual wait, even if that ends after the limit. How late it is counts from `begun` plus `within`, leaving out any wait for its coordinator before that. The report never calls an abort late, even at a restart after the limit.
- Shards have no replicas, so a read that waits for a change waits as long as its coordinator is down. Every crash ends in a restart.
- A crash loses a node's timers, the reads that it was holding and the packets that reach it while it's down. A change or a call that's handed to it meanwhile begins when it's back.
- A change or a withdrawal that has waited for its crashed coordinator for its whole limit or longer, counted from its line's time, begins and is aborted at the restart. It asks for no votes, and its shards hear of the abort as usual. Only the wait to begin counts: one that had its timestamp before the crash still commits.
- A request is repeated after 50 ms, and then at doubling pauses of up to a minute. With `within`, a pause between requests for votes is at most half the time left until the limit, rounded down to a microsecond, but never under 50 ms.
- A node's messages to itself take no time, but come after the scenario's other events of that microsecond.
- A call's timestamp is its `started` time, which is its line's time by default. It can't be priced before that.
- A call whose plan or price didn't exist yet has no amount, and shows `-`. One that's held by `(clock)` reached a shard whose clock said that it hadn't started yet, and which had no read or commit that late.
- `held by` needn't name every change in a call's way. It names the one of those with the lowest proposal each time that a shard is asked, and the one whose outcome lets the read go.
- Writing a plan replaces all of it. By default it has no free seconds, and a step of one second.
- A change counts as begun after another finished if that's the order in the trace, even within one microsecond.
- The trace leaves out a timer that finds nothing left to do, and a setting that changes nothing.
- Events at the same time happen in the order of their lines. `clock` and `network` lines apply to the whole run, wherever they are.
- A time with a part of a microsecond is refused. Digits finer than a nanosecond are ignored.
- So that sums fit, a time is at most 365 days, and so are all the jumps together. A count of seconds is at most a billion, a rate is at most a million cents with three places, and drift is at most 100,000 parts per million. Loss and repeats are at most 99 percent.
