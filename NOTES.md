# Notes

## Open questions about the spec
None.

## Rules that must always hold
1. While clocks stay within their bounds, a change begun after another finished gets a larger timestamp.
2. A change's timestamp is no lower than what any of its shards proposed.
3. No change is announced before its coordinator's clock says that its timestamp has passed, or announced twice, however often the clock is set. While clocks stay within their bounds, nobody sees a change until its timestamp has passed.
4. If a coordinator stays up through a commit wait, and its own clock stays within its bounds and doesn't jump, it announces the change within a microsecond of that clock next saying that the timestamp has passed.
5. A read at a given timestamp always returns the same tariff, whatever crashes and whatever the clocks say. It gets its item's version with the latest start at or before that timestamp, whatever is scheduled or withdrawn afterwards. So it waits for any undecided change that could start by then, or could withdraw one that does.
6. A call is priced by the tariff in force at its start, so pricing it again gives the same whole-cent amount. Whatever the clocks say, it's never billed by a change that hasn't started, is withdrawn in time or is aborted.
7. A change starts with all of its writes on all of its shards, at one time, or never. If it's aborted, at its limit or otherwise, it's aborted on all of them.
8. While its coordinator stays up, a change that's waiting for a vote isn't aborted before its limit.
9. A change that waited its whole limit for its coordinator to begin it never commits.

## Other rules

### Prices and calls
- A call is priced whole, and rounded once, with half a cent going up.
- Writing a plan replaces all of it. By default it has no free seconds, and a step of one second.
- A call's timestamp is its `started` time, which is its line's time by default. It can't be priced before that.
- A call whose plan or price didn't exist yet has no amount, and shows `-`.

### Changes
- Overlapping changes may get the same timestamp, and never refuse each other.
- A change counts as begun after another finished if that's the order in the trace, even within one microsecond.
- Nothing tries an aborted change again. Neither an abort nor a late start breaks a rule, so neither alters the exit code.
- `from` can't be before its line's time.
- A withdrawal names a scheduled change from an earlier line. One that's in time stops the change even if that's undecided or hasn't begun. One that's too late does nothing, even if the change starts later still.
- `within` is above zero, and is elapsed time, whatever the clocks say. A vote that arrives just at that limit is too late, though `proposals` lists it. A withdrawal doesn't inherit its change's limit.
- An undecided scheduled change holds reads from the later of its `from` and the shard's proposal, and an undecided withdrawal holds them from that `from`. A change holds them until it's decided, even if it can no longer matter, as when it's already withdrawn.

### Clocks
- A node looks at a setting after the scenario's lines of that microsecond, even if it's isolated. A wait that's over by the new reading ends in that microsecond, and any other may get longer. A node that's down looks when it restarts. A node isn't told of a jump, however small.
- A wait lasts for the time that its node's clock said was left, or until a setting. A commit wait also keeps up with a clock that drifts by more than 500 parts per million, if that clock is within its bounds when it says that the timestamp has passed.

### Crashes and the network
- A crash loses a node's timers, the reads that it was holding and the packets that reach it while it's down. A call that's handed to it meanwhile is priced when it's back.
- A read or an outcome that gets no reply is sent again after 50 ms, and then at doubling pauses of up to a minute.
- A node's messages to itself take no time, but come after the scenario's other events of that microsecond.

### The report and the trace
- `held by` needn't name every change in a call's way. It names the one of those with the lowest proposal each time that a shard is asked, and the one whose outcome lets the read go. It says `(clock)` if a shard's clock held the read.
- The table of scheduled changes lists a change's committed withdrawals even if the change aborted.
- How late a change is counts from `begun` plus `within`, leaving out any wait for its coordinator before that. An abort is never called late, even at a restart after the limit.
- The trace leaves out a timer that finds nothing left to do, and a setting that changes nothing.

### Scenarios
- Events at the same time happen in the order of their lines. `clock` and `network` lines apply to the whole run, wherever they are.
- A time with a part of a microsecond is refused. Digits finer than a nanosecond are ignored.
- So that sums fit, a time is at most 365 days, and so are all the jumps together. A count of seconds is at most a billion, a rate is at most a million cents with three places, and drift is at most 100,000 parts per million. Loss and repeats are at most 99 percent.
