# Tariffs that wait out doubt

Billing shards commit tariff changes with timestamps from uncertain clocks, and wait just long enough that timestamp order matches real order. This has the rules that each node follows, and a command that plays them on a simulated network, with drift and crashes.

    stet build
    tmp/main run scenarios/crash.txt             # timestamps, waits and priced calls
    tmp/main trace scenarios/crash.txt           # every step, with the true time and the clock's range
    tmp/main run scenarios/lying-clock.txt       # what a clock outside its bounds can break
    tmp/main run scenarios/schedule.txt          # changes that are scheduled and withdrawn
    tmp/main run scenarios/limit.txt             # changes with time limits of their own
    tmp/main invent --seed 7 | tmp/main run -    # a random scenario. --bad-clocks adds jumps
    tmp/main invent --schedules                  # adds schedules, withdrawals and calls around them

The first run prints these tables, and then checks the rules against the true time. `local@rise` is the price `local` as the change `rise` wrote it.

    change    begun  timestamp     wait  finished  proposals
    launch    0.000     14.001   16.012    18.012  abroad 1.001, home 14.001, plans 4.000
    rise    100.000    114.091   16.152   118.152  home 114.091
    summer  200.000    214.181  303.000   505.000  home 214.181, plans 205.101
    gouge   600.000    aborted        -   701.000  abroad 600.120

    call  timestamp     asked     wait  held by  plan          price         seconds  cents
    ann     115.000   115.000    5.152  rise     basic@launch  local@rise        125     38
    bob     250.000   250.000  258.000  summer   basic@summer  local@summer      125     13
    cy      620.000   620.000   83.000  gouge    basic@summer  local@summer      125     13
    ann     115.000  1000.000    4.000  -        basic@launch  local@rise        125     38

Times are in milliseconds. A change's wait runs from getting its timestamp to being announced, and a call's from being asked for to being priced. `run` exits with 1 if a rule was broken, and with 2 for bad input. Its `--seed` decides which packets are late, lost or repeated.

Two kinds of warning may come between the tables and the lines on clocks. Neither alters the exit code.

    x finished 1808.007 after its limit.
    Calls with no amount: 2.

Each change or withdrawal with `within` that commits after its limit gets the first, in line order. The second is printed if any call has no amount. A repriced call counts once, and zero cents is an amount.

## How it works
1. A change's coordinator asks each shard that it writes to for a vote. The shard proposes its clock's latest time, or a later one if it has already answered a read or committed there.
2. The timestamp is the highest proposal, or the coordinator's latest time when the change began, if that's higher.
3. The coordinator waits until its clock's earliest time is past the timestamp, and then announces the commit.
4. A call is priced by reading its plan, and then that plan's price, at the call's start. A shard holds a read while an undecided change could start at or before that timestamp, or could withdraw one that's scheduled by then.
5. When a node's clock is set, its commit waits, and the reads that it's holding for the clock, go by the new reading. src/alarms.stet picks out the settings that matter, so a long wait costs no more than a short one.

Start reading at src/node.stet, which joins round.stet, shard.stet and pricer.stet.

## Scenarios
    shard NAME holds plans|prices NAME...
    clock SHARD [doubt TIME] [offset TIME] [drift PPM]
    network [delay TIME] [jitter TIME] [loss PERCENT] [repeat PERCENT]
    at TIME change NAME via SHARD [from TIME] [within TIME]: WRITE; WRITE...
    at TIME withdraw CHANGE as NAME via SHARD [within TIME]
    at TIME call NAME via SHARD: plan PLAN seconds N [started TIME]
    at TIME reprice CALL via SHARD
    at TIME crash SHARD for TIME
    at TIME isolate SHARD for TIME
    at TIME jump SHARD by TIME

A WRITE is `PRICE rate CENTS_PER_MINUTE` or `PLAN price PRICE [free SECONDS] [step SECONDS]`. A TIME looks like `250us`, `40ms` or `1.5s`, in whole microseconds, and `#` starts a comment. Declare a name before using it.

Clocks are set every 10 s. A clock is then off by its `offset` and admits to its `doubt`, which is 4ms by default. The error grows by `drift` parts per million, and the doubt by 500. A `jump` lasts until the clock is next set. By default the network takes 1ms and loses nothing.

## Scheduling and withdrawing
A change with `from` commits like any other, and starts at the later of that time and its timestamp. A read gets the version with the latest start at or before its own timestamp, so an ordinary change made meanwhile lasts only until the scheduled one starts.

A withdrawal is a change too, on the same shards. If it commits with a timestamp at or before `from`, the scheduled change never starts. A later one does nothing. These lines are from scenarios/schedule.txt:

    at 1s change rise via plans from 60s: local rate 12
    at 2s change promo via plans from 90s: local rate 5
    at 70s withdraw promo as undo via plans
    at 80s withdraw rise as regret via plans

They add this table to the report:

    scheduled       from     starts  late by  withdrawn by  too late
    rise       60000.000  60000.000        -  -             regret
    promo      90000.000  withdrawn        -  undo          -

## Time limits
A change waits 3.15 s for its votes. With `within`, a change or a withdrawal waits that long instead, counted from its `begun` time. If a vote is still missing then, it's aborted. In scenarios/limit.txt, a shard is down for five seconds:

    at 1s crash abroad for 5s
    at 2s change rise via plans within 200ms: local rate 12; roam rate 60
    at 2s withdraw promo as undo via plans within 10s

The rise gives up early and lets go of the calls that it held, while the withdrawal outlasts the crash:

    change     begun  timestamp    wait  finished  proposals
    rise    2000.000    aborted       -  2200.000  home 2006.001
    undo    2000.000   8359.176  15.361  8367.361  abroad 8359.176

A missing vote is asked for again after 50 ms, and then at doubling pauses of up to a minute. With `within`, a pause is at most half the time left until the limit, rounded down to a microsecond, but never under 50 ms. So **a long limit still has long pauses:** a shard that's back may not be asked for up to a minute, and that can make a withdrawal too late.

A change or a withdrawal that's handed to a crashed coordinator waits for it. If it has waited for its whole limit or longer, counted from its line's time, it's aborted at the restart. Otherwise it begins then, with its whole limit. So **a change that waited less than its limit can still overtake a later one,** and override it.

**A limit doesn't end a commit wait.** A change whose votes are in before its limit commits after the usual wait, even if it then finishes after the limit. The wait grows with the clocks' doubt, and a bad clock can draw it out further. The report says how late it was. Finishing exactly at the limit isn't late.

## What's proved
These hold for any number of nodes, however messages are lost, repeated or reordered, and whenever nodes restart (src/guarantees.stet and src/cluster.stet).

If every clock has stayed within its bounds since the run began:
- A change begun after another finished gets a larger timestamp.
- No shard stores a change, and no bill shows one, until its timestamp has passed.

Once any clock has been out of its bounds, those two aren't promised for the rest of the run, even after it's set right.

Whatever the clocks say:
- A committed change has a vote from every shard that it writes to, and a timestamp no lower than any of their proposals. How a change ended is never taken back, and no two shards disagree about it.
- An aborted change is committed on no shard and bills no call.
- A change that waited its whole limit for its coordinator is aborted as it begins, and so never commits. That the simulator measures the wait from the line's time is only tested.
- A commit is announced only once its coordinator's clock says that the timestamp has passed. No later step announces it again, however often the clock is set.
- A shard stores only what committed changes wrote to it, at their timestamps. Once it has heard of a commit, it stores all that the change wrote there, unless the change is withdrawn in time.
- A coordinator counts a commit or an abort as delivered only once each of the change's shards has recorded it.
- A read gets the last version of its plan or price to start at or before its timestamp, or nothing if there's none. Only versions that are committed, and not withdrawn in time, count. Between equal starts the higher timestamp wins, and then the change further down the scenario.
- Nothing that commits later alters a read's answer.
- A bill is for the call that was asked about. It has the plan that was in force at the call's start, and that plan's price at that time, so two bills for one call have the same tariff and amount.
- No call is billed by a change whose timestamp or `from` is after the call's start.
- No call is billed by a change that's withdrawn in time, and a change starts with all of its writes at one time, or never. These two assume that a withdrawal carries its change's own `from` and writes. That the parser gives it those is only tested.

These are proved of single functions, and not of whole runs:
- A bill's amount is the nearest whole cent to the cost of its call's billed time, under the plan and the price on the bill.
- A shard proposes its clock's latest time, or else just past the last timestamp that it has promised to stay above. That it promises no more than its reads and commits need is only tested.
- A shard's clock holds a read only if it says that the timestamp is still to come, and the shard hasn't already promised to stay above it.
- Apart from the clock, only an undecided change to the same plan or price holds a read. A scheduled change, or its withdrawal, holds no read from before the `from` time. A withdrawal holds none at all on a shard that proposed too late. Of the changes in a read's way, the shard names the one with the lowest proposal.
- A timestamp is no higher than the votes, and the coordinator's clock when the change began, require. A commit wait's timer is set for exactly the time that the clock says is left.
- A coordinator that's told of a setting during a commit wait announces the change if its timestamp has surely passed, and otherwise waits for exactly what's now left. That it's told of the right settings is only tested.
- A change that waited its whole limit for its coordinator asks for no votes as it begins. No other change is aborted as it begins.
- Any other change with `within` gets a timer for its whole limit, and is aborted if it has no timestamp when that fires. Nothing else aborts it but its coordinator's restart. Once it has a timestamp nothing does, so it may finish after its limit.
- When a change with `within` asks again for votes, its next pause is 50 ms, or else longer and at most half of what it counts as left until its limit. That it counts rightly, and the pauses' exact lengths, are only tested.

Three things about limits are only tested: that the timer fires on time and before any vote in that microsecond, that a change gets its timestamp as soon as its votes are in, and that one without `within` waits 3.15 s for them.

## Where the proofs stop
- They say that nothing wrong happens, and not that anything happens. Nodes that ignored every message would meet them.
- They begin with the changes, calls and clock readings that are handed to the cluster, and end with the outcomes and bills that it hands back. The parser, the simulator, the audit and what's printed are outside them.
- Assumed: nodes follow the rules, a step is saved whole before its messages leave, and a crash never damages what was saved.

## What's only tested or checked
- Tested on random runs, with and without schedules: that every change and call finishes once, and that each participant hears the outcome. The runs are compared with the audit and with a plain model, and every write is read back.
- Also tested on random cases: that a held read is answered as soon as the last change in its way is decided, that the trace accounts for every message and commit wait, that the report counts the calls with no amount, and that a time is read exactly or refused.
- Tested on random runs around settings: that a change is announced just when a node that looked at every setting would, that a read is held by the clock no longer than by such a node, and that a bystander's bad clock alters no other node's steps. If a coordinator stays up through a commit wait, and its own clock stays within its bounds and doesn't jump, the same runs test that it announces within a microsecond of that clock allowing it, whatever the drift and the other clocks.
- Tested on random runs with limits: that a change is aborted just when a plain model says, that one which waited its whole limit for its coordinator never commits, that the audit and the bills still agree, that the report names just the commits that are late, that a shard which is back in good time gets to vote, and that a limit which is too far off to abort a change or hurry a request alters no step of the run.
- Tested on examples: the parser, what's printed, the speed of large runs, that `from` raises no proposal and lengthens no commit wait, that an idle setting isn't in the trace, and that the simulator's losses, repeats, delays and outages really happen.
- The audit is tested on forged runs at the edge of each rule, and its check of the order against one that compares every pair. It sees a shard's versions only through the calls that a scenario prices.
- Checked on every step, with a panic if false: a change begins only once and on its own coordinator, a message comes from the node that may send it, and a shard is only told to commit what it voted for, at or above its proposal.
