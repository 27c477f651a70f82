# Tariffs that wait out doubt

A telecom operator keeps its prices and plans on separate machines, called shards, and must later prove which tariff applied to each call. No shard knows the exact time: its clock gives only an earliest and a latest possible time. So each change to the tariff gets a timestamp, and stays hidden until that time has surely passed. That wait makes the order of the timestamps match the real order, and a call costs the same whenever it's priced.

This program has the rules that each shard follows, and a command that plays them on a simulated network, with drifting clocks and crashes. Use it to see how long changes and calls have to wait, and what a fault can and can't break.

## Playing a scenario
A scenario is a text that names the shards, and says what happens when. In this one a price goes up, Bob's call starts while that change is still hidden, and Ann's earlier call is priced again afterwards. Run it from the project's folder:

    stet build
    tmp/main run - <<'END'
    shard plans holds plans basic
    shard home holds prices local
    at 0s change launch via plans: basic price local; local rate 10
    at 1s call ann via plans: plan basic seconds 120
    at 2s change rise via plans: local rate 12
    at 2007ms call bob via plans: plan basic seconds 120
    at 3s reprice ann via home
    END

The run prints this report:

    Times are in milliseconds.

    change     begun  timestamp   wait  finished  proposals
    launch     0.000      5.001  7.007     9.007  home 5.001, plans 4.000
    rise    2000.000   2006.001  9.008  2011.008  home 2006.001

    call  timestamp     asked   wait  held by  plan          price         seconds  cents
    ann    1000.000  1000.000  2.000  -        basic@launch  local@launch      120     20
    bob    2007.000  2007.000  6.008  rise     basic@launch  local@rise        120     24
    ann    1000.000  3000.000  2.000  -        basic@launch  local@launch      120     20

    No clock was seen out of its bounds.
    ok      a change begun after another finished has a larger timestamp
    ok      no timestamp is below a participant's proposal
    ok      no change was seen until its timestamp had passed
    ok      each change ended the same way on all of its shards
    ok      each read agrees with the final history
    ok      each repriced call cost the same

A change's wait runs from getting its timestamp to being announced, and a call's from being asked for to being priced. `local@rise` is the price `local` as the change `rise` wrote it. Bob's call was held until the rise was announced, and got the new price, while Ann's cost 20 cents both times. The last lines check the rules against the true time, which only the simulator knows.

`run` exits with 1 if a rule was broken, and with 2 for bad input. Its `--seed` decides which packets are late, lost or repeated. Here are some more things to try:

    tmp/main run scenarios/crash.txt             # a coordinator that crashes twice
    tmp/main trace scenarios/crash.txt           # every step, with the true time and the clock's range
    tmp/main run scenarios/lying-clock.txt       # what a clock outside its bounds can break
    tmp/main run scenarios/schedule.txt          # changes that are scheduled and withdrawn
    tmp/main run scenarios/limit.txt             # changes with time limits of their own
    tmp/main invent --seed 7 | tmp/main run -    # a random scenario. --bad-clocks adds jumps
    tmp/main invent --schedules                  # adds schedules, withdrawals and calls around them

Two kinds of warning may come between the tables and the lines on clocks. Neither alters the exit code.

    x finished 1808.007 after its limit.
    Calls with no amount: 2.

Each change or withdrawal with `within` that commits after its limit gets the first, in line order. The second is printed if any call has no amount. A repriced call counts once, and zero cents is an amount.

## How it works
Each shard runs on a node of its own. The node that a change is handed to, with `via`, is its coordinator.

1. The coordinator asks each shard that the change writes to for a vote. The shard proposes its clock's latest time, or a later one if it has already answered a read or committed there.
2. The timestamp is the highest proposal, or the coordinator's latest time when the change began, if that's higher.
3. The coordinator waits until its clock's earliest time is past the timestamp, and then announces the commit.
4. A call is priced by reading its plan, and then that plan's price, at the call's start. A shard holds a read while an undecided change could start at or before that timestamp, or could withdraw one that's scheduled by then.
5. When a node's clock is set, its commit waits, and the reads that it's holding for the clock, go by the new reading.

## Writing a scenario
Each line of a scenario has one of these forms:

    shard NAME holds plans|prices NAME...
    clock SHARD [doubt TIME] [offset TIME] [drift PPM]
    network [delay TIME] [jitter TIME] [loss PERCENT] [repeat PERCENT]
    at TIME change NAME via SHARD [from TIME] [within TIME]: WRITE; WRITE...
    at TIME withdraw CHANGE as NAME via SHARD [within TIME]
    at TIME call NAME via SHARD: plan PLAN seconds N [started TIME]
    at TIME reprice CALL via SHARD
    at TIME crash SHARD for TIME
    at TIME isolate SHARD for TIME
    at TIME jump SHARD by TIME

A WRITE is `PRICE rate CENTS_PER_MINUTE` or `PLAN price PRICE [free SECONDS] [step SECONDS]`. A TIME looks like `250us`, `40ms` or `1.5s`, in whole microseconds, and `#` starts a comment. Declare a name before using it.

Clocks are set every 10 s. A clock is then off by its `offset` and admits to its `doubt`, which is 4ms by default. The error grows by `drift` parts per million, and the doubt by 500. A `jump` lasts until the clock is next set. By default the network takes 1ms and loses nothing.

## Scheduling and withdrawing
A change with `from` commits like any other, and starts at the later of that time and its timestamp. A read gets the version with the latest start at or before its own timestamp, so an ordinary change made meanwhile lasts only until the scheduled one starts.

A withdrawal is a change too, on the same shards. If it commits with a timestamp at or before `from`, the scheduled change never starts. A later one does nothing. These lines are from scenarios/schedule.txt:

    at 1s change rise via plans from 60s: local rate 12
    at 2s change promo via plans from 90s: local rate 5
    at 70s withdraw promo as undo via plans
    at 80s withdraw rise as regret via plans

They add this table to the report:

    scheduled       from     starts  late by  withdrawn by  too late
    rise       60000.000  60000.000        -  -             regret
    promo      90000.000  withdrawn        -  undo          -

## Time limits
A change waits 3.15 s for its votes. With `within`, a change or a withdrawal waits that long instead, counted from its `begun` time. If a vote is still missing then, it's aborted. In scenarios/limit.txt, a shard is down for five seconds:

    at 1s crash abroad for 5s
    at 2s change rise via plans within 200ms: local rate 12; roam rate 60
    at 2s withdraw promo as undo via plans within 10s

The rise gives up early and lets go of the calls that it held, while the withdrawal outlasts the crash:

    change     begun  timestamp    wait  finished  proposals
    rise    2000.000    aborted       -  2200.000  home 2006.001
    undo    2000.000   8359.176  15.361  8367.361  abroad 8359.176

A missing vote is asked for again after 50 ms, and then at doubling pauses of up to a minute. With `within`, a pause is at most half the time left until the limit, rounded down to a microsecond, but never under 50 ms.

A change or a withdrawal that's handed to a crashed coordinator waits for it. If it has waited for its whole limit or longer, counted from its line's time, it's aborted at the restart. Otherwise it begins then, with its whole limit.

## Known limits
- **A limit doesn't end a commit wait.** A change whose votes are in before its limit commits after the usual wait, even if it then finishes after the limit. The wait grows with the clocks' doubt, and a bad clock can draw it out further. The report says how late it was. Finishing exactly at the limit isn't late.
- **A limit doesn't bound how long calls are held.** They wait until their shard hears from a crashed or isolated coordinator, since shards have no replicas.
- **A long limit still has long pauses.** A shard that's back may not be asked for up to a minute, and that can make a withdrawal too late.
- **A change that waited less than its limit for its coordinator can still overtake a later one,** and override it.
- **A clock that jumps an hour ahead can stall its shard's later changes and withdrawals for that hour,** even though it's set right within ten seconds.
- **Some large runs are slow.** The work grows with the square of an outage, as each waiting call asks again every minute. Very many schedules on one price are slow too, if they are withdrawn or entered latest first.

## What's proved, and what's only tested
What's proved of **every run** holds for any number of nodes, however messages are lost, repeated or reordered, and whenever nodes restart. It holds whatever the clocks say, unless it names them. What's proved of **one step** is about a single function, and not a whole run.

### Timestamps follow the real order
Proved of every run:
- If every clock has stayed within its bounds since the run began, a change begun after another finished gets a larger timestamp. Nor does any shard store a change, or any bill show one, until its timestamp has passed. Once any clock has been out of its bounds, those two aren't promised for the rest of the run, even after it's set right.
- A committed change has a vote from every shard that it writes to, and a timestamp no lower than any of their proposals.
- A commit is announced only once its coordinator's clock says that the timestamp has passed. No later step announces it again, however often the clock is set.

### A call always costs the same
Proved of every run:
- A read gets the last version of its plan or price to start at or before its timestamp, or nothing if there's none. Only versions that are committed, and not withdrawn in time, count. Between equal starts the higher timestamp wins, and then the change further down the scenario. Nothing that commits later alters the answer.
- A bill is for the call that was asked about. It has the plan that was in force at the call's start, and that plan's price at that time, so two bills for one call have the same tariff and amount.
- No call is billed by a change that's aborted or withdrawn in time, or whose timestamp or `from` is after the call's start.

It's proved of one step that a bill's amount is the nearest whole cent to the cost of its call's billed time, under the plan and the price on the bill.

It's only tested, on random runs, that every call does get priced, and just once. Those runs' bills are also compared with the audit and with a plain model.

### A change happens everywhere or nowhere
Proved of every run:
- How a change ended is never taken back, and no two shards disagree about it. An aborted change is committed on no shard.
- A shard stores only what committed changes wrote to it, at their timestamps. Once it has heard of a commit, it stores all that the change wrote there, unless the change is withdrawn in time.
- A change starts with all of its writes at one time, or never.
- A coordinator counts a commit or an abort as delivered only once each of the change's shards has recorded it.

It's only tested, on random runs, that every change does finish, and that each of its shards hears the outcome. Those runs also read back every write.

### Nothing waits longer than it has to
Proved of one step:
- A shard proposes its clock's latest time, or else just past the last timestamp that it has promised to stay above. A timestamp is no higher than the votes, and the coordinator's clock when the change began, require.
- A commit wait's timer is set for exactly the time that the clock says is left. A coordinator that's told of a setting during the wait announces the change if its timestamp has surely passed, and otherwise waits for exactly what's now left.
- A shard's clock holds a read only if it says that the timestamp is still to come, and the shard hasn't already promised to stay above it.
- Apart from the clock, only an undecided change to the same plan or price holds a read. A scheduled change, or its withdrawal, holds no read from before the `from` time. A withdrawal holds none at all on a shard that proposed too late. Of the changes in a read's way, the shard names the one with the lowest proposal.

Only tested:
- A shard promises no more than its reads and commits need, and `from` raises no proposal and lengthens no commit wait.
- A change gets its timestamp as soon as its votes are in, and a held read is answered as soon as the last change in its way is decided.
- A node is told of the right settings. On random runs, a change is announced just when a node that looked at every setting would, and a read is held by the clock no longer than by such a node.
- If a coordinator stays up through a commit wait, and its own clock stays within its bounds and doesn't jump, it announces within a microsecond of that clock allowing it, whatever the drift. A bystander's bad clock alters no other node's steps.

### A change gives up at its limit
It's proved of every run that a change which waited its whole limit for its coordinator is aborted as it begins, and so never commits.

Proved of one step:
- Such a change asks for no votes as it begins, and no other change is aborted as it begins.
- Any other change is aborted if it has no timestamp when the timer for its limit fires. Nothing else aborts it but its coordinator's restart, and once it has a timestamp nothing does. With `within`, that timer is set as it begins, for the whole limit.
- When a change with `within` asks again for votes, its next pause is 50 ms, or else longer and at most half of what it counts as left until its limit.

Only tested:
- The wait for a coordinator is measured from the line's time.
- The timer for `within` fires on time, and before any vote in that microsecond. A change without `within` waits 3.15 s for its votes.
- The time left is counted rightly, the pauses have their exact lengths, and a shard that's back in good time gets to vote.
- On random runs with limits, a change is aborted just when a plain model says, and the audit and the bills still agree. A limit that's too far off to abort a change or hurry a request alters no step of the run.

### What's printed is what happened
The parser, the simulator, the audit and what's printed are only tested:
- On examples, the tests cover the parser, the report, the trace and the speed of large runs. They also see that the simulator's losses, repeats, delays and outages really happen.
- On random cases, a time is read exactly or refused, and the trace accounts for every message and commit wait. The report counts the calls with no amount, and names just the commits that are late.
- The audit is tested on forged runs at the edge of each rule, and its check of the order against one that compares every pair. It sees a shard's versions only through the calls that a scenario prices.

### Where the proofs stop
- They say that nothing wrong happens, and not that anything happens. Nodes that ignored every message would meet them.
- They begin with the changes, calls and clock readings that are handed to the cluster, and end with the outcomes and bills that it hands back.
- They assume that nodes follow the rules, that a step is saved whole before its messages leave, and that a crash never damages what was saved.
- Two of them assume that a withdrawal carries its change's own `from` and writes: that no call is billed by a withdrawn change, and that a change's writes start together. That the parser gives it those is only tested.
- Some things are checked on every step instead, with a panic if they're false. A change begins only once and on its own coordinator, a message comes from the node that may send it, and a shard is only told to commit what it voted for, at or above its proposal.

## Finding your way in the code
Start reading at src/node.stet, which joins round.stet, shard.stet and pricer.stet. What's proved of every run is in cluster.stet and guarantees.stet, and the rules for a node's steps are in node_claims.stet. The simulator is simulation.stet, and alarms.stet decides when its timers fire.

A module's own tests are beside it. Tests of whole runs are filed by subject, in faults.tests, clocks.tests, schedules.tests, limits.tests and whole_runs.tests, and they share helpers.tests and models.tests. To check a change, run `stet prove --thorough` and then `stet test --thorough --scripts`. NOTES.md has the rules that must always hold.
