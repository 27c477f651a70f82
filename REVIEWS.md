# Reviews

## 2027-01-08, at 34ef74d

**No bug found,** beyond the departure from the ticket that NOTES.md already names. That's the first gap below.

### What I tried
- 30,000 random scenarios with limits, schedules, withdrawals, crashes, isolation, lossy networks and good and bad clocks, many with ties or around a setting. A separate model checked each bill, timestamp and abort time, and that each shard heard each outcome. With good clocks it also checked that no announcement was late. All agreed.
- The 23 given cases, and 500 runs of `invent --schedules` piped into `run`. All passed.
- A vote just at its limit and just before it, and odd times, rates and names. A scenario cut at every byte, doubled, behind a link, or with CRLF, tabs, a BOM or a byte that isn't UTF-8, and 4,000 with words swapped. Each was run or refused by line, with no panic.
- Large runs. A change on 30,000 shards took 3 s, and 1,000 calls that wait out a 30-day crash took 19 s. Time grows with the square of the schedules on one price: 25,000 and their withdrawals took 1.4 s, and 100,000 took 20 s.

### Gaps for the owner to decide
Each follows the rules in NOTES.md, and exits with 0 and every rule `ok`. Each input comes after these lines:

    shard a holds plans basic
    shard b holds prices local
    shard c holds prices roam
    at 0s change launch via a: basic price local; local rate 10; roam rate 50

**1. A change can finish long after its `within`, and hold calls all that time.** The ticket says that it finishes by its limit while its coordinator stays up, which here is 12.2 s.

    clock c doubt 2s
    at 12s change x via a within 200ms: local rate 12; roam rate 60
    at 12.1s call k via a: plan basic seconds 60

With every clock in bounds, `x` commits at 14.008 s and holds `k` for 1.9 s. The report doesn't say that the limit was missed. One bad clock makes it far worse. Here `x` finishes an hour late, and holds `k` for that hour, though `k` reads nothing on `c` and the clock is right again at 10 s:

    at 1s jump c by 1h
    at 2s change x via a within 200ms: local rate 12; roam rate 60
    at 3s call k via a: plan basic seconds 60

Should such a change be aborted before it gets a timestamp, as NOTES.md asks? If not, should the report mark it as late?

**2. A withdrawal can fail though its shard is back well before its limit.** It asks only at the doubling pauses, as the ticket says, and not once more as the limit nears.

    at 500ms change promo via a from 60s: local rate 5
    at 1s crash b for 5s
    at 2s withdraw promo as undo via a within 6s
    at 61s call k via a: plan basic seconds 60

`b` is back at 6 s, but the last request was at 5.15 s. So `undo` is aborted at 8 s, and `k` gets the price that was called off. The table of changes shows the abort, but `promo`'s row among the scheduled changes shows no sign of `undo`. A longer limit doesn't always help. With `from 90s`, a crash for `60s` and `within 1h`, `b` is back at 61 s, but isn't asked until 104.35 s, and `undo` is too late.

**3. A limit doesn't bound how long calls are held.** A shard lets them go only when it hears of the abort.

    at 2s change x via c within 200ms: local rate 12
    at 2001.5ms isolate c for 60s
    at 3s call k via a: plan basic seconds 60

`x` is aborted at 2.2 s, but holds `k` until 104.55 s, which is 42 s after `c` can be reached again. If `c` crashes for an hour instead, `k` waits for that hour.

## 2027-01-08, at 7d7842b

**One small bug found.** It alters waits and the report's line on clocks. I saw no wrong bill.

### What I tried
I looked where the review above didn't: at the trace, held reads, fast clocks, the options, and other large inputs.
- 20,000 random traces, checked by a separate model, with drift of up to a tenth, settings, jumps, crashes and lossy networks. It checked each clock reading, proposal, hold and release, and that the report's `asked`, `wait`, `held by` and clock lines match the trace. With good clocks, each of 93,000 commits was announced within a microsecond of its clock allowing it, and 35,000 of those were on a fast clock. All agreed.
- 1,500 runs of `invent` into `run`, with 2 to 50 shards, 0 to 200 events, negative seeds and `--bad-clocks`. Bad options, a folder, an empty file, a full disk, and about 80 odd times, numbers and lines. Each was run or refused plainly.
- 22 large runs. A million calls took 8 s, and a change of 200,000 writes took 0.4 s. Gap 5 has the slow one that a user is most likely to meet. Two others were slow on one price: 200,000 schedules, latest first, took 93 s, and 50,000 ordinary changes ahead of 50,000 schedules took 13 s.

Each input below comes after the same four lines as those above.

### Bug: a commit wait is drawn out by a bad clock that the report says wasn't seen

    shard d holds prices spare
    clock d drift 100000
    clock b doubt 2s drift 100000
    at 21s change x via b: local rate 12
    at 24s call ann via a: plan basic seconds 60
    at 10s call bob via d: plan basic seconds 60

The clock on `b` is fast, but always within its bounds. It says that the timestamp of `x` has passed at 24638.929. The clock on `d` leaves its bounds, but `d` has no part in `x`, and `bob` is priced 11 s before `x` begins.

**What it did.** Without the last line, `x` finishes at 24638.929, and `ann` waits 639.929. With it, `x` finishes at 25001.001, and `ann` waits 1002.001. Both runs exit with 0 and say `No clock was seen out of its bounds.` Every reading in the second run's trace is within its bounds, so nothing that's printed explains the extra 362 ms.

**The right answer.** Either `x` finishes at 24638.929 in both runs, or the second report names the clock on `d`. If no clock was seen out of its bounds, rule 7 in NOTES.md has `x` announced within a microsecond of that time. If one was, the report's line is false. Commit d22e181 took that same line for a bug, where a bad clock had drawn out a wait.

### More gaps for the owner to decide
Each follows the rules in NOTES.md.

**1. A change that waited for its coordinator overrides its own correction.** It begins at the restart, and `within` counts only from then.

    at 1s crash a for 1h
    at 2s change typo via a within 200ms: local rate 120
    at 30m change fix via b: local rate 12
    at 2h call k via a: plan basic seconds 60

`typo` commits half an hour after `fix`, so `k` costs 120 cents, with exit code 0. Handing both to `a` doesn't make it safe: they begin together, and `typo` still wins if it also writes `roam`, with `clock c doubt 10ms`. Should a limit count from the line's time? Should a node keep the order of the changes that waited for it?

**2. A withdrawal can finish long before its change begins, and still do nothing.** It's judged by `from`, as the ticket on schedules asked, and not by the real start.

    at 1s crash a for 1h
    at 2s change promo via a from 60s: local rate 5
    at 30m withdraw promo as undo via b
    at 2h call k via a: plan basic seconds 60

`undo` commits at 30 minutes, and is listed as too late. `promo` begins and starts half an hour after that, and bills `k`. The exit code is 0.

**3. Calls go unbilled, with exit code 0, if a plan moves to a price whose change aborted.**

    shard d holds prices new
    at 1s crash d for 5s
    at 2s change mk via a: new rate 20
    at 10s change move via a: basic price new
    at 11s call k via a: plan basic seconds 60

`move` commits. `k` shows `no new` and `-` for its cents, and every rule is `ok`. Pricing it again can never give it an amount. Should such a call change the exit code, or be counted under the table?

**4. A clock that's wrong for nine seconds stalls its shard's changes for an hour.** The ticket on settings said that billing mustn't stand still over such a clock. Calls aren't held here, but the tariff can't be altered.

    at 500ms change promo via a from 60s: local rate 5
    at 1s jump b by 1h
    at 2s change x via b: local rate 12
    at 20s change y via a: local rate 20
    at 30s withdraw promo as undo via a
    at 61s call k via a: plan basic seconds 60

Every clock is right from 10 s. Yet `y` and `undo` get timestamps above that of `x`, and finish at 3602 s. So `undo` is too late, though it began 30 s early, and `k` gets the price that was called off. This run does exit with 1, but names only `x`.

**5. A day's outage takes two minutes to play.** With `at 500ms crash b for 1d` and one call a second via `a` for that day, `run` took 117 s, against 0.4 s without the crash. Each waiting call asks again every minute, as the owner chose, so the work grows with the square of the outage.
