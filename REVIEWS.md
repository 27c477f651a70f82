# Reviews

## 2027-01-08, at 34ef74d

**No bug found,** beyond the departure from the ticket that NOTES.md already names. That's the first gap below.

### What I tried
- 30,000 random scenarios with limits, schedules, withdrawals, crashes, isolation, lossy networks and good and bad clocks, many with ties or around a setting. A separate model checked each bill, timestamp and abort time, and that each shard heard each outcome. With good clocks it also checked that no announcement was late. All agreed.
- The 23 given cases, and 500 runs of `invent --schedules` piped into `run`. All passed.
- A vote just at its limit and just before it, and odd times, rates and names. A scenario cut at every byte, doubled, behind a link, or with CRLF, tabs, a BOM or a byte that isn't UTF-8, and 4,000 with words swapped. Each was run or refused by line, with no panic.
- Large runs. A change on 30,000 shards took 3 s, and 1,000 calls that wait out a 30-day crash took 19 s. Time grows with the square of the schedules on one price: 25,000 and their withdrawals took 1.4 s, and 100,000 took 20 s.

### Gaps for the owner to decide
Each follows the rules in NOTES.md, and exits with 0 and every rule `ok`. Each input comes after these lines:

    shard a holds plans basic
    shard b holds prices local
    shard c holds prices roam
    at 0s change launch via a: basic price local; local rate 10; roam rate 50

**1. A change can finish long after its `within`, and hold calls all that time.** The ticket says that it finishes by its limit while its coordinator stays up, which here is 12.2 s.

    clock c doubt 2s
    at 12s change x via a within 200ms: local rate 12; roam rate 60
    at 12.1s call k via a: plan basic seconds 60

With every clock in bounds, `x` commits at 14.008 s and holds `k` for 1.9 s. The report doesn't say that the limit was missed. One bad clock makes it far worse. Here `x` finishes an hour late, and holds `k` for that hour, though `k` reads nothing on `c` and the clock is right again at 10 s:

    at 1s jump c by 1h
    at 2s change x via a within 200ms: local rate 12; roam rate 60
    at 3s call k via a: plan basic seconds 60

Should such a change be aborted before it gets a timestamp, as NOTES.md asks? If not, should the report mark it as late?

**2. A withdrawal can fail though its shard is back well before its limit.** It asks only at the doubling pauses, as the ticket says, and not once more as the limit nears.

    at 500ms change promo via a from 60s: local rate 5
    at 1s crash b for 5s
    at 2s withdraw promo as undo via a within 6s
    at 61s call k via a: plan basic seconds 60

`b` is back at 6 s, but the last request was at 5.15 s. So `undo` is aborted at 8 s, and `k` gets the price that was called off. The table of changes shows the abort, but `promo`'s row among the scheduled changes shows no sign of `undo`. A longer limit doesn't always help. With `from 90s`, a crash for `60s` and `within 1h`, `b` is back at 61 s, but isn't asked until 104.35 s, and `undo` is too late.

**3. A limit doesn't bound how long calls are held.** A shard lets them go only when it hears of the abort.

    at 2s change x via c within 200ms: local rate 12
    at 2001.5ms isolate c for 60s
    at 3s call k via a: plan basic seconds 60

`x` is aborted at 2.2 s, but holds `k` until 104.55 s, which is 42 s after `c` can be reached again. If `c` crashes for an hour instead, `k` waits for that hour.
