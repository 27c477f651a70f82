// A change's time limit, whether it's given by `within` or is the default.
import random
import server/scenarios { CommandResult, run_command }
import ./change { Limit }
import ./helpers {
  FewShards, any_length, broken_rules, entries_of, invented, ok_with, record_of, report_of,
  two_shard_trace, up_to_an_hour,
}
import ./main { with_tool }
import ./models { model_abort, model_cents }
import ./record { Record }
import ./report { Report }
import ./scenario { Scenario }
import ./timing { Micros }

// Waiting for votes.

test "a short limit aborts a change, and lets go of the calls that it held" {
  report = report_of("""
    at 1s crash c for 5s
    at 2s change rise via a within 200ms: local rate 12; roam rate 60
    at 2.1s call ann via a: plan basic seconds 60
    at 7s reprice ann via a
    """)

  expect report == ok_with("""
    change     begun  timestamp   wait  finished  proposals
    launch     0.000      5.001  7.007     9.007  a 4.000, b 5.001, c 5.001
    rise    2000.000    aborted      -  2200.000  b 2006.001

    call  timestamp     asked     wait  held by  plan          price         seconds  cents
    ann    2100.000  2100.000  102.000  rise     basic@launch  local@launch       60     10
    ann    2100.000  7000.000    2.000  -        basic@launch  local@launch       60     10
    """)
}

test "a long limit outlasts a shard's crash" {
  report = report_of("""
    at 1s crash c for 5s
    at 2s change rise via a within 10s: local rate 12; roam rate 60
    at 2.1s call ann via a: plan basic seconds 60
    at 9s call bob via a: plan basic seconds 60
    """)

  expect report == ok_with("""
    change     begun  timestamp    wait  finished  proposals
    launch     0.000      5.001   7.007     9.007  a 4.000, b 5.001, c 5.001
    rise    2000.000   8359.176  15.361  8367.361  b 2006.001, c 8359.176

    call  timestamp     asked      wait  held by  plan          price         seconds  cents
    ann    2100.000  2100.000  6269.361  rise     basic@launch  local@launch       60     10
    bob    9000.000  9000.000     2.000  -        basic@launch  local@rise         60     12
    """)
}

test "changes that begin together each end at their own limit" {
  report = report_of("""
    at 1s crash c for 60s
    at 2s change patient via a within 5s: roam rate 60
    at 2s change plain via a: roam rate 70
    at 2s change hasty via a within 1us: roam rate 80
    """)

  expect report == ok_with("""
    change      begun  timestamp   wait  finished  proposals
    launch      0.000      5.001  7.007     9.007  a 4.000, b 5.001, c 5.001
    patient  2000.000    aborted      -  7000.000  -
    plain    2000.000    aborted      -  5150.000  -
    hasty    2000.000    aborted      -  2000.001  -

    call  timestamp  asked  wait  held by  plan  price  seconds  cents
    """)
}

test "a vote in the limit's microsecond is too late, and one just before it counts" {
  report = report_of("""
    network delay 100ms
    at 1s change rise via a within 200ms: local rate 12
    at 2s change again via a within 200001us: local rate 13
    at 3s call ann via a: plan basic seconds 60 started 2s
    at 3s call bob via a: plan basic seconds 60
    """)

  expect report == ok_with("""
    change     begun  timestamp   wait  finished  proposals
    launch     0.000    104.050  0.000   200.000  a 4.000, b 104.050, c 104.050
    rise    1000.000    aborted      -  1200.000  b 1104.550
    again   2000.000   2105.050  0.000  2200.000  b 2105.050

    call  timestamp     asked     wait  held by  plan          price         seconds  cents
    ann    2000.000  3000.000  200.000  -        basic@launch  local@launch       60     10
    bob    3000.000  3000.000  200.000  -        basic@launch  local@again        60     13
    """)
}

test "a limit doesn't outlast its coordinator's crash, before or after the change begins" {
  report = report_of("""
    at 1s crash a for 2s
    at 2s change rise via a within 500ms: local rate 12
    at 4s crash c for 10s
    at 5s change gouge via a within 60s: roam rate 90
    at 6s crash a for 1s
    at 8s call ann via a: plan basic seconds 60
    """)

  expect report == ok_with("""
    change     begun  timestamp   wait  finished  proposals
    launch     0.000      5.001  7.007     9.007  a 4.000, b 5.001, c 5.001
    rise    3000.000    aborted      -  3000.000  -
    gouge   5000.000    aborted      -  7000.000  -

    call  timestamp     asked   wait  held by  plan          price         seconds  cents
    ann    8000.000  8000.000  2.000  -        basic@launch  local@launch       60     10
    """)
}

test "a withdrawal ends at its own limit, and not at its change's" {
  report = report_of("""
    at 1s change promo via a from 60s within 100ms: local rate 5
    at 2s isolate b for 1s
    at 2s withdraw promo as hasty via a within 300ms
    at 2s withdraw promo as undo via a
    at 61s call ann via a: plan basic seconds 60
    """)

  expect report == ok_with("""
    change     begun  timestamp    wait  finished  proposals
    launch     0.000      5.001   7.007     9.007  a 4.000, b 5.001, c 5.001
    promo   1000.000   1005.501   8.008  1010.008  b 1005.501
    hasty   2000.000    aborted       -  2300.000  -
    undo    2000.000   3556.776  10.559  3562.559  b 3556.776

    scheduled       from     starts  late by  withdrawn by  too late
    promo      60000.000  withdrawn        -  undo          -

    call  timestamp      asked   wait  held by  plan          price         seconds  cents
    ann   61000.000  61000.000  2.000  -        basic@launch  local@launch       60     10
    """)
}

test "a withdrawal with a long limit outlasts a shard's crash, and no call gets the price" {
  report = report_of("""
    at 1s change promo via a from 60s: local rate 5
    at 2s crash b for 5s
    at 2s withdraw promo as undo via a within 10s
    at 61s call ann via a: plan basic seconds 60
    """)

  expect report.rules_held and report.text.contains("withdrawn        -  undo ")
  expect report.text.contains("local@launch       60     10\n")
}

test "a limit is elapsed time, whatever the coordinator's clock says" {
  line = each("clock d drift 100000", "at 2s jump d by 1h", "at 2s jump d by -1h")
  record = record_of("""
    at 1s crash b for 1m
    at 1s change rise via d within 25s: local rate 12
    {line}
    """)

  expect record.changes[1].outcome == :aborted and record.changes[1].finished_at == 26_000_000
}

test "in one microsecond, `within` aborts its change first, and the default limit comes later" {
  aborted = two_shard_trace("""
    at 0s crash b for 1m
    at 0s change plain via a: local rate 1
    at 0s change limited via a within 3150ms: local rate 2
    """)
    .filter_map(entry => {
      :told(:finished(id, :aborted)) = entry.what else return none
      (entry.time, id.number)
    })

  expect aborted == [(3_150_000, 1), (3_150_000, 0)]
}

test "a limit of zero is refused by its line" with scenarios {
  input = """
    shard plans holds plans basic
    shard home holds prices local
    shard abroad holds prices roam
    at 0s change launch via plans: basic price local; local rate 10; roam rate 50
    at 2s change rise via plans within 0s: local rate 12
    """

  with_tool(() => {
    expect run_command("run -", input: input) == CommandResult {
      exit_code: 2,
      stderr: "tariffs: line 5: '0s' is too short: a limit can't be zero\n",
    }
  })
}

test "a trace shows the limit that aborts a change" with scenarios {
  input = """
    shard a holds prices
    shard b holds prices local
    at 0s change x via a within 2ms: local rate 1
    """

  with_tool(() => {
    expect run_command("trace -", input: input).stdout.contains("""
          2.000  [-2.001, 6.001]       a still lacks a vote for x, at its limit
          2.000  [-2.001, 6.001]       a announces that x is aborted
          2.000  [-2.001, 6.001]       a hears from b: I propose 5.001 for x
      """)
  })
}

test "a trace shows each request of a change without `within`, and its abort after 3.15s"
    with scenarios {
  input = """
    shard a holds plans basic
    shard b holds prices local
    at 0s crash b for 3151ms
    at 0s change x via a: local rate 12

    """

  stdout = """
        0.000  [-4.000, 4.000]       b crashes
        0.000  [-4.000, 4.000]       a begins x
        1.000  [-3.001, 5.001]       b misses from a: prepare x
       50.000  [45.975, 54.025]      a still lacks a vote for x
       51.000  [46.974, 55.026]      b misses from a: prepare x
      150.000  [145.925, 154.075]    a still lacks a vote for x
      151.000  [146.924, 155.076]    b misses from a: prepare x
      350.000  [345.825, 354.175]    a still lacks a vote for x
      351.000  [346.824, 355.176]    b misses from a: prepare x
      750.000  [745.625, 754.375]    a still lacks a vote for x
      751.000  [746.624, 755.376]    b misses from a: prepare x
     1550.000  [1545.225, 1554.775]  a still lacks a vote for x
     1551.000  [1546.224, 1555.776]  b misses from a: prepare x
     3150.000  [3144.425, 3155.575]  a still lacks a vote for x
     3150.000  [3144.425, 3155.575]  a announces that x is aborted
     3151.000  [3145.424, 3156.576]  b restarts
     3151.000  [3145.424, 3156.576]  b hears from a: x is aborted
     3151.000  [3145.424, 3156.576]  b records that x is aborted
     3152.000  [3146.424, 3157.576]  a hears from b: I have the outcome of x

    """

  with_tool(() => {
    expect run_command("trace -", input: input) == CommandResult { stdout }
  })
}

test "a vote that takes 3.15s is too late, unless the change has a longer limit" with scenarios {
  input = """
    shard a holds plans basic
    shard b holds prices local
    network delay 1575ms
    at 0s change x via a: local rate 12
    at 0s change y via a within 3150001us: local rate 9

    """

  stdout = """
    Times are in milliseconds.

    change  begun  timestamp   wait  finished  proposals
    x       0.000    aborted      -  3150.000  b 1579.788
    y       0.000   1579.788  0.000  3150.000  b 1579.788

    call  timestamp  asked  wait  held by  plan  price  seconds  cents

    No clock was seen out of its bounds.
    ok      a change begun after another finished has a larger timestamp
    ok      no timestamp is below a participant's proposal
    ok      no change was seen until its timestamp had passed
    ok      each change ended the same way on all of its shards
    ok      each read agrees with the final history
    ok      each repriced call cost the same

    """

  with_tool(() => {
    expect run_command("run -", input: input) == CommandResult { stdout }
  })
}

// Asking again as a limit nears.

test "a withdrawal asks again as its limit nears, and finds its shard back" {
  report = report_of("""
    at 500ms change promo via a from 60s: local rate 5
    at 1s crash b for 5s
    at 2s withdraw promo as undo via a within 6s
    at 61s call ann via a: plan basic seconds 60
    """)

  expect report == ok_with("""
    change     begun  timestamp    wait  finished  proposals
    launch     0.000      5.001   7.007     9.007  a 4.000, b 5.001, c 5.001
    promo    500.000    505.251   7.507   509.507  b 505.251
    undo    2000.000   6583.288  13.585  6590.585  b 6583.288

    scheduled       from     starts  late by  withdrawn by  too late
    promo      60000.000  withdrawn        -  undo          -

    call  timestamp      asked   wait  held by  plan          price         seconds  cents
    ann   61000.000  61000.000  2.000  -        basic@launch  local@launch       60     10
    """)
}

test "the last pauses before a limit are 50ms, and a change without one keeps the usual ones" {
  report = report_of("""
    at 1s isolate b for 1950ms
    at 1s isolate c for 1970ms
    at 2s change rise via a within 1000001us: local rate 12
    at 2s change gouge via a within 1000001us: roam rate 90
    at 2s change plain via a: roam rate 60
    """)

  expect report == ok_with("""
    change     begun  timestamp    wait  finished  proposals
    launch     0.000      5.001   7.007     9.007  a 4.000, b 5.001, c 5.001
    rise    2000.000   2975.235   9.977  2980.727  b 2975.235
    gouge   2000.000    aborted       -  3000.001  -
    plain   2000.000   3556.776  10.559  3562.559  c 3556.776

    call  timestamp  asked  wait  held by  plan  price  seconds  cents
    """)
}

// When a change that begins at zero asks for a vote that never comes.
fn requests_within(limit: Micros) -> List<Micros> {
  two_shard_trace("at 0s crash b for 2h\nat 0s change x via a within {limit}us: local rate 1")
    .filter(entry => entry.what is :missed(_, :prepare(_, _)))
    .map(entry => entry.time - 1000)
}

test requests_within {
  50_000  => [0]
  50_001  => [0, 50_000]
  250_003 => [0, 50_000, 150_000, 200_001, 250_001]
  350_000 => [0, 50_000, 150_000, 250_000, 300_000]
}

test "a vote is asked for at the usual pauses, or after half the time left, and not at the limit" (
  drawn: u32,
) {
  limit = each(3_150_000, 3_151_000, 240_000_000, Int(drawn) + 1)
  var expected = List<Micros>(), time = 0, usual = 50_000
  while time < limit {
    expected.push(time)
    half = (limit - time) / 2
    time += if half < 50_000 { 50_000 } else { min(usual, half) }
    usual = min(2 * usual, 60_000_000)
  }

  expect requests_within(limit) == expected
}

// A change, a scheduled change or a withdrawal of `promo`, for `d` to coordinate. Each needs a vote
// from `b`, which takes 2ms.
fn any_request(edit rng: random.Rng, name: Str, limit: Micros?) -> Text {
  within = limit.map(length => " within {length}us") else ""
  match rng.below(3) {
    0 => "change {name} via d{within}: local rate 1; spare rate 1"
    1 => "change {name} via d from 1d{within}: local rate 1"
    else => "withdraw promo as {name} via d{within}"
  }
}

const promo = "at 1s change promo via a from 1d: local rate 5\n"

test "a shard that's back with time to spare gets to vote before half of that is gone, or in 50ms" (
  seed: Int,
) {
  var rng = random.new(seed)
  spare = 52_000 + any_length(edit rng, up_to_an_hour)
  outage = any_length(edit rng, up_to_an_hour)
  fault = ["crash", "isolate"][rng.below(2)]
  request = any_request(edit rng, "x", outage + spare)
  change = record_of("{promo}at 2s {fault} b for {outage}us\nat 2s {request}").changes[2]
  expect change.timestamp() is not none
  expect change.stamped_at is some(time) and time <= 2_002_000 + outage + max(spare / 2, 50_000)
}

// Waiting for a crashed coordinator.

test "a change that waited an hour for its coordinator doesn't override its correction" {
  report = report_of("""
    at 1s crash a for 1h
    at 2s change typo via a: local rate 120
    at 30m change fix via b: local rate 12
    at 2h call ann via a: plan basic seconds 60
    """)

  expect report == ok_with("""
    change        begun    timestamp   wait     finished  proposals
    launch        0.000        5.001  7.007        9.007  a 4.000, b 5.001, c 5.001
    typo    3601000.000      aborted      -  3601000.000  -
    fix     1800000.000  1800004.000  8.006  1800008.006  b 1800004.000

    call    timestamp        asked   wait  held by  plan          price      seconds  cents
    ann   7200000.000  7200000.000  2.000  -        basic@launch  local@fix       60     12
    """)
}

test "what waited its whole limit is aborted at the restart, and what waited less begins" {
  report = report_of("""
    at 500ms change promo via b from 60s: local rate 5
    at 1s crash a for 5s
    at 2s change patient via a from 5s within 20s: local rate 12
    at 2s withdraw promo as undo via a
    at 2s call ann via a: plan basic seconds 60
    at 2850ms change stale via a: roam rate 70
    at 2850001us change fresh via a: roam rate 60
    at 5500ms change hasty via a within 500ms: local rate 2
    at 7s call bob via a: plan basic seconds 60
    at 61s call cy via a: plan basic seconds 60
    """)

  expect report == ok_with("""
    change      begun  timestamp    wait  finished  proposals
    launch      0.000      5.001   7.007     9.007  a 4.000, b 5.001, c 5.001
    promo     500.000    504.250   8.506   508.506  b 504.250
    patient  6000.000   6008.001  13.010  6015.010  b 6008.001
    undo     6000.000    aborted       -  6000.000  -
    stale    6000.000    aborted       -  6000.000  -
    fresh    6000.000   6008.001  13.010  6015.010  c 6008.001
    hasty    6000.000    aborted       -  6000.000  -

    scheduled       from     starts   late by  withdrawn by  too late
    promo      60000.000  60000.000         -  -             -
    patient     5000.000   6008.001  1008.001  -             -

    call  timestamp      asked   wait  held by  plan          price          seconds  cents
    ann    2000.000   6000.000  2.000  -        basic@launch  local@launch        60     10
    bob    7000.000   7000.000  2.000  -        basic@launch  local@patient       60     12
    cy    61000.000  61000.000  2.000  -        basic@launch  local@promo         60      5
    """)
}

test "scheduled changes that waited too long for their coordinator never start" {
  report = report_of("""
    at 50s crash d for 15s
    at 51s change extra via a from 80s: spare rate 5
    at 55s change rise via d from 60s: local rate 12
    at 55s change promo via d from 90s: local rate 1
    at 56s withdraw promo as undo via a
    at 61s call ann via a: plan basic seconds 60
    at 90s call bob via a: plan basic seconds 60
    at 91s reprice ann via a
    """)

  expect report == ok_with("""
    change      begun  timestamp    wait   finished  proposals
    launch      0.000      5.001   7.007      9.007  a 4.000, b 5.001, c 5.001
    extra   51000.000    aborted       -  54150.000  -
    rise    65000.000    aborted       -  65000.000  -
    promo   65000.000    aborted       -  65000.000  -
    undo    56000.000  56008.001  13.010  56015.010  b 56008.001

    scheduled       from   starts  late by  withdrawn by  too late
    extra      80000.000  aborted        -  -             -
    rise       60000.000  aborted        -  -             -
    promo      90000.000  aborted        -  undo          -

    call  timestamp      asked   wait  held by  plan          price         seconds  cents
    ann   61000.000  61000.000  2.000  -        basic@launch  local@launch       60     10
    bob   90000.000  90000.000  2.000  -        basic@launch  local@launch       60     10
    ann   61000.000  91000.000  2.000  -        basic@launch  local@launch       60     10
    """)
}

test "a change that waited its whole limit sends its shards only the abort" {
  heard = two_shard_trace("at 0s crash a for 1s\nat 0s change x via a within 1s: local rate 1")
    .filter(entry => entry.node == 1 and entry.what is :received(_, _))
  expect heard is [only] and only.what is :received(0, :decision(_, :aborted))
}

test "nothing commits that waited its whole limit for its coordinator, and the rest get it all" (
  seed: Int,
) {
  back = 7_200_000_000
  var rng = random.new(seed), waits = List<(Micros, Micros)>()
  var lines = promo + "at {back - 1}us crash d for 1us\nat 2s crash d for {back - 2_000_001}us\n"
  lines += "at {back}us jump d by {rng.between(-1, 0)}h\n"
  for i in 0..20 {
    own_limit: Micros? = if rng.below(3) == 0 { none } else { any_length(edit rng, up_to_an_hour) }
    limit = own_limit else 3_150_000
    waited = [0, limit - 1, limit, limit + 1, any_length(edit rng, up_to_an_hour)][rng.below(5)]
    lines += "at {back - waited}us {any_request(edit rng, "x{i}", own_limit)}\n"
    waits.push((waited, limit))
  }

  for i, change in record_of(lines).changes[2..] {
    (waited, limit) = waits[i]
    expect change.begun_at == back and change.outcome == change.applied[1].1
    if waited >= limit {
      expect change.outcome == :aborted and change.finished_at == back
      expect change.proposals.is_empty()
    } else if limit <= 2000 {
      expect change.outcome == :aborted and change.finished_at == back + limit
    } else {
      expect change.timestamp() is not none
    }
  }
}

test "a trace shows what waited through two crashes, and begins at the restart" with scenarios {
  input = """
    shard a holds plans basic
    shard b holds prices local
    at 0s crash a for 2s
    at 500ms change x via a: local rate 12
    at 1s crash a for 3s
    at 1s call ann via a: plan basic seconds 60
    at 3s change y via a: local rate 9

    """

  stdout = """
        0.000  [-4.000, 4.000]       a crashes
     1000.000  [995.500, 1004.500]   a crashes
     4000.000  [3994.000, 4006.000]  a restarts
     4000.000  [3994.000, 4006.000]  a begins x
     4000.000  [3994.000, 4006.000]  a announces that x is aborted
     4000.000  [3994.000, 4006.000]  a is asked to price ann
     4000.000  [3994.000, 4006.000]  a begins y
     4000.000  [3994.000, 4006.000]  a hears from a: what was basic at 1000.000?
     4000.000  [3994.000, 4006.000]  a hears from a: basic at 1000.000 wasn't set
     4000.000  [3994.000, 4006.000]  a finds no tariff for ann
     4001.000  [3994.999, 4007.001]  b hears from a: x is aborted
     4001.000  [3994.999, 4007.001]  b records that x is aborted
     4001.000  [3994.999, 4007.001]  b hears from a: prepare y
     4002.000  [3995.999, 4008.001]  a hears from b: I have the outcome of x
     4002.000  [3995.999, 4008.001]  a hears from b: I propose 4007.001 for y
     4002.000  [3995.999, 4008.001]  a stamps y with 4007.001
     4013.003  [4006.996, 4019.010]  a checks whether the timestamp of y has passed
     4013.009  [4007.002, 4019.016]  a checks whether the timestamp of y has passed
     4013.009  [4007.002, 4019.016]  a announces that y is committed at 4007.001
     4014.009  [4008.001, 4020.017]  b hears from a: y is committed at 4007.001
     4014.009  [4008.001, 4020.017]  b records that y is committed at 4007.001
     4015.009  [4009.001, 4021.017]  a hears from b: I have the outcome of y

    """

  with_tool(() => {
    expect run_command("trace -", input: input) == CommandResult { stdout }
  })
}

// Committing after a limit.

// Its vote arrives at 1.002s, and its commit wait ends at 1.010008s.
test "a limit that falls in the commit wait neither cuts it short nor aborts the change" {
  limit = each("2001us", "5ms", "10007us", "10008us", "10009us")
  record = record_of("at 1s change rise via d within {limit}: local rate 12")
  expect record.changes[1].timestamp() == 1_005_501 and record.changes[1].finished_at == 1_010_008
}

test "a change that has its timestamp commits at a restart after its limit" {
  record = record_of("""
    at 1s change rise via d within 200ms: local rate 12
    at 1003ms crash d for 1s
    """)

  expect record.changes[1].timestamp() == 1_005_501 and record.changes[1].finished_at == 2_003_000
}

test "what commits after its limit gets a line, in line order, and what's just at it doesn't" {
  report = report_of("""
    clock c doubt 2s
    at 21s change promo via a from 60s within 10008us: local rate 5
    at 22s withdraw promo as undo via a within 11007us
    at 12s change x via a within 200ms: local rate 12; roam rate 60
    at 30s call ann via a: plan basic seconds 60 started 0s
    """)

  tables = """
    change      begun  timestamp      wait   finished  proposals
    launch      0.000   2001.001  2004.006   2006.006  a 4.000, b 5.001, c 2001.001
    promo   21000.000  21005.501     8.008  21010.008  b 21005.501
    undo    22000.000  22006.001     9.008  22011.008  b 22006.001
    x       12000.000  14002.001  2006.007  14008.007  b 12006.001, c 14002.001

    scheduled       from     starts  late by  withdrawn by  too late
    promo      60000.000  withdrawn        -  undo          -

    call  timestamp      asked   wait  held by  plan      price  seconds  cents
    ann       0.000  30000.000  0.000  -        no basic  -           60      -
    """

  expect report == ok_with(
    tables,
    "undo finished 0.001 after its limit.\nx finished 1808.007 after its limit.\nCalls with no amount: 1.\n",
  )
}

// Invented runs with random limits.

// Most changes and withdrawals get a limit. Without jitter, a vote often arrives just at it.
fn invented_with_limits(seed: Int, shards: FewShards, bad_clocks: Bool) -> Scenario {
  var scene = invented(seed, shards, bad_clocks, true), rng = random.new(seed)
  if rng.below(2) == 0 { scene.network.jitter = 0 }
  for edit named in scene.changes[1..] {
    longest_ms = [0, 3, 60, 400, 10_000][rng.below(5)]
    named.change.limit = Limit.of(rng.between(0, longest_ms) * timing.millisecond + rng.below(2))
  }

  scene
}

fn line_time(scene: Scenario, number: Size) -> Int {
  line = scene.events.first_where(line => line.1 == :change(number)) else panic("it has a line")
  line.0
}

test "a change with a limit is aborted just when a plain model says, and otherwise commits" (
  seed: Int,
  shards: FewShards,
  bad_clocks: Bool,
) {
  scene = invented_with_limits(seed, shards, bad_clocks)
  (entries, run) = (entries_of(scene, seed), Record.of_run(scene, seed))
  for number, ended in run.changes {
    change = scene.changes[number].change
    limit = change.limit else continue
    handed_at = line_time(scene, number)
    if model_abort(change, limit, handed_at, entries[ended.begun_turn..]) is some(time) {
      expect ended.outcome == :aborted and ended.finished_at == time
    } else {
      expect ended.timestamp() is not none
    }
  }
}

test "no limit breaks a rule, or has a call billed by an aborted change" (
  seed: Int,
  shards: FewShards,
  bad_clocks: Bool,
) {
  scene = invented_with_limits(seed, shards, bad_clocks)
  run = Record.of_run(scene, seed)
  expect broken_rules(scene, run).all(rule => bad_clocks and rule is :real_order | :hidden)
  for id, pricing in run.pricings {
    expect pricing.bill is some(bill) and bill.cents() == model_cents(scene, run, id)
  }
}

test "a limit that's too far off to abort a change or hurry a request alters no step of a run" (
  seed: Int,
  shards: FewShards,
  bad_clocks: Bool,
  spare: u16,
) {
  var scene = invented(seed, shards, bad_clocks, true)
  unlimited = entries_of(scene, seed)
  for number, change in Record.of_run(scene, seed).changes {
    stamped_at = change.stamped_at else continue
    waited = change.begun_at - line_time(scene, number)
    voting = stamped_at - change.begun_at

    // The first pause is never shortened, and a shortened one ends halfway to the limit or later.
    needed = if voting < 50_000 { voting } else { 2 * voting + 1 }
    scene.changes[number].change.limit = Limit.of(max(waited, needed) + 1 + spare)
  }

  expect entries_of(scene, seed) == unlimited
}

test "the report names just the commits that are announced after their limits, and says how long" (
  seed: Int,
  shards: FewShards,
  bad_clocks: Bool,
) {
  scene = invented_with_limits(seed, shards, bad_clocks)
  var deadlines = Map<Int, Int>(), late = List<(Int, Text)>()
  for entry in entries_of(scene, seed) {
    match entry.what {
      :begun(id) if scene.changes[id.number].change.limit is some(limit) =>
        deadlines[id.number] = entry.time + limit
      :told(:finished(id, :committed(_)))
          if deadlines.get(id.number) is some(deadline) and deadline < entry.time => {
        by = timing.in_ms(entry.time - deadline)
        late.push((id.number, "{scene.change_name(id)} finished {by} after its limit."))
      }
      else => {}
    }
  }

  run = Record.of_run(scene, seed)
  printed = Report(scene, run)
  expect printed.text.lines().filter(line => line.contains("limit")).join("\n")
    == late.sorted().map(((_, line)) => line).join("\n")
  expect printed.rules_held == broken_rules(scene, run).is_empty()
}

test "runs with limits reach aborts at them, votes just at them, and commits on both sides" {
  var aborts = 0, ties = 0, in_time = 0, late = 0
  for seed in 0..20 {
    scene = invented_with_limits(seed, 4, false)
    entries = entries_of(scene, seed)
    for number, change in Record.of_run(scene, seed).changes {
      deadline = change.begun_at + (scene.changes[number].change.limit else continue)
      if change.outcome == :aborted and change.finished_at == deadline { aborts += 1 }
      if change.timestamp() is not none {
        if change.finished_at <= deadline { in_time += 1 } else { late += 1 }
      }

      ties += entries.count(entry => {
        entry.time == deadline and entry.what is :received(_, :vote(id, _)) and id.number == number
      })
    }
  }

  expect [aborts, ties, in_time, late].all(count => count >= 5)
}
