import ./helpers { all_ok, ok_with, report_of }

test "scheduled changes that waited too long for their coordinator never start" {
  report = report_of("""
    at 50s crash d for 15s
    at 51s change extra via a from 80s: spare rate 5
    at 55s change rise via d from 60s: local rate 12
    at 55s change promo via d from 90s: local rate 1
    at 56s withdraw promo as undo via a
    at 61s call ann via a: plan basic seconds 60
    at 90s call bob via a: plan basic seconds 60
    at 91s reprice ann via a
    """)

  expect report == ok_with("""
    change      begun  timestamp    wait   finished  proposals
    launch      0.000      5.001   7.007      9.007  a 4.000, b 5.001, c 5.001
    extra   51000.000    aborted       -  54150.000  -
    rise    65000.000    aborted       -  65000.000  -
    promo   65000.000    aborted       -  65000.000  -
    undo    56000.000  56008.001  13.010  56015.010  b 56008.001

    scheduled       from   starts  late by  withdrawn by  too late
    extra      80000.000  aborted        -  -             -
    rise       60000.000  aborted        -  -             -
    promo      90000.000  aborted        -  undo          -

    call  timestamp      asked   wait  held by  plan          price         seconds  cents
    ann   61000.000  61000.000  2.000  -        basic@launch  local@launch       60     10
    bob   90000.000  90000.000  2.000  -        basic@launch  local@launch       60     10
    ann   61000.000  91000.000  2.000  -        basic@launch  local@launch       60     10
    """)
}

test "a call on another node's bad clock doesn't lengthen a commit wait" {
  report = report_of("""
    clock d drift 100000
    clock b doubt 2s drift 100000
    at 10s call bob via d: plan basic seconds 60
    at 21s change x via b: local rate 12
    at 24s call ann via a: plan basic seconds 60
    """)

  expect report == ok_with("""
    change      begun  timestamp      wait   finished  proposals
    launch      0.000   2001.101  2004.106   2006.106  a 4.000, b 2001.101, c 5.001
    x       21000.000  23100.500  3638.929  24638.929  b 23100.500

    call  timestamp      asked     wait  held by  plan          price         seconds  cents
    bob   10000.000  10000.000    4.000  -        basic@launch  local@launch       60     10
    ann   24000.000  24000.000  639.929  x        basic@launch  local@x            60     12
    """)
}

test "a commit wait isn't lengthened by a jump that its clock has got over, or by another's" {
  report = report_of("""
    clock b doubt 2s drift 100000
    at 12s jump b by 1h
    at 13s call bob via a: plan basic seconds 60
    at 21s change x via b: local rate 12
    at 22s jump c by 1h
    at 23s call cy via c: plan basic seconds 60
    at 24s call ann via a: plan basic seconds 60
    """)

  expect report.rules_held and report.text.contains("""
    change      begun  timestamp      wait   finished  proposals
    launch      0.000   2001.101  2004.106   2006.106  a 4.000, b 2001.101, c 5.001
    x       21000.000  23100.500  3638.929  24638.929  b 23100.500

    call  timestamp      asked     wait  held by  plan          price         seconds  cents
    bob   13000.000  13000.000    2.000  -        basic@launch  local@launch       60     10
    cy    23000.000  23000.000    4.000  -        basic@launch  local@launch       60     10
    ann   24000.000  24000.000  639.929  x        basic@launch  local@x            60     12

    The clock on b was out of its bounds at 12000.000.
    The clock on c was out of its bounds at 22000.000.
    """)
}

test "a short limit aborts a change, and lets go of the calls that it held" {
  report = report_of("""
    at 1s crash c for 5s
    at 2s change rise via a within 200ms: local rate 12; roam rate 60
    at 2.1s call ann via a: plan basic seconds 60
    at 7s reprice ann via a
    """)

  expect report == ok_with("""
    change     begun  timestamp   wait  finished  proposals
    launch     0.000      5.001  7.007     9.007  a 4.000, b 5.001, c 5.001
    rise    2000.000    aborted      -  2200.000  b 2006.001

    call  timestamp     asked     wait  held by  plan          price         seconds  cents
    ann    2100.000  2100.000  102.000  rise     basic@launch  local@launch       60     10
    ann    2100.000  7000.000    2.000  -        basic@launch  local@launch       60     10
    """)
}

test "a long limit outlasts a shard's crash" {
  report = report_of("""
    at 1s crash c for 5s
    at 2s change rise via a within 10s: local rate 12; roam rate 60
    at 2.1s call ann via a: plan basic seconds 60
    at 9s call bob via a: plan basic seconds 60
    """)

  expect report == ok_with("""
    change     begun  timestamp    wait  finished  proposals
    launch     0.000      5.001   7.007     9.007  a 4.000, b 5.001, c 5.001
    rise    2000.000   8359.176  15.361  8367.361  b 2006.001, c 8359.176

    call  timestamp     asked      wait  held by  plan          price         seconds  cents
    ann    2100.000  2100.000  6269.361  rise     basic@launch  local@launch       60     10
    bob    9000.000  9000.000     2.000  -        basic@launch  local@rise         60     12
    """)
}

test "changes that begin together each end at their own limit" {
  report = report_of("""
    at 1s crash c for 60s
    at 2s change patient via a within 5s: roam rate 60
    at 2s change plain via a: roam rate 70
    at 2s change hasty via a within 1us: roam rate 80
    """)

  expect report == ok_with("""
    change      begun  timestamp   wait  finished  proposals
    launch      0.000      5.001  7.007     9.007  a 4.000, b 5.001, c 5.001
    patient  2000.000    aborted      -  7000.000  -
    plain    2000.000    aborted      -  5150.000  -
    hasty    2000.000    aborted      -  2000.001  -

    call  timestamp  asked  wait  held by  plan  price  seconds  cents
    """)
}

test "a vote in the limit's microsecond is too late, and one just before it counts" {
  report = report_of("""
    network delay 100ms
    at 1s change rise via a within 200ms: local rate 12
    at 2s change again via a within 200001us: local rate 13
    at 3s call ann via a: plan basic seconds 60 started 2s
    at 3s call bob via a: plan basic seconds 60
    """)

  expect report == ok_with("""
    change     begun  timestamp   wait  finished  proposals
    launch     0.000    104.050  0.000   200.000  a 4.000, b 104.050, c 104.050
    rise    1000.000    aborted      -  1200.000  b 1104.550
    again   2000.000   2105.050  0.000  2200.000  b 2105.050

    call  timestamp     asked     wait  held by  plan          price         seconds  cents
    ann    2000.000  3000.000  200.000  -        basic@launch  local@launch       60     10
    bob    3000.000  3000.000  200.000  -        basic@launch  local@again        60     13
    """)
}

test "a limit doesn't outlast its coordinator's crash, before or after the change begins" {
  report = report_of("""
    at 1s crash a for 2s
    at 2s change rise via a within 500ms: local rate 12
    at 4s crash c for 10s
    at 5s change gouge via a within 60s: roam rate 90
    at 6s crash a for 1s
    at 8s call ann via a: plan basic seconds 60
    """)

  expect report == ok_with("""
    change     begun  timestamp   wait  finished  proposals
    launch     0.000      5.001  7.007     9.007  a 4.000, b 5.001, c 5.001
    rise    3000.000    aborted      -  3000.000  -
    gouge   5000.000    aborted      -  7000.000  -

    call  timestamp     asked   wait  held by  plan          price         seconds  cents
    ann    8000.000  8000.000  2.000  -        basic@launch  local@launch       60     10
    """)
}

test "a withdrawal ends at its own limit, and not at its change's" {
  report = report_of("""
    at 1s change promo via a from 60s within 100ms: local rate 5
    at 2s isolate b for 1s
    at 2s withdraw promo as hasty via a within 300ms
    at 2s withdraw promo as undo via a
    at 61s call ann via a: plan basic seconds 60
    """)

  expect report == ok_with("""
    change     begun  timestamp    wait  finished  proposals
    launch     0.000      5.001   7.007     9.007  a 4.000, b 5.001, c 5.001
    promo   1000.000   1005.501   8.008  1010.008  b 1005.501
    hasty   2000.000    aborted       -  2300.000  -
    undo    2000.000   3556.776  10.559  3562.559  b 3556.776

    scheduled       from     starts  late by  withdrawn by  too late
    promo      60000.000  withdrawn        -  undo          -

    call  timestamp      asked   wait  held by  plan          price         seconds  cents
    ann   61000.000  61000.000  2.000  -        basic@launch  local@launch       60     10
    """)
}

test "a withdrawal with a long limit outlasts a shard's crash, and no call gets the price" {
  report = report_of("""
    at 1s change promo via a from 60s: local rate 5
    at 2s crash b for 5s
    at 2s withdraw promo as undo via a within 10s
    at 61s call ann via a: plan basic seconds 60
    """)

  expect report.rules_held and report.text.contains("withdrawn        -  undo ")
  expect report.text.contains("local@launch       60     10\n")
}

test "a change that waited an hour for its coordinator doesn't override its correction" {
  report = report_of("""
    at 1s crash a for 1h
    at 2s change typo via a: local rate 120
    at 30m change fix via b: local rate 12
    at 2h call ann via a: plan basic seconds 60
    """)

  expect report == ok_with("""
    change        begun    timestamp   wait     finished  proposals
    launch        0.000        5.001  7.007        9.007  a 4.000, b 5.001, c 5.001
    typo    3601000.000      aborted      -  3601000.000  -
    fix     1800000.000  1800004.000  8.006  1800008.006  b 1800004.000

    call    timestamp        asked   wait  held by  plan          price      seconds  cents
    ann   7200000.000  7200000.000  2.000  -        basic@launch  local@fix       60     12
    """)
}

test "what waited its whole limit is aborted at the restart, and what waited less begins" {
  report = report_of("""
    at 500ms change promo via b from 60s: local rate 5
    at 1s crash a for 5s
    at 2s change patient via a from 5s within 20s: local rate 12
    at 2s withdraw promo as undo via a
    at 2s call ann via a: plan basic seconds 60
    at 2850ms change stale via a: roam rate 70
    at 2850001us change fresh via a: roam rate 60
    at 5500ms change hasty via a within 500ms: local rate 2
    at 7s call bob via a: plan basic seconds 60
    at 61s call cy via a: plan basic seconds 60
    """)

  expect report == ok_with("""
    change      begun  timestamp    wait  finished  proposals
    launch      0.000      5.001   7.007     9.007  a 4.000, b 5.001, c 5.001
    promo     500.000    504.250   8.506   508.506  b 504.250
    patient  6000.000   6008.001  13.010  6015.010  b 6008.001
    undo     6000.000    aborted       -  6000.000  -
    stale    6000.000    aborted       -  6000.000  -
    fresh    6000.000   6008.001  13.010  6015.010  c 6008.001
    hasty    6000.000    aborted       -  6000.000  -

    scheduled       from     starts   late by  withdrawn by  too late
    promo      60000.000  60000.000         -  -             -
    patient     5000.000   6008.001  1008.001  -             -

    call  timestamp      asked   wait  held by  plan          price          seconds  cents
    ann    2000.000   6000.000  2.000  -        basic@launch  local@launch        60     10
    bob    7000.000   7000.000  2.000  -        basic@launch  local@patient       60     12
    cy    61000.000  61000.000  2.000  -        basic@launch  local@promo         60      5
    """)
}

test "a withdrawal asks again as its limit nears, and finds its shard back" {
  report = report_of("""
    at 500ms change promo via a from 60s: local rate 5
    at 1s crash b for 5s
    at 2s withdraw promo as undo via a within 6s
    at 61s call ann via a: plan basic seconds 60
    """)

  expect report == ok_with("""
    change     begun  timestamp    wait  finished  proposals
    launch     0.000      5.001   7.007     9.007  a 4.000, b 5.001, c 5.001
    promo    500.000    505.251   7.507   509.507  b 505.251
    undo    2000.000   6583.288  13.585  6590.585  b 6583.288

    scheduled       from     starts  late by  withdrawn by  too late
    promo      60000.000  withdrawn        -  undo          -

    call  timestamp      asked   wait  held by  plan          price         seconds  cents
    ann   61000.000  61000.000  2.000  -        basic@launch  local@launch       60     10
    """)
}

test "the last pauses before a limit are 50ms, and a change without one keeps the usual ones" {
  report = report_of("""
    at 1s isolate b for 1950ms
    at 1s isolate c for 1970ms
    at 2s change rise via a within 1000001us: local rate 12
    at 2s change gouge via a within 1000001us: roam rate 90
    at 2s change plain via a: roam rate 60
    """)

  expect report == ok_with("""
    change     begun  timestamp    wait  finished  proposals
    launch     0.000      5.001   7.007     9.007  a 4.000, b 5.001, c 5.001
    rise    2000.000   2975.235   9.977  2980.727  b 2975.235
    gouge   2000.000    aborted       -  3000.001  -
    plain   2000.000   3556.776  10.559  3562.559  c 3556.776

    call  timestamp  asked  wait  held by  plan  price  seconds  cents
    """)
}

// The rest are about the warnings below the tables.
test "calls with no amount are counted, once each, and zero cents is an amount" {
  report = report_of("""
    at 1s crash d for 5s
    at 2s change mk via a: spare rate 20
    at 3s call ann via a: plan basic seconds 0
    at 3s call bob via a: plan basic seconds 60 started 0s
    at 10s change move via a: basic price spare
    at 11s call cy via a: plan basic seconds 60
    at 12s reprice cy via a
    """)

  tables = """
    change      begun  timestamp   wait   finished  proposals
    launch      0.000      5.001  7.007      9.007  a 4.000, b 5.001, c 5.001
    mk       2000.000    aborted      -   5150.000  -
    move    10000.000  10004.000  8.006  10008.006  a 10004.000

    call  timestamp      asked   wait  held by  plan          price         seconds  cents
    ann    3000.000   3000.000  2.000  -        basic@launch  local@launch        0      0
    bob       0.000   3000.000  0.000  -        no basic      -                  60      -
    cy    11000.000  11000.000  2.000  -        basic@move    no spare           60      -
    cy    11000.000  12000.000  2.000  -        basic@move    no spare           60      -
    """

  expect report == ok_with(tables, "Calls with no amount: 2.\n")
}

type Second = Int where 0 <= it <= 5
data Billed { started: Second, seconds: Second, is_repriced: Bool }

// There's no plan at 0s, and from just after 2s to just after 4s it names a price that isn't set.
test "the count is of just the calls whose rows show no amount, and is left out if there's none" (
  calls: List<Billed>,
) {
  var lines = "at 2s change lose via a: basic price spare\nat 4s change mend via d: spare rate 0\n"
  for i, call in calls {
    lines += "at {call.started}s call k{i} via a: plan basic seconds {10 * call.seconds}\n"
    if call.is_repriced { lines += "at 9s reprice k{i} via d\n" }
  }

  report = report_of(lines)
  rows = report.text.lines().filter(line => line.starts_with("k") and line.ends_with(" -"))
  unbilled = Set.of(rows.map(row => "{row.cut(' ').0}")).size
  expect unbilled == calls.count(call => call.started is 0 | 3 | 4)

  warning = if unbilled == 0 { "" } else { "Calls with no amount: {unbilled}.\n" }
  expect report.rules_held and report.text.ends_with("\n\n{warning}{all_ok}\n")
}

test "what commits after its limit gets a line, in line order, and what's just at it doesn't" {
  report = report_of("""
    clock c doubt 2s
    at 21s change promo via a from 60s within 10008us: local rate 5
    at 22s withdraw promo as undo via a within 11007us
    at 12s change x via a within 200ms: local rate 12; roam rate 60
    at 30s call ann via a: plan basic seconds 60 started 0s
    """)

  tables = """
    change      begun  timestamp      wait   finished  proposals
    launch      0.000   2001.001  2004.006   2006.006  a 4.000, b 5.001, c 2001.001
    promo   21000.000  21005.501     8.008  21010.008  b 21005.501
    undo    22000.000  22006.001     9.008  22011.008  b 22006.001
    x       12000.000  14002.001  2006.007  14008.007  b 12006.001, c 14002.001

    scheduled       from     starts  late by  withdrawn by  too late
    promo      60000.000  withdrawn        -  undo          -

    call  timestamp      asked   wait  held by  plan      price  seconds  cents
    ann       0.000  30000.000  0.000  -        no basic  -           60      -
    """

  expect report == ok_with(
    tables,
    "undo finished 0.001 after its limit.\nx finished 1808.007 after its limit.\nCalls with no amount: 1.\n",
  )
}
