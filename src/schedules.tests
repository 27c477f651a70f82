// Changes that are scheduled with `from`, and their withdrawals.
import server/scenarios { CommandResult, run_command }
import ./helpers { ok_with, report_of }
import ./main { with_tool }

test "a scheduled change finishes at once, and starts on all of its shards at its time" {
  report = report_of("""
    at 1s change rise via d from 60s: basic price local step 60; local rate 12
    at 2s call ann via a: plan basic seconds 90
    at 59999999us call bob via a: plan basic seconds 90
    at 60s call cy via a: plan basic seconds 90
    at 70s reprice bob via a
    """)

  expect report == ok_with("""
    change     begun  timestamp   wait  finished  proposals
    launch     0.000      5.001  7.007     9.007  a 4.000, b 5.001, c 5.001
    rise    1000.000   1005.501  8.008  1010.008  a 1005.501, b 1005.501

    scheduled       from     starts  late by  withdrawn by  too late
    rise       60000.000  60000.000        -  -             -

    call  timestamp      asked   wait  held by  plan          price         seconds  cents
    ann    2000.000   2000.000  2.000  -        basic@launch  local@launch       90     15
    bob   59999.999  59999.999  2.000  -        basic@launch  local@launch       90     15
    cy    60000.000  60000.000  2.000  -        basic@rise    local@rise         90     24
    bob   59999.999  70000.000  2.000  -        basic@launch  local@launch       90     15
    """)
}

test "an ordinary change lasts until a scheduled one starts, and the higher timestamp wins a tie" {
  report = report_of("""
    at 4s change fix via d from 60s: local rate 13
    at 1s change rise via d from 60s: local rate 12
    at 2s change promo via d from 40s: local rate 5
    at 3s change cut via d: local rate 9
    at 30s call ann via a: plan basic seconds 60
    at 40s call bob via a: plan basic seconds 60
    at 60s call cy via a: plan basic seconds 60
    """)

  expect report == ok_with("""
    change     begun  timestamp    wait  finished  proposals
    launch     0.000      5.001   7.007     9.007  a 4.000, b 5.001, c 5.001
    fix     4000.000   4007.001  11.009  4013.009  b 4007.001
    rise    1000.000   1005.501   8.008  1010.008  b 1005.501
    promo   2000.000   2006.001   9.008  2011.008  b 2006.001
    cut     3000.000   3006.501  10.009  3012.009  b 3006.501

    scheduled       from     starts  late by  withdrawn by  too late
    fix        60000.000  60000.000        -  -             -
    rise       60000.000  60000.000        -  -             -
    promo      40000.000  40000.000        -  -             -

    call  timestamp      asked   wait  held by  plan          price        seconds  cents
    ann   30000.000  30000.000  2.000  -        basic@launch  local@cut         60      9
    bob   40000.000  40000.000  2.000  -        basic@launch  local@promo       60      5
    cy    60000.000  60000.000  2.000  -        basic@launch  local@fix         60     13
    """)
}

test "a scheduled change may abort, start late, or be withdrawn before it begins" {
  report = report_of("""
    at 50s crash d for 15s
    at 51s change extra via a from 80s: spare rate 5
    at 55s change rise via d from 60s within 11s: local rate 12
    at 55s change promo via d from 90s within 11s: local rate 1
    at 56s withdraw promo as undo via a
    at 61s call ann via a: plan basic seconds 60
    at 90s call bob via a: plan basic seconds 60
    at 91s reprice ann via a
    """)

  expect report == ok_with("""
    change      begun  timestamp    wait   finished  proposals
    launch      0.000      5.001   7.007      9.007  a 4.000, b 5.001, c 5.001
    extra   51000.000    aborted       -  54150.000  -
    rise    65000.000  65007.501  12.010  65014.010  b 65007.501
    promo   65000.000  65007.501  12.010  65014.010  b 65007.501
    undo    56000.000  56008.001  13.010  56015.010  b 56008.001

    scheduled       from     starts   late by  withdrawn by  too late
    extra      80000.000    aborted         -  -             -
    rise       60000.000  65007.501  5007.501  -             -
    promo      90000.000  withdrawn         -  undo          -

    call  timestamp      asked   wait  held by  plan          price         seconds  cents
    ann   61000.000  61000.000  2.000  -        basic@launch  local@launch       60     10
    bob   90000.000  90000.000  2.000  -        basic@launch  local@rise         60     12
    ann   61000.000  91000.000  2.000  -        basic@launch  local@launch       60     10
    """)
}

test "an undecided scheduled change holds only the reads from its time on" {
  report = report_of("""
    at 1s change rise via d from 60s: local rate 12
    at 1003ms crash d for 60s
    at 2s call ann via a: plan basic seconds 60
    at 60s call bob via a: plan basic seconds 60
    """)

  expect report == ok_with("""
    change     begun  timestamp       wait   finished  proposals
    launch     0.000      5.001      7.007      9.007  a 4.000, b 5.001, c 5.001
    rise    1000.000   1005.501  60001.000  61003.000  b 1005.501

    scheduled       from     starts  late by  withdrawn by  too late
    rise       60000.000  60000.000        -  -             -

    call  timestamp      asked      wait  held by  plan          price         seconds  cents
    ann    2000.000   2000.000     2.000  -        basic@launch  local@launch       60     10
    bob   60000.000  60000.000  1005.000  rise     basic@launch  local@rise         60     12
    """)
}

test "a withdrawal stamped at the change's time is in time, and holds a read until it's decided" {
  report = report_of("""
    at 1s change rise via d from 61s: local rate 12
    at 60995502us withdraw rise as undo via b
    at 60999999us call ann via a: plan basic seconds 60
    at 61s call bob via a: plan basic seconds 60
    at 62s withdraw rise as again via d
    at 70s reprice bob via a
    """)

  expect report == ok_with("""
    change      begun  timestamp   wait   finished  proposals
    launch      0.000      5.001  7.007      9.007  a 4.000, b 5.001, c 5.001
    rise     1000.000   1005.501  8.008   1010.008  b 1005.501
    undo    60995.502  61000.000  9.002  61004.504  b 61000.000
    again   62000.000  62006.001  9.008  62011.008  b 62006.001

    scheduled       from     starts  late by  withdrawn by  too late
    rise       61000.000  withdrawn        -  undo          again

    call  timestamp      asked   wait  held by  plan          price         seconds  cents
    ann   60999.999  60999.999  2.000  -        basic@launch  local@launch       60     10
    bob   61000.000  61000.000  5.504  undo     basic@launch  local@launch       60     10
    bob   61000.000  70000.000  2.000  -        basic@launch  local@launch       60     10
    """)
}

test "a withdrawal stamped a microsecond later holds no read, and does nothing" {
  report = report_of("""
    at 1s change rise via d from 61s: local rate 12
    at 60995503us withdraw rise as undo via b
    at 61001ms call ann via a: plan basic seconds 60
    """)

  expect report == ok_with("""
    change      begun  timestamp   wait   finished  proposals
    launch      0.000      5.001  7.007      9.007  a 4.000, b 5.001, c 5.001
    rise     1000.000   1005.501  8.008   1010.008  b 1005.501
    undo    60995.503  61000.001  9.002  61004.505  b 61000.001

    scheduled       from     starts  late by  withdrawn by  too late
    rise       61000.000  61000.000        -  -             undo

    call  timestamp      asked   wait  held by  plan          price       seconds  cents
    ann   61001.000  61001.000  2.000  -        basic@launch  local@rise       60     12
    """)
}

test "a withdrawal that's too late for one shard is too late for all" {
  report = report_of("""
    at 1s change rise via d from 61s: basic price local step 60; local rate 12
    at 60995ms withdraw rise as undo via a
    at 61s call ann via a: plan basic seconds 90
    """)

  expect report == ok_with("""
    change      begun  timestamp   wait   finished  proposals
    launch      0.000      5.001  7.007      9.007  a 4.000, b 5.001, c 5.001
    rise     1000.000   1005.501  8.008   1010.008  a 1005.501, b 1005.501
    undo    60995.000  61000.498  8.002  61005.002  a 60999.498, b 61000.498

    scheduled       from     starts  late by  withdrawn by  too late
    rise       61000.000  61000.000        -  -             undo

    call  timestamp      asked   wait  held by  plan        price       seconds  cents
    ann   61000.000  61000.000  7.002  undo     basic@rise  local@rise       90     24
    """)
}

test "committed withdrawals are listed in line order, even those of an aborted change" {
  report = report_of("""
    at 1s change rise via d from 60s: local rate 12
    at 1001ms crash d for 1ms
    at 3s withdraw rise as undo via a
    at 2s withdraw rise as again via a
    at 4s withdraw rise as lost via d
    at 4001ms crash d for 1ms
    at 62s withdraw rise as slower via a
    at 61s withdraw rise as slow via a
    """)

  expect report.rules_held and report.text.contains("""
    scheduled       from   starts  late by  withdrawn by  too late
    rise       60000.000  aborted        -  undo, again   slower, slow

    """)
}

test "a withdrawal can't be withdrawn" with scenarios {
  input = """
    shard p holds plans basic
    shard h holds prices local
    shard c holds prices spare
    at 0s change launch via p: basic price local; local rate 10
    at 1s change rise via c from 1s: local rate 12
    at 2s withdraw rise as undo via c
    at 3s withdraw undo as redo via c
    """

  with_tool(() => {
    expect run_command("run -", input: input) == CommandResult {
      exit_code: 2,
      stderr: "tariffs: line 7: no scheduled change 'undo' comes before this line\n",
    }
  })
}
