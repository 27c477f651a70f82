import ./helpers { all_ok, ok_with, report_of }

test "calls with no amount are counted, once each, and zero cents is an amount" {
  report = report_of("""
    at 1s crash d for 5s
    at 2s change mk via a: spare rate 20
    at 3s call ann via a: plan basic seconds 0
    at 3s call bob via a: plan basic seconds 60 started 0s
    at 10s change move via a: basic price spare
    at 11s call cy via a: plan basic seconds 60
    at 12s reprice cy via a
    """)

  tables = """
    change      begun  timestamp   wait   finished  proposals
    launch      0.000      5.001  7.007      9.007  a 4.000, b 5.001, c 5.001
    mk       2000.000    aborted      -   5150.000  -
    move    10000.000  10004.000  8.006  10008.006  a 10004.000

    call  timestamp      asked   wait  held by  plan          price         seconds  cents
    ann    3000.000   3000.000  2.000  -        basic@launch  local@launch        0      0
    bob       0.000   3000.000  0.000  -        no basic      -                  60      -
    cy    11000.000  11000.000  2.000  -        basic@move    no spare           60      -
    cy    11000.000  12000.000  2.000  -        basic@move    no spare           60      -
    """

  expect report == ok_with(tables, "Calls with no amount: 2.\n")
}

type Second = Int where 0 <= it <= 5
data Billed { started: Second, seconds: Second, is_repriced: Bool }

// There's no plan at 0s, and from just after 2s to just after 4s it names a price that isn't set.
test "the count is of just the calls whose rows show no amount, and is left out if there's none" (
  calls: List<Billed>,
) {
  var lines = "at 2s change lose via a: basic price spare\nat 4s change mend via d: spare rate 0\n"
  for i, call in calls {
    lines += "at {call.started}s call k{i} via a: plan basic seconds {10 * call.seconds}\n"
    if call.is_repriced { lines += "at 9s reprice k{i} via d\n" }
  }

  report = report_of(lines)
  rows = report.text.lines().filter(line => line.starts_with("k") and line.ends_with(" -"))
  unbilled = Set.of(rows.map(row => "{row.cut(' ').0}")).size
  expect unbilled == calls.count(call => call.started is 0 | 3 | 4)

  warning = if unbilled == 0 { "" } else { "Calls with no amount: {unbilled}.\n" }
  expect report.rules_held and report.text.ends_with("\n\n{warning}{all_ok}\n")
}
