// These tests run the real main on a simulated machine.
import server/scenarios { CommandResult, run_command }

const readme: Str = embed "../README.md"
const crash: Str = embed "../scenarios/crash.txt"
const crash_report: Str = embed "../scenarios/crash.out"
const lying_clock: Str = embed "../scenarios/lying-clock.txt"
const lying_clock_report: Str = embed "../scenarios/lying-clock.out"
const schedule: Str = embed "../scenarios/schedule.txt"
const schedule_report: Str = embed "../scenarios/schedule.out"
const limit: Str = embed "../scenarios/limit.txt"
const limit_report: Str = embed "../scenarios/limit.out"

pub fn with_tool(scene: fn()) {
  scenarios.run(main, autostart: false, files: [("crash", crash)], scene)
}

test "the README's first scenario prints just what it shows" with scenarios {
  text = readme.replace("\n    ", "\n")
  input = (text.cut_text("<<'END'\n").1 else "").cut_text("END\n").0
  with_tool(() => {
    played = run_command("run -", input: input)
    expect played.exit_code == 0 and text.contains("this report:\n\n{played.stdout}\n")
  })
}

test "a run prints its timestamps, waits and priced calls" with scenarios {
  with_tool(() => {
    expect run_command("run crash") == CommandResult { stdout: crash_report }
  })
}

test "a run that breaks a rule says so, and exits with 1" with scenarios {
  with_tool(() => {
    expect run_command("run -", input: lying_clock)
      == CommandResult { exit_code: 1, stdout: lying_clock_report }
  })
}

test "a change that's announced before its timestamp exits with 1 too" with scenarios {
  input = """
    shard a holds prices local
    clock a offset 1s
    at 0s change rise via a: local rate 10
    """

  with_tool(() => {
    played = run_command("run -", input: input)
    expect played.exit_code == 1 and played.stdout.count("BROKEN") == 1
    expect played.stdout.contains("""
      BROKEN  no change was seen until its timestamp had passed
                rise (1004.000) was seen at 8.006
      """)
  })
}

test "a call without a tariff has no amount" with scenarios {
  input = """
    shard a holds plans basic
    shard b holds prices local
    at 0s call ann via a: plan basic seconds 60
    at 1s change launch via a: basic price local
    at 2s call bob via a: plan basic seconds 60
    """

  with_tool(() => {
    printed = run_command("run -", input: input).stdout
    expect printed.contains("no basic      -              60      -\n")
    expect printed.contains("basic@launch  no local       60      -\n")
  })
}

test "bad input exits with 2" with scenarios {
  with_tool(() => {
    expect run_command("run x")
      == CommandResult { exit_code: 2, stderr: "tariffs: \"x\": no such file or folder\n" }
    expect run_command("run -", input: "\nclock a") == CommandResult {
      exit_code: 2,
      stderr: "tariffs: line 2: no shard 'a' comes before this line\n",
    }
  })
}

test "a withdrawal is in the report and the trace, like any other change" with scenarios {
  with_tool(() => {
    expect run_command("run -", input: schedule) == CommandResult { stdout: schedule_report }
    expect run_command("trace -", input: schedule).stdout
      .contains("home records that undo is committed at 70005.001\n")
  })
}

test "a trace shows a read waiting through a crash" with scenarios {
  with_tool(() => {
    printed = run_command("trace crash").stdout
    var rest: Str = printed
    for step in [
      "abroad stamps summer with 214.181\n",
      "abroad crashes\n",
      "plans holds a read for bob until summer is decided\n",
      "plans asks again: what was basic at 250.000?\n",
      "abroad restarts\n",
      "abroad announces that summer is committed at 214.181\n",
      "plans releases a read for bob, as summer is decided\n",
      "plans hears from home: local at 250.000 was set by summer\n",
      "  508.000  [503.746, 512.254]    plans prices bob at 13 cents\n",
    ] {
      expect rest.contains(step)
      rest = rest.cut_text(step).1 else ""
    }
  })
}

test "an invented scenario plays the same way for one seed, and not for another" with scenarios {
  with_tool(() => {
    input = run_command("invent --events 10").stdout
    played = run_command("run - --seed 5", input: input)
    expect played.exit_code == 0 and run_command("run - --seed 5", input: input) == played
    expect run_command("run - --seed 6", input: input).stdout != played.stdout
  })
}

test "one change gives up on a shard early, while another waits for it" with scenarios {
  with_tool(() => {
    expect run_command("run -", input: limit) == CommandResult { stdout: limit_report }
  })
}

test "half a cent goes up, in a file with comments and CRLF line ends" with scenarios {
  input = """
    # Half a cent goes up.
    shard a holds plans basic bulk
    shard b holds prices local

    at 0s change launch via a: basic price local; bulk price local free 30 step 60; local rate 2.5
    at 1s call ann via a: plan basic seconds 11  # Just under half a cent.
    at 1s call bob via a: plan basic seconds 12
    at 1s call cy via a: plan bulk seconds 30
    at 1s call di via a: plan bulk seconds 31
    at 1s call ed via a: plan bulk seconds 91

    """

  stdout = """
    Times are in milliseconds.

    change  begun  timestamp   wait  finished  proposals
    launch  0.000      5.001  7.007     9.007  a 4.000, b 5.001

    call  timestamp     asked   wait  held by  plan          price         seconds  cents
    ann    1000.000  1000.000  2.000  -        basic@launch  local@launch       11      0
    bob    1000.000  1000.000  2.000  -        basic@launch  local@launch       12      1
    cy     1000.000  1000.000  2.000  -        bulk@launch   local@launch       30      0
    di     1000.000  1000.000  2.000  -        bulk@launch   local@launch       31      3
    ed     1000.000  1000.000  2.000  -        bulk@launch   local@launch       91      5

    No clock was seen out of its bounds.
    ok      a change begun after another finished has a larger timestamp
    ok      no timestamp is below a participant's proposal
    ok      no change was seen until its timestamp had passed
    ok      each change ended the same way on all of its shards
    ok      each read agrees with the final history
    ok      each repriced call cost the same

    """

  scenarios.run(main, autostart: false, files: [("day.txt", input.replace("\n", "\r\n"))], () => {
    expect run_command("run day.txt") == CommandResult { stdout }
  })
}

test "a clock that jumps ahead is named, with each rule that it broke" with scenarios {
  input = """
    shard a holds plans basic
    shard b holds prices local
    shard c holds prices roam
    at 0s change launch via a: basic price local; local rate 10; roam rate 50
    at 1s jump b by 1s
    at 1s change x via b: local rate 12
    at 1500ms change y via c: roam rate 60

    """

  stdout = """
    Times are in milliseconds.

    change     begun  timestamp   wait  finished  proposals
    launch     0.000      5.001  7.007     9.007  a 4.000, b 5.001, c 5.001
    x       1000.000   2004.500  9.006  1009.006  b 2004.500
    y       1500.000   1504.750  9.506  1509.506  c 1504.750

    call  timestamp  asked  wait  held by  plan  price  seconds  cents

    The clock on b was out of its bounds at 1000.000.
    BROKEN  a change begun after another finished has a larger timestamp
              y (1504.750) began after x (2004.500) finished
    ok      no timestamp is below a participant's proposal
    BROKEN  no change was seen until its timestamp had passed
              x (2004.500) was seen at 1009.006
    ok      each change ended the same way on all of its shards
    ok      each read agrees with the final history
    ok      each repriced call cost the same

    """

  with_tool(() => {
    expect run_command("run -", input: input) == CommandResult { exit_code: 1, stdout }
  })
}

test "a seed decides what a lossy network does to a run" with scenarios {
  input = """
    shard a holds plans basic
    shard b holds prices local
    shard c holds prices roam
    at 0s change launch via a: basic price local; local rate 10; roam rate 50
    network jitter 3ms loss 30 repeat 30
    at 2s change rise via a: local rate 12; roam rate 60
    at 2001ms call ann via c: plan basic seconds 60
    at 3s call bob via c: plan basic seconds 60
    at 5s reprice ann via b

    """

  stdout = """
    Times are in milliseconds.

    change     begun  timestamp   wait  finished  proposals
    launch     0.000     56.114  4.063    60.146  a 4.000, b 56.114, c 6.951
    rise    2000.000   2007.693  8.584  2012.701  b 2007.693, c 2007.134

    call  timestamp     asked     wait  held by  plan          price         seconds  cents
    ann    2001.000  2001.000  109.765  -        basic@launch  local@launch       60     10
    bob    3000.000  3000.000    9.906  -        basic@launch  local@rise         60     12
    ann    2001.000  5000.000    5.932  -        basic@launch  local@launch       60     10

    No clock was seen out of its bounds.
    ok      a change begun after another finished has a larger timestamp
    ok      no timestamp is below a participant's proposal
    ok      no change was seen until its timestamp had passed
    ok      each change ended the same way on all of its shards
    ok      each read agrees with the final history
    ok      each repriced call cost the same

    """

  with_tool(() => {
    expect run_command("run - --seed 5", input: input) == CommandResult { stdout }
  })
}
