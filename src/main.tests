// These tests run the real main on a simulated machine.
import server/scenarios { CommandResult, run_command }

const crash: Str = embed "../scenarios/crash.txt"
const crash_report: Str = embed "../scenarios/crash.out"
const lying_clock: Str = embed "../scenarios/lying-clock.txt"
const lying_clock_report: Str = embed "../scenarios/lying-clock.out"
const schedule: Str = embed "../scenarios/schedule.txt"
const schedule_report: Str = embed "../scenarios/schedule.out"
const limit: Str = embed "../scenarios/limit.txt"
const limit_report: Str = embed "../scenarios/limit.out"

fn with_tool(scene: fn()) {
  scenarios.run(main, autostart: false, files: [("crash", crash)], scene)
}

test "a run prints its timestamps, waits and priced calls" with scenarios {
  with_tool(() => {
    expect run_command("run crash") == CommandResult { stdout: crash_report }
  })
}

test "a run that breaks a rule says so, and exits with 1" with scenarios {
  with_tool(() => {
    expect run_command("run -", input: lying_clock)
      == CommandResult { exit_code: 1, stdout: lying_clock_report }
  })
}

test "a change that's announced before its timestamp exits with 1 too" with scenarios {
  input = """
    shard a holds prices local
    clock a offset 1s
    at 0s change rise via a: local rate 10
    """

  with_tool(() => {
    played = run_command("run -", input: input)
    expect played.exit_code == 1 and played.stdout.count("BROKEN") == 1
    expect played.stdout.contains("""
      BROKEN  no change was seen until its timestamp had passed
                rise (1004.000) was seen at 8.006
      """)
  })
}

test "a call without a tariff has no amount" with scenarios {
  input = """
    shard a holds plans basic
    shard b holds prices local
    at 0s call ann via a: plan basic seconds 60
    at 1s change launch via a: basic price local
    at 2s call bob via a: plan basic seconds 60
    """

  with_tool(() => {
    printed = run_command("run -", input: input).stdout
    expect printed.contains("no basic      -              60      -\n")
    expect printed.contains("basic@launch  no local       60      -\n")
  })
}

test "bad input exits with 2" with scenarios {
  with_tool(() => {
    expect run_command("run x")
      == CommandResult { exit_code: 2, stderr: "tariffs: \"x\": no such file or folder\n" }
    expect run_command("run -", input: "\nclock a") == CommandResult {
      exit_code: 2,
      stderr: "tariffs: line 2: no shard 'a' comes before this line\n",
    }
  })
}

test "a withdrawal is in the report and the trace, like any other change" with scenarios {
  with_tool(() => {
    expect run_command("run -", input: schedule) == CommandResult { stdout: schedule_report }
    expect run_command("trace -", input: schedule).stdout
      .contains("home records that undo is committed at 70005.001\n")
  })
}

test "a withdrawal can't be withdrawn" with scenarios {
  input = """
    shard p holds plans basic
    shard h holds prices local
    shard c holds prices spare
    at 0s change launch via p: basic price local; local rate 10
    at 1s change rise via c from 1s: local rate 12
    at 2s withdraw rise as undo via c
    at 3s withdraw undo as redo via c
    """

  with_tool(() => {
    expect run_command("run -", input: input) == CommandResult {
      exit_code: 2,
      stderr: "tariffs: line 7: no scheduled change 'undo' comes before this line\n",
    }
  })
}

test "a trace shows a read waiting through a crash" with scenarios {
  with_tool(() => {
    printed = run_command("trace crash").stdout
    var rest: Str = printed
    for step in [
      "abroad stamps summer with 214.181\n",
      "abroad crashes\n",
      "plans holds a read for bob until summer is decided\n",
      "plans asks again: what was basic at 250.000?\n",
      "abroad restarts\n",
      "abroad announces that summer is committed at 214.181\n",
      "plans releases a read for bob, as summer is decided\n",
      "plans hears from home: local at 250.000 was set by summer\n",
      "  508.000  [503.746, 512.254]    plans prices bob at 13 cents\n",
    ] {
      expect rest.contains(step)
      rest = rest.cut_text(step).1 else ""
    }
  })
}

test "a trace shows the setting that ends a wait" with scenarios {
  input = "shard a holds prices local\nat 1s change x via a: local rate 1\nat 1001ms jump a by -1h"
  with_tool(() => {
    expect run_command("trace -", input: input).stdout.contains("""
      10000.000  [9996.000, 10004.000]  a has its clock set, and checks whether the timestamp of x has passed
      10000.000  [9996.000, 10004.000]  a announces that x is committed at 1004.500
      """)
  })
}

test "an invented scenario plays the same way for one seed, and not for another" with scenarios {
  with_tool(() => {
    input = run_command("invent --events 10").stdout
    played = run_command("run - --seed 5", input: input)
    expect played.exit_code == 0 and run_command("run - --seed 5", input: input) == played
    expect run_command("run - --seed 6", input: input).stdout != played.stdout
  })
}

test "one change gives up on a shard early, while another waits for it" with scenarios {
  with_tool(() => {
    expect run_command("run -", input: limit) == CommandResult { stdout: limit_report }
  })
}

test "a limit of zero is refused by its line" with scenarios {
  input = """
    shard plans holds plans basic
    shard home holds prices local
    shard abroad holds prices roam
    at 0s change launch via plans: basic price local; local rate 10; roam rate 50
    at 2s change rise via plans within 0s: local rate 12
    """

  with_tool(() => {
    expect run_command("run -", input: input) == CommandResult {
      exit_code: 2,
      stderr: "tariffs: line 5: '0s' is too short: a limit can't be zero\n",
    }
  })
}

test "a trace shows the limit that aborts a change" with scenarios {
  input = """
    shard a holds prices
    shard b holds prices local
    at 0s change x via a within 2ms: local rate 1
    """

  with_tool(() => {
    expect run_command("trace -", input: input).stdout.contains("""
          2.000  [-2.001, 6.001]       a still lacks a vote for x, at its limit
          2.000  [-2.001, 6.001]       a announces that x is aborted
          2.000  [-2.001, 6.001]       a hears from b: I propose 5.001 for x
      """)
  })
}
