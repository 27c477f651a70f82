import ./drift { DriftingClock }
import ./helpers { two_shards }
import ./scenario { Network }

test "every kind of line" {
  parsed = parse(
    two_shards + """
      clock b drift -200 doubt 7ms offset -1.5ms  # in any order
      network delay 2ms jitter 3ms loss 10 repeat 5

      at 0ms change launch via b: local rate 2.5; basic price local step 60 free 5
      at 1s call ann via a: plan basic seconds 90 started 20ms
      at 2s reprice ann via b
      at 4us crash a for 1s
      at 5us isolate b for 2s
      at 6us jump b by -3ms
      """
  )

  expect parsed.shards[1].clock == DriftingClock { doubt: 7000, offset: -1500, drift: -200 }
  expect parsed.network == Network { delay: 2000, jitter: 3000, loss: 10, repeat: 5 }
  expect parsed.events == [
    (0, :change(0)),
    (1_000_000, :price(0)),
    (2_000_000, :price(1)),
    (4, :crash(0, 1_000_000)),
    (5, :isolate(1, 2_000_000)),
    (6, :jump(1, -3000)),
  ]

  launch = parsed.changes[0].change
  expect launch.id == ChangeId { number: 0, coordinator: 1 }
  expect launch.writes[1]["local"] == :price(2.5)
  expect launch.writes[0]["basic"]
    == :plan(Plan { price: Item { shard: 1, name: "local" }, free: 5, step: 60 })

  call = Call { plan: Item { shard: 0, name: "basic" }, started: 20_000, length: 90 }
  expect parsed.pricings
    == [Pricing { name: "ann", call, via: 0 }, Pricing { name: "ann", call, via: 1 }]
}

test "a mistake has its line number" {
  expect parse(two_shards + "\nhello") fails BadLine { number: 4, .. }
}

fn complaint(lines: Str) -> Text {
  _ = parse(two_shards + lines) catch bad { return bad.message }
  "accepted"
}

test complaint {
  "shard c"                                    => "expected shard NAME holds plans|prices NAME..."
  "shard a holds plans x"                      => "there's already a shard 'a'"
  "shard c holds plans local"                  => "there's already a plan or a price 'local'"
  "shard c! holds plans"                       => "'c!' isn't a name: use ASCII letters, digits, - and _"
  "clock c"                                    => "no shard 'c' comes before this line"
  "clock a doubt"                              => "doubt needs a value"
  "clock a doubt -1ms"                         => "'-1ms' can't be negative"
  "clock a offset 366d"                        => "'366d' is more than 365 days"
  "clock a drift 1 drift 2"                    => "drift is given twice"
  "clock a speed 1"                            => "expected doubt or offset or drift, not 'speed'"
  "network loss 100"                           => "loss must be a whole number from 0 to 99"
  "at soon crash a for 1s"                     => "'soon' isn't a time, such as 250ms or 1.5s"
  "at 1s crash a"                              => "expected at TIME crash SHARD for TIME"
  "at 1s change x via a:"                      => "expected a plan or a price to change"
  "at 1s change x via a: gold rate 1"          => "no shard holds 'gold'"
  "at 1s change x via a: basic price basic"    => "no shard holds a price 'basic'"
  "at 1s change x via a: basic step 1"         => "price is missing"
  "at 1s change x via a: local rate 1; local rate 2" => "'local' is changed twice"
  "at 1s call x via a: plan basic"             => "seconds is missing"
  "at 1s call x via a: plan basic seconds 1 started 2s" => "'x' can't be priced before it starts"
  "at 1s reprice x via a"                      => "no call 'x' comes before this line"
  "at 1s jump a by 200d\nat 1s jump a by 200d" => "the jumps add up to more than 365 days"
}

// The audit takes two pricings with one name for the same call.
test "a name is for one call or one change" {
  call = "at 1s call x via a: plan basic seconds 1\n"
  change = "at 1s change x via a: local rate 1\n"
  expect complaint(call + call) == "there's already a call 'x'"
  expect complaint(change + change) == "there's already a change 'x'"
}

test "a call can be priced as it starts, and not a microsecond sooner" {
  call = "at 1s call x via a: plan basic seconds 1\n"
  expect complaint(call + "at 1s reprice x via b") == "accepted"
  expect complaint(call + "at 999999us reprice x via b") == "'x' can't be priced before it starts"
}

test "a change keeps all of its writes to one shard" {
  parsed = parse("shard a holds prices day night\nat 0s change x via a: day rate 2; night rate 1")
  writes = parsed.changes[0].change.writes[0]
  expect writes.size == 2 and writes["day"] == :price(2) and writes["night"] == :price(1)
}

test "a rate is never rounded or negative" {
  expect complaint("at 1s change x via a: local rate {each("-1", "0.0001", "1000001", "x")}")
    .starts_with("rate must be from 0 to 1000000")
}

test "a clock's bounds aren't rounded to other ones" {
  expect complaint("clock a doubt 1.5us offset -1.5us")
    == "'1.5us' isn't a whole number of microseconds"
}

test "a change can be scheduled for its line's time, and not a microsecond sooner" {
  parsed = parse(two_shards + "at 1s change x via a from 1s: local rate 1")
  expect parsed.changes[0].change.kind == :scheduled(1_000_000)
  expect complaint("at 1s change x via a from 999999us: local rate 1")
    == "'x' can't be scheduled for before its line's time"
}

const rise = "at 1s change rise via a from 9s: local rate 1; basic price local\n"

test "a withdrawal has its change's shards, and may come first in time" {
  parsed = parse(two_shards + rise + "at 0s withdraw rise as undo via b")
  expect parsed.events[1] == (0, :change(1))
  expect parsed.changes[1].change == Change {
    id: ChangeId { number: 1, coordinator: 1 },
    writes: parsed.changes[0].change.writes,
    kind: :withdrawal(Target { change: ChangeId { number: 0, coordinator: 0 }, from: 9_000_000 }),
  }
}

fn complaint_after_undo(event: Str) -> Text {
  complaint(
    rise + """
      at 1s change cut via a: local rate 1
      at 2s withdraw rise as undo via a
      at 3s {event}
      at 0s change below via a from 9s: local rate 1
      """
  )
}

test complaint_after_undo {
  "withdraw rise as again via a"    => "accepted"
  "withdraw rise via a"             => "expected at TIME withdraw CHANGE as NAME via SHARD [within TIME]"
  "withdraw cut as x via a"         => "no scheduled change 'cut' comes before this line"
  "withdraw undo as x via a"        => "no scheduled change 'undo' comes before this line"
  "withdraw below as x via a"       => "no scheduled change 'below' comes before this line"
  "withdraw x as x via a"           => "no scheduled change 'x' comes before this line"
  "withdraw rise as cut via a"      => "there's already a change 'cut'"
  "withdraw rise as undo via a"     => "there's already a change 'undo'"
  "change undo via a: local rate 1" => "there's already a change 'undo'"
  "withdraw rise as x! via a"       => "'x!' isn't a name: use ASCII letters, digits, - and _"
}

fn complaint_about_terms(terms: Str) -> Text {
  complaint("at 1s change x via a {terms}: local rate 1")
}

test complaint_about_terms {
  "within 1us"          => "accepted"
  "from 1s within 365d" => "accepted"
  "within 0s"           => "'0s' is too short: a limit can't be zero"
  "from 1s within 0us"  => "'0us' is too short: a limit can't be zero"
  "within -1s"          => "'-1s' can't be negative"
  "within 0.5us"        => "'0.5us' isn't a whole number of microseconds"
  "within 366d"         => "'366d' is more than 365 days"
  "from 0s within 1s"   => "'x' can't be scheduled for before its line's time"
}

test "a change's limit comes once, after any `from`" {
  expect complaint_about_terms(each("within", "within 1s within 1s", "within 1s from 2s"))
    == "expected at TIME change NAME via SHARD [from TIME] [within TIME]: WRITE; WRITE..."
}

test "a withdrawal has its own limit, or none" {
  parsed = parse(
    two_shards + """
      at 1s change rise via a from 9s within 1ms: local rate 1
      at 2s withdraw rise as undo via a within 2ms
      at 2s withdraw rise as again via a
      """
  )

  expect parsed.changes.map(named => named.change.limit) == [1000, 2000, none]
  expect complaint_after_undo("withdraw rise as x via a within 0s")
    == "'0s' is too short: a limit can't be zero"
}
