// A run's rules would also hold if its faults never happened, so these tests see that they do.
import ./helpers { two_shard_trace }

// Each call sends one query to `a` at 1s, and asks again if it has no answer 50ms later.
fn calls(count: Size, via: Str) -> Text {
  List.filled_by(count, i => "at 1s call c{i} via {via}: plan basic seconds 1\n").join("")
}

fn arrivals(entries: [Entry]) -> List<Micros> {
  entries.filter(entry => entry.what is :received(_, :query(_))).map(entry => entry.time)
}

test "the network loses its share of packets" {
  loss = each(10, 60)
  first_tries =
    arrivals(two_shard_trace(calls(2000, "b") + "network loss {loss}")).count(at => at == 1_001_000)
  expect (first_tries - 20 * (100 - loss)).abs() < 80
}

test "the network delivers its share of packets a second time" {
  repeat = each(10, 60)
  times = arrivals(two_shard_trace(calls(2000, "b") + "network repeat {repeat}"))
  expect times[..2000].all(at => at == 1_001_000) and times[2000..].all(at => at == 1_002_000)
  expect (times.size - 2000 - 20 * repeat).abs() < 80
}

test "a packet takes the delay, and up to the jitter more" {
  times = arrivals(two_shard_trace(calls(100, "b") + "network delay 2ms jitter 2us"))
  expect Set.of(times).keys() == [1_002_000, 1_002_001, 1_002_002]
}

test "a node's messages to itself arrive at once, and once, whatever the network does" {
  faults = "network loss 99 repeat 99 jitter 1s\nat 0s isolate a for 2s"
  expect arrivals(two_shard_trace(calls(20, "a") + faults)) == List.filled(20, 1_000_000)
}

test "a packet is lost if either end is cut off as it leaves or as it arrives" {
  node = each("a", "b")
  when = each("999.9ms", "1000.9ms")
  expect arrivals(two_shard_trace(calls(1, "b") + "at {when} isolate {node} for 200us"))
    == [1_051_000]
}

test "a short isolation doesn't end a long one" {
  faults = "at 0s isolate a for 1100ms\nat 1ms isolate a for 1ms"
  expect arrivals(two_shard_trace(calls(1, "b") + faults)) == [1_151_000]
}

test "a request is repeated at doubling pauses of up to a minute" {
  tries = two_shard_trace(calls(1, "b") + "at 0s crash a for 4m")
    .filter(entry => entry.what is :missed(_, _))
    .map(entry => entry.time)
  expect List.filled_by(tries.size - 1, i => (tries[i + 1] - tries[i]) / 1000)
    == [50, 100, 200, 400, 800, 1600, 3200, 6400, 12_800, 25_600, 51_200, 60_000, 60_000]
}

test "requests to a node that's down begin in order when it's back" {
  asked =
    two_shard_trace(calls(3, "b") + "at 0s crash b for 2s").filter(entry => entry.what is :asked(_))
  expect asked.map(entry => (entry.time, entry.what))
    == [(2_000_000, :asked(0)), (2_000_000, :asked(1)), (2_000_000, :asked(2))]
}
