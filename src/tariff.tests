fn cost(rate: Rate, free: Seconds, step: Step, length: Seconds) -> Int {
  Plan { price: Item { shard: 0, name: "local" }, free, step }.cents(rate, length)
}

test "a call is billed in whole steps, after its free seconds" {
  expect cost(10, 0, 60, 0) == 0
  expect cost(10, 0, 60, 60) == 10
  expect cost(10, 0, 60, 61) == 20
  expect cost(10, 30, 60, 30) == 0
  expect cost(10, 30, 60, 90) == 10
  expect cost(10, 30, 60, 91) == 20
}

test "the amount is rounded once, and a half goes up" {
  expect cost(1, 0, 1, 29) == 0
  expect cost(1, 0, 1, 30) == 1
  expect cost(2.499, 0, 60, 60) == 2
  expect cost(2.5, 0, 60, 60) == 3
  expect cost(2.5, 0, 60, 120) == 5
}

test "the longest call at the highest rate fits" {
  expect cost(1_000_000, 0, 999_999_999, 1_000_000_000) == 33_333_333_300_000
}
