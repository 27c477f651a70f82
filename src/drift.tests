test "error and doubt grow until the clock is set" {
  clock = DriftingClock { doubt: 1000, offset: 300, drift: -200 }
  expect clock.reading(0) == Reading { earliest: -700, latest: 1300 }
  expect clock.reading(4 * second) == Reading { earliest: 3_996_500, latest: 4_002_500 }
  expect clock.reading(10 * second) == Reading { earliest: 9_999_300, latest: 10_001_300 }
}

test "a clock that drifts too fast leaves its bounds" {
  clock = DriftingClock { doubt: 1000, drift: 1500 }
  expect clock.reading(second).contains(second)
  expect not clock.reading(2 * second).contains(2 * second)
}

test "jumps add up, and last until the clock is set" {
  var clock = DriftingClock { doubt: 0 }
  clock.jump(0, -50)
  clock.jump(0, -20)
  expect clock.reading(0).latest == -70
  expect clock.reading(setting_period).latest == setting_period

  clock.jump(setting_period, 5)
  expect clock.reading(setting_period).latest == setting_period + 5
}
