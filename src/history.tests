type Small = Int where 0 <= it <= 5

fn version_of(number: Size, timestamp: Micros) -> Version {
  Version { timestamp, change: ChangeId { number, coordinator: 0 }, definition: :price(1) }
}

test "a version applies from its own timestamp on" {
  var history = History()
  history.add(version_of(0, 10))
  expect history.at(9) is none
  expect history.at(10) == version_of(0, 10)
}

test "the order of arrival doesn't matter, even in a tie" (timestamps: List<Small>, asked: Small) {
  var forward = History(), backward = History(), newest: Version? = none
  for number, timestamp in timestamps {
    forward.add(version_of(number, timestamp))
    if (newest?.timestamp else 0) <= timestamp <= asked { newest = version_of(number, timestamp) }
  }

  for number, timestamp in reverse timestamps { backward.add(version_of(number, timestamp)) }
  expect forward.at(asked) == newest and backward.at(asked) == newest
}

test "the latest start wins, then the higher timestamp, and then the later line" {
  scheduled = Version { ..version_of(1, 10), from: 50 }
  (other, does_win) = each(
    (version_of(2, 49), false),
    (version_of(0, 50), true),
    (Version { ..version_of(0, 9), from: 51 }, true),
    (Version { ..version_of(2, 9), from: 50 }, false),
    (Version { ..version_of(0, 10), from: 50 }, false),
    (Version { ..version_of(2, 10), from: 50 }, true),
  )

  var history = History()
  for version in each([scheduled, other], [other, scheduled]) { history.add(version) }
  expect history.at(51) == if does_win { other } else { scheduled }
}
