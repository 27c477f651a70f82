// Time as a node knows it.

// A length of time, or a time since the run began. It isn't a Duration, whose sums stop at a limit,
// because a timestamp plus one has to be a larger timestamp.
pub type Micros = Int

pub const millisecond = 1000
pub const second = 1_000_000

// What a clock says: the true time is somewhere from `earliest` to `latest`.
pub data Reading { earliest: Micros, latest: Micros } where earliest <= latest

pub type Edge = earliest | latest

pub fn Reading.at(self, edge: Edge) -> Micros {
  match edge {
    :earliest => @earliest
    :latest => @latest
  }
}

// Whether the clock was within its bounds, if it gave this reading at this true time.
pub fn Reading.contains(self, time: Micros) -> Bool { @earliest <= time <= @latest }

pub fn Reading.is_surely_after(self, time: Micros) -> Bool { time < @earliest }

// Writes a time in milliseconds, with every digit.
pub fn in_ms(time: Micros) -> Text {
  sign = if time < 0 { "-" } else { "" }
  "{sign}{time.abs() / millisecond}.{(time.abs() % millisecond).zero_pad(3)}"
}

test in_ms {
  0         => "0.000"
  1_204_050 => "1204.050"
  -7        => "-0.007"
}
