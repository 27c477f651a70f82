// A simulated clock. It's set at regular times, and between them it drifts and its doubt grows.
import ./timing { Micros, Reading, millisecond, second }

pub const setting_period = 10 * second

// A setting in this very microsecond is the last one, and not the next.
pub fn last_setting(now: Micros) -> Micros { now - now.floor_mod(setting_period) }
pub fn next_setting(now: Micros) -> Micros { last_setting(now) + setting_period }

// The fastest drift that a clock's bounds allow for, in parts per million.
pub const allowed_drift = 500

const million = 1_000_000

// Parts per million. A clock may be up to a tenth too fast or too slow.
pub const max_drift = 100_000

pub type Drift = Int where -max_drift <= it <= max_drift
pub type Doubt = Micros where it >= 0

pub data DriftingClock {
  doubt: Doubt = 4 * millisecond,  // How far off it admits that it may be, when it's just been set.
  offset: Micros = 0,              // How far off it really is then.
  drift: Drift = 0,
  jumped: Micros = 0,  // A further error, which lasts until `jump_ends`.
  jump_ends: Micros = 0,
}

pub fn DriftingClock.reading(self, now: Micros) -> Reading {
  require now >= 0

  // A clock stays within its bounds unless it's set badly, drifts too fast or jumps.
  claim if -@doubt <= @offset <= @doubt and @drift.abs() <= allowed_drift and now >= @jump_ends {
    result.contains(now)
  }

  since_setting = now % setting_period
  shown = now + @offset + since_setting * @drift / million + @jump_error(now)
  doubt = @doubt + (since_setting * allowed_drift).ceil_div(million)
  Reading { earliest: shown - doubt, latest: shown + doubt }
}

// What the clock says when it has just been set, less the true time.
pub fn DriftingClock.range_when_set(self) -> Reading {
  Reading { earliest: @offset - @doubt, latest: @offset + @doubt }
}

// How much the earliest time gains on the true time between two settings.
pub fn DriftingClock.gain(self) -> Micros {
  max(0, @drift - allowed_drift) * setting_period / million
}

// When the earliest time will first be as late as `goal`, or none if the clock is set before that.
pub fn DriftingClock.reaches(self, goal: Micros, now: Micros) -> Micros? {
  require now >= 0 and @gain() > 0  // So the earliest time never falls.

  var low = now, high = next_setting(now)
  while low < high {
    middle = low + (high - low) / 2
    if @reading(middle).earliest < goal { low = middle + 1 } else { high = middle }
  }

  if low < next_setting(now) { low } else { none }
}

// Moves the clock without its knowing, until it's next set.
pub fn DriftingClock.jump(edit self, now: Micros, amount: Micros) {
  @jumped = @jump_error(now) + amount
  @jump_ends = next_setting(now)
}

pub fn DriftingClock.jump_error(self, now: Micros) -> Micros {
  if now < @jump_ends { @jumped } else { 0 }
}
