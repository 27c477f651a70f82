// A timer that waits for a clock to say something has to go by each new setting of that clock.
// Every setting leaves a clock off by the same amount, so however many a wait outlasts, it only
// needs to hear of the last.
import ./drift { DriftingClock, next_setting, sync_period }
import ./protocol { Timer }
import ./timing { Edge, Micros }

pub data Alarm {
  timer: Timer,
  order: Int,            // Its place among the tasks of its microsecond.
  due: Micros,           // When its wait ends, by the reading that it was begun with.
  due_once_set: Micros,  // When its wait ends, by the reading at any setting that has no jump.
}

// Where a setting would move the end of a wait that began now, and is for this edge of the clock.
pub fn due_once_set(clock: DriftingClock, edge: Edge, now: Micros, delay: Micros) -> Micros {
  require now >= 0

  // A node that looked at any setting, and waited for what was then left, would end there too.
  claim every setting: Micros {
    if setting >= 0 and setting % sync_period == 0 and clock.reading(setting) returns later {
      setting + clock.reading(now).at(edge) + delay - later.at(edge)
        == result - clock.jump_error(setting)
    }
  }

  clock.reading(now).at(edge) + delay - clock.range_when_set().at(edge)
}

// When a clock that's fast, but within its bounds, will say that a commit wait is over. It's none
// if the alarm is due or the clock is set first.
pub fn Alarm.overtaken_at(self, clock: DriftingClock, now: Micros) -> Micros? {
  require now >= 0

  if @timer is not :commit_wait(_) or clock.gain() == 0 { return none }
  time = try clock.reaches(@due_once_set + clock.range_when_set().earliest, now)
  if time < @due and clock.reading(time).contains(time) { time } else { none }
}

// One clock's alarms that aren't due until after its next setting.
pub type Alarms { heap: Heap<Alarm> = Heap() }

pub fn Alarms.new() -> Alarms { Alarms {} }

// Returns the setting that the alarm has to hear of, unless the clock jumps just as it's set.
pub fn Alarms.add(edit self, alarm: Alarm, clock: DriftingClock, now: Micros) -> Micros {
  @heap.push(alarm, is_sooner)
  max(next_setting(now), next_setting(alarm.due_once_set - clock.gain()) - sync_period)
}

// Takes out the alarms that may ring before the next setting, by a clock that has just been set.
pub fn Alarms.take_near(edit self, clock: DriftingClock, now: Micros) -> List<Alarm> {
  horizon = next_setting(now) + clock.jump_error(now) + clock.gain()
  var near = List<Alarm>()
  while @heap.peek() is some(alarm) and alarm.due_once_set < horizon {
    near.push(alarm)
    @heap.pop(is_sooner)
  }

  near
}

fn is_sooner(a: Alarm, b: Alarm) -> Bool { (a.due_once_set, a.order) < (b.due_once_set, b.order) }
