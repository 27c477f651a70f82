// A simulated node's clock, and all that decides when its timers fire.
//
// A timer that only measures a pause fires when that's over. One that waits for the clock to say
// something is an alarm, and has to go by each new setting. But every setting leaves a clock off by
// the same amount, so however many a wait outlasts, the node only needs to hear of the last.
import ./drift { DriftingClock, last_setting, next_setting, setting_period }
import ./protocol { Timer }
import ./timing { Edge, Micros, Reading }

// What an AlarmClock asks the simulation to do.
pub type Errand =
  | fire(Timer, time: Micros, order: Int)  // No setting can move this timer.
  | set_clock(time: Micros)                // Call `set` at this setting.
  | tell_node(Timer)                       // This setting has made the timer's length wrong.

data Alarm {
  timer: Timer,
  order: Int,
  due: Micros,           // When its wait ends, by the reading that it was begun with.
  due_once_set: Micros,  // When its wait ends, by the reading at any setting that has no jump.
}

pub type AlarmClock {
  clock: DriftingClock,
  distant: Heap<Alarm> = Heap(),  // The alarms that aren't due until after the next setting.
}

pub fn AlarmClock.new(clock: DriftingClock) -> AlarmClock { AlarmClock { clock } }

pub fn AlarmClock.reading(self, now: Micros) -> Reading { @clock.reading(now) }

// `order` is the timer's place among the tasks of its microsecond, however late it joins them.
pub fn AlarmClock.start_timer(
  edit self,
  take timer: Timer,
  delay: Micros,
  order: Int,
  now: Micros,
) -> Errand {
  due = now + delay
  edge = timer.edge() else return :fire(timer, due, order)
  @arm(Alarm { timer, order, due, due_once_set: due_once_set(@clock, edge, now, delay) }, now)
}

// Looks again at each alarm that could ring between this setting and the next.
pub fn AlarmClock.set(edit self, now: Micros) -> List<Errand> {
  jump = @clock.jump_error(now)  // A clock that has jumped ahead ends its waits that much sooner.
  var near = List<Alarm>()
  while @distant.peek() is some(alarm) and @soonest_end(alarm) - jump < next_setting(now) {
    near.push(alarm)
    @distant.pop(is_sooner)
  }

  var errands = List<Errand>()
  for alarm in take near {
    // A node that's told of the setting waits for what the new reading says is left, if anything.
    // Where that would end just when its timer does, it's left alone, and the trace shows nothing.
    due_if_told = max(now, alarm.due_once_set - jump)
    errands.push(if due_if_told == alarm.due { @arm(alarm, now) } else { :tell_node(alarm.timer) })
  }

  errands
}

// The node isn't told of a jump, so that alone moves no alarm. But a jump in the microsecond of a
// setting is part of the new reading, so both that setting and the next, which undoes it, matter.
pub fn AlarmClock.jump(edit self, amount: Micros, now: Micros) -> List<Errand> {
  @clock.jump(now, amount)
  if now == last_setting(now) { [:set_clock(now), :set_clock(next_setting(now))] } else { [] }
}

pub fn AlarmClock.drop_alarms(edit self) { @distant = Heap() }

// An alarm is kept here for as long as a setting could move it.
fn AlarmClock.arm(edit self, take alarm: Alarm, now: Micros) -> Errand {
  time = @overtaken_at(alarm, now) else alarm.due
  if time <= next_setting(now) { return :fire(take alarm.timer, time, alarm.order) }

  // The setting that matters is the last before the wait can end. If that one is already past, the
  // next is the node's first chance to learn that the wait is over.
  setting = max(last_setting(@soonest_end(alarm)), next_setting(now))
  @distant.push(alarm, is_sooner)
  :set_clock(setting)
}

// The soonest that the wait can end once the clock has been set, if it doesn't jump. A fast clock
// gets there before it said that it would, by at most what it gains between two settings.
fn AlarmClock.soonest_end(self, alarm: Alarm) -> Micros { alarm.due_once_set - @clock.gain() }

// When a clock that's fast, but within its bounds, will say that a commit wait is over. It's none
// if the alarm is due or the clock is set first.
fn AlarmClock.overtaken_at(self, alarm: Alarm, now: Micros) -> Micros? {
  require now >= 0

  if alarm.timer is not :commit_wait(_) or @clock.gain() == 0 { return none }

  // This undoes the last step of `due_once_set`, to get back what the clock has to say.
  goal = alarm.due_once_set + @clock.range_when_set().earliest
  time = try @clock.reaches(goal, now)

  // Keeping up with a clock that's out of its bounds could only show a change too soon.
  if time < alarm.due and @clock.reading(time).contains(time) { time } else { none }
}

// Where a setting would move the end of a wait that began now, and is for this edge of the clock.
fn due_once_set(clock: DriftingClock, edge: Edge, now: Micros, delay: Micros) -> Micros {
  require now >= 0

  // A node that looked at any setting, and waited for what was then left, would end there too.
  claim every setting: Micros {
    if setting >= 0 and setting % setting_period == 0 and clock.reading(setting) returns later {
      setting + clock.reading(now).at(edge) + delay - later.at(edge)
        == result - clock.jump_error(setting)
    }
  }

  // The wait is for the edge to reach a goal, and a setting puts it a fixed way from the true time.
  goal = clock.reading(now).at(edge) + delay
  goal - clock.range_when_set().at(edge)
}

fn is_sooner(a: Alarm, b: Alarm) -> Bool { (a.due_once_set, a.order) < (b.due_once_set, b.order) }
