// The weekly exercise, which opens every valve and runs the pump so that they don't seize. None of
// it is saved, so a restart doesn't resume one.
import zone
import ./plant { Plant }
import ./timetable { WeeklyTime }

const pump_time = 5m

// An exercise is given this long, beyond its waits for the valves and for a firing's overrun.
const time_limit = 10m

pub type Schedule { time: WeeklyTime?, started: MonotonicTime, last_turn: Moment? = none }

pub fn Schedule.new(time: WeeklyTime?, started: MonotonicTime) -> Schedule {
  Schedule { time, started }
}

// Returns whether an exercise is due, which is true once for each turn that comes during this run.
pub fn Schedule.take_turn(edit self, local: zone.Zone, date: Moment, now: MonotonicTime) -> Bool {
  turn = @time?.in_last_minute(local, date) else return false
  if @last_turn == turn or date - turn > now - @started { return false }
  @last_turn = turn
  true
}

// One that's under way.
pub type Exercise {
  began: MonotonicTime,
  unordered: Duration = pump_time,  // the pump's time that no confirmed order has covered yet
  ordered_until: MonotonicTime,
}

pub fn Exercise.new(now: MonotonicTime) -> Exercise { Exercise { began: now, ordered_until: now } }

pub fn Exercise.holds_valves_open(self, plant: Plant, now: MonotonicTime) -> Bool {
  @unordered > 0s or plant.pump.may_be_running(now)
}

// How much longer the pump has to run, if it's due an order. The relay counts in whole seconds.
pub fn Exercise.pump_needed(self, plant: Plant, now: MonotonicTime) -> Duration? {
  if @unordered <= 0s { return none }

  // The pump waits to start until the slower valves are open, but doesn't pause for them.
  is_any_opening = plant.valves.any(each => each.is_still_opening(plant.timing.valve_wait, now))
  if @unordered == pump_time and is_any_opening { none } else { @time_left(now).round_up(1s) }
}

// Notes an order that was sent at this time, and confirmed.
pub fn Exercise.record_pump(edit self, time: Duration, sent: MonotonicTime) {
  @unordered = @time_left(sent) - time
  @ordered_until = sent + time
}

fn Exercise.time_left(self, now: MonotonicTime) -> Duration {
  @unordered + max(@ordered_until - now, 0s)
}

// Whether the pump has had its time, and every valve has been told to close.
pub fn Exercise.is_done(self, plant: Plant) -> Bool {
  @unordered <= 0s and plant.valves.all(each => each.last_closing > @began)
}

// Whether a breakdown keeps it from being done.
pub fn Exercise.is_hopeless(self, plant: Plant, now: MonotonicTime) -> Bool {
  timing = plant.timing
  plant.valves.all(each => each.is_stuck(timing.valve_wait))
    or now - @began >= timing.valve_wait + timing.pump_overrun + time_limit
}
