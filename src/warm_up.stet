// Learns how quickly an apartment warms while it's being heated.
import ./timetable { Celsius, Degrees }

// Seconds for each degree. Timetables are only read a day ahead, so a slower pace would mean
// nothing.
pub type Pace = Int where 1 <= it <= slowest_pace

const slowest_pace = 24 * 3600
pub const first_guess: Pace = 20 * 60

// A smaller rise says more about the thermostat's rounding than about the apartment.
const smallest_rise: Celsius = 1

// But a pace that's far too slow keeps an apartment within a degree of its target, day and night.
// So the least that a firing of its own adds counts too, if it came twice as fast as expected.
const smallest_quick_rise: Celsius = 0.8

// Readings are kept in tenths, which are taken as exact.
const finest_step: Degrees = 0.1

pub fn time_to_reach(pace: Pace, temperature: Celsius, target: Celsius) -> Duration {
  1s * pace * max((target - temperature).units, 0) / 10
}

// Moves the pace halfway to what one spell of heating showed, on a thermostat whose readings are
// `step` apart.
pub fn learn(pace: Pace, from: Celsius, to: Celsius, step: Degrees, took: Duration) -> Pace {
  // One odd morning, as with a window left open, can at most halve or double it.
  claim pace <= result * 2 and result <= pace * 2

  if to - from < smallest_quick_rise { return pace }

  // Heating tends to begin just as a reading drops and to end just as one goes up, so rounding adds
  // a whole step to the rise, and doesn't even out.
  rise = if step > finest_step { to - from - step } else { to - from }
  if rise <= 0 { return pace }
  seen = took.seconds() * 10 / rise.units
  if rise < smallest_rise and seen * 2 > pace { return pace }
  (pace + seen.clamp(1, min(pace * 3, slowest_pace))) / 2
}
