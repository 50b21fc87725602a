// One apartment's side of the heating. This file keeps its state from round to round, and its parts
// learn its warm-ups, judge its need and record its hours.
part apartment/learning, apartment/needs, apartment/recording

import zone
import ./config
import ./demand { Need, Room }
import ./diary { Booking, Diary, is_away_for, is_away_in, warmth_of }
import ./guess { Guess }
import ./pattern { Hour, Pattern }
import ./plant { Timing }
import ./thermostats { Sensor }
import ./timetable { Celsius, Degrees, Span }
import ./warm_up { Pace }

pub data Habits { pace: Pace = warm_up.first_guess, pattern: Pattern = Pattern {} }

// An unbroken spell of calling for heat. `from` is what the thermostat said when it began, and
// `waited` is how much of it has passed without heat.
data Calling { from: Sensor, lasted: Duration = 0s, waited: Duration = 0s }

// How things stand at the start of a round. The last four fields are about the time since the last
// one.
pub data Observation {
  at: MonotonicTime,
  date: Moment,
  hour: Hour,
  sensor: Sensor,
  is_stuck_open: Bool,  // whether its valve is logged as not having closed
  last_need: Need,
  was_heated: Bool,
  was_firing: Bool,          // whether the boiler was, for any apartment
  had_unordered_heat: Bool,  // whether firing with no order reached it while it was chosen
}

pub type Apartment {
  pub readonly settings: config.Apartment,
  pub readonly habits: Habits,
  pub readonly bookings: List<Booking> = [],
  timing: Timing,
  calling: Calling? = none,
  climb: Climb? = none,
  tally: Tally? = none,
  pub readonly previous: Observation? = none,
}
  claim @timing.valve_wait >= 0s

  // No booking changes another apartment's target.
  claim every each in @bookings { each.request.name == @settings.name }

pub fn Apartment.new(settings: config.Apartment, habits: Habits, timing: Timing) -> Apartment {
  require timing.valve_wait >= 0s
  claim result.settings == settings and result.habits == habits

  Apartment { settings, habits, timing }
}

pub fn Apartment.take_up(edit self, latest: Diary) {
  claim @bookings == latest.bookings.filter(each => each.request.name == @settings.name)
  claim identical(self, Apartment { ..old self, bookings: @bookings })

  @bookings = latest.bookings.filter(each => each.request.name == @settings.name)
}

pub fn Apartment.observe(edit self, latest: Observation, local: zone.Zone) {
  claim @previous == latest

  previous = replace(edit @previous, latest) else return
  calling = @next_calling(previous, latest)

  // This comes first, to see the call and the pace that the last round's need was judged by.
  @follow_hour(previous, latest, calling?.waited else 0s, local)
  @calling = calling
  @follow_climb(previous, latest)
  @follow_date(previous, latest)
}

fn Apartment.next_calling(self, previous: Observation, latest: Observation) -> Calling? {
  // A small need that's still waiting for its valve isn't a call, or it would outlast the firing
  // that it meant to share.
  if latest.last_need is not :pressing and not latest.was_heated { return none }

  var calling = @calling else Calling { from: previous.sensor }
  calling.lasted += latest.at - previous.at
  if not latest.was_heated { calling.waited += latest.at - previous.at }
  calling
}
