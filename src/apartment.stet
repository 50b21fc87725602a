// One apartment's side of the heating: what it needs now, and what has been learned about it.
import zone
import ./config
import ./demand { Need, Room }
import ./thermostats { Sensor }
import ./timetable { Celsius, Span }
import ./warm_up { Pace }

pub data Habits { pace: Pace = warm_up.first_guess }

// An unbroken spell of heating that's under way.
data Climb { since: MonotonicTime, from: Celsius }

pub type Apartment {
  pub readonly settings: config.Apartment,
  pub readonly habits: Habits,
  valve_wait: Duration,
  climb: Climb? = none,
}

pub fn Apartment.new(
  settings: config.Apartment,
  habits: Habits,
  valve_wait: Duration,
) -> Apartment {
  Apartment { settings, habits, valve_wait }
}

pub fn Apartment.need(
  self,
  sensor: Sensor,
  is_calling: Bool,
  local: zone.Zone,
  now: Moment,
) -> Need {
  :reads(temperature) = sensor else return :satisfied
  var spans = timetable.upcoming(@settings.timetable, local, now)
  spans.push(Span { start: now, end: now + 24h, target: @settings.setback_celsius })
  demand.need(Room { temperature, is_calling }, spans, now, target => {
    @valve_wait + warm_up.time_to_reach(@habits.pace, temperature, target)
  })
}

// Call this at the end of each round. `is_heated` says whether the apartment gets heat from now on.
pub fn Apartment.observe(edit self, sensor: Sensor, is_heated: Bool, now: MonotonicTime) {
  :reads(temperature) = sensor else {
    @climb = none
    return
  }

  if is_heated {
    @climb = @climb else Climb { since: now, from: temperature }
  } else if @climb.take() is some(climb) {
    @habits.pace = warm_up.learn(@habits.pace, climb.from, temperature, now - climb.since)
  }
}
