// One apartment's side of the heating: what it needs now, and what has been learned about it.
part apartment/recording

import zone
import ./config
import ./demand { Need, Room }
import ./diary { Booking, Diary, is_away_for, is_away_in, warmth_of }
import ./guess { Guess }
import ./pattern { Hour, Pattern }
import ./plant { Timing }
import ./thermostats { Sensor }
import ./timetable { Celsius, Degrees, Span }
import ./warm_up { Pace }

pub data Habits { pace: Pace = warm_up.first_guess, pattern: Pattern = Pattern {} }

// An unbroken spell of calling for heat. `from` is what the thermostat said when it began, and
// `waited` is how much of it has passed without heat.
data Calling { from: Sensor, lasted: Duration = 0s, waited: Duration = 0s }

// An unbroken spell of heating that's under way. `step` is the smallest change in its readings.
data Climb { since: MonotonicTime, from: Celsius, step: Degrees? = none }

// How things stand at the start of a round. The last four fields are about the time since the last
// one.
pub data Observation {
  at: MonotonicTime,
  date: Moment,
  hour: Hour,
  sensor: Sensor,
  is_stuck_open: Bool = false,  // whether its valve is logged as not having closed
  last_need: Need,
  was_heated: Bool,
  was_firing: Bool,                  // whether the boiler was, for any apartment
  had_unordered_heat: Bool = false,  // whether firing with no order reached it while it was chosen
}

pub type Apartment {
  pub readonly settings: config.Apartment,
  pub readonly habits: Habits,
  pub readonly bookings: List<Booking> = [],
  timing: Timing,
  calling: Calling? = none,
  climb: Climb? = none,
  tally: Tally? = none,
  pub readonly previous: Observation? = none,
}
  claim @timing.valve_wait >= 0s

  // No booking changes another apartment's target.
  claim every each in @bookings { each.request.name == @settings.name }

pub fn Apartment.new(settings: config.Apartment, habits: Habits, timing: Timing) -> Apartment {
  require timing.valve_wait >= 0s
  claim result.settings == settings and result.habits == habits

  Apartment { settings, habits, timing }
}

pub fn Apartment.take_up(edit self, latest: Diary) {
  claim @bookings == latest.bookings.filter(each => each.request.name == @settings.name)
  claim identical(self, Apartment { ..old self, bookings: @bookings })

  @bookings = latest.bookings.filter(each => each.request.name == @settings.name)
}

// The average of this hour's recent records, among the apartments that have one. It's only used for
// an apartment that has none, so it's the average of that one's neighbors.
pub fn average_heat(apartments: [Apartment], local: zone.Zone, now: Moment) -> Duration? {
  hour = pattern.hour_at(local, now)
  records = apartments.filter_map(each => each.habits.pattern.usual_heat(hour, now))
  if records.is_empty() { none } else { records.sum() / records.size }
}

// `neighbors_heat` is the building's `average_heat`.
pub fn Apartment.need(
  self,
  sensor: Sensor,
  neighbors_heat: Duration?,
  local: zone.Zone,
  now: Moment,
) -> Need {
  // Whatever its timetable and its bookings, one that's half a degree below its setback needs heat.
  // Only the last moments that can be represented, some 18,000 years away, are left out.
  claim if sensor is :reads(temperature) and @settings.setback_celsius - temperature >= 0.5 {
    result is :pressing or now + 24h == now + 5m
  }

  // So does one that's as far below the target of a period that has five minutes left, unless
  // its tenant is away in them.
  claim if sensor is :reads(temperature) {
    every span in timetable.upcoming(@settings.timetable, local, now) {
      if span.start <= now and span.end - now >= 5m and span.target - temperature >= 0.5 {
        result is :pressing or any each in @bookings { is_away_in(each, now, now + 5m) }
      }
    }
  }

  // A `warm` is such a period, even for a tenant who's away.
  claim if sensor is :reads(temperature) {
    every each in @bookings {
      if warmth_of(each, now) is some(target) and target - temperature >= 0.5 {
        result is :pressing or now < each.request.start or each.request.end - now < 5m
      }
    }
  }

  // One that's 0.3 degrees above all of its targets needs none. A period isn't one of them if its
  // tenant is away for all that's left of it, and nothing is if it's too late to fire for.
  claim if sensor is :reads(temperature) and temperature - @settings.setback_celsius >= 0.3 {
    is_above_periods = every span in timetable.upcoming(@settings.timetable, local, now) {
      temperature - span.target >= 0.3
        or @is_too_late(span.end, now)
        or any each in @bookings { is_away_for(each, span, now) }
    }

    is_above_bookings = every each in @bookings {
      if warmth_of(each, now) is some(target) {
        temperature - target >= 0.3 or @is_too_late(each.request.end, now)
      }
    }

    if is_above_periods and is_above_bookings { result is :satisfied }
  }

  // A silent one needs heat until it has had what it's owed, counting every period and `warm` that
  // hasn't ended.
  claim if sensor is :silent {
    owed = @still_owed(neighbors_heat, local, now, end => now < end)
    (result is :satisfied) == (owed <= 0s)
  }

  // It starts a firing just if five minutes are owed, counting only those that have five minutes
  // left. Less than that only keeps one going.
  claim if sensor is :silent {
    owed = @still_owed(neighbors_heat, local, now, end => end - now >= 5m)
    if owed >= 5m { result is :pressing } else { result is not :pressing or @is_under_way() }
  }

  spans = timetable.upcoming(@settings.timetable, local, now)
  match sensor {
    :reads(temperature) => {
      setback = Span { start: now, end: now + 24h, target: @settings.setback_celsius }
      periods = diary.at_home(spans, @bookings, now) + diary.warm_spans(@bookings, local, now)
      @need_for(periods + [setback], temperature, now)
    }
    :silent => {
      hour = pattern.hour_at(local, now)
      guessed = Guess {
        recorded: @habits.pattern.usual_heat(hour, now) else neighbors_heat,
        periods: guess.cover_by_periods(spans, hour, now),
        warmth: guess.cover_by_warmth(@bookings, hour, now),
        had: if @tally is some(tally) and tally.hour == hour { tally.heated } else { 0s },
      }

      guessed.need(@calling is not none and @is_firing())
    }
    :awaited => :satisfied
  }
}

// A silent apartment is owed its own recent record for this hour, or failing that its neighbors',
// or 20 minutes in a timetabled hour. A `warm` that touches the hour raises that to 20 minutes, and
// `away` makes no difference. `counts` says whether to count a period or a `warm`, by its end.
spec fn Apartment.still_owed(
  self,
  neighbors_heat: Duration?,
  local: zone.Zone,
  now: Moment,
  counts: fn(Moment) -> Bool,
) -> Duration {
  hour = pattern.hour_at(local, now)
  is_timetabled = any span in timetable.upcoming(@settings.timetable, local, now) {
    span.start < hour.start + 1h and counts(span.end)
  }

  is_booked = any each in @bookings {
    warmth_of(each, now) is not none
      and each.request.start < hour.start + 1h
      and counts(each.request.end)
  }

  recent = @habits.pattern.usual_heat(hour, now) else neighbors_heat
  usual = recent else if is_timetabled { 20m } else { 0s }
  due = if is_booked { max(usual, 20m) } else { usual }
  had = if @tally is some(tally) and tally.hour == hour { tally.heated } else { 0s }
  due - had
}

spec fn Apartment.is_too_late(self, end: Moment, now: Moment) -> Bool {
  end - now < 5m and not @is_under_way()
}

// Whether it's calling for heat from a boiler that's already alight.
spec fn Apartment.is_under_way(self) -> Bool {
  @calling is not none and @previous is some(seen) and (seen.was_firing or seen.had_unordered_heat)
}

fn Apartment.need_for(self, spans: [Span], temperature: Celsius, now: Moment) -> Need {
  room = Room { temperature, is_calling: @calling is not none, is_firing: @is_firing() }
  demand.need(room, spans, now, target => @timing.valve_wait + @time_to_reach(temperature, target))
}

// Whether a firing is under way, so that a call for heat wouldn't have to light the boiler.
fn Apartment.is_firing(self) -> Bool {
  @previous is some(seen) and (seen.was_firing or seen.had_unordered_heat)
}

// A warm-up keeps the time that it was allowed when it began. Otherwise one that got ahead would be
// dropped, and started again later, in pieces that are too short to learn from.
fn Apartment.time_to_reach(self, temperature: Celsius, target: Celsius) -> Duration {
  claim result >= 0s

  from_here = warm_up.time_to_reach(@habits.pace, temperature, target)
  some(Calling { from: :reads(first), lasted, waited: _ }) = @calling else return from_here
  max(from_here, warm_up.time_to_reach(@habits.pace, first, target) - lasted)
}

pub fn Apartment.observe(edit self, latest: Observation, local: zone.Zone) {
  claim @previous == latest

  previous = replace(edit @previous, latest) else return
  calling = @next_calling(previous, latest)

  // This comes first, to see the call and the pace that the last round's need was judged by.
  @follow_hour(previous, latest, calling?.waited else 0s, local)
  @calling = calling
  @follow_climb(previous, latest)
  @follow_date(previous, latest)
}

fn Apartment.next_calling(self, previous: Observation, latest: Observation) -> Calling? {
  // A small need that's still waiting for its valve isn't a call, or it would outlast the firing
  // that it meant to share.
  if latest.last_need is not :pressing and not latest.was_heated { return none }

  var calling = @calling else Calling { from: previous.sensor }
  calling.lasted += latest.at - previous.at
  if not latest.was_heated { calling.waited += latest.at - previous.at }
  calling
}

fn Apartment.follow_climb(edit self, previous: Observation, latest: Observation) {
  (:reads(before), :reads(after)) = (previous.sensor, latest.sensor) else {
    @climb = none
    return
  }

  if latest.was_heated {
    @climb = @climb else Climb { since: previous.at, from: before }
  }

  var climb = @climb.take() else return
  change = (after - before).abs()
  if change > 0 { climb.step = min(change, climb.step else change) }

  if latest.was_heated {
    @climb = climb
  } else if climb.step is some(step) {
    reached = max(before, after)
    @habits.pace = warm_up.learn(@habits.pace, climb.from, reached, step, previous.at - climb.since)
  }
}
