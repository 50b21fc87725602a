// Judges an apartment's need of heat, from its thermostat or else by a guess.
part of apartment

// The average of this hour's recent records, among the apartments that have one. It's only used for
// an apartment that has none, so it's the average of that one's neighbors.
pub fn average_heat(apartments: [Apartment], local: zone.Zone, now: Moment) -> Duration? {
  hour = pattern.hour_at(local, now)
  records = apartments.filter_map(each => each.habits.pattern.usual_heat(hour, now))
  if records.is_empty() { none } else { records.sum() / records.size }
}

// `neighbors_heat` is the building's `average_heat`.
pub fn Apartment.need(
  self,
  sensor: Sensor,
  neighbors_heat: Duration?,
  local: zone.Zone,
  now: Moment,
) -> Need {
  // Whatever its timetable and its bookings, one that's half a degree below its setback needs heat.
  // Only the last moments that can be represented, some 18,000 years away, are left out.
  claim if sensor is :reads(temperature) and @settings.setback_celsius - temperature >= 0.5 {
    result is :pressing or now + 24h == now + 5m
  }

  // So does one that's as far below the target of a period that has five minutes left, unless
  // its tenant is away in them.
  claim if sensor is :reads(temperature) {
    every span in timetable.upcoming(@settings.timetable, local, now) {
      if span.start <= now and span.end - now >= 5m and span.target - temperature >= 0.5 {
        result is :pressing or any each in @bookings { is_away_in(each, now, now + 5m) }
      }
    }
  }

  // A `warm` is such a period, even for a tenant who's away.
  claim if sensor is :reads(temperature) {
    every each in @bookings {
      if warmth_of(each, now) is some(target) and target - temperature >= 0.5 {
        result is :pressing or now < each.request.start or each.request.end - now < 5m
      }
    }
  }

  // One that's 0.3 degrees above all of its targets needs none. A period isn't one of them if its
  // tenant is away for all that's left of it, and nothing is if it's too late to fire for.
  claim if sensor is :reads(temperature) and temperature - @settings.setback_celsius >= 0.3 {
    is_above_periods = every span in timetable.upcoming(@settings.timetable, local, now) {
      temperature - span.target >= 0.3
        or @is_too_late(span.end, now)
        or any each in @bookings { is_away_for(each, span, now) }
    }

    is_above_bookings = every each in @bookings {
      if warmth_of(each, now) is some(target) {
        temperature - target >= 0.3 or @is_too_late(each.request.end, now)
      }
    }

    if is_above_periods and is_above_bookings { result is :satisfied }
  }

  // A silent one needs heat until it has had what it's owed, counting every period and `warm` that
  // hasn't ended.
  claim if sensor is :silent {
    owed = @still_owed(neighbors_heat, local, now, end => now < end)
    (result is :satisfied) == (owed <= 0s)
  }

  // It starts a firing just if five minutes are owed, counting only those that have five minutes
  // left. Less than that only keeps one going.
  claim if sensor is :silent {
    owed = @still_owed(neighbors_heat, local, now, end => end - now >= 5m)
    if owed >= 5m { result is :pressing } else { result is not :pressing or @is_under_way() }
  }

  spans = timetable.upcoming(@settings.timetable, local, now)
  match sensor {
    :reads(temperature) => {
      setback = Span { start: now, end: now + 24h, target: @settings.setback_celsius }
      periods = diary.at_home(spans, @bookings, now) + diary.warm_spans(@bookings, local, now)
      @need_for(periods + [setback], temperature, now)
    }
    :silent => {
      hour = pattern.hour_at(local, now)
      guessed = Guess {
        recorded: @habits.pattern.usual_heat(hour, now) else neighbors_heat,
        periods: guess.cover_by_periods(spans, hour, now),
        warmth: guess.cover_by_warmth(@bookings, hour, now),
        had: if @tally is some(tally) and tally.hour == hour { tally.heated } else { 0s },
      }

      guessed.need(@calling is not none and @is_firing())
    }
    :awaited => :satisfied
  }
}

// A silent apartment is owed its own recent record for this hour, or failing that its neighbors',
// or 20 minutes in a timetabled hour. A `warm` that touches the hour raises that to 20 minutes, and
// `away` makes no difference. `counts` says whether to count a period or a `warm`, by its end.
spec fn Apartment.still_owed(
  self,
  neighbors_heat: Duration?,
  local: zone.Zone,
  now: Moment,
  counts: fn(Moment) -> Bool,
) -> Duration {
  hour = pattern.hour_at(local, now)
  is_timetabled = any span in timetable.upcoming(@settings.timetable, local, now) {
    span.start < hour.start + 1h and counts(span.end)
  }

  is_booked = any each in @bookings {
    warmth_of(each, now) is not none
      and each.request.start < hour.start + 1h
      and counts(each.request.end)
  }

  recent = @habits.pattern.usual_heat(hour, now) else neighbors_heat
  usual = recent else if is_timetabled { 20m } else { 0s }
  due = if is_booked { max(usual, 20m) } else { usual }
  had = if @tally is some(tally) and tally.hour == hour { tally.heated } else { 0s }
  due - had
}

spec fn Apartment.is_too_late(self, end: Moment, now: Moment) -> Bool {
  end - now < 5m and not @is_under_way()
}

// Whether it's calling for heat from a boiler that's already alight.
spec fn Apartment.is_under_way(self) -> Bool {
  @calling is not none and @previous is some(seen) and (seen.was_firing or seen.had_unordered_heat)
}

fn Apartment.need_for(self, spans: [Span], temperature: Celsius, now: Moment) -> Need {
  room = Room { temperature, is_calling: @calling is not none, is_firing: @is_firing() }
  demand.need(room, spans, now, target => @timing.valve_wait + @time_to_reach(temperature, target))
}

// Whether a firing is under way, so that a call for heat wouldn't have to light the boiler.
fn Apartment.is_firing(self) -> Bool {
  @previous is some(seen) and (seen.was_firing or seen.had_unordered_heat)
}

// A warm-up keeps the time that it was allowed when it began. Otherwise one that got ahead would be
// dropped, and started again later, in pieces that are too short to learn from.
fn Apartment.time_to_reach(self, temperature: Celsius, target: Celsius) -> Duration {
  claim result >= 0s

  from_here = warm_up.time_to_reach(@habits.pace, temperature, target)
  some(Calling { from: :reads(first), lasted, waited: _ }) = @calling else return from_here
  max(from_here, warm_up.time_to_reach(@habits.pace, first, target) - lasted)
}
