// Records the heat that an apartment has in each hour, to repeat if a thermostat goes silent.
part of apartment

// The hour so far.
data Tally {
  hour: Hour,
  heated: Duration = 0s,
  guessed: Duration = 0s,  // the part of that heat that was given while the thermostat was silent
  heard: Duration = 0s,  // the time for which the thermostat was answering
  went_without: Bool = false,  // whether a breakdown kept it from the heat that it called for
  is_stuck_open: Bool = false,  // whether its valve is now, which lets in its neighbors' heat
  had_booking: Bool = false,  // whether one of its bookings was in force
  was_warmed_early: Bool = false,  // whether it had heat for a `warm` that was still to come
  was_kept_back: Bool = false,  // whether an `away` kept it from an early start
}

// These are all of the reasons not to record an hour. They keep a guess, a breakdown or a holiday
// from becoming the pattern.
fn Tally.should_be_recorded(self) -> Bool {
  was_silent = @heard < 55m
  had_fault = @went_without or @is_stuck_open
  was_changed_by_booking = @had_booking or @was_warmed_early or @was_kept_back
  not (was_silent or had_fault or was_changed_by_booking)
}

fn Tally.finish(self, edit records: Pattern) {
  if @should_be_recorded() { records.record(@hour, @heated - @guessed) }
}

// `waited` is how much of its call for heat has passed without any.
fn Apartment.follow_hour(
  edit self,
  previous: Observation,
  latest: Observation,
  waited: Duration,
  local: zone.Zone,
) {
  var tally = @tally else Tally { hour: previous.hour }
  elapsed = latest.at - previous.at

  // Unordered heat counts toward what a silent apartment is owed, and never toward a record.
  is_guessed = previous.sensor is :silent and (latest.was_heated or latest.had_unordered_heat)
  if latest.was_heated or is_guessed { tally.heated += elapsed }
  if is_guessed { tally.guessed += elapsed }
  if previous.sensor is :reads(_) { tally.heard += elapsed }

  // With a working boiler and valve, a call waits for no more than a rest and the valves.
  is_overdue = waited > @timing.min_rest + @timing.valve_wait
  if is_overdue and not latest.was_heated { tally.went_without = true }
  tally.is_stuck_open = latest.is_stuck_open

  (from, until) = (tally.hour.start, min(tally.hour.start + 1h, latest.date))
  if @bookings.any(each => each.was_in_force(from, until)) { tally.had_booking = true }
  if latest.was_heated and @was_warmth_calling(previous, local) { tally.was_warmed_early = true }
  if @was_kept_from_early_start(previous, latest.was_firing, local) { tally.was_kept_back = true }

  if tally.hour != latest.hour {
    tally.finish(edit @habits.pattern)
    tally = Tally { hour: latest.hour }
  }

  @tally = tally
}

// Whether a `warm` that was still to come had any need of heat.
fn Apartment.was_warmth_calling(self, then: Observation, local: zone.Zone) -> Bool {
  :reads(temperature) = then.sensor else return false
  ahead = diary.warm_spans(@bookings, local, then.date).filter(span => then.date < span.start)
  @need_for(ahead, temperature, then.date) is not :satisfied
}

// Whether it wasn't to be heated, but without its time away would have been, for a period that was
// still to come.
fn Apartment.was_kept_from_early_start(
  self,
  then: Observation,
  was_firing: Bool,
  local: zone.Zone,
) -> Bool {
  :reads(temperature) = then.sensor else return false
  if not @bookings.any(each => each.request.kind is :away and each.stands(then.date)) {
    return false
  }

  spans = timetable.upcoming(@settings.timetable, local, then.date)
  ahead = spans.filter(span => then.date < span.start)
  demand.gets_heat(@need_for(ahead, temperature, then.date), was_firing)
    and not demand.gets_heat(@need(then.sensor, none, local, then.date), was_firing)
}

// Setting the date back mustn't make the records younger. The two clocks are read one after the
// other, so they always differ a little.
fn Apartment.follow_date(edit self, previous: Observation, latest: Observation) {
  set_back = (latest.at - previous.at) - (latest.date - previous.date)
  if set_back >= 1s { @habits.pattern.move_dates_back(set_back) }
}
