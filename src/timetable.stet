// A tenant's weekly timetable, and the moments that it stands for in the building's time zone.
import json { Json }
import time
import zone

pub type Degrees = Decimal(1)

// Anything outside this range comes from a broken sensor or a typing mistake.
pub type Celsius = Degrees where -40 <= it <= 60

pub type Weekday = mon | tue | wed | thu | fri | sat | sun

// A period that doesn't end later than it starts runs on into the next day.
pub data Period is Json {
  days: List<Weekday>,
  from: time.TimeOfDay,
  to: time.TimeOfDay,
  celsius: Celsius,
}

pub data WeeklyTime is Json { day: Weekday, at: time.TimeOfDay }

// A stretch of time in which an apartment should be at least this warm.
pub data Span { start: Moment, end: Moment, target: Celsius }

// Returns the spans that are under way, or that start later today or tomorrow.
pub fn upcoming(periods: [Period], local: zone.Zone, now: Moment) -> List<Span> {
  claim every span in result { now < span.end }

  today = local.to_local(now).date
  var spans = List<Span>()
  for date in add_days(today, -1).through(add_days(today, 1)) {
    for period in periods {
      if not period.days.has(weekday_of(date)) { continue }
      span = period.on(date, local)
      if now < span.end { spans.push(span) }
    }
  }

  spans
}

// Returns its turn in the minute up to now, if it had one.
pub fn WeeklyTime.in_last_minute(self, local: zone.Zone, now: Moment) -> Moment? {
  claim if result is some(turn) { 0s <= now - turn < 1m }

  today = local.to_local(now).date
  for date in add_days(today, -1).through(add_days(today, 1)) {
    if weekday_of(date) != @day { continue }
    turn = moment_at(local, date, @at)
    if 0s <= now - turn < 1m { return turn }
  }

  none
}

// Whether a span with this start is near enough for `upcoming` to return it.
pub fn is_in_sight(start: Moment, local: zone.Zone, now: Moment) -> Bool {
  start <= now or local.to_local(start).date <= add_days(local.to_local(now).date, 1)
}

// Returns what's left of the spans outside a gap, apart from the pieces that are over.
pub fn without(spans: [Span], from: Moment, until: Moment, now: Moment) -> List<Span> {
  claim every span in spans {
    if span.start < from and now < from { result.has(Span { ..span, end: min(span.end, from) }) }
  }

  claim every piece in result {
    any span in spans {
      piece.is_part_of(span) and (max(span.start, now) < from or until < span.end)
    }
  }

  var left = List<Span>()
  for span in spans {
    if span.start < from and now < from { left.push(Span { ..span, end: min(span.end, from) }) }
    if until < span.end { left.push(Span { ..span, start: max(span.start, until) }) }
  }

  left
}

pub spec fn Span.is_part_of(self, whole: Span) -> Bool {
  @target == whole.target and whole.start <= @start and @end <= whole.end
}

fn Period.on(self, date: time.Date, local: zone.Zone) -> Span {
  runs_overnight = @to.ms_since_midnight() <= @from.ms_since_midnight()
  end_date = if runs_overnight { add_days(date, 1) } else { date }
  Span {
    start: moment_at(local, date, @from),
    end: moment_at(local, end_date, @to),
    target: @celsius,
  }
}

// When the clocks change, a time that comes twice means its first turn, and one that's skipped is
// read as if they hadn't changed yet.
pub fn moment_at(local: zone.Zone, date: time.Date, time_of_day: time.TimeOfDay) -> Moment {
  match local.to_moment(zone.LocalTime { date, time: time_of_day }) {
    :unique(moment) => moment
    :ambiguous(one, other) => min(one, other)
    :skipped(one, other) => max(one, other)
  }
}

fn weekday_of(date: time.Date) -> Weekday { Weekday.all[date.weekday() - 1] }

fn add_days(date: time.Date, days: Int) -> time.Date {
  date.plus_days(days) else panic("the date is between the years 1 and 9998")
}
