// How much heat an apartment had in each hour of the week, to repeat if its thermostat goes silent.
import zone

const hours_in_week = 7 * 24

// An older record may be from other weather, so it isn't used.
const record_lifetime = 24h * 8

// Hour 0 begins at midnight on Monday morning.
type HourOfWeek = Int where 0 <= it < hours_in_week
type Seconds = Int where 0 <= it <= 3600

pub data Hour { start: Moment, of_week: HourOfWeek }

pub fn hour_at(local: zone.Zone, now: Moment) -> Hour {
  wall = local.to_local(now)
  Hour {
    start: now.round_down(1s) - 1m * wall.time.minute - 1s * wall.time.second,
    of_week: (wall.date.weekday() - 1) * 24 + wall.time.hour,
  }
}

// An hour that has never been recorded is none in both lists.
pub data Pattern {
  seconds: List<Seconds?> = List.filled(hours_in_week, none),
  made_at: Dates = List.filled(hours_in_week, none),
} where seconds.size == hours_in_week

type Dates = List<Moment?> where it.size == hours_in_week

// Earlier releases saved no dates, and their records count as made when they're first loaded.
pub fn Pattern.fill_in_dates(edit self, now: Moment) {
  for of_week, seconds in @seconds {
    if seconds is not none and @made_at[of_week] is none { @made_at[of_week] = now }
  }
}

pub fn Pattern.move_dates_back(edit self, by: Duration) {
  for of_week in 0..hours_in_week { @made_at[of_week] = @made_at[of_week].map(made => made - by) }
}

pub fn Pattern.record(edit self, hour: Hour, heat: Duration) {
  // Heat is counted from one round to another, so it may come to a little over an hour.
  @seconds[hour.of_week] = heat.seconds().clamp(0, 3600)
  @made_at[hour.of_week] = hour.start + 1h
}

// The recent record of the same hour last week, or failing that of the nearest day before this one.
pub fn Pattern.usual_heat(self, hour: Hour, now: Moment) -> Duration? {
  // No record that's over eight days old is used, and no recent one is passed over.
  claim (result is none) == every days_back in 0..7 { not @is_recent(hour, days_back, now) }
  claim if result is some(heat) {
    any days_back in 0..7 {
      @is_recent(hour, days_back, now)
        and @seconds[(hour.of_week - days_back * 24).floor_mod(168)] is some(seconds)
        and heat == 1s * seconds
        and every nearer in 0..days_back { not @is_recent(hour, nearer, now) }
    }
  }

  for days_back in 0..7 {
    of_week = (hour.of_week - days_back * 24).floor_mod(hours_in_week)
    if @recent_heat(of_week, now) is some(heat) { return heat }
  }

  none
}

spec fn Pattern.is_recent(self, hour: Hour, days_back: Int, now: Moment) -> Bool {
  of_week = (hour.of_week - days_back * 24).floor_mod(168)
  @seconds[of_week] is not none and @made_at[of_week] is some(made) and 0s <= now - made <= 192h
}

// A record that's dated in the future could be of any age.
fn Pattern.recent_heat(self, of_week: HourOfWeek, now: Moment) -> Duration? {
  made = try @made_at[of_week]
  if made <= now and now - made <= record_lifetime { 1s * (try @seconds[of_week]) } else { none }
}
