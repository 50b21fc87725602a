// How much heat an apartment had in each hour of the week, to repeat if its thermostat goes silent.
import zone
import ./demand { Need }

const hours_in_week = 7 * 24

// Hour 0 begins at midnight on Monday morning.
type HourOfWeek = Int where 0 <= it < hours_in_week
type Seconds = Int where 0 <= it <= 3600

pub data Hour { start: Moment, of_week: HourOfWeek }

pub fn hour_at(local: zone.Zone, now: Moment) -> Hour {
  wall = local.to_local(now)
  Hour {
    start: now.round_down(1s) - 1m * wall.time.minute - 1s * wall.time.second,
    of_week: (wall.date.weekday() - 1) * 24 + wall.time.hour,
  }
}

// The hour so far.
pub data Tally {
  hour: Hour,
  heated: Duration = 0s,
  heard: Duration = 0s,        // the time for which the thermostat was answering
  went_without: Bool = false,  // whether a breakdown kept it from the heat that it called for
}

// An hour that has never been recorded is none.
pub data Pattern { seconds: List<Seconds?> = List.filled(hours_in_week, none) }
  where seconds.size == hours_in_week

// Only an hour that the thermostat governed is kept, so that neither a repeat nor a breakdown
// becomes the pattern.
pub fn Pattern.record(edit self, tally: Tally) {
  if tally.heard < 55m or tally.went_without { return }

  // A tally begins and ends between rounds, so it's seldom exactly an hour long.
  @seconds[tally.hour.of_week] = tally.heated.seconds().clamp(0, 3600)
}

// The same hour last week, or failing that on the nearest day before this one.
pub fn Pattern.usual_heat(self, hour: Hour) -> Duration? {
  for days_back in 0..7 {
    if @seconds[(hour.of_week - days_back * 24).floor_mod(hours_in_week)] is some(seconds) {
      return 1s * seconds
    }
  }

  none
}

// The need of a silent apartment that's still owed this much heat in the current hour. Each hour's
// heat comes at its start, so silent apartments share their firings.
pub fn need(owed: Duration, is_calling: Bool) -> Need {
  if owed <= 0s { return :satisfied }
  if is_calling or owed >= demand.shortest_firing { :pressing } else { :small }
}
