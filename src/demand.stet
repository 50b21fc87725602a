// Which apartments to heat. Small needs never start the boiler, but share a firing that's happening
// anyway, which saves them a firing of their own later.
import ./timetable { Celsius, Span }

pub type Need = satisfied | small | pressing

// How far below its target an apartment has to be for its need to be pressing, and how far above it
// the heating stops.
const pressing_shortfall: Celsius = 0.5
const overshoot: Celsius = 0.3

// An apartment may start warming this much early to share a firing.
const sharing_window = 20m

// Less heat than this isn't worth a firing.
pub const shortest_firing = 5m

pub data Room {
  temperature: Celsius,
  is_calling: Bool,  // whether its need was pressing in the last round, or it was being heated
  is_firing: Bool,   // whether a firing is under way
}

// `warm_up` says how long the room would take to reach a target.
pub fn need(room: Room, spans: [Span], now: Moment, warm_up: fn(Celsius) -> Duration) -> Need {
  var afresh = Need.satisfied, is_still_calling = false, has_run_out = false
  for span in spans {
    shortfall = span.target - room.temperature
    slack = span.start - warm_up(span.target) - now
    is_worth_firing = span.end - max(now, span.start) >= shortest_firing
    if is_worth_firing {
      if shortfall >= pressing_shortfall and slack <= 0s { return :pressing }
      if shortfall > 0 and slack <= sharing_window { afresh = :small }
    }

    // A room that's being heated anyway looks further ahead, which may save it a firing.
    if room.is_calling and shortfall > -overshoot and slack <= sharing_window * 2 {
      is_still_calling = true
      if not is_worth_firing { has_run_out = true }
    }
  }

  // A call that's still waiting lapses with any of its spans. Otherwise it could pass to a cooler
  // one, which would never have started a firing.
  if is_still_calling and (room.is_firing or not has_run_out) { :pressing } else { afresh }
}

pub data Demand { need: Need, is_valve_stuck: Bool }

// Says for each apartment whether to heat it.
pub fn combine(demands: [Demand]) -> List<Bool> {
  claim result.size == demands.size

  // Nobody with a pressing need is passed over, and nobody who's warm enough is heated.
  claim every index, demand in demands {
    match demand.need {
      :pressing => result[index]
      :satisfied => not result[index]
      :small =>
        result[index] == demands.any(each => each.need is :pressing and not each.is_valve_stuck)
    }
  }

  // A stuck valve stays pressing for good, and would have the others fire for every small need.
  is_firing_due = demands.any(demand => demand.need is :pressing and not demand.is_valve_stuck)
  demands.map(demand => gets_heat(demand.need, is_firing_due))
}

pub fn gets_heat(need: Need, is_firing_due: Bool) -> Bool {
  need is :pressing or (need is :small and is_firing_due)
}
