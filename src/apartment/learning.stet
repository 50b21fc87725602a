// Times an apartment's warm-ups, and learns its pace from each one that ends unbroken.
part of apartment

// An unbroken spell of heating that's under way. `step` is the smallest change in its readings.
data Climb { since: MonotonicTime, from: Celsius, step: Degrees? = none }

fn Apartment.follow_climb(edit self, previous: Observation, latest: Observation) {
  (:reads(before), :reads(after)) = (previous.sensor, latest.sensor) else {
    @climb = none
    return
  }

  if latest.was_heated {
    @climb = @climb else Climb { since: previous.at, from: before }
  }

  var climb = @climb.take() else return
  change = (after - before).abs()
  if change > 0 { climb.step = min(change, climb.step else change) }

  if latest.was_heated {
    @climb = climb
  } else if climb.step is some(step) {
    reached = max(before, after)
    @habits.pace = warm_up.learn(@habits.pace, climb.from, reached, step, previous.at - climb.since)
  }
}
