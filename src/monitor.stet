// Compares what the valves and the boiler say with what they were told. It logs the faults that it
// finds, and keeps the findings that the minder acts on.
import ./burner { Burner, Report }
import ./faults
import ./valve { Position, Valve }

pub type Monitor {
  // By the boiler's latest report, or an order to light it since. With no firing on order, this is
  // how a silent apartment is known to have had heat.
  pub readonly was_alight: Bool = false,
  // Whether it has been found firing without an order, and not out since. That drops an exercise.
  pub readonly is_running_away: Bool = false,
  // Whether it has accepted an order to light, and not reported since. That delays a shutdown.
  pub readonly is_lighting: Bool = false,
  // For each valve, whether it was late to close and hasn't said "closed" since, even if it has
  // been told to open meanwhile. That keeps its apartment's hours off the record.
  pub readonly is_stuck_open: List<Bool>,
}
  claim every method { @is_stuck_open.size == (old @is_stuck_open).size }

pub fn Monitor.new(valve_count: Size) -> Monitor {
  Monitor { is_stuck_open: List.filled(valve_count, false) }
}

// `latest` is the valve with this round's call recorded, and `name` is its apartment's.
pub fn Monitor.check_valve(
  edit self,
  index: Size,
  name: Str,
  latest: Valve,
  answer: Position?,
  patience: Duration,
) {
  if latest.confirmed_at is not none {
    faults.note("{name}'s heating", none)
  } else if latest.is_stuck(patience) {
    faults.note("{name}'s heating", "the valve hasn't opened")
  }

  position = answer else return
  if position is :closed {
    @is_stuck_open[index] = false
    faults.note("{name}'s shutoff", none)
  } else if latest.is_late_closing(patience, latest.asked_at) {
    @is_stuck_open[index] = true
    faults.note("{name}'s shutoff", "the valve hasn't closed")
  }
}

// Notes an order that begins a firing.
pub fn Monitor.record_lighting(edit self, is_confirmed: Bool) {
  @was_alight = is_confirmed
  @is_lighting = is_confirmed
}

// The boiler may accept an order and not carry it out. `expected` is the burner as it was before it
// observed this report, which changes both its phase and its count.
pub fn Monitor.check_boiler(edit self, report: Report, expected: Burner) {
  @check_ignition(report, expected)
  if @was_alight and not report.is_firing { Log.line("the boiler has stopped") }
  @was_alight = report.is_firing
  @check_runaway(report, expected)
}

fn Monitor.check_ignition(edit self, report: Report, expected: Burner) {
  if report.is_firing {
    if @is_lighting or expected.phase is :firing(_) { faults.note("ignition", none) }
  } else if @is_lighting and report.fired_seconds <= expected.fired_seconds {
    faults.note("ignition", "the boiler didn't light")
  }

  @is_lighting = false
}

fn Monitor.check_runaway(edit self, report: Report, expected: Burner) {
  if not report.is_firing {
    @is_running_away = false
    faults.note("the burner", none)
  } else if expected.phase is :settling | :resting(_) {
    @is_running_away = true
    faults.note("the burner", "firing without an order")
  }
}
