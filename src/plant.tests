import ./burner { Report }
import ./calls { Call }

const timing = Timing { min_rest: 10m, pump_overrun: 3m, valve_wait: 5m }

// A plant of two valves, with a boiler that does as it's told.
type Rig { plant: Plant, now: MonotonicTime, is_firing: Bool = false }
data Orders { valves: List<valve.Order>, boiler: burner.Order? }

fn Rig.round(edit self, wanted: [Bool], says_open: [Bool]) -> Orders {
  @now += 30s
  call = Call { began: @now, ended: @now }
  valves = List.filled_by(2, index => @plant.valve_order(index, wanted, @now))
  for index, order in valves {
    @plant.record_valve(index, order, if says_open[index] { :open } else { :moving }, call)
  }

  @plant.observe_boiler(Report { is_firing: @is_firing, fired_seconds: 0 }, call)
  boiler = @plant.boiler_order(wanted, @now)
  if boiler is some(order) {
    @plant.record_boiler(order, true, call)
    @is_firing = order is :fire
  }

  Orders { valves, boiler }
}

fn rested() -> Rig {
  now = Clock.monotonic()
  var rig = Rig { plant: Plant.new(timing, 2, now), now }
  for _ in 0..30 { _ = rig.round([false, false], [false, false]) }
  rig.plant.record_pump(:stop, true, Call { began: rig.now, ended: rig.now })
  rig
}

test "a new run stops the pump after one overrun, and closes no valve until that's accepted" {
  now = Clock.monotonic()
  var rig = Rig { plant: Plant.new(timing, 2, now), now }
  for round in 1..=20 {
    expect rig.round([false, false], [true, true]).valves == [:leave, :leave]
    expect rig.plant.needs_pump_stopped(rig.now)
    expect rig.plant.pump_order(:stop, rig.now)
      == if round >= 7 { some(pump.Order.stop) } else { none }
    if round >= 7 {
      rig.plant.record_pump(:stop, round == 20, Call { began: rig.now, ended: rig.now })
    }
  }

  expect rig.round([false, false], [true, true]).valves == [:close, :close]
  expect not rig.plant.needs_pump_stopped(rig.now)
}

test "the boiler waits for the slower of two valves" {
  var rig = rested()
  expect rig.round([true, true], [false, false]) == Orders { valves: [:open, :open], boiler: none }
  for _ in 0..5 { expect rig.round([true, true], [true, false]).boiler is none }
  expect rig.round([true, true], [true, true]).boiler == :fire
}

test "a stuck valve holds the others back only for a while, and never fires the boiler itself" {
  var rig = rested()
  for _ in 0..10 { expect rig.round([true, true], [true, false]).boiler is none }
  expect rig.round([true, true], [true, false]).boiler == :fire
  expect rig.round([false, true], [true, false]).boiler == :stop
  for _ in 0..60 {
    expect rig.round([false, true], [false, false]).boiler is none
  }
}

test "a firing goes on while another valve opens, and stops if none is confirmed" {
  var rig = rested()
  expect rig.round([true, false], [true, false]).boiler == :fire
  expect rig.round([true, true], [true, false]).boiler == :fire
  expect rig.round([true, true], [false, false]).boiler == :stop
}

test "the first apartment to finish is shut off, and the last stays open for the pump" {
  var rig = rested()
  expect rig.round([true, true], [true, true]).boiler == :fire
  expect rig.round([false, true], [true, true]) == Orders { valves: [:close, :open], boiler: :fire }
  expect rig.round([false, false], [false, true])
    == Orders { valves: [:leave, :leave], boiler: :stop }
  for _ in 0..6 {
    expect rig.round([false, false], [false, true]).valves == [:leave, :leave]
  }

  expect rig.round([false, false], [false, true]).valves == [:close, :close]
}

// ## The pump alone

// A round that opens the valves for no firing.
fn Rig.open_valves(edit self, answer: Position) {
  @now += 30s
  call = Call { began: @now, ended: @now }
  for index in 0..2 { @plant.record_valve(index, :open, answer, call) }
  @plant.observe_boiler(Report { is_firing: @is_firing, fired_seconds: 0 }, call)
}

test "the pump runs alone only with a valve open and the boiler out, for an overrun at most" {
  var rig = rested()
  rig.open_valves(:moving)
  expect rig.plant.pump_order(:run(5m), rig.now) is none
  rig.open_valves(:open)
  expect rig.plant.pump_order(:run(5m), rig.now) == :run(3m)
  expect rig.plant.pump_order(:run(1m), rig.now) == :run(1m)
  expect rig.plant.pump_order(:run(5m), rig.now + 21s) is none
  rig.is_firing = true
  rig.open_valves(:open)
  expect rig.plant.pump_order(:run(5m), rig.now) is none
}

test "an order for the pump doesn't cut a firing's overrun short" {
  var rig = rested()
  expect rig.round([true, true], [true, true]).boiler == :fire
  expect rig.round([false, false], [true, true]).boiler == :stop
  rig.open_valves(:open)
  expect rig.plant.pump_order(:run(5m), rig.now) == :run(3m)
  expect rig.plant.pump_order(:run(179s), rig.now) is none
}

fn pumping(is_confirmed: Bool) -> Rig {
  var rig = rested()
  rig.open_valves(:open)
  rig.plant.record_pump(:run(2m), is_confirmed, Call { began: rig.now, ended: rig.now + 4s })
  rig
}

test "the valves wait for the pump to stop, and for longer if its order may be late" {
  (is_confirmed, rounds) = each((true, 4), (false, 5))
  var rig = pumping(is_confirmed)
  for _ in 0..rounds {
    expect rig.round([false, false], [true, true]).valves == [:leave, :leave]
  }

  expect rig.round([false, false], [true, true]).valves == [:close, :close]
}

test "heating takes over from the pump at once, unless a late order could put the burner out" {
  is_confirmed = each(true, false)
  var rig = pumping(is_confirmed)
  first = rig.round([true, false], [true, true])
  expect first.valves == [:open, :close] and (first.boiler == :fire) == is_confirmed
  expect rig.round([true, false], [true, false]).boiler == :fire
}
