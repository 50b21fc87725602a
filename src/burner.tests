import ./calls { Call }

const out = Report { is_firing: false, fired_seconds: 0 }
const alight = Report { is_firing: true, fired_seconds: 0 }

// One round in which the calls take no time. A `report` of none is a boiler that doesn't answer.
fn Burner.round(
  edit self,
  now: MonotonicTime,
  report: Report?,
  wants_heat: Bool = true,
  is_confirmed: Bool = true,
) -> Order? {
  call = Call { began: now, ended: now }
  if report is some(heard) { @observe(heard, call) }
  order = try @next_order(wants_heat, now)
  @record(order, is_confirmed, call)
  order
}

fn lit_at(now: MonotonicTime) -> Burner {
  var burner = Burner.new(10m, now - 1h)
  _ = burner.round(now - 10m, out)
  expect burner.round(now, out) == :fire
  burner
}

test "a run begins with a whole rest, once an earlier run's orders have expired" {
  start = Clock.monotonic()
  var burner = Burner.new(10m, start)
  for seconds in [0, 29, 30, 629] { expect burner.round(start + 1s * seconds, out) is none }
  expect burner.round(start + 630s, out) == :fire
}

test "a boiler that was left firing is stopped and then rested" {
  start = Clock.monotonic()
  var burner = Burner.new(10m, start)
  expect burner.round(start, alight) is none
  expect burner.round(start + 30s, alight) == :stop
  for seconds in [60, 659] { expect burner.round(start + 1s * seconds, out) is none }
  expect burner.round(start + 660s, out) == :fire
}

test "a firing is renewed until no heat is wanted" {
  start = Clock.monotonic()
  var burner = lit_at(start)
  for round in 1..=10 { expect burner.round(start + 30s * round, alight) == :fire }
  expect burner.round(start + 330s, alight, wants_heat: false) == :stop
  expect burner.round(start + 360s, out) is none
}

test "a firing outlasts one missed round, but isn't renewed near the end of its lease" {
  start = Clock.monotonic()
  var burner = lit_at(start)
  expect burner.round(start + 30s, none) is none
  expect burner.round(start + 60s, alight) == :fire
  expect burner.round(start + 90s, none) is none
  expect burner.round(start + 120s, none) is none
  expect burner.round(start + 150s, alight) == :stop
}

test "an order to stop waits for a lost order to fire, and is repeated until it's confirmed" {
  start = Clock.monotonic()
  var burner = lit_at(start)
  expect burner.round(start + 30s, alight, is_confirmed: false) == :fire
  expect burner.round(start + 59s, alight, wants_heat: false) is none
  expect burner.round(start + 60s, alight, is_confirmed: false) == :stop
  expect burner.round(start + 90s, out) == :stop
}

test "a boiler that goes out by itself isn't relit" {
  start = Clock.monotonic()
  var burner = lit_at(start)
  expect burner.round(start + 30s, out) == :stop
}

test "the rest starts over if something else fires the boiler" {
  start = Clock.monotonic()
  var burner = Burner.new(10m, start - 1m)
  _ = burner.round(start, out)
  fired = Report { is_firing: false, fired_seconds: 20 }
  for minute in [5, 14] { expect burner.round(start + 1m * minute, fired) is none }
  expect burner.round(start + 15m, fired) == :fire
}
