fn call_at(began: MonotonicTime) -> Call { Call { began, ended: began + 1s } }

test "a valve is open once it says so, and only for that round" {
  start = Clock.monotonic()
  var valve = Valve.new(start)
  valve.record(:open, :moving, call_at(start + 30s))
  expect not valve.is_open(start + 31s)

  valve.record(:open, :open, call_at(start + 60s))
  expect valve.is_open(start + 80s) and not valve.is_open(start + 81s)

  valve.record(:open, each<Position?>(none, :moving, :closed), call_at(start + 70s))
  expect not valve.is_open(start + 71s)
}

test "a valve isn't believed while an order to close may be on its way" {
  start = Clock.monotonic()
  var valve = Valve.new(start)
  valve.record(:open, :open, call_at(start + 29s))
  expect not valve.is_open(start + 30s)

  valve.record(:close, :open, call_at(start + 60s))
  expect not valve.is_open(start + 61s)
  valve.record(:open, :open, call_at(start + 90s))
  expect not valve.is_open(start + 91s)
  valve.record(:open, :open, call_at(start + 91s))
  expect valve.is_open(start + 92s)
}

test "a valve is stuck from when it's asked after its time is up, until it opens" {
  start = Clock.monotonic()
  var valve = Valve.new(start)
  for minute in 0..=5 { valve.record(:open, :moving, call_at(start + 1m * minute)) }
  expect not valve.is_stuck(5m)

  // The first order may have arrived as late as the end of its call.
  valve.record(:open, each<Position?>(none, :moving, :closed), call_at(start + 301s))
  expect valve.is_stuck(5m)

  valve.record(:open, :open, call_at(start + 6m))
  expect not valve.is_stuck(5m)
}

test "a valve's time to close runs from the first order, through pauses and lost answers" {
  start = Clock.monotonic()
  var valve = Valve.new(start)
  valve.record(:close, none, call_at(start))
  valve.record(:leave, none, call_at(start + 1m))
  valve.record(:close, :moving, call_at(start + 2m))
  expect not valve.is_late_closing(5m, start + 299s) and valve.is_late_closing(5m, start + 5m)

  (order, answer) = each<(Order, Position?)>((:open, none), (:close, :closed))
  valve.record(order, answer, call_at(start + 6m))
  valve.record(:close, :open, call_at(start + 7m))
  expect not valve.is_late_closing(5m, start + 11m) and valve.is_late_closing(5m, start + 12m)
}
