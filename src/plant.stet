// The interlock between the valves, the burner and the pump. The rest of the program says which
// apartments it wants heated, and this decides what each device may be told.
import ./burner { Burner, Report }
import ./calls { Call, confirmation_lifetime, order_lifetime }
import ./pump { Pump }
import ./valve { Position, Valve }

pub data Timing {
  min_rest: Duration,
  pump_overrun: Duration,
  valve_wait: Duration,  // how long a firing is held back for a slow valve
}

// `wanted` and `to_open`, wherever they're passed, have an item for each valve.
pub type Plant {
  pub readonly timing: Timing,
  pub readonly burner: Burner,
  pub readonly valves: List<Valve>,
  pub readonly pump: Pump,
}
  claim @burner.min_rest == @timing.min_rest
  claim every method { @timing == old @timing }
  claim every method except [record_valve] { @valves == old @valves }
  claim every method except [record_pump] {
    @pump.runs_until == old @pump.runs_until and @pump.last_doubt == old @pump.last_doubt
  }
  claim every method except [record_boiler, record_pump] {
    @pump.has_been_set == old @pump.has_been_set
  }

pub fn Plant.new(timing: Timing, valve_count: Size, started: MonotonicTime) -> Plant {
  claim result.timing == timing and result.valves.all(each => each.confirmed_at is none)
  claim result.burner.phase is :settling and result.burner.last_doubt == started
  claim not result.pump.has_been_set

  Plant {
    timing,
    burner: Burner.new(timing.min_rest, started),
    valves: List.filled(valve_count, Valve.new(started)),
    pump: Pump.new(),
  }
}

pub fn Plant.valve_order(self, index: Size, to_open: [Bool], now: MonotonicTime) -> valve.Order {
  require index < @valves.size, to_open.size == @valves.size
  claim (result is :open) == to_open[index]

  // Until the pump has stopped, a valve is only closed if another is open and is staying open.
  claim if result is :close {
    has_overrun = @burner.phase is :resting(since) and now - since >= @timing.pump_overrun
    has_stopped =
      @pump.has_been_set and has_overrun and not (@pump.runs_until is some(end) and now < end)
    has_stopped or any other in 0..@valves.size {
      other != index and to_open[other] and @valves[other].confirmed_at is not none
    }
  }

  if to_open[index] { return :open }
  is_overrun_over = @burner.has_been_out_for(@timing.pump_overrun, now)
  if is_overrun_over and not @pump.may_be_running(now) { return :close }

  // After a firing, the valves stay as they are, to take the heat that the pump carries off.
  if not is_overrun_over and @burner.phase is not :firing(_) { return :leave }
  for other, each in @valves {
    if to_open[other] and each.confirmed_at is not none { return :close }
  }

  :leave
}

// Whether the pump has to be told to stop before any valve can close. With a valve open there's no
// need, and an order that got no answer would delay the firing.
pub fn Plant.needs_pump_stopped(self, now: MonotonicTime) -> Bool {
  not @pump.has_been_set and not @valves.any(each => each.is_open(now))
}

pub fn Plant.record_valve(
  edit self,
  index: Size,
  order: valve.Order,
  answer: Position?,
  call: Call,
) {
  require index < @valves.size
  claim @burner == old @burner

  // Only a valve's own answer to an order to open confirms it.
  claim every other in 0..@valves.size {
    if other != index { @valves[other] == (old @valves)[other] }
  }

  claim if @valves[index].confirmed_at is some(at) {
    order is :open and answer == :open and at == call.began
  }

  claim @valves.size == (old @valves).size
  claim if order is :close { @valves[index].last_closing == call.ended }

  @valves[index].record(order, answer, call)
}

// When the latest round confirmed a valve open, if that was for heating and not just an exercise.
pub fn Plant.confirmed_for_heat_at(self, index: Int, wanted: [Bool]) -> MonotonicTime? {
  if wanted[index] { @valves[index].confirmed_at } else { none }
}

pub fn Plant.observe_boiler(edit self, report: Report, call: Call) { @burner.observe(report, call) }

// Returns the order to send the boiler now, if any. Pass its outcome to `record_boiler`.
pub fn Plant.boiler_order(edit self, wanted: [Bool], now: MonotonicTime) -> burner.Order? {
  require wanted.size == @valves.size

  // The boiler is never asked to fire without a valve confirmed open.
  claim if result == :fire {
    any each in @valves { each.confirmed_at is some(at) and now - at <= 20s }
  }

  // Valves that are only open for an exercise never fire it.
  claim if result == :fire {
    any index, each in @valves { wanted[index] and is_fresh(each.confirmed_at, now) }
  }

  // Nor is it lit before it has had its rest.
  claim if result == :fire and old @burner.phase is not :firing(_) {
    old @burner.phase is :resting(since) and now - since >= @timing.min_rest
  }

  // Nor while a late order for the pump alone could put it out again.
  claim if result == :fire and old @burner.phase is not :firing(_) {
    not is_in_doubt(@pump.last_doubt, now)
  }

  // Otherwise, once it has rested, an open valve that wants heat gets it as soon as the others that
  // want heat are open too, or have had their time. So a stuck valve doesn't keep a neighbor cold.
  claim if old @burner.phase is :resting(since)
      and now - since >= @timing.min_rest
      and not is_in_doubt(@pump.last_doubt, now)
      and is_fresh(old @burner.seen_at, now)
      and any index, each in @valves { wanted[index] and is_fresh(each.confirmed_at, now) } {
    (result == :fire) == every index, each in @valves {
      not wanted[index]
        or is_fresh(each.confirmed_at, now)
        or (each.opening_since is some(told) and each.asked_at - told >= @timing.valve_wait)
    }
  }

  // Nor does any other valve end a firing that an open one wants.
  claim if old @burner.phase is :firing(lit_until)
      and lit_until - now >= 40s
      and is_fresh(old @burner.seen_at, now) {
    (result == :fire)
      == any index, each in @valves { wanted[index] and is_fresh(each.confirmed_at, now) }
  }

  var is_any_open = false, is_any_opening = false
  for index, each in @valves {
    invariant is_any_open == any i in 0..index { wanted[i] and @valves[i].is_open(now) }
    invariant is_any_opening == any i in 0..index {
      wanted[i] and @valves[i].is_still_opening(@timing.valve_wait, now)
    }

    if not wanted[index] { continue }
    if each.is_open(now) { is_any_open = true }
    if each.is_still_opening(@timing.valve_wait, now) { is_any_opening = true }
  }

  // A firing waits to start until the slower valves can share it, but doesn't pause for them.
  is_held_back =
    (is_any_opening or @pump.may_get_late_order(now)) and @burner.phase is not :firing(_)
  @burner.next_order(is_any_open and not is_held_back, now)
}

spec fn is_fresh(heard: MonotonicTime?, now: MonotonicTime) -> Bool {
  heard is some(at) and now - at <= 20s
}

spec fn is_in_doubt(unanswered: MonotonicTime?, now: MonotonicTime) -> Bool {
  unanswered is some(ended) and now - ended < 30s
}

pub fn Plant.record_boiler(edit self, order: burner.Order, is_confirmed: Bool, call: Call) {
  claim if not is_confirmed {
    @burner.last_doubt == call.ended and @burner.phase == old @burner.phase
  }

  claim @pump.has_been_set == (old @pump.has_been_set or is_confirmed)

  @burner.record(order, is_confirmed, call)
  @pump.record_burner_order(is_confirmed)
}

// Returns the order to send the pump, if it may have one now. A run may be shorter than was asked
// for. Pass its outcome to `record_pump`.
pub fn Plant.pump_order(self, asked: pump.Order, now: MonotonicTime) -> pump.Order? {
  // The pump never pushes against shut valves.
  claim if result is some(:run(_)) {
    any each in @valves { is_fresh(each.confirmed_at, now) }
  }

  // The order neither puts out a firing, nor cuts its overrun short.
  claim if result is some(order) {
    @burner.phase is :resting(since)
      and is_fresh(@burner.seen_at, now)
      and now - since >= @timing.pump_overrun - order.time()
  }

  // Nor does it outlast an overrun, so the pump stops soon if the minder dies.
  claim if result is some(:run(time)) {
    time <= @timing.pump_overrun and asked is :run(needed) and time <= needed
  }

  order = if asked is :run(needed) {
    pump.Order.run(min(needed, @timing.pump_overrun))
  } else {
    asked
  }

  is_out = @burner.seen_at is some(at)
    and now - at <= confirmation_lifetime
    and @burner.has_been_out_for(@timing.pump_overrun - order.time(), now)
  if is_out and (order is :stop or @valves.any(each => each.is_open(now))) { order } else { none }
}

pub fn Plant.record_pump(edit self, order: pump.Order, is_confirmed: Bool, call: Call) {
  // The boiler needs no extra rest for it.
  claim @burner == old @burner

  // An order that got no answer may be carried out 30 seconds late, and no order is forgotten.
  claim @pump.last_doubt == if is_confirmed { old @pump.last_doubt } else { some(call.ended) }
  claim @pump.runs_until is some(end)
    and end >= call.ended + if is_confirmed { order.time() } else { 30s + order.time() }
    and end >= (old @pump.runs_until else end)

  claim @pump.has_been_set == (old @pump.has_been_set or is_confirmed)

  @pump.record(order, is_confirmed, call)
}
