// What the minder knows about the pump. The relay doesn't report on it, so this goes by its orders.
import ./calls { Call, order_lifetime }

// An order for the pump alone. Each order to the burner also sets the pump's timer, for the
// overrun.
pub type Order = run(Duration) | stop

// What it sets the pump's timer to.
pub fn Order.time(self) -> Duration {
  match self {
    :run(time) => time
    :stop => 0s
  }
}

pub type Pump {
  // The latest that any order for the pump alone could keep it running.
  pub readonly runs_until: MonotonicTime? = none,
  // The end of the last such order's call that got no answer.
  pub readonly last_doubt: MonotonicTime? = none,
  // Whether the boiler has accepted an order in this run. Until then the pump may be running on an
  // earlier run's, for however long that run's config said.
  pub readonly has_been_set: Bool = false,
}

pub fn Pump.new() -> Pump { Pump {} }

pub fn Pump.record(edit self, order: Order, is_confirmed: Bool, call: Call) {
  end = call.ended + if is_confirmed { order.time() } else { order_lifetime + order.time() }
  @runs_until = max(end, @runs_until else end)
  if is_confirmed { @has_been_set = true } else { @last_doubt = call.ended }
}

pub fn Pump.record_burner_order(edit self, is_confirmed: Bool) {
  if is_confirmed { @has_been_set = true }
}

// Whether an earlier run's order, or one for the pump alone, may still be keeping it running.
pub fn Pump.may_be_running(self, now: MonotonicTime) -> Bool {
  not @has_been_set or (@runs_until is some(end) and now < end)
}

// Whether an order that got no answer could still be carried out, which would put the burner out.
pub fn Pump.may_get_late_order(self, now: MonotonicTime) -> Bool {
  @last_doubt is some(ended) and now - ended < order_lifetime
}
