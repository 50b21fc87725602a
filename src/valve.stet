// What the minder knows about one apartment's valve.
import ./calls { Call, confirmation_lifetime, order_lifetime }

// `leave` sends nothing, so the valve stays as it is.
pub type Order = open | close | leave

pub type Position = open | moving | closed

pub type Valve {
  // The end of the last call that could have closed it.
  pub readonly last_closing: MonotonicTime,
  // The start of the latest call, if that confirmed it open.
  pub readonly confirmed_at: MonotonicTime? = none,
  // The end of the first call that told it to open, if it hasn't confirmed since.
  pub readonly opening_since: MonotonicTime? = none,
  // The start of the latest round's calls. Its answer is no older than that.
  pub readonly asked_at: MonotonicTime,
  // The first order to close since it was last told to open, or said that it was closed.
  pub readonly closing_since: MonotonicTime? = none,
}
  // A valve doesn't count as open while an order to close could still reach it.
  claim if @confirmed_at is some(at) { at - @last_closing >= 30s }

// An earlier run may have told the valve to close just before `started`.
pub fn Valve.new(started: MonotonicTime) -> Valve {
  claim result.confirmed_at is none and result.last_closing == started

  Valve { last_closing: started, asked_at: started }
}

// Notes how an order went. `answer` is none if the valve didn't answer.
pub fn Valve.record(edit self, order: Order, answer: Position?, call: Call) {
  claim @confirmed_at
    == if order is :open and answer == :open and call.began - @last_closing >= order_lifetime {
      some(call.began)
    } else {
      none
    }

  claim @last_closing == if order is :close { call.ended } else { old @last_closing }
  claim @asked_at == call.began

  // Asking again doesn't give a valve more time to open.
  claim @opening_since
    == if order is :open and @confirmed_at is none {
      some(old @opening_since else call.ended)
    } else {
      none
    }

  // Nor does asking again, or a pause in asking, give it more time to close.
  claim @closing_since == match order {
    _ if answer == :closed => none
    :open => none
    :close => some(old @closing_since else call.began)
    :leave => old @closing_since
  }

  if order is :close { @closing_since = @closing_since else call.began }
  if order is :open or answer == :closed { @closing_since = none }

  @asked_at = call.began
  @confirmed_at = none
  match order {
    :open if answer == :open and call.began - @last_closing >= order_lifetime => {
      @confirmed_at = call.began
      @opening_since = none
    }
    :open => @opening_since = @opening_since else call.ended
    :close => {
      @last_closing = call.ended
      @opening_since = none
    }
    :leave => @opening_since = none
  }
}

pub fn Valve.is_open(self, now: MonotonicTime) -> Bool {
  @confirmed_at is some(at) and now - at <= confirmation_lifetime
}

// Whether it was asked after it had had all of `patience` to open, and still didn't confirm. The
// time alone can't say, since it may have opened since it was last asked.
pub fn Valve.is_stuck(self, patience: Duration) -> Bool {
  @opening_since is some(since) and @asked_at - since >= patience
}

// Whether one that has been told to open is still worth waiting for.
pub fn Valve.is_still_opening(self, patience: Duration, now: MonotonicTime) -> Bool {
  not @is_open(now) and not @is_stuck(patience)
}

// Whether it has had all of `patience` to close, and hasn't said that it has.
pub fn Valve.is_late_closing(self, patience: Duration, now: MonotonicTime) -> Bool {
  @closing_since is some(since) and now - since >= patience
}
