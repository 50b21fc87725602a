// What the minder knows about the boiler's burner, and when it may be lit.
//
// Every time here is from the monotonic clock, so setting the date can't shorten a rest.
import ./calls { Call, confirmation_lifetime, order_lifetime }

// An order to fire lasts this long, so the boiler goes out by itself if the minder dies.
pub const lease = 2m

// A renewal has to land before the lease runs out, or it would relight a boiler that had just gone
// out. This leaves time to send it, and for it to be carried out late.
const renewal_margin = order_lifetime + 10s

pub type Order = fire | stop

// What the boiler says of itself. `fired_seconds` is its running total.
pub data Report { is_firing: Bool, fired_seconds: Size }

pub type Phase =
  | firing(lit_until: MonotonicTime)
  | stopping  // It's owed an order to stop.
  | settling  // It should be out, but hasn't been seen to be out for good.
  | resting(since: MonotonicTime)

pub type Burner {
  pub readonly min_rest: Duration,
  pub readonly phase: Phase = :settling,
  // The end of the last call whose order may or may not have been carried out.
  pub readonly last_doubt: MonotonicTime,
  // When the latest report was asked for.
  pub readonly seen_at: MonotonicTime? = none,
  pub readonly fired_seconds: Size = 0,
}
  // Only a report starts a rest, only an order starts a firing, and no doubt is forgotten.
  claim every method except [observe] {
    if @phase is :resting(_) { @phase == old @phase }
  }
  claim every method except [next_order] {
    if @phase is :firing(_) { old @phase is :firing(_) }
  }
  claim every method except [record] { @last_doubt == old @last_doubt }

// An earlier run may have sent an order to fire just before `started`, so every run begins by
// waiting for the boiler to be out, and then gives it a whole rest.
pub fn Burner.new(min_rest: Duration, started: MonotonicTime) -> Burner {
  claim result.phase is :settling and result.last_doubt == started and result.min_rest == min_rest

  Burner { min_rest, last_doubt: started }
}

pub fn Burner.observe(edit self, report: Report, call: Call) {
  // A rest only counts from a report that the boiler is out, and that no late order can undo.
  claim if @phase is :resting(since) {
    not report.is_firing
      and (old @phase is :resting(_) or call.began - @last_doubt >= order_lifetime)
      and (@phase == old @phase or since == call.ended)
  }

  claim if @phase is :firing(_) { @phase == old @phase and report.is_firing }
  claim @seen_at == call.began

  @phase = match @phase {
    :firing(_) => if report.is_firing { @phase } else { :stopping }
    :stopping => :stopping
    :settling | :resting(_) if report.is_firing => :stopping
    :settling if call.began - @last_doubt >= order_lifetime => :resting(call.ended)
    :settling => :settling
    // Something else has fired it since the last report.
    :resting(_) if report.fired_seconds != @fired_seconds => :resting(call.ended)
    :resting(_) => @phase
  }

  @seen_at = call.began
  @fired_seconds = report.fired_seconds
}

// Returns the order to send now, if any. Pass its outcome to `record` before anything else.
pub fn Burner.next_order(edit self, wants_heat: Bool, now: MonotonicTime) -> Order? {
  claim if result == :fire { wants_heat and @phase is :firing(_) }
  claim if @phase != old @phase {
    @phase is :stopping or (result == :fire and @phase == :firing(now + lease))
  }

  // An order to fire either follows a whole rest, or lands while the boiler is still alight: its
  // call may take ten seconds, and it may be carried out 30 seconds after that.
  claim if result == :fire {
    match old @phase {
      :resting(since) => now - since >= @min_rest
      :firing(lit_until) => lit_until - now >= 40s
      :stopping | :settling => false
    }
  }

  // An order to stop can't be overtaken by a late order to fire.
  claim if result == :stop { now - @last_doubt >= order_lifetime }

  // A rested boiler that has just reported is lit as soon as heat is wanted.
  claim if wants_heat and old @phase is :resting(since) and now - since >= @min_rest {
    if @seen_at is some(at) and now - at <= 20s { result == :fire }
  }

  // A firing goes on while heat is wanted and there's time to renew it, and ends when it's not.
  claim if wants_heat and old @phase is :firing(lit_until) and lit_until - now >= 40s {
    if @seen_at is some(at) and now - at <= 20s { result == :fire }
  }

  claim if not wants_heat and old @phase is :firing(_) | :stopping {
    @phase is :stopping and (result == :stop) == (now - @last_doubt >= 30s)
  }

  may_fire = wants_heat and @seen_at is some(at) and now - at <= confirmation_lifetime
  match @phase {
    :resting(since) if may_fire and now - since >= @min_rest => {
      @phase = :firing(now + lease)
      :fire
    }
    :firing(lit_until) if wants_heat and lit_until - now >= renewal_margin => if may_fire {
      :fire
    } else {
      none
    }
    :firing(_) | :stopping => {
      @phase = :stopping
      if now - @last_doubt >= order_lifetime { :stop } else { none }
    }
    :resting(_) | :settling => none
  }
}

pub fn Burner.record(edit self, order: Order, is_confirmed: Bool, call: Call) {
  claim @last_doubt == if is_confirmed { old @last_doubt } else { call.ended }
  claim if @phase != old @phase {
    is_confirmed and @phase == if order is :fire { :firing(call.began + lease) } else { :settling }
  }

  if not is_confirmed {
    @last_doubt = call.ended
  } else if order is :fire and @phase is :firing(_) {
    @phase = :firing(call.began + lease)
  } else if order is :stop and @phase is :stopping {
    @phase = :settling
  }
}

// Whether it's known to have been out for this long.
pub fn Burner.has_been_out_for(self, time: Duration, now: MonotonicTime) -> Bool {
  @phase is :resting(since) and now - since >= time
}
