// Charges the boiler's own count of its firing to the apartments. The count is saved together with
// the charges, so a crash can neither lose a second nor charge one twice.
import json { Json }
import time { YearMonth }
import ./usage { Payers, Usage, share_of }

// The minder's orders can't fire the boiler for longer than this after the payers were last chosen.
const longest_ordered = 5m

type OrderedSeconds = Int where 0 <= it <= longest_ordered.seconds()

// How far the counter may run ahead of the time that has passed, as it does if the date is set
// back.
const counter_allowance = 5m

pub data Reading { fired_seconds: Size, at: Moment }

pub type Ledger {
  pub readonly months: Map<YearMonth, Usage> = Map(),
  pub readonly last_reading: Reading? = none,
  // Who pays for the first five minutes of firing after they were last chosen, and how much of that
  // has been charged. It's saved so that a restart doesn't begin their five minutes again.
  pub readonly payers: Payers? = none,
  pub readonly paid_seconds: OrderedSeconds = 0,
}

pub Ledger is Json { is_saved = true }

pub fn Ledger.new() -> Ledger { Ledger {} }

pub fn Ledger.set_payers(edit self, payers: Payers?) {
  claim identical(self, Ledger { ..old self, payers, paid_seconds: 0 })

  @payers = payers
  @paid_seconds = 0
}

// Returns none if the counter has been reset or replaced, since it has gone back, or further than
// the time that has passed.
fn seconds_fired(last: Reading, reading: Reading) -> Size? {
  seconds = try Size.of(reading.fired_seconds - last.fired_seconds)
  if 1s * seconds > max(reading.at - last.at, 0s) + counter_allowance { none } else { seconds }
}

// Charges what has been fired since the last reading. Returns false if the counter has jumped, and
// then counts on from its new value.
pub fn Ledger.record(edit self, reading: Reading, month: YearMonth, everyone: Payers) -> Bool {
  // The month is charged exactly what the counter has gained, and the other months stay as they
  // are.
  claim fired_in(@months, month)
    == fired_in(old @months, month)
      + if result and old @last_reading is some(last) {
        reading.fired_seconds - last.fired_seconds
      } else {
        0
      }

  claim every other: YearMonth {
    if other != month { identical(@months.get(other), (old @months).get(other)) }
  }

  // A reading is only refused if the counter has gone back, or run over five minutes ahead of time.
  claim result
    == if old @last_reading is some(last) {
      gain = reading.fired_seconds - last.fired_seconds
      0 <= gain and (gain <= 300 or 1s * gain <= reading.at - last.at + 5m)
    } else {
      true
    }

  // The payers share what's left of their five minutes, and everyone shares any more.
  claim @paid_seconds
    == min(old @paid_seconds + fired_in(@months, month) - fired_in(old @months, month), 300)

  claim every name: Text {
    gain = fired_in(@months, month) - fired_in(old @months, month)
    paid = @paid_seconds - old @paid_seconds
    owed_in(@months, month, name)
      == owed_in(old @months, month, name)
        + share_of(name, paid, old @payers else everyone)
        + share_of(name, gain - paid, everyone)
  }

  // The next reading is judged against this one, however little has changed.
  claim @last_reading == reading
  claim @payers == old @payers

  seconds = seconds_fired(@last_reading else reading, reading)
  @last_reading = reading

  // Firing that the minder didn't order, or has no record of, is shared by everyone.
  fired = seconds else 0
  ordered = min(fired, longest_ordered.seconds() - @paid_seconds)
  @paid_seconds += ordered
  edit usage = @months.get_or_insert(month, Usage.new())
  usage.charge(fired - ordered, everyone)
  usage.charge(ordered, @payers else everyone)
  seconds is not none
}

// While the boiler is idle, only the time of the reading moves. That's saved hourly, which spares
// the disk.
pub fn Ledger.is_worth_saving(self, saved: Ledger) -> Bool {
  (some(latest), some(last)) = (@last_reading, saved.last_reading) else return self != saved
  (latest.at - last.at).abs() >= 1h
    or self != Ledger { ..saved, last_reading: Reading { ..last, at: latest.at } }
}

spec fn fired_in(months: Map<YearMonth, Usage>, month: YearMonth) -> Int {
  months.get(month)?.fired_seconds else 0
}

spec fn owed_in(months: Map<YearMonth, Usage>, month: YearMonth, name: Text) -> Int {
  months.get(month)?.owed_by(name) else 0
}
