// Turns a month's usage into whole minutes for each apartment.
import time
import unicode
import ./usage { Usage }

const ticks_per_minute = 60 * usage.ticks_per_second

// `minutes` has an item for each name.
pub data Statement { minutes_fired: Int, names: List<Text>, minutes: List<Int> }

pub fn divide(month: Usage) -> Statement {
  claim result.names == month.ticks.keys() and result.minutes.size == result.names.size

  // The whole minutes charged add up exactly to the minutes fired.
  claim result.minutes_fired == month.fired_seconds / 60
  claim result.minutes.sum() == result.minutes_fired

  // Nobody is a whole minute from their exact share, so someone who had no heat pays nothing.
  claim every index, ticks in month.ticks.values() {
    (result.minutes[index] * 3600 - ticks).abs() < 3600
  }

  Statement {
    minutes_fired: month.fired_seconds / 60,
    names: month.ticks.keys(),
    minutes: whole_minutes(month.ticks.values()),
  }
}

// Rounds each share down, and gives the minutes that are left to those who were rounded most. The
// earlier of two equals gets one first.
fn whole_minutes(shares: [Size]) -> List<Int> {
  claim result.size == shares.size
  claim result.sum() == shares.sum() / ticks_per_minute
  claim every index, ticks in shares {
    (result[index] * ticks_per_minute - ticks).abs() < ticks_per_minute
  }

  var minutes = List<Int>(), unbilled = List<Int>()
  for done, ticks in shares {
    invariant minutes.size == done and unbilled.size == done and unbilled.sum() >= 0

    // Every tick so far is either billed or unbilled.
    invariant minutes.sum() * ticks_per_minute + unbilled.sum() == shares[..done].sum()
    invariant every i in 0..done {
      minutes[i] * ticks_per_minute + unbilled[i] == shares[i]
        and 0 <= unbilled[i] < ticks_per_minute
    }

    minutes.push(ticks / ticks_per_minute)
    unbilled.push(ticks % ticks_per_minute)
  }

  while unbilled.sum() >= ticks_per_minute {
    // Billing a spare minute only moves ticks from one side to the other.
    invariant minutes.sum() * ticks_per_minute + unbilled.sum() == shares.sum()
    invariant every i in 0..shares.size {
      minutes[i] * ticks_per_minute + unbilled[i] == shares[i]
        and unbilled[i].abs() < ticks_per_minute
    }

    next = unbilled.find_max_by(ticks => ticks) else panic("an empty list adds up to 0")
    minutes[next] += 1
    unbilled[next] -= ticks_per_minute
  }

  minutes
}

pub fn Statement.text(self, month: time.YearMonth) -> Text {
  var rows = List<List<Text>>()
  for index, name in @names { rows.push([name, "{@minutes[index]}"]) }
  rows.push(["Total fired", "{@minutes_fired}"])
  "Boiler minutes for {month}\n{unicode.format_table(rows, [:left, :right])}"
}
