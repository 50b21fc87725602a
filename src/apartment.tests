import time
import ./timetable { Period, Weekday }

fn utc() -> zone.Zone { zone.parse_posix("UTC0") else panic("that's a zone") }

// An apartment that's observed each minute from midnight on a Monday.
type Rig { apartment: Apartment, now: Moment, at: MonotonicTime }

fn time_at(hour: Int, minute: Int) -> time.TimeOfDay {
  time.TimeOfDay { hour, minute, second: 0, ms: 0 }
}

// Its timetable is one period, from 06:30 to 08:10 on Mondays.
fn Rig.new(celsius: Celsius = 20) -> Rig {
  period = Period { days: [:mon], from: time_at(6, 30), to: time_at(8, 10), celsius }
  Rig.with_period(period, Habits {})
}

fn Rig.with_period(period: Period, habits: Habits) -> Rig {
  settings = config.Apartment { name: "Ada", thermostat: "t", valve: "v", timetable: [period] }
  Rig {
    apartment: Apartment.new(settings, habits, Timing {
      min_rest: 10m,
      pump_overrun: 3m,
      valve_wait: 5m,
    }),
    now: time.parse("2027-03-01T00:00:00Z") else panic("that's a time"),
    at: Clock.monotonic(),
  }
}

fn Rig.pass(
  edit self,
  minutes: Int,
  sensor: Sensor,
  was_heated: Bool = false,
  last_need: Need = :satisfied,
) {
  for _ in 0..minutes {
    @now += 1m
    @at += 1m
    hour = pattern.hour_at(utc(), @now)
    @apartment.observe(Observation { at: @at, date: @now, hour, sensor, last_need, was_heated })
  }
}

fn Rig.need(self, sensor: Sensor) -> Need { @apartment.need(sensor, none, utc(), @now) }

test "warming starts early by the time for each degree, and the wait for the valve" {
  var rig = Rig.new()
  rig.pass(5 * 60 + 24, :reads(17))
  expect rig.need(:reads(17)) == :small
  rig.pass(1, :reads(17))
  expect rig.need(:reads(17)) == :pressing
}

test "a need is only kept up to the overshoot once it has been pressing, or has had heat" {
  (last_need, was_heated, need) = each(
    (Need.small, false, Need.satisfied),
    (Need.small, true, Need.pressing),
    (Need.pressing, false, Need.pressing),
  )
  var rig = Rig.new()
  rig.pass(7 * 60, :reads(20))
  rig.pass(1, :reads(20.2), was_heated, last_need)
  expect rig.need(:reads(20.2)) == need
}

test "the setback also holds in a period that's set colder" {
  var rig = Rig.new(8)
  rig.pass(7 * 60, :reads(11.5))
  expect rig.need(:reads(11.5)) == :pressing and rig.need(:reads(12)) == :satisfied
}

test "a thermostat that's still awaited starts no firing" {
  var rig = Rig.new()
  rig.pass(7 * 60, :awaited)
  expect rig.need(:awaited) == :satisfied
}

test "a warm-up is learned once it ends, unless the thermostat fell silent in it" {
  (midway, pace) = each((Sensor.reads(18), 15 * 60), (Sensor.silent, 20 * 60))
  var rig = Rig.new()
  rig.pass(1, :reads(17))
  rig.pass(15, :reads(17.5), was_heated: true)
  rig.pass(1, midway, was_heated: true)
  rig.pass(4, :reads(19), was_heated: true)
  expect rig.apartment.habits.pace == 20 * 60

  rig.pass(1, :reads(19))
  expect rig.apartment.habits.pace == pace
}

type MinutesPerDegree = Int where 5 <= it <= 90

// The room loses 0.4 degrees an hour while it isn't heated, and is set to 20 from 07:00 to 23:00.
// A pace can only double each morning, so the quickest takes most of the three weeks to be righted.
test "whatever was learned before, warm-ups are finished, and come to end on time" (
  pace: Pace,
  real: MinutesPerDegree,
) {
  set_time_limit(120s)
  period = Period { days: Weekday.all, from: time_at(7, 0), to: time_at(23, 0), celsius: 20 }
  var rig = Rig.with_period(period, Habits { pace })
  var degrees = 20.0, need = Need.satisfied, is_warming_up = false, minutes_late = 0
  for minute in 1..=21 * 24 * 60 {
    was_heated = need is :pressing
    degrees += if was_heated { 1.0 / F64(real) } else { -0.4 / 60.0 }
    reading = Celsius.units((degrees * 10.0).round().to_int_clamped(-400, 600))
    rig.pass(1, :reads(reading), was_heated, need)
    need = rig.need(:reads(reading))

    of_day = minute % (24 * 60)
    if reading >= 20.3 { is_warming_up = false }
    if need is :pressing and not was_heated { is_warming_up = not 7 * 60 <= of_day < 23 * 60 }
    if is_warming_up { expect need is :pressing }
    if is_warming_up and reading < 20 { minutes_late = of_day - 7 * 60 }
  }

  // The five minutes for the valve aren't needed here. The thermostat reads in tenths, at the start
  // and the end of this warm-up and of those that were learned from.
  expect -6 - real / 5 <= minutes_late <= 5
}

test "a warm-up's rise isn't lost to a room that cools as soon as it ends" {
  var rig = Rig.new()
  rig.pass(1, :reads(19))
  rig.pass(10, :reads(20), was_heated: true)
  rig.pass(1, :reads(19.9))
  expect rig.apartment.habits.pace == 15 * 60
}

test "the heat that a silent apartment is given doesn't replace its pattern" {
  var rig = Rig.new()
  rig.pass(60, :reads(20))
  rig.pass(30, :reads(20), was_heated: true)
  rig.pass(30, :reads(20))
  rig.pass(7 * 24 * 60 - 60, :silent)
  rig.pass(25, :silent, was_heated: true)
  expect rig.need(:silent) == :pressing
  rig.pass(35, :silent)
  expect rig.apartment.habits.pattern.seconds[1] == 30 * 60
}

test "heat that's given in a few silent minutes doesn't become a record either" {
  var rig = Rig.new()
  rig.pass(59, :reads(20))
  rig.pass(1, :silent)
  rig.pass(3, :silent, was_heated: true)
  rig.pass(1, :reads(20), was_heated: true)
  rig.pass(56, :reads(20))
  expect rig.apartment.habits.pattern.seconds[1] == 0
}

type MinuteOfHour = Int where 0 <= it < 60
type SilentMinutes = Int where 0 <= it <= 7

test "wherever a silence falls, an hour's record is the heat that its thermostat called for" (
  is_heated: [Bool; 60],
  silent_from: MinuteOfHour,
  silent_for: SilentMinutes,
) {
  sensors = List.filled_by(61, minute => {
    if silent_from <= minute < silent_from + silent_for { Sensor.silent } else { Sensor.reads(20) }
  })

  var rig = Rig.new(), heard = 0, called_for = 0
  rig.pass(59, :reads(20))
  rig.pass(1, sensors[0])
  for minute, was_heated in is_heated {
    rig.pass(1, sensors[minute + 1], was_heated)
    if sensors[minute] is :silent { continue }
    heard += 1
    if was_heated { called_for += 1 }
  }

  expect rig.apartment.habits.pattern.seconds[1] == if heard >= 55 { called_for * 60 } else { none }
}

type JumpHours = Int where -300 <= it <= 120

// A jump forward counts as time that has passed, as it has if the machine was asleep.
test "however the date is changed, a day's records last their eight days, and no longer" (
  jumps: [JumpHours; 6],
) {
  var rig = Rig.new(), age = 0s
  rig.pass(24 * 60, :reads(20))
  for hours in jumps {
    rig.now += 1h * hours
    rig.pass(10, :silent)
    age += 1h * max(hours, 0) + 10m
    heat = average_heat([rig.apartment], utc(), rig.now)
    if age <= 24h * 7 { expect heat == 0s }
    if age > 24h * 8 { expect heat is none }
  }
}

test "an hour is recorded after a wait for a rest and a valve, but not after a longer one" {
  (waited, recorded) = each((15, some(20 * 60)), (16, none))
  var rig = Rig.new()
  rig.pass(60, :reads(19))
  rig.pass(waited, :reads(19), last_need: :pressing)
  rig.pass(20, :reads(19), was_heated: true, last_need: :pressing)
  rig.pass(100 - waited, :reads(21))
  expect rig.apartment.habits.pattern.seconds[1..=2] == [recorded, 0]
}

// The need of a silent apartment with no pattern, that has had no heat.
fn need_without_pattern(hour: Int, minute: Int) -> Need {
  var rig = Rig.new()
  rig.now += 1h * hour + 1m * minute
  rig.need(:silent)
}

test need_without_pattern {
  5, 59 => :satisfied
  6, 0  => :pressing
  8, 9  => :pressing
  8, 10 => :satisfied
}

test "the neighbors' average leaves out those with no recent record, and counts a zero" {
  var heated = Rig.new(), unheated = Rig.new(), stale = Rig.new()
  heated.pass(60, :reads(20))
  heated.pass(30, :reads(20), was_heated: true)
  heated.pass(30, :reads(20))
  unheated.pass(120, :reads(20))
  stale.now -= 24h * 8
  stale.pass(120, :reads(20), was_heated: true)

  next_day = heated.now + 23h
  neighbors = [heated, unheated, stale, Rig.new()].map(rig => rig.apartment)
  expect average_heat(neighbors, utc(), next_day) == 15m
  expect average_heat(neighbors[1..], utc(), next_day) == 0s
  expect average_heat(neighbors[2..], utc(), next_day) is none
}

test "the neighbors' average holds out of the timetable, and in it even if it's zero" {
  rig = Rig.new()
  expect rig.apartment.need(:silent, 10m, utc(), rig.now + 2h) == :pressing
  expect rig.apartment.need(:silent, 0s, utc(), rig.now + 7h) == :satisfied
}
