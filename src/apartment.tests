import time
import ./timetable { Period }

fn utc() -> zone.Zone { zone.parse_posix("UTC0") else panic("that's a zone") }

// An apartment that's observed each minute from midnight on a Monday.
type Rig { apartment: Apartment, now: Moment, at: MonotonicTime }

// Its timetable is one period, from 06:30 to 08:10 on Mondays.
fn Rig.new(celsius: Celsius = 20) -> Rig {
  period = Period {
    days: [:mon],
    from: time.TimeOfDay { hour: 6, minute: 30, second: 0, ms: 0 },
    to: time.TimeOfDay { hour: 8, minute: 10, second: 0, ms: 0 },
    celsius,
  }

  settings = config.Apartment { name: "Ada", thermostat: "t", valve: "v", timetable: [period] }
  Rig {
    apartment: Apartment.new(settings, Habits {}, 5m),
    now: time.parse("2027-03-01T00:00:00Z") else panic("that's a time"),
    at: Clock.monotonic(),
  }
}

fn Rig.pass(
  edit self,
  minutes: Int,
  sensor: Sensor,
  was_heated: Bool = false,
  last_need: Need = :satisfied,
) {
  for _ in 0..minutes {
    @now += 1m
    @at += 1m
    hour = pattern.hour_at(utc(), @now)
    @apartment.observe(Observation { at: @at, hour, sensor, last_need, was_heated })
  }
}

fn Rig.need(self, sensor: Sensor) -> Need { @apartment.need(sensor, utc(), @now) }

test "warming starts early by the time for each degree, and the wait for the valve" {
  var rig = Rig.new()
  rig.pass(5 * 60 + 24, :reads(17))
  expect rig.need(:reads(17)) == :small
  rig.pass(1, :reads(17))
  expect rig.need(:reads(17)) == :pressing
}

test "a need is only kept up to the overshoot once it has been pressing, or has had heat" {
  (last_need, was_heated, need) = each(
    (Need.small, false, Need.satisfied),
    (Need.small, true, Need.pressing),
    (Need.pressing, false, Need.pressing),
  )
  var rig = Rig.new()
  rig.pass(7 * 60, :reads(20))
  rig.pass(1, :reads(20.2), was_heated, last_need)
  expect rig.need(:reads(20.2)) == need
}

test "the setback also holds in a period that's set colder" {
  var rig = Rig.new(8)
  rig.pass(7 * 60, :reads(11.5))
  expect rig.need(:reads(11.5)) == :pressing and rig.need(:reads(12)) == :satisfied
}

test "a thermostat that's still awaited starts no firing" {
  var rig = Rig.new()
  rig.pass(7 * 60, :awaited)
  expect rig.need(:awaited) == :satisfied
}

test "a warm-up is learned once it ends, unless the thermostat fell silent in it" {
  (midway, pace) = each((Sensor.reads(18), 15 * 60), (Sensor.silent, 20 * 60))
  var rig = Rig.new()
  rig.pass(1, :reads(17))
  rig.pass(15, :reads(17.5), was_heated: true)
  rig.pass(1, midway, was_heated: true)
  rig.pass(4, :reads(19), was_heated: true)
  expect rig.apartment.habits.pace == 20 * 60

  rig.pass(1, :reads(19))
  expect rig.apartment.habits.pace == pace
}

test "the heat that a silent apartment is given doesn't replace its pattern" {
  var rig = Rig.new()
  rig.pass(60, :reads(20))
  rig.pass(30, :reads(20), was_heated: true)
  rig.pass(30, :reads(20))
  rig.pass(7 * 24 * 60 - 60, :silent)
  rig.pass(25, :silent, was_heated: true)
  expect rig.need(:silent) == :pressing
  rig.pass(35, :silent)
  expect rig.apartment.habits.pattern.seconds[1] == 30 * 60
}

// The need of a silent apartment with no pattern, that has had no heat.
fn need_without_pattern(hour: Int, minute: Int) -> Need {
  var rig = Rig.new()
  rig.now += 1h * hour + 1m * minute
  rig.need(:silent)
}

test need_without_pattern {
  5, 59 => :satisfied
  6, 0  => :pressing
  8, 9  => :pressing
  8, 10 => :satisfied
}
