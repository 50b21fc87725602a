import time
import ./diary { Kind, Request, Warmth }
import ./timetable { Period, Weekday }

fn utc() -> zone.Zone { zone.parse_posix("UTC0") else panic("that's a zone") }

// An apartment that's observed each minute from midnight on a Monday.
type Rig { apartment: Apartment, now: Moment, at: MonotonicTime, diary: Diary = Diary.new() }

fn time_at(hour: Int, minute: Int) -> time.TimeOfDay {
  time.TimeOfDay { hour, minute, second: 0, ms: 0 }
}

// Its timetable is one period, from 06:30 to 08:10 on Mondays.
fn Rig.new(celsius: Celsius = 20) -> Rig {
  period = Period { days: [:mon], from: time_at(6, 30), to: time_at(8, 10), celsius }
  Rig.with_period(period, Habits {})
}

fn Rig.with_period(period: Period, habits: Habits) -> Rig {
  settings = config.Apartment { name: "Ada", thermostat: "t", valve: "v", timetable: [period] }
  Rig {
    apartment: Apartment.new(settings, habits, Timing {
      min_rest: 10m,
      pump_overrun: 3m,
      valve_wait: 5m,
    }),
    now: time.parse("2027-03-01T00:00:00Z") else panic("that's a time"),
    at: Clock.monotonic(),
  }
}

fn Rig.pass(
  edit self,
  minutes: Int,
  sensor: Sensor,
  was_heated: Bool = false,
  last_need: Need = :satisfied,
  was_neighbor_heated: Bool = false,
) {
  was_firing = was_heated or was_neighbor_heated
  for _ in 0..minutes {
    @now += 1m
    @at += 1m
    latest = Observation {
      at: @at,
      date: @now,
      hour: pattern.hour_at(utc(), @now),
      sensor,
      is_stuck_open: false,
      last_need,
      was_heated,
      was_firing,
      had_unordered_heat: false,
    }

    @apartment.observe(latest, utc())
  }
}

fn Rig.need(self, sensor: Sensor) -> Need { @apartment.need(sensor, none, utc(), @now) }

test "warming starts early by the time for each degree, and the wait for the valve" {
  var rig = Rig.new()
  rig.pass(5 * 60 + 24, :reads(17))
  expect rig.need(:reads(17)) == :small
  rig.pass(1, :reads(17))
  expect rig.need(:reads(17)) == :pressing
}

test "a need is only kept up to the overshoot once it has been pressing, or has had heat" {
  (last_need, was_heated, need) = each(
    (Need.small, false, Need.satisfied),
    (Need.small, true, Need.pressing),
    (Need.pressing, false, Need.pressing),
  )
  var rig = Rig.new()
  rig.pass(7 * 60, :reads(20))
  rig.pass(1, :reads(20.2), was_heated, last_need)
  expect rig.need(:reads(20.2)) == need
}

test "the setback also holds in a period that's set colder" {
  var rig = Rig.new(8)
  rig.pass(7 * 60, :reads(11.5))
  expect rig.need(:reads(11.5)) == :pressing and rig.need(:reads(12)) == :satisfied
}

test "a thermostat that's still awaited starts no firing" {
  var rig = Rig.new()
  rig.pass(7 * 60, :awaited)
  expect rig.need(:awaited) == :satisfied
}

test "a warm-up is learned once it ends, unless the thermostat fell silent in it" {
  (midway, pace) = each((Sensor.reads(18), 15 * 60), (Sensor.silent, 20 * 60))
  var rig = Rig.new()
  rig.pass(1, :reads(17))
  rig.pass(15, :reads(17.9), was_heated: true)
  rig.pass(1, midway, was_heated: true)
  rig.pass(4, :reads(19), was_heated: true)
  expect rig.apartment.habits.pace == 20 * 60

  rig.pass(1, :reads(19))
  expect rig.apartment.habits.pace == pace
}

type MinutesPerDegree = Int where 5 <= it <= 90

// The room loses 0.4 degrees an hour while it isn't heated, and is set to 20 from 07:00 to 23:00.
// A pace can only double each morning, so the quickest takes most of the three weeks to be righted.
test "whatever was learned before, warm-ups are finished, and come to end on time" (
  pace: Pace,
  real: MinutesPerDegree,
) {
  set_time_limit(120s)
  period = Period { days: Weekday.all, from: time_at(7, 0), to: time_at(23, 0), celsius: 20 }
  var rig = Rig.with_period(period, Habits { pace })
  var degrees = 20.0, need = Need.satisfied, is_warming_up = false, minutes_late = 0
  for minute in 1..=21 * 24 * 60 {
    was_heated = need is :pressing
    degrees += if was_heated { 1.0 / F64(real) } else { -0.4 / 60.0 }
    reading = Celsius.units((degrees * 10.0).round().to_int_clamped(-400, 600))
    rig.pass(1, :reads(reading), was_heated, need)
    need = rig.need(:reads(reading))

    of_day = minute % (24 * 60)
    if reading >= 20.3 { is_warming_up = false }
    if need is :pressing and not was_heated { is_warming_up = not 7 * 60 <= of_day < 23 * 60 }
    if is_warming_up { expect need is :pressing }
    if is_warming_up and reading < 20 { minutes_late = of_day - 7 * 60 }
  }

  // The five minutes for the valve aren't needed here. The thermostat reads in tenths, at the start
  // and the end of this warm-up and of those that were learned from.
  expect -6 - real / 5 <= minutes_late <= 5
}

type Tenths = Int where 1 <= it <= 10
type QuickMinutesPerDegree = Int where 10 <= it <= 30

// The room is set to 20 from 07:00 to 22:00, and each hour loses a twentieth of its lead over 2.
// Its thermostat's readings are `step` apart, and `offset` moves them off the round numbers.
test "however coarse its thermostat, a room comes to be within a step of its target on time" (
  step: Tenths,
  offset: Tenths,
  heating: QuickMinutesPerDegree,
) {
  set_time_limit(120s)
  period = Period { days: Weekday.all, from: time_at(7, 0), to: time_at(22, 0), celsius: 20 }
  var rig = Rig.with_period(period, Habits {})
  var degrees = 18.0, need = Need.satisfied
  for minute in 1..=10 * 24 * 60 {
    was_heated = need is :pressing
    degrees += (if was_heated { 1.0 / F64(heating) } else { 0.0 }) - (degrees - 2.0) / 20.0 / 60.0
    steps = ((degrees * 10.0 - F64(offset)) / F64(step)).round().to_int_clamped(0, 300)
    sensor = Sensor.reads(Celsius.units(steps * step + offset))
    rig.pass(1, sensor, was_heated, need)
    need = rig.need(sensor)

    // Any room is left to drift from 0.5 below its target to 0.3 above it.
    if minute > 4 * 24 * 60 and minute % (24 * 60) == 7 * 60 {
      expect 20.0 - max(F64(step) / 10.0, 0.5) <= degrees <= 20.35 + F64(step) / 10.0
    }
  }
}

test "a warm-up's rise isn't lost to a room that cools as soon as it ends" {
  var rig = Rig.new()
  rig.pass(1, :reads(19))
  rig.pass(10, :reads(20), was_heated: true)
  rig.pass(1, :reads(19.9))
  expect rig.apartment.habits.pace == 15 * 60
}

test "an hour in which the thermostat was silent isn't kept" {
  hour = Hour { start: Moment.epoch() + 7h, of_week: 7 }
  var records = Pattern {}
  Tally { hour, heated: 61m, heard: 61m }.finish(edit records)
  Tally { hour, heated: 10m, heard: 54m }.finish(edit records)
  expect records.usual_heat(hour, hour.start + 24h * 7) == 1h
}

test "the heat that a silent apartment is given doesn't replace its pattern" {
  var rig = Rig.new()
  rig.pass(60, :reads(20))
  rig.pass(30, :reads(20), was_heated: true)
  rig.pass(30, :reads(20))
  rig.pass(7 * 24 * 60 - 60, :silent)
  rig.pass(25, :silent, was_heated: true)
  expect rig.need(:silent) == :pressing
  rig.pass(35, :silent)
  expect rig.apartment.habits.pattern.seconds[1] == 30 * 60
}

test "heat that's given in a few silent minutes doesn't become a record either" {
  var rig = Rig.new()
  rig.pass(59, :reads(20))
  rig.pass(1, :silent)
  rig.pass(3, :silent, was_heated: true)
  rig.pass(1, :reads(20), was_heated: true)
  rig.pass(56, :reads(20))
  expect rig.apartment.habits.pattern.seconds[1] == 0
}

type MinuteOfHour = Int where 0 <= it < 60
type SilentMinutes = Int where 0 <= it <= 7

test "wherever a silence falls, an hour's record is the heat that its thermostat called for" (
  is_heated: [Bool; 60],
  silent_from: MinuteOfHour,
  silent_for: SilentMinutes,
) {
  sensors = List.filled_by(61, minute => {
    if silent_from <= minute < silent_from + silent_for { Sensor.silent } else { Sensor.reads(20) }
  })

  var rig = Rig.new(), heard = 0, called_for = 0
  rig.pass(59, :reads(20))
  rig.pass(1, sensors[0])
  for minute, was_heated in is_heated {
    rig.pass(1, sensors[minute + 1], was_heated)
    if sensors[minute] is :silent { continue }
    heard += 1
    if was_heated { called_for += 1 }
  }

  expect rig.apartment.habits.pattern.seconds[1] == if heard >= 55 { called_for * 60 } else { none }
}

type JumpHours = Int where -300 <= it <= 120

// A jump forward counts as time that has passed, as it has if the machine was asleep.
test "however the date is changed, a day's records last their eight days, and no longer" (
  jumps: [JumpHours; 6],
) {
  var rig = Rig.new(), age = 0s
  rig.pass(24 * 60, :reads(20))
  for hours in jumps {
    rig.now += 1h * hours
    rig.pass(10, :silent)
    age += 1h * max(hours, 0) + 10m
    heat = average_heat([rig.apartment], utc(), rig.now)
    if age <= 24h * 7 { expect heat == 0s }
    if age > 24h * 8 { expect heat is none }
  }
}

test "an hour is recorded after a wait for a rest and a valve, but not after a longer one" {
  (waited, recorded) = each((15, some(20 * 60)), (16, none))
  var rig = Rig.new()
  rig.pass(60, :reads(19))
  rig.pass(waited, :reads(19), last_need: :pressing)
  rig.pass(20, :reads(19), was_heated: true, last_need: :pressing)
  rig.pass(100 - waited, :reads(21))
  expect rig.apartment.habits.pattern.seconds[1..=2] == [recorded, 0]
}

// The need of a silent apartment with no pattern, that has had no heat.
fn need_without_pattern(hour: Int, minute: Int) -> Need {
  var rig = Rig.new()
  rig.now += 1h * hour + 1m * minute
  rig.need(:silent)
}

test need_without_pattern {
  5, 59 => :satisfied
  6, 0  => :pressing
  8, 5  => :pressing
  8, 6  => :small
  8, 9  => :small
  8, 10 => :satisfied
}

test "a silent apartment's last few minutes keep a firing going, but don't relight one" {
  var rig = Rig.new()
  rig.pass(7 * 60, :silent)
  rig.pass(17, :silent, was_heated: true, last_need: :pressing)
  expect rig.need(:silent) == :pressing
  rig.pass(1, :silent, last_need: :pressing)
  expect rig.need(:silent) == :small
}

test "the neighbors' average leaves out those with no recent record, and counts a zero" {
  var heated = Rig.new(), unheated = Rig.new(), stale = Rig.new()
  heated.pass(60, :reads(20))
  heated.pass(30, :reads(20), was_heated: true)
  heated.pass(30, :reads(20))
  unheated.pass(120, :reads(20))
  stale.now -= 24h * 8
  stale.pass(120, :reads(20), was_heated: true)

  next_day = heated.now + 23h
  neighbors = [heated, unheated, stale, Rig.new()].map(rig => rig.apartment)
  expect average_heat(neighbors, utc(), next_day) == 15m
  expect average_heat(neighbors[1..], utc(), next_day) == 0s
  expect average_heat(neighbors[2..], utc(), next_day) is none
}

test "the neighbors' average holds out of the timetable, and in it even if it's zero" {
  rig = Rig.new()
  expect rig.apartment.need(:silent, 10m, utc(), rig.now + 2h) == :pressing
  expect rig.apartment.need(:silent, 0s, utc(), rig.now + 7h) == :satisfied
}

// ## Bookings

// That time on the rig's first day.
fn monday(hour: Int, minute: Int = 0) -> Moment {
  (time.parse("2027-03-01T00:00:00Z") else panic("that's a time")) + 1h * hour + 1m * minute
}

fn Rig.book(edit self, kind: Kind, start: Moment, end: Moment, name: config.Name = "Ada") {
  _ = @diary.add(Request { name, kind, start, end })
  @apartment.take_up(@diary)
}

fn Rig.cancel(edit self, number: Int) {
  expect @diary.cancel(number, @now)
  @apartment.take_up(@diary)
}

fn Rig.need_at(self, now: Moment, sensor: Sensor) -> Need {
  @apartment.need(sensor, none, utc(), now)
}

test "time away drops the timetable and its early start, but not the setback" {
  var rig = Rig.new()
  rig.book(:away, monday(6, 30), monday(8, 10))
  now = each(monday(6), monday(7))
  expect rig.need_at(now, :reads(12)) == :satisfied and rig.need_at(now, :reads(11.5)) == :pressing
}

test "a tenant who returns during a period is warmed for early" {
  var rig = Rig.new()
  rig.book(:away, monday(0), monday(8))
  expect rig.need_at(monday(6, 54), :reads(17)) == :small
  expect rig.need_at(monday(6, 55), :reads(17)) == :pressing
}

test "heating that's under way stops when the tenant leaves, or the warmth ends" {
  (kind, start, end) =
    each((Kind.away, monday(7), monday(20)), (Kind.warm(25), monday(6), monday(7)))
  var rig = Rig.new(if kind is :away { 25 } else { 18 })
  rig.book(kind, start, end)
  rig.pass(7 * 60 - 1, :reads(19), was_heated: true, last_need: :pressing)
  expect rig.need(:reads(19)) == :pressing
  rig.pass(1, :reads(19), was_heated: true, last_need: :pressing)
  expect rig.need(:reads(19)) == :satisfied
}

test "warmth is started early as a period is, even for a tenant who's away" {
  var rig = Rig.new()
  rig.book(:away, monday(0), monday(24))
  rig.book(:warm(19), monday(12), monday(14))
  expect rig.need_at(monday(11, 14), :reads(17)) == :small
  expect rig.need_at(monday(11, 15), :reads(17)) == :pressing
}

test "however slow an apartment is, warmth isn't started before the previous day" {
  period = Period { days: [], from: time_at(0, 0), to: time_at(0, 0), celsius: 20 }
  var rig = Rig.with_period(period, Habits { pace: 24 * 3600 })
  rig.book(:warm(30), monday(48), monday(50))
  expect rig.need_at(monday(23, 59), :reads(17)) == :satisfied
  expect rig.need_at(monday(24), :reads(17)) == :pressing
}

type Quarter = Int where 0 <= it < 40
type Quarters = Int where 1 <= it <= 16
data Drawn { kind: Kind, from: Quarter, lasts: Quarters, is_canceled: Bool, is_neighbors: Bool }

// The target in one quarter of an hour, straight from the rules.
fn target_in(quarter: Int, drawn: [Drawn]) -> Celsius {
  in_force = drawn.filter(each => {
    not each.is_canceled and not each.is_neighbors and each.from <= quarter < each.from + each.lasts
  })

  var target: Celsius = 12
  if 12 <= quarter < 32 and not in_force.any(each => each.kind is :away) { target = 20 }
  for each in in_force {
    if each.kind is :warm(celsius) { target = max(target, celsius) }
  }

  target
}

test "any bookings give the need that a timetable of the same targets would" (
  drawn: [Drawn; 5],
  temperature: Warmth,
  was_heated: Bool,
) {
  period = Period { days: [:mon], from: time_at(3, 0), to: time_at(8, 0), celsius: 20 }
  var rig = Rig.with_period(period, Habits {})
  rig.pass(2, :reads(temperature), was_heated)
  var plain = copy rig.apartment
  plain.settings.timetable = List.filled_by(60, quarter => Period {
    days: [:mon],
    from: time.time_of_day(monday(0, 15 * quarter)),
    to: time.time_of_day(monday(0, 15 * quarter + 15)),
    celsius: target_in(quarter, drawn),
  })

  for index, each in drawn {
    (start, end) = (monday(0, 15 * each.from), monday(0, 15 * (each.from + each.lasts)))
    rig.book(each.kind, start, end, if each.is_neighbors { "Bo" } else { "Ada" })
    if each.is_canceled { rig.cancel(index + 1) }
  }

  for step in 1..180 {
    now = monday(0, 5 * step)
    expect rig.need_at(now, :reads(temperature))
      == plain.need(:reads(temperature), none, utc(), now)
  }
}

// The need of a silent apartment that's on record as needing none, with warmth from 10:50 to 12:10.
fn silent_need_with_warmth(hour: Int, minute: Int) -> Need {
  var rig = Rig.new()
  rig.book(:warm(5), monday(10, 50), monday(12, 10))
  rig.apartment.need(:silent, 0s, utc(), monday(hour, minute))
}

test silent_need_with_warmth {
  9, 59  => :satisfied
  10, 0  => :pressing
  12, 5  => :pressing
  12, 6  => :small
  12, 9  => :small
  12, 10 => :satisfied
}

test "warmth raises a silent apartment's guess to 20 minutes, and leaves a larger one alone" {
  (guess, minutes) = each((5m, 20), (35m, 35))
  var rig = Rig.new()
  rig.book(:warm(21), monday(0), monday(3))
  rig.book(:warm(25), monday(1), monday(2))
  rig.pass(60, :silent)
  rig.pass(minutes - 1, :silent, was_heated: true)
  expect rig.apartment.need(:silent, guess, utc(), rig.now) == :pressing
  rig.pass(1, :silent, was_heated: true)
  expect rig.apartment.need(:silent, guess, utc(), rig.now) == :satisfied
}

fn Rig.recorded_hours(self) -> List<Int> {
  List
    .filled_by(24, hour => hour)
    .filter(hour => @apartment.habits.pattern.seconds[hour] is not none)
}

type Minute = Int where 1 <= it < 5 * 60
data Stay { kind: Kind, from: Minute, lasts: Minute, canceled_at: Minute?, is_neighbors: Bool }

test "an hour is recorded just if none of the apartment's bookings was in force in it" (
  stays: [Stay; 2],
) {
  var rig = Rig.new(), expected: List<Int> = [0, 1, 2, 3, 4]
  for stay in stays {
    name: config.Name = if stay.is_neighbors { "Bo" } else { "Ada" }
    rig.book(stay.kind, monday(0, stay.from), monday(0, stay.from + stay.lasts), name)
  }

  for minute in 1..=5 * 60 {
    rig.pass(1, :reads(20))
    for index, stay in stays {
      if minute >= stay.from + stay.lasts { continue }
      if stay.canceled_at == minute { rig.cancel(index + 1) }
      is_in_force = stay.from <= minute and not (stay.canceled_at is some(at) and at <= minute)
      if is_in_force and not stay.is_neighbors { expected.retain(hour => hour != minute / 60) }
    }
  }

  expect rig.recorded_hours() == expected
}

test "an hour isn't recorded if it had early heat for warmth, though the warm-up is learned" {
  (celsius, was_heated, hours) =
    each<(Warmth, Bool, List<Int>)>((22, true, [0]), (22, false, [0, 1]), (15, true, [0, 1]))
  var rig = Rig.new()
  rig.book(:warm(celsius), monday(2, 30), monday(4))
  rig.pass(90, :reads(17))
  rig.pass(1, :reads(17.1), was_heated)
  rig.pass(19, :reads(19), was_heated)
  rig.cancel(1)
  rig.pass(10, :reads(19))
  expect rig.recorded_hours() == hours
  expect rig.apartment.habits.pace == if was_heated { 15 * 60 } else { 20 * 60 }
}

// The hours before 06:00 that are recorded, with the tenant away between these minutes of the day.
// At 17 degrees the early start is at 05:25, and at 18.5 it's at 05:55.
fn hours_before_leaving(celsius: Celsius, from: Int, until: Int, is_shared: Bool) -> List<Int> {
  var rig = Rig.new()
  rig.now = monday(4)
  rig.book(:away, monday(0, from), monday(0, until))
  rig.pass(120, :reads(celsius), was_neighbor_heated: is_shared)
  rig.recorded_hours()
}

test hours_before_leaving {
  17, 390, 720, false   => [4]
  17, 375, 720, false   => [4]
  18.5, 390, 720, false => [4]
  15, 390, 720, false   => []

  // What's left of the period is too short to be heated for, or is started later.
  17, 394, 720, false   => [4]
  17, 390, 400, false   => [4]

  // It starts as early as ever, or wouldn't have started yet.
  17, 395, 720, false   => [4, 5]
  19, 390, 720, false   => [4, 5]

  // It would have joined a neighbor's firing, unless it was warm enough.
  19, 390, 720, true    => [4]
  20, 390, 720, true    => [4, 5]
}

test "canceling time away doesn't bring back an hour that has lost some of its early start" {
  (minutes, hours) = each<(Int, List<Int>)>((20, [5]), (30, []))
  var rig = Rig.new()
  rig.now = monday(5)
  rig.book(:away, monday(6, 30), monday(12))
  rig.pass(minutes, :reads(17))
  rig.cancel(1)
  rig.pass(60 - minutes, :reads(17))
  expect rig.recorded_hours() == hours
}

// Heats a room whenever its need is pressing, from midnight until its period begins.
fn Rig.heat_until_period(edit self, from_degrees: Warmth) {
  var degrees: Celsius = from_degrees, need = Need.satisfied
  for minute in 1..=7 * 60 {
    if need is :pressing and minute % 2 == 0 { degrees += 0.1 }
    @pass(1, :reads(degrees), need is :pressing, need)
    need = @need(:reads(degrees))
  }
}

test "no time away leaves an hour before it on record with less heat than it would have had" (
  from_degrees: Warmth,
  from: Quarter,
  lasts: Quarters,
) {
  period = Period { days: [:mon], from: time_at(7, 0), to: time_at(9, 0), celsius: 25 }
  var home = Rig.with_period(period, Habits {})
  var away = copy home
  start = monday(5, 5 * from)
  away.book(:away, start, start + 15m * lasts)
  home.heat_until_period(from_degrees)
  away.heat_until_period(from_degrees)
  for hour in 0..7 {
    if monday(hour + 1) > start { break }
    (usual, had) = (home.apartment.habits.pattern, away.apartment.habits.pattern)
    if had.seconds[hour] is some(seconds) {
      expect usual.seconds[hour] is some(least) and seconds >= least
    } else {
      expect usual.seconds[hour] != 0
    }
  }
}
