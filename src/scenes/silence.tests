// The heat that an apartment gets while its thermostat is silent.
import json
import server/scenarios { Peers, move_clock, power_loss, wait, write_file }
import ../apartment { Habits }
import ../pattern { Pattern }
import ../store { Learned }
import ./building { Building, Flat }
import ./helpers {
  FewMinutes, book_ok, edit_config, habits_of, hang, hourly_heat, pass_minutes, recorded_hours,
  set_times, skip_to_day, start_bookable, start_minder, try_canceling, with_building,
}

with scenarios, Peers = Building {}

test "a silent apartment repeats its recent pattern, until its thermostat is back" {
  set_time_limit(120s)
  with_building(from: "10:00", to: "12:00", count: 1, () => {
    Peers.flats[0] = Flat { celsius: 20.0, degrees_lost_per_hour: 2.0 }
    minder = start_minder()
    monday = hourly_heat(4)
    expect monday[..3].all(minutes => minutes >= 10) and monday[3] == 0

    Peers.flats[0].is_silent = true
    pass_minutes(6)
    move_clock(20h - 6m)
    tuesday = hourly_heat(4)
    for hour in 0..4 { expect (tuesday[hour] - monday[hour]).abs() <= 1 }
    expect minder.stderr().count("Ada's thermostat") == 1

    Peers.flats[0] = Flat { celsius: 25.0 }
    pass_minutes(2)
    move_clock(21h)
    expect hourly_heat(1) == [0]
  })
}

test "timetables and patterns go by local time, and by each apartment's own thermostat" {
  // The scene begins at 14:30 in India.
  with_building(from: "15:00", to: "16:00", count: 2, time_zone: "IST-5:30", () => {
    Peers.flats[0].is_silent = true
    Peers.flats[1].celsius = 25.0
    _ = start_minder()
    pass_minutes(30)
    expect Peers.firings == 0 and hourly_heat(1) == [20]

    pass_minutes(1)
    expect habits_of("Ada").pattern.seconds.all(seconds => seconds is none)
    expect habits_of("Bo").pattern.seconds[14..=15] == [none, 0]
  })
}

test "a thermostat that has never answered gets a third of each timetabled hour" {
  with_building(from: "10:00", to: "11:00", count: 1, () => {
    Peers.flats[0].is_silent = true
    _ = start_minder()
    expect hourly_heat(3) == [0, 20, 0]
  })
}

type Morning = silent | warm | cool | cold
type DaysLater = Int where 1 <= it <= 10
data Visit { days_later: DaysLater, mornings: [Morning; 3], is_restarted: Bool }

// The heat that an apartment had from 09:00 to 10:00 on a day when its thermostat worked.
data Past { flat: Int, day: Int, heat: Duration }

fn own_record(history: [Past], flat: Int, today: Int) -> Duration? {
  recent = history.filter(past => past.flat == flat and today - past.day <= 8)
  recent.min_by(past => ((today - past.day) % 7, today - past.day))?.heat
}

fn heat_due(history: [Past], flat: Int, today: Int) -> Duration {
  if own_record(history, flat, today) is some(heat) { return heat }
  neighbors = [0, 1, 2].filter_map(other => own_record(history, other, today))
  if neighbors.is_empty() { 20m } else { 1ms * neighbors.sum(heat => heat.ms()) / neighbors.size }
}

test "on any day, a silent apartment gets its own recent heat, its neighbors', or 20 minutes" (
  visits: [Visit; 4],
) {
  set_time_limit(120s)
  with_building(from: "09:00", count: 3, () => {
    var minder = start_minder(), history = List<Past>(), today = 0
    for visit in visits {
      today += visit.days_later
      for index, morning in visit.mornings {
        Peers.flats[index].is_silent = morning is :silent
        Peers.flats[index].celsius = 20.5
      }

      if visit.is_restarted {
        minder.signal(:kill)
        minder = start_minder()
      }

      skip_to_day(today)
      for index, morning in visit.mornings {
        if morning is :cool { Peers.flats[index].celsius = 19.0 }
        if morning is :cold { Peers.flats[index].celsius = 17.0 }
      }

      before = Peers.flats.map(flat => flat.heated)
      pass_minutes(60)
      var mornings = List<Past>()
      for flat, morning in visit.mornings {
        heat = Peers.flats[flat].heated - before[flat]
        if morning is :silent {
          expect (heat - heat_due(history, flat, today)).abs() <= 1m
        } else {
          mornings.push(Past { flat, day: today, heat })
        }
      }

      history.append(mornings)
      wait(40s)  // The hour is recorded in this time.
    }
  })
}

// ## How long a record lasts

test "thermostats that die in warm weather don't leave their apartments cold 18 days later" {
  with_building(from: "09:00", count: 3, () => {
    _ = start_minder()
    pass_minutes(61)
    for index in [0, 1] { Peers.flats[index].is_silent = true }

    skip_to_day(17)
    Peers.flats[2].celsius = 17.0
    pass_minutes(61)
    neighbor = Peers.flats[2].heated
    expect neighbor > 30m

    skip_to_day(18)
    before = Peers.flats.map(flat => flat.heated)
    pass_minutes(60)
    for index in [0, 1] {
      expect (Peers.flats[index].heated - before[index] - neighbor).abs() <= 1m
    }
  })
}

test "setting the date back doesn't keep a record in use for longer" {
  days_back = each(3, 30)
  with_building(from: "09:00", count: 1, () => {
    _ = start_minder()
    pass_minutes(61)
    Peers.flats[0].is_silent = true
    move_clock(24h * -days_back)
    pass_minutes(6)

    // The record is of no heat, and after it there's only the 20 minutes.
    for (day, minutes) in [(8, 0), (9, 20), (days_back + 7, 20)] {
      skip_to_day(day - days_back)
      expect hourly_heat(1) == [minutes]
    }
  })
}

test "a pattern outlasts a power cut, and follows its apartment's name in the config" {
  with_building(count: 2, () => {
    Peers.flats[0].celsius = 17.0
    _ = start_minder()
    monday = hourly_heat(1)[0]
    expect monday > 30
    pass_minutes(1)
    power_loss()

    edit_config((edit file) => file.apartments.reverse())
    for edit flat in Peers.flats { flat.is_silent = true }
    move_clock(23h - 1m)
    _ = start_minder()
    expect (hourly_heat(1)[0] - monday).abs() <= 1 and Peers.flats[1].heated == 0s
  })
}

// ## Hours that a fault keeps off the record

test "the hours in which a valve was stuck don't become a pattern of no heat" {
  with_building(count: 1, () => {
    Peers.flats[0] = Flat { celsius: 15.0, valve_travel: forever }
    _ = start_minder()
    pass_minutes(121)

    Peers.flats[0] = Flat { celsius: 15.0, is_silent: true }
    pass_minutes(6)
    move_clock(22h - 7m)
    expect hourly_heat(2) == [20, 20]
  })
}

test "a neighbor's valve that's stuck open doesn't chill a silent apartment" {
  set_time_limit(300s)
  with_building(from: "07:00", to: "22:00", count: 3, () => {
    set_times()
    for edit flat in Peers.flats {
      flat = Flat { minutes_per_degree: 30.0, lead_lost_per_hour: 0.05 }
    }

    Peers.flats[0].is_silent = true
    Peers.flats[1].jammed_at = "open"
    _ = start_minder()
    pass_minutes((13 + 3 * 24) * 60)
    expect Peers.flats[0].celsius > 19.0
  })
}

data JamSpell { is_jammed: Bool, is_cold: Bool, minutes: FewMinutes }

// The spells end with the hour. A valve is still logged after it's told to open for heating again.
test "an hour is recorded just if its apartment's valve isn't logged as not closed at its end" (
  spells: [JamSpell; 4],
) {
  set_time_limit(120s)
  with_building(count: 2, () => {
    Peers.flats[1].valve_travel = 0s
    minder = start_minder()
    pass_minutes(59 - spells.sum(spell => spell.minutes))
    wait(50s)
    for spell in spells {
      Peers.flats[1].jammed_at = if spell.is_jammed { "open" } else { none }
      Peers.flats[1].celsius = if spell.is_cold { 19.0 } else { 21.0 }
      pass_minutes(spell.minutes)
    }

    is_logged = minder.stderr().count("Bo's shutoff: ") % 2 == 1
    wait(1m)
    expect recorded_hours("Bo").has(9) != is_logged and recorded_hours("Ada") == [9]
  })
}

type Breakdown = valve_jams | valve_hangs | boiler_hangs | boiler_refuses | boiler_goes_out
type MinuteOfHour = Int where 0 <= it < 60

// The apartment is on record as needing half of each hour, and is far too cold throughout.
test "no breakdown leaves a silent apartment short of heat a week later" (
  breakdown: Breakdown,
  onset: MinuteOfHour,
) {
  set_time_limit(120s)
  with_building(count: 1, () => {
    usual = Habits { pattern: Pattern { seconds: List.filled(7 * 24, some(30 * 60)) } }
    write_file("data/learned.json", json.encode(Learned {
      apartments: Map.of_pairs([("Ada", usual)]),
    }))

    Peers.flats[0].celsius = 5.0
    _ = start_minder()
    pass_minutes(onset)

    // The building would fail the test for an order that's on its way as the valve jams.
    wait(10s)
    for _ in onset..121 {
      match breakdown {
        :valve_jams => Peers.flats[0].valve_travel = forever
        :valve_hangs => hang("/valve")
        :boiler_hangs => hang("/boiler")
        :boiler_refuses => Peers.order_to_refuse = 120
        :boiler_goes_out => Peers.burner_until = min(Peers.advance(), Peers.burner_until)
      }

      wait(1m)
    }

    expect habits_of("Ada").pattern.seconds[9..=10]
      .all(seconds => seconds is some(had) and had >= 30 * 60)
  })
}

// ## Hours that a booking keeps off the record

test "neither a holiday nor early warmth becomes a pattern, and a neighbor's is still recorded" {
  set_time_limit(120s)
  with_building(count: 3, () => {
    _ = start_bookable()
    book_ok("away Ada --from 2027-03-01T10:59 --until 2027-03-01T12:00")
    book_ok("warm Bo 22 --from 2027-03-01T11:10 --until 2027-03-01T12:00")
    pass_minutes(4 * 60 + 1)
    expect recorded_hours("Ada") == [9, 12] and recorded_hours("Bo") == [9, 12]
    expect recorded_hours("Cy") == [9, 10, 11, 12]
    expect (habits_of("Bo").pace - 15 * 60).abs() <= 30
  })
}

test "time away from a period's start doesn't leave a silent apartment cold two mornings later" {
  set_time_limit(120s)
  with_building(from: "11:00", count: 1, () => {
    Peers.flats[0].minutes_per_degree = 20.0
    _ = start_bookable()
    book_ok("away Ada --from 2027-03-02T11:00 --until 2027-03-02T16:00")
    for day in [0, 1, 3] {
      Peers.flats[0].is_silent = day == 3
      skip_to_day(day)
      Peers.flats[0].celsius = 16.0
      pass_minutes(120)
      expect if day == 1 { Peers.flats[0].celsius == 16.0 } else { Peers.flats[0].celsius > 19.9 }

      wait(40s)  // The hour is recorded in this time.
      Peers.flats[0].celsius = 20.5
      pass_minutes(10)
    }
  })
}

test "an hour isn't recorded if time away kept its apartment out of a neighbor's firing" {
  is_neighbor_cold = each(true, false)
  with_building(from: "10:20", count: 2, () => {
    Peers.flats[0].celsius = 19.7
    _ = start_bookable()
    book_ok("away Ada --from 2027-03-01T10:20 --until 2027-03-01T16:00")
    pass_minutes(45)
    if is_neighbor_cold { Peers.flats[1].celsius = 17.0 }
    pass_minutes(16)
    expect recorded_hours("Ada").has(9) != is_neighbor_cold and recorded_hours("Bo") == [9]
  })
}

test "a restart doesn't forget that a booking was in force earlier in the hour" {
  is_canceled = each(true, false)
  with_building(count: 2, () => {
    _ = start_bookable()
    book_ok("away Ada --until 2027-03-01T{if is_canceled { "23:00" } else { "09:01" }}")
    wait(1m)
    if is_canceled { expect try_canceling(1).exit_code == 0 }
    power_loss()
    _ = start_minder()
    pass_minutes(60)
    expect recorded_hours("Ada").is_empty() and recorded_hours("Bo") == [9]
  })
}
