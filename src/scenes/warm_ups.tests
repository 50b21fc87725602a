// Learning how early each apartment has to start warming.
import json
import server/scenarios { Peers, becomes_true, move_clock, power_loss, wait, write_file }
import ../apartment { Habits }
import ../store { Learned }
import ./building { Building, Flat }
import ./helpers {
  habits_of, is_firing, nine_on, pass_minutes, set_times, start_minder, with_building,
}

with scenarios, Peers = Building {}

// Lets the first apartment start from 17 degrees at 09:00 on the scene's nth day. Returns how many
// minutes before noon it reached 20.
fn minutes_early(nth_day: Int) -> Int {
  nine = nine_on(nth_day)
  move_clock(nine - Clock.now())
  Peers.flats[0].celsius = 17.0
  while Peers.flats[0].celsius < 20.0 { wait(1m) }
  early = (nine + 3h - Clock.now()) / 1m
  pass_minutes(20)  // The firing ends in this time.
  early
}

test "it learns to start a slow apartment earlier, and a quick one later" {
  set_time_limit(120s)
  (minutes_per_degree, at_first) = each((40.0, -58), (8.0, 40))
  with_building(from: "12:00", count: 1, () => {
    Peers.flats[0].minutes_per_degree = minutes_per_degree
    _ = start_minder()
    early = [0, 1, 2, 3, 4].map(day => minutes_early(day))
    expect (early[0] - at_first).abs() <= 2
    expect -3 <= early[4] <= 8
  })
}

test "by the fifth morning, an apartment is within a step of its target, by any thermostat" {
  set_time_limit(300s)
  (step, margin) = each((0.1, 0.15), (0.5, 0.5), (1.0, 1.0))  // Tenths are to read 19.9 by then.
  with_building(from: "07:00", to: "22:00", count: 1, () => {
    set_times()
    Peers.flats[0] = Flat { minutes_per_degree: 30.0, lead_lost_per_hour: 0.05, reading_step: step }
    _ = start_minder()
    pass_minutes((22 + 4 * 24) * 60)
    expect (Peers.flats[0].celsius - 20.0).abs() <= margin
  })
}

test "an apartment that has become quicker is warmed in one firing, and is learned anew" {
  with_building(from: "13:00", count: 1, () => {
    slow = Learned { apartments: Map.of_pairs([("Ada", Habits { pace: 70 * 60 })]) }
    write_file("data/learned.json", json.encode(slow))
    Peers.flats[0].celsius = 17.0
    _ = start_minder()
    pass_minutes(4 * 60)
    expect Peers.firings == 1 and Peers.flats[0].celsius >= 20.0
    expect habits_of("Ada").pace / 60 == 40
  })
}

test "a pace so slow that its apartment never cools by a degree is unlearned" {
  with_building(from: "15:00", count: 1, () => {
    slow = Learned { apartments: Map.of_pairs([("Ada", Habits { pace: 12 * 3600 })]) }
    write_file("data/learned.json", json.encode(slow))
    Peers.flats[0] = Flat { celsius: 19.5, minutes_per_degree: 40.0 }
    _ = start_minder()
    pass_minutes(60)
    expect Peers.firings == 1 and habits_of("Ada").pace < 7 * 3600
  })
}

test "an apartment learns nothing from a firing that doesn't reach it" {
  (neighbor, on_record) =
    each<(Flat, Int?)>((Flat {}, 0), (Flat { celsius: 15.0, valve_travel: forever }, none))
  with_building(count: 2, () => {
    Peers.flats[0].celsius = 18.0
    Peers.flats[1] = neighbor
    _ = start_minder()
    expect becomes_true(10m, is_firing)

    // The sun warms the neighbor meanwhile.
    Peers.flats[1].celsius += 2.0
    pass_minutes(60)
    (ada, bo) = (habits_of("Ada"), habits_of("Bo"))
    expect (ada.pace - 15 * 60).abs() <= 30 and ada.pattern.seconds[9] == Peers.fired.seconds()
    expect bo.pace == 20 * 60 and bo.pattern.seconds[9] == on_record
  })
}

test "what was learned outlasts a power cut" {
  with_building(from: "12:00", count: 1, () => {
    Peers.flats[0].minutes_per_degree = 8.0
    _ = start_minder()
    expect minutes_early(0) > 35
    power_loss()
    _ = start_minder()
    expect minutes_early(1) < 26
  })
}
