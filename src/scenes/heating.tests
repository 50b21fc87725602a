// When the boiler is lit on an ordinary day, and who shares the firing.
import server/scenarios { Peers, becomes_true, wait }
import ./building { Building, Flat }
import ./helpers {
  RoundSecond, are_valves_closed, book_ok, edit_config, hang, is_firing, nine_on, pass_minutes,
  set_times, start_bookable, start_firing, start_minder, with_building,
}

with scenarios, Peers = Building {}

test "a cold apartment is warmed to its target, and the others are left alone" {
  with_building(() => {
    Peers.flats[2].celsius = 19.0
    minder = start_minder()
    pass_minutes(30)
    expect Peers.firings == 1 and not is_firing() and 20.2 < Peers.flats[2].celsius < 20.5
    expect Peers.flats.count(flat => flat.heated > 0s) == 1
    expect Peers.flats.all(flat => flat.opened_at is none)
    expect minder.stderr().contains("firing for Cy")
  })
}

test "outside its timetable, an apartment is kept at its setback" {
  with_building(from: "20:00", count: 2, () => {
    Peers.flats[0].celsius = 11.0
    Peers.flats[1].celsius = 12.0
    _ = start_minder()
    pass_minutes(30)
    expect Peers.firings == 1 and not is_firing() and 12.2 < Peers.flats[0].celsius < 12.5
    expect Peers.flats[1].heated == 0s
  })
}

// ## Sharing a firing

test "small needs wait for a pressing one, and then all share one firing" {
  with_building(() => {
    for index in [0, 1] { Peers.flats[index].celsius = 19.7 }
    _ = start_minder()
    pass_minutes(10)
    expect Peers.firings == 0

    Peers.flats[5].celsius = 19.4
    Peers.flats[5].valve_travel = 4m
    expect becomes_true(10m, is_firing)
    expect Peers.flats[5].is_open(Clock.monotonic())

    pass_minutes(15)
    expect Peers.firings == 1 and not is_firing()
    expect Peers.flats.all(flat => flat.celsius > 20.2)
  })
}

test "six unlike apartments stay comfortable through a winter morning, on few firings" {
  set_time_limit(120s)
  with_building(() => {
    for index, edit flat in Peers.flats {
      flat.minutes_per_degree = 10.0 + 2.0 * F64(index)
      flat.degrees_lost_per_hour = 0.5 + 0.1 * F64(index)
      flat.valve_travel = 30s * (index + 1)
    }

    _ = start_minder()
    for _ in 0..6 * 60 {
      wait(1m)
      expect Peers.flats.all(flat => 19.3 < flat.celsius < 20.6)
    }

    // On its own, each of them would need at least three.
    expect Peers.firings <= 6
  })
}

test "a small need that misses a neighbor's firing doesn't get one of its own" {
  with_building(count: 2, () => {
    _ = start_firing()
    Peers.flats[1] = Flat { celsius: 19.9, valve_travel: 4m }
    pass_minutes(2)
    expect Peers.flats[1].opened_at is not none

    // The firing ends while the slow valve is still opening.
    Peers.flats[0].celsius = 25.0
    pass_minutes(20)
    expect Peers.firings == 1 and Peers.flats[1].opened_at is none
  })
}

type Travel = Int where 0 <= it <= 6
type Neighbor = cold | warm | cold_and_stuck

test "whatever a neighbor does, the boiler is never lit for a small need alone" (
  minutes_to_open: Travel,
  steps: [Neighbor; 7],
) {
  set_time_limit(120s)
  with_building(count: 2, () => {
    Peers.flats[1] = Flat { celsius: 19.7, valve_travel: 1m * minutes_to_open }
    _ = start_minder()
    for step in steps {
      Peers.flats[0].celsius = if step is :warm { 21.0 } else { 18.0 }
      if Peers.flats[0].opened_at is none {
        Peers.flats[0].valve_travel = if step is :cold_and_stuck { forever } else { 1m }
      }

      for _ in 0..6 {
        firings = Peers.firings
        wait(30s)
        if Peers.firings > firings { expect Peers.flats[0].is_open(Clock.monotonic()) }
      }
    }
  })
}

// ## The end of a period

test "the boiler isn't lit for the last 90 seconds of a period" {
  with_building(to: "09:12", count: 1, () => {
    set_times()
    Peers.flats[0].celsius = 18.0
    _ = start_minder()
    pass_minutes(20)
    expect Peers.firings == 0 and are_valves_closed()
  })
}

type EndMinute = Int where 5 <= it <= 20
type TravelSeconds = Int where 0 <= it <= 400

// Ada is at 18 degrees, and her period or her warmth ends while she waits for the rest or her
// valve. A setback of 18 is no reason to fire, and a valve that hangs makes each round's calls
// slow.
test "however long an apartment has waited, the boiler is only lit for it with five minutes left" (
  is_booked: Bool,
  is_silent: Bool,
  is_at_setback: Bool,
  is_neighbor_hung: Bool,
  end_minute: EndMinute,
  start_second: RoundSecond,
  travel: TravelSeconds,
) {
  set_time_limit(120s)
  end = nine_on(0) + 1m * end_minute
  to = "09:{end_minute.zero_pad(2)}"
  with_building(to: if is_booked { "08:00" } else { to }, count: 2, () => {
    if is_at_setback { edit_config((edit file) => file.setback = 18) }
    if is_neighbor_hung { hang("/valve/Bo") }
    Peers.flats[0] = Flat { celsius: 18.0, is_silent, valve_travel: 1s * travel }
    wait(1s * start_second)
    _ = start_bookable()
    if is_booked { book_ok("warm Ada 20 --until 2027-03-01T{to}") }
    pass_minutes(22)
    if end_minute >= 19 { expect Peers.firings == 1 }
    if Peers.lit_at is some(lit) {
      // The order takes some milliseconds to arrive, and the firing then lasts to the end.
      expect end - lit >= 5m - 100ms and lit + Peers.fired >= end
    }
  })
}
