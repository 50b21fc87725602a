// Valves that are slow, stuck or out of reach.
import server/scenarios { Peers, becomes_true, wait }
import ./building { Building, Flat, ValveCall }
import ./helpers {
  FewMinutes, hang, is_firing, is_pumping, log_lines, pass_minutes, recorded, set_times,
  start_minder, with_building, with_exercise,
}

with scenarios, Peers = Building {}

// ## Slow to open

test "valves that open in 280 seconds aren't called stuck, and share a firing" {
  with_building(count: 2, () => {
    Peers.flats[0] = Flat { celsius: 19.5, valve_travel: 280s }
    Peers.flats[1] = Flat { celsius: 19.7, valve_travel: 280s }
    minder = start_minder()
    pass_minutes(20)
    expect not minder.stderr().contains("hasn't opened")
    expect Peers.firings == 1 and Peers.flats.all(flat => flat.celsius > 20.2)
  })
}

type SpareSeconds = Int where 0 <= it <= 60
type Errand = heating | exercise

// Ada's valve opens with `spare` seconds of its wait left. For heating, Bo has a small need.
test "a valve that opens within its wait never counts as stuck" (
  valve_wait: FewMinutes,
  spare: SpareSeconds,
  errand: Errand,
  is_neighbor_hung: Bool,
) {
  set_time_limit(120s)
  with_exercise(count: 3, () => {
    set_times(rest: 4, valve_wait: valve_wait)
    Peers.flats[0].valve_travel = 1m * valve_wait - 1s * spare
    if is_neighbor_hung { hang("/valve/Cy") }
    minder = start_minder()
    pass_minutes(6)
    if errand is :heating {
      Peers.flats[0].celsius = 19.0
      Peers.flats[1].celsius = 19.7
    }

    expect becomes_true(14m, is_pumping)
      and Peers.flats[..2].all(flat => flat.is_open(Clock.monotonic()))
    pass_minutes(7)
    expect not minder.stderr().contains("Ada's")
    if errand is :exercise { expect log_lines(minder, "exercise") == ["exercise done"] }
  })
}

// ## Stuck shut

test "a stuck valve is reported, never fires the boiler, and doesn't keep a neighbor cold" {
  with_building(count: 2, () => {
    Peers.flats[0] = Flat { celsius: 15.0, valve_travel: forever }
    minder = start_minder()
    pass_minutes(15)
    expect Peers.firings == 0 and minder.stderr().count("the valve hasn't opened") == 1

    Peers.flats[1].celsius = 19.0
    expect becomes_true(4m, is_firing)

    // It isn't mended just because it's no longer needed.
    Peers.flats[0].celsius = 25.0
    pass_minutes(3)
    expect not minder.stderr().contains("working again")
    Peers.flats[0] = Flat { celsius: 15.0 }
    pass_minutes(4)
    expect minder.stderr().contains("Ada's heating: working again")
  })
}

test "a valve that's known to be stuck doesn't make a neighbor's small need fire the boiler" {
  with_building(count: 2, () => {
    Peers.flats[0] = Flat { celsius: 15.0, valve_travel: forever }
    _ = start_minder()
    pass_minutes(8)
    Peers.flats[1].celsius = 19.7
    pass_minutes(20)
    expect Peers.firings == 0 and Peers.flats[1].opened_at is none
  })
}

// Ada's valve never opens, and a small need of Bo's mustn't be left to fire the boiler alone.
test "a valve that doesn't open is given up on within 30 seconds of its wait" (
  valve_wait: FewMinutes,
  errand: Errand,
  is_need_small: Bool,
) {
  set_time_limit(120s)
  with_exercise(() => {
    set_times(rest: 4, valve_wait: valve_wait)
    Peers.flats[0].valve_travel = forever
    minder = start_minder()
    pass_minutes(6)
    if errand is :heating {
      Peers.flats[0].celsius = 19.0
      Peers.flats[1].celsius = if is_need_small { 19.7 } else { 19.0 }
    }

    expect becomes_true(5m, () => Peers.flats[0].opened_at is not none)
    pass_minutes(valve_wait)
    wait(31s)
    expect minder.stderr().contains("Ada's heating: the valve hasn't opened")
    expect is_pumping() == (errand is :exercise or not is_need_small)
  })
}

test "a valve or a thermostat whose calls hang doesn't keep a neighbor cold" {
  path = each("/valve/Ada", "/thermostat/Ada")
  with_building(count: 2, () => {
    hang(path)
    for index in [0, 1] { Peers.flats[index].celsius = 19.0 }
    minder = start_minder()
    pass_minutes(22)
    expect Peers.firings == 1 and Peers.flats[1].celsius > 20.2
    expect minder.stderr().contains("Ada's") and not minder.stderr().contains("Bo's")
  })
}

// ## Stuck open

test "a valve that's stuck open is reported once, and its tenant pays for no neighbor's heat" {
  with_building(count: 2, () => {
    Peers.flats[0].jammed_at = "open"
    minder = start_minder()

    // The first order to close waits for the pump.
    expect becomes_true(4m, () => not Peers.valve_calls.is_empty())
    wait(Peers.valve_calls[0].at + 299s - Clock.monotonic())
    expect not minder.stderr().contains("Ada")
    wait(2s)
    expect minder.stderr().contains("Ada's shutoff: the valve hasn't closed")

    Peers.flats[1].celsius = 19.0
    pass_minutes(30)
    expect Peers.firings == 1 and 20.2 < Peers.flats[1].celsius < 20.5
    expect recorded(3).ticks.values() == [0, Peers.fired.seconds() * 60]
    expect minder.stderr().count("Ada") == 1

    Peers.flats[0].jammed_at = none
    pass_minutes(3)
    expect minder.stderr().count("Ada") == 2
    expect minder.stderr().contains("Ada's shutoff: working again")
  })
}

// What the log should say of the closing of Bo's valve, after these calls to it.
fn closing_news(calls: [ValveCall]) -> List<Text> {
  var news = List<Text>()
  for index, call in calls {
    is_reported = news.size % 2 == 1
    if is_reported and call.answer == "closed" { news.push("Bo's shutoff: working again") }
    if is_reported or call.to_open or not ["open", "moving"].has(call.answer) { continue }
    cleared = calls[..index].find_last_where(each => each.to_open or each.answer == "closed")

    // One call may take a few milliseconds longer than another to arrive.
    if call.at - calls[(cleared else -1) + 1].at >= 5m - 100ms {
      news.push("Bo's shutoff: the valve hasn't closed")
    }
  }

  news
}

type Jam = free | open | moving | closed | garbled
type Rounds = Int where 1 <= it <= 16
data ValveSpell { jam: Jam, is_cold: Bool, is_neighbor_cold: Bool, rounds: Rounds }

test "whatever a valve answers, the log says just when it's late to close, and when it has" (
  spells: [ValveSpell; 8],
) {
  set_time_limit(120s)
  with_building(count: 2, () => {
    minder = start_minder()
    wait(130s)
    for spell in spells {
      now = Peers.advance()
      jammed_at: Text? = if spell.jam is :free { none } else { spell.jam.name }
      jammed = Flat { ..Peers.flats[1], jammed_at }

      // No minder could keep the pump from an open valve that shut by itself between two calls.
      shuts_itself = Peers.flats[1].is_open(now) and not jammed.is_open(now)
      if not (shuts_itself and now < Peers.pump_until) { Peers.flats[1] = jammed }
      Peers.flats[1].celsius = if spell.is_cold { 19.0 } else { 21.0 }
      Peers.flats[0].celsius = if spell.is_neighbor_cold { 19.0 } else { 21.0 }
      for _ in 0..spell.rounds {
        wait(30s)
        calls = Peers.valve_calls.filter(call => call.flat == 1)
        expect log_lines(minder, "Bo's shutoff") == closing_news(calls)
      }
    }

    expect not minder.stderr().contains("Ada's shutoff")
  })
}
