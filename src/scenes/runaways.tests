// A boiler that fires without an order.
import server/scenarios { Peers, becomes_true, move_clock, power_loss, wait }
import ../statement
import ../usage { Usage }
import ./building { Building, Flat }
import ./helpers {
  FewMinutes, hang, is_firing, mend_network, nine_on, pass_minutes, recorded, run_away_for,
  start_firing, start_minder, with_building,
}

with scenarios, Peers = Building {}

// ## The log

test "a boiler that fires on after it's told to stop is reported, and isn't said to have stopped" {
  with_building(count: 2, () => {
    minder = start_firing()
    run_away_for(1h)
    Peers.flats[0].celsius = 25.0
    pass_minutes(10)
    expect minder.stderr().count("the boiler has stopped") == 0
    expect minder.stderr().count("firing without an order") == 1
  })
}

test "the log says that the boiler has stopped only when it's out, and then always does" (
  by_hand: [Bool; 6],
) {
  set_time_limit(120s)
  with_building(count: 1, () => {
    minder = start_firing()
    Peers.ignores_orders = true
    Peers.pump_until = Peers.advance()  // The pump is worked by hand too.
    Peers.flats[0].celsius = 25.0
    for is_on in by_hand {
      (was_on, said) = (is_firing(), minder.stderr().count("has stopped"))
      if is_on or was_on {
        Peers.burner_until = Peers.advance() + if is_on { 1h } else { 0s }
      }

      pass_minutes(3)
      expect minder.stderr().count("has stopped") - said == if was_on and not is_on { 1 } else { 0 }
    }
  })
}

// ## Who pays

test "a firing by hand between two rounds is followed by a rest, and shared by everyone" {
  with_building(count: 2, () => {
    _ = start_firing()
    Peers.flats[0].celsius = 25.0
    pass_minutes(10)
    ordered = Peers.fired.seconds()
    expect recorded(3).ticks.values() == [ordered * 60, 0]

    wait(5s)
    Peers.burner_until = Peers.advance() + 10s
    Peers.flats[1].celsius = 19.0
    wait(30s)
    expect recorded(3).ticks.values() == [(ordered + 5) * 60, 5 * 60]

    // The building fails the test if this comes too soon.
    expect becomes_true(6m, is_firing)
  })
}

test "a boiler that runs away all day is shared by everyone" {
  set_time_limit(120s)
  with_building(to: "10:00", count: 3, () => {
    Peers.flats[0] = Flat { celsius: 15.0, minutes_per_degree: 40.0 }
    _ = start_minder()
    expect becomes_true(10m, is_firing)
    run_away_for(nine_on(0) + 8h + 50m - Clock.now())
    pass_minutes(9 * 60)

    minutes = statement.divide(recorded(3)).minutes
    expect minutes.sum() == Peers.fired / 1m and minutes[1..].all(each => 155 <= each <= 157)
  })
}

test "a silent tenant pays for a runaway only until it has had what it's owed" {
  with_building(from: "10:00", to: "11:00", count: 3, () => {
    Peers.flats[0].is_silent = true
    _ = start_minder()
    pass_minutes(55)
    run_away_for(90m)
    pass_minutes(92)

    // Its five minutes more run from the start of the last round of its 20.
    expect recorded(3).ticks.values().map(ticks => ticks / 60) == [1470 + 1310, 1310, 1310]
    expect statement.divide(recorded(3)).minutes == [46, 22, 22]
  })
}

type Onset = Int where -5 <= it <= 25
type RunawayMinutes = Int where 1 <= it <= 40

// Ada is owed 20 minutes at 10:00. The relay accepts or refuses its orders while it runs away, and
// may then be out of reach, so that its last word is that it's firing.
test "whenever a runaway comes, a silent apartment has its heat, and pays for little more" (
  onset: Onset,
  lasts: RunawayMinutes,
  is_refusing: Bool,
  outage: FewMinutes?,
) {
  set_time_limit(120s)
  with_building(from: "10:00", to: "11:00", count: 2, () => {
    Peers.flats[0].is_silent = true
    move_clock(50m)
    _ = start_minder()
    pass_minutes(10 + onset)
    wait(10s)
    run_away_for(1m * lasts)
    for _ in 0..lasts * 2 {
      if is_refusing { Peers.order_to_refuse = 0 }
      wait(30s)
    }

    Peers.ignores_orders = false
    if outage is some(minutes) {
      hang("/boiler")
      pass_minutes(minutes)
      mend_network()
    }

    pass_minutes(30)
    seconds = recorded(3).ticks.values().map(ticks => ticks / 60)
    expect seconds[0] - seconds[1] <= 26 * 60

    // The last five minutes aren't worth a firing, and a round may be counted whole. An ordered
    // firing counts for two more, if the boiler goes out just as it goes out of reach.
    is_end_unseen = outage is not none and onset >= 1 and onset + lasts <= 20
    expect Peers.flats[0].heated >= 15m - if is_end_unseen { 90s } else { 30s }
  })
}

type Interruption = nothing | restart | power_cut | boiler_unreachable
data Runaway { is_for_second: Bool, interruptions: [(Interruption, FewMinutes); 3] }

fn seconds_charged_since(before: Usage) -> List<Int> {
  ticks = recorded(3).ticks.values()
  List.filled_by(ticks.size, index => (ticks[index] - before.ticks.values()[index]) / 60)
}

test "whatever interrupts a runaway, nobody pays over five minutes for heat that they didn't want" (
  spells: [Runaway; 2],
) {
  set_time_limit(120s)
  with_building(count: 3, () => {
    _ = start_firing()
    run_away_for(24h)
    for spell in spells {
      // While an apartment wants the heat, it pays for all of it.
      (payer, other) = if spell.is_for_second { (1, 0) } else { (0, 1) }
      Peers.flats[payer].celsius = 10.0
      Peers.flats[other].celsius = 21.0
      pass_minutes(4)
      wanted = recorded(3)
      pass_minutes(6)
      paid = seconds_charged_since(wanted)
      expect paid[payer] >= 330 and paid.sum() == paid[payer]

      // Its valve is left alone from the round in which it's known to be warm.
      Peers.flats[payer].celsius = 21.0
      expect becomes_true(3m, () => {
        Peers.valve_calls.last() is some(call) and Clock.monotonic() - call.at > 31s
      })

      unwanted = recorded(3)
      for (interruption, minutes) in spell.interruptions {
        match interruption {
          :nothing => {}
          :restart | :power_cut => power_loss()
          :boiler_unreachable => hang("/boiler")
        }

        if interruption is :restart { _ = start_minder() }
        pass_minutes(minutes)
        if interruption is :power_cut { _ = start_minder() }
        mend_network()
        wait(40s)
      }

      charged = seconds_charged_since(unwanted)
      expect 0 <= charged[payer] - charged[2] <= 300 and charged[other] == charged[2]
      expect Peers.fired.seconds() - recorded(3).fired_seconds <= 31
    }
  })
}
