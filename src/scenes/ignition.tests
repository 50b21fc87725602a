// A boiler that accepts an order and doesn't light.
import server/scenarios { HostProcess, Peers, becomes_true, wait }
import ./building { Building }
import ./helpers {
  hang, is_firing, log_lines, mend_network, pass_minutes, start_minder, with_building,
}

with scenarios, Peers = Building {}

test "a boiler that doesn't light is reported once, and is tried after each rest until it does" {
  with_building(count: 1, () => {
    Peers.ignores_orders = true
    Peers.flats[0].celsius = 15.0
    minder = start_minder()
    pass_minutes(20)
    expect minder.stderr().count("firing for Ada") == 4
    expect log_lines(minder, "ignition") == ["ignition: the boiler didn't light"]

    Peers.ignores_orders = false
    expect becomes_true(6m, is_firing)
    pass_minutes(5)
    expect log_lines(minder, "ignition")
      == ["ignition: the boiler didn't light", "ignition: working again"]
  })
}

type Lighting = lights | stays_out | goes_out | refused
data Attempt { lighting: Lighting, is_report_lost: Bool, is_fired_by_hand_after: Bool }

// Returns just after the minder's next order to light the boiler.
fn await_lighting(minder: HostProcess) {
  orders = minder.stderr().count("firing for")
  Peers.flats[0].celsius = 15.0
  expect becomes_true(10m, () => minder.stderr().count("firing for") > orders)
}

test "however each lighting goes, the log says just when one has failed, and when they work again" (
  attempts: [Attempt; 4],
) {
  set_time_limit(120s)
  with_building(count: 1, () => {
    minder = start_minder()
    var news = List<Text>()
    for attempt in attempts {
      Peers.ignores_orders = attempt.lighting is :stays_out
      if attempt.lighting is :refused { Peers.order_to_refuse = 120 }
      await_lighting(minder)
      wait(5s)
      if attempt.lighting is :goes_out { Peers.burner_until = Peers.advance() }
      if attempt.is_report_lost { hang("/boiler") }
      wait(40s)
      mend_network()
      wait(20s)
      is_reported = news.size % 2 == 1
      if attempt.lighting is :stays_out and not is_reported {
        news.push("ignition: the boiler didn't light")
      }

      if attempt.lighting is :lights and is_reported { news.push("ignition: working again") }
      expect log_lines(minder, "ignition") == news

      Peers.flats[0].celsius = 25.0
      pass_minutes(3)
      if attempt.is_fired_by_hand_after {
        Peers.ignores_orders = false
        Peers.burner_until = Peers.advance() + 1m
      }

      wait(1m)
      expect log_lines(minder, "ignition") == news
    }
  })
}

test "however soon the minder is stopped, it reports just a boiler that didn't light" {
  (is_dead, delay) = (each(true, false), each(0s, 10s, 40s))
  with_building(count: 1, () => {
    Peers.ignores_orders = is_dead
    minder = start_minder()
    await_lighting(minder)
    wait(delay)
    minder.signal(:term)
    expect minder.wait_for_exit(5s) == 0 and not is_firing()
    expect log_lines(minder, "ignition").join("")
      == if is_dead { "ignition: the boiler didn't light" } else { "" }
  })
}
