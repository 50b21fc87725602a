// Signals, kills, restarts and a network that fails.
import tasks
import server/scenarios {
  Peers, becomes_true, move_clock, power_loss, run_command, set_peer, start_command, wait,
}
import ./building { Building }
import ./helpers {
  FewMinutes, Percent, are_valves_closed, hang, is_firing, is_pumping, mend_network, pass_minutes,
  run_arguments, set_times, start_firing, start_minder, statement_for, with_building, with_exercise,
}

with scenarios, Peers = Building {}

// ## Stopping

test "a signal stops the boiler, and leaves the pump running and the valve open" {
  with_building(count: 2, () => {
    minder = start_firing()
    minder.signal(each(:term, :int, :hup))
    expect minder.wait_for_exit(1m) == 0
    expect not is_firing() and Clock.monotonic() < Peers.pump_until
    expect Peers.flats[0].is_open(Clock.monotonic())
  })
}

test "SIGTERM stops the boiler even if the last order, to fire or to stop, is in doubt" {
  (celsius, burner_seconds) = each((10.0, 120), (25.0, 0))
  with_building(count: 2, () => {
    minder = start_firing()
    Peers.flats[0].celsius = celsius
    Peers.order_to_refuse = burner_seconds
    expect becomes_true(2m, () => Peers.order_to_refuse is none) and is_firing()

    minder.signal(:term)
    expect minder.wait_for_exit(40s) == 0 and not is_firing()
  })
}

test "the boiler goes out by itself if the minder is killed" {
  with_building(count: 2, () => {
    start_firing().signal(:kill)
    pass_minutes(2)
    expect not is_firing() and Clock.monotonic() < Peers.pump_until
  })
}

// ## Starting again

// The building fails the test if the second firing comes too soon.
test "the rest is honored across a restart, whatever the date does" {
  downtime = each(0s, 100s, 130s)
  jump = each(0h, -1h, 1h)
  with_building(count: 2, () => {
    _ = start_firing()
    power_loss()
    wait(downtime)
    move_clock(jump)
    _ = start_minder()
    wait(1m)
    move_clock(jump)
    expect becomes_true(8m, () => Peers.firings == 2)
  })
}

// The building fails the test if the last valve is closed under the pump.
test "a restart with a shorter overrun doesn't close the last valve under the pump" {
  with_building(count: 2, () => {
    set_times(rest: 4, overrun: 10)
    minder = start_firing()
    minder.signal(:term)
    expect minder.wait_for_exit(1m) == 0

    set_times(rest: 4, overrun: 3)
    Peers.flats[0].celsius = 22.0
    _ = start_minder()
    pass_minutes(12)
    expect Peers.pump_until - Peers.burner_until >= 3m and are_valves_closed()
  })
}

type Overrun = Int where 2 <= it <= 12
type Few = Int where 0 <= it <= 3
type Ending = signal | kill | power_cut | lost_folder
data Shift { overrun: Overrun, is_cold: Bool, lasts: FewMinutes, ending: Ending, downtime: Few }

// The pump is started by a firing, or by the exercise at 09:10. The building checks every order.
test "whatever the overruns, and however each run ends, the pump is left an open valve" (
  shifts: [Shift; 3],
  last_overrun: Overrun,
  refusals: Few,
) {
  set_time_limit(120s)
  with_exercise(() => {
    var folder: Text = "data"
    for shift in shifts {
      set_times(rest: 4, overrun: shift.overrun)
      Peers.flats[0].celsius = if shift.is_cold { 10.0 } else { 25.0 }
      minder = start_command(run_arguments.replace("--data data", "--data {folder}"))
      pass_minutes(shift.lasts + 2)
      wait(10s)
      match shift.ending {
        :signal => {
          minder.signal(:term)
          expect minder.wait_for_exit(1m) == 0
        }
        :kill | :lost_folder => minder.signal(:kill)
        :power_cut => power_loss()
      }

      if shift.ending is :lost_folder { folder += "2" }
      wait(1s + 1m * shift.downtime)
    }

    set_times(rest: 4, overrun: last_overrun)
    Peers.flats[0].celsius = 25.0
    _ = start_minder()
    for minute in 0..30 {
      if minute < last_overrun + refusals { Peers.order_to_refuse = 0 }
      wait(1m)
    }

    expect not is_pumping() and are_valves_closed()
  })
}

test "a second minder is refused, and a statement can be read beside the first" {
  with_building(count: 2, () => {
    _ = start_firing()
    (second, reader) = tasks.all(() => run_command(run_arguments), () => statement_for("2027-03"))
    expect second.exit_code == 1 and second.stderr.contains("another minder")
    expect reader.exit_code == 0 and is_firing()
  })
}

// ## The network

test "a firing ends in an outage, and starts again after a rest" {
  outage = each(70s, 119s, 5m)
  with_building(count: 2, () => {
    minder = start_firing()
    set_peer("building", :stall)
    wait(outage)
    mend_network()
    expect becomes_true(8m, () => Peers.firings == 2)
    expect minder.stderr().contains("the boiler: working again")
  })
}

// A renewal leaves ten seconds for its call, so a slower one could relight the boiler with no rest.
test "an order to the boiler is given up within ten seconds" {
  with_building(count: 1, () => {
    minder = start_firing()
    wait(1s)
    hang("/boiler")
    minder.signal(:term)
    wait(10s)
    expect minder.stderr().contains("orders to the boiler: ")
  })
}

// Calls are lost, refused, or carried out up to 30 s late, while the tenants open their windows.
test "the safety rules hold on a bad network" (chilled: [Bool; 8], loss: Percent) {
  set_time_limit(120s)
  with_building(count: 2, () => {
    _ = start_firing()
    set_peer("building", :flaky(loss), optional: true)
    for step, is_chilled in chilled {
      Peers.flats[step % 2].celsius = if is_chilled { 19.0 } else { 21.0 }
      pass_minutes(4)
    }

    mend_network()
    Peers.flats[0].celsius = 10.0
    pass_minutes(10)
    expect is_firing()
  })
}
