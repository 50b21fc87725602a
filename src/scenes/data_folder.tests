// The saved files, and the disk that they're on.
import server/scenarios {
  DiskFault, Peers, becomes_true, move_clock, power_loss, read_file, run_command, set_disk_fault,
  wait, write_file,
}
import ./building { Building }
import ./helpers {
  habits_of, hang, hourly_heat, is_firing, nine_on, pass_minutes, printed, recorded, run_arguments,
  saved_ledger, set_times, start_firing, start_minder, statement_for, try_booking, try_canceling,
  with_building, with_ledger,
}

with scenarios, Peers = Building {}

// ## A disk that fails

test "a full disk is reported, and stops neither the heating nor the count" {
  with_building(count: 2, () => {
    minder = start_firing()
    set_disk_fault(:full)
    pass_minutes(10)
    expect is_firing() and Peers.firings == 1 and minder.stderr().count("saving the ledger") == 1

    set_disk_fault(:ok)
    Peers.flats[0].celsius = 25.0
    pass_minutes(3)
    expect recorded(3).ticks.values() == [Peers.fired.seconds() * 60, 0]
  })
}

test "the payers are on the disk before their firing begins" {
  with_building(count: 2, () => {
    _ = start_minder()
    pass_minutes(6)
    set_disk_fault(:slow(2s))
    Peers.flats[1].celsius = 19.0
    expect becomes_true(5m, is_firing)
    power_loss()
    expect saved_ledger().payers == ["Bo"]
  })
}

test "a slow disk doesn't cut a firing short" {
  with_building(count: 2, () => {
    _ = start_firing()
    set_disk_fault(:slow(15s))
    pass_minutes(15)
    expect is_firing() and Peers.firings == 1
  })
}

test "a hung disk is reported, and doesn't keep a signal from stopping the boiler" {
  with_building(count: 2, () => {
    minder = start_firing()
    set_disk_fault(:stalled("data"))
    pass_minutes(5)
    expect is_firing() and minder.stderr().count("the disk: a save is taking over 5s") == 1

    minder.signal(:term)
    wait(1s)
    expect not is_firing() and minder.wait_for_exit(1m) == 0
    set_disk_fault(:ok)
  })
}

type SyncSeconds = Int where 0 <= it <= 200
type DiskTrouble = full | failing | slow(SyncSeconds) | hung

fn DiskTrouble.fault(self) -> DiskFault {
  match self {
    :full => :full
    :failing => :error
    :slow(seconds) => :slow(1s * seconds)
    :hung => :stalled("data")
  }
}

test "whatever the disk does, the heating is the same, and is charged once the disk is back" (
  troubles: [DiskTrouble; 3],
) {
  set_time_limit(120s)
  with_building(count: 2, () => {
    Peers.flats[0].celsius = 19.0
    _ = start_minder()
    pass_minutes(1)
    for trouble in troubles {
      set_disk_fault(trouble.fault(), optional: true)
      pass_minutes(7)
    }

    expect Peers.firings == 1 and not is_firing() and 20.2 < Peers.flats[0].celsius < 20.5
    set_disk_fault(:ok)
    pass_minutes(8)
    expect recorded(3).ticks.values() == [Peers.fired.seconds() * 60, 0]
  })
}

// A save comes between a valve's confirmation and the order that relies on it.
test "a valve that jams while the disk hangs isn't taken for open" {
  hang = each(25s, 100s)
  with_building(count: 2, () => {
    minder = start_firing()
    set_disk_fault(:slow(hang))
    wait(35s)
    Peers.flats[0].valve_travel = forever
    set_disk_fault(:ok)
    pass_minutes(10)
    expect Peers.firings == 1 and not is_firing() and minder.exit_code() is none
  })
}

// ## Files from earlier releases

test "records that were saved without dates last eight days from when they're first loaded" {
  with_building(from: "20:00", count: 1, () => {
    seconds = List.filled(7 * 24, "1800").join(",")
    write_file(
      "data/learned.json",
      """
        \{"apartments":\{"Ada":\{"pace":900,"pattern":\{"seconds":[{seconds}]}}}}
        """,
    )
    Peers.flats[0].is_silent = true
    _ = start_minder()
    pass_minutes(1)
    for (day, minutes) in [(7, 30), (9, 0)] {
      power_loss()
      move_clock(nine_on(day) - Clock.now())
      _ = start_minder()
      expect hourly_heat(1) == [minutes]
    }

    expect habits_of("Ada").pace == 900
  })
}

const runaway_ledger = """
  \{"months": \{"2027-01": \{"fired_seconds": 5400,
    "ticks": \{"Flat 1": 168000, "Flat 2": 78000, "Flat 3": 78000}}},
   "last_reading": \{"fired_seconds": 5400, "at": "2027-01-04T11:25:00Z"},
   "payers": ["Flat 1"], "paid_seconds": 300}
  """

test "an earlier folder keeps its charges and its bookings" {
  with_ledger(() => {
    set_times(overrun: 10, valve_wait: 1)
    write_file("data/ledger.json", runaway_ledger)
    write_file(
      "data/bookings.json",
      """
        \{"bookings": [\{"number": 1, "request": \{"name": "Flat 1", "kind": "away",
          "start": "2099-01-10T08:00:00.000Z", "end": "2099-01-24T18:00:00.000Z"}}]}
        """,
    )
    expect statement_for("2027-01") == printed([
      "Boiler minutes for 2027-01",
      "Flat 1       47",
      "Flat 2       22",
      "Flat 3       21",
      "Total fired  90",
    ])

    // It's too short to be fired for, but can still be booked.
    expect try_booking("warm 'Flat 2' 20 --from 2099-02-01T09:08 --until 2099-02-01T09:12")
      == printed(["2 Flat 2: warm to 20.0 from 2099-02-01T09:08 until 2099-02-01T09:12"])
    expect try_canceling(1) == printed(["Canceled 1"])
  })
}

// ## Damaged files

test "a damaged file is refused, and left as it is" {
  file = each("data/ledger.json", "data/learned.json")
  with_building(() => {
    write_file(file, "\{")
    refused = run_command(run_arguments)
    expect refused.exit_code == 1 and refused.stderr.contains("is damaged")
    expect read_file(file) == "\{"
  })
}

test "an overrun of zero is still refused, and so is learning that's cut short" {
  (overrun, exit_code, message) = each((0, 2, "building.json"), (3, 1, "damaged"))
  with_ledger(() => {
    set_times(overrun: overrun)
    write_file("data/ledger.json", runaway_ledger)
    write_file("data/learned.json", `{"apartments": {"Flat 1": {"pace": 18`)
    refused = run_command(run_arguments)
    expect refused.exit_code == exit_code and refused.stdout == ""
    expect refused.stderr.contains(message)
  })
}
