// Who pays for the firing, and the statement that says so.
import time
import server/scenarios {
  CommandResult, Peers, becomes_true, move_clock, run_command, wait, write_file,
}
import ./building { Building, Flat }
import ./helpers {
  is_firing, january_ledger, pass_minutes, printed, recorded, start_firing, start_minder,
  statement_for, with_building, with_ledger,
}

with scenarios, Peers = Building {}

// ## The statement

test "the statement divides a shared firing, and leaves out nobody" {
  with_building(count: 3, () => {
    for index in [0, 1] { Peers.flats[index].celsius = 10.0 }
    minder = start_minder()
    expect becomes_true(10m, is_firing)
    wait(585s)
    Peers.flats[1].celsius = 25.0
    wait(450s)
    minder.signal(:term)
    expect minder.wait_for_exit(1m) == 0
    expect statement_for("2027-03") == CommandResult {
      stdout: """
        Boiler minutes for 2027-03
        Ada          12
        Bo            5
        Cy            0
        Total fired  17

        """,
    }

    expect statement_for("2027-02")
      == CommandResult { exit_code: 1, stderr: "boiler-minder: nothing was recorded in 2027-02\n" }
    expect statement_for("March").exit_code == 2
  })
}

test "a statement from a mistyped folder says that there's no ledger in it" {
  with_building(() => {
    write_file("data/ledger.json", january_ledger)
    expect statement_for("2027-01") == CommandResult {
      stdout: """
        Boiler minutes for 2027-01
        Flat 1        4
        Flat 2        3
        Flat 3        3
        Total fired  10

        """,
    }

    expect statement_for("2027-02")
      == CommandResult { exit_code: 1, stderr: "boiler-minder: nothing was recorded in 2027-02\n" }
    expect run_command("statement 2027-01 --data records")
      == CommandResult { exit_code: 1, stderr: "boiler-minder: there's no ledger in records\n" }
  })
}

test "whatever is in the folder, only a ledger that was read can say that nothing was recorded" {
  file = each("other/ledger.json", "data/learned.json", "data/ledger.json", "data/ledger.json/x")
  contents = each(january_ledger, "\{}", "\{", "")
  with_building(() => {
    write_file(file, contents)
    refused = statement_for("2027-02")
    expect refused.exit_code == 1 and refused.stdout == ""

    is_ledger = file == "data/ledger.json" and contents.ends_with("}")
    expect refused.stderr.contains("nothing was recorded") == is_ledger
    expect is_ledger
      or refused.stderr.contains("no ledger in data")
      or refused.stderr.contains("data/ledger.json")
  })
}

test "a month in which the boiler never lit has a statement of zeros" {
  with_ledger(() => {
    write_file(
      "data/ledger.json",
      """
        \{"months": \{"2027-01": \{"fired_seconds": 0, "ticks": \{"Flat 1": 0, "Flat 2": 0}}},
         "last_reading": \{"fired_seconds": 86400, "at": "2027-01-04T21:00:00Z"}}
        """,
    )
    expect statement_for("2027-01") == printed([
      "Boiler minutes for 2027-01",
      "Flat 1       0",
      "Flat 2       0",
      "Total fired  0",
    ])
  })
}

const uneven_ledger = """
  \{"months": \{"2027-01": \{"fired_seconds": 659,
    "ticks": \{"Flat 1": 8800, "Flat 2": 14000, "Flat 3": 16740}}}}
  """

test "a month's last part of a minute is charged to nobody" {
  with_building(() => {
    write_file("data/ledger.json", uneven_ledger)
    expect statement_for("2027-01") == printed([
      "Boiler minutes for 2027-01",
      "Flat 1        2",
      "Flat 2        4",
      "Flat 3        4",
      "Total fired  10",
    ])
  })
}

test "a ledger whose shares are one tick short has no statement" {
  with_building(() => {
    write_file("data/ledger.json", uneven_ledger.replace("16740", "16739"))
    refused = statement_for("2027-01")
    expect refused.exit_code == 1 and refused.stdout == "" and refused.stderr.contains("damaged")
  })
}

// ## Counting the firing

test "a firing is divided between two months at local midnight" {
  berlin = "CET-1CEST,M3.5.0,M10.5.0/3"
  with_building(from: "00:00", to: "00:00", count: 1, time_zone: berlin, () => {
    // Berlin's April begins at 22:00 UTC.
    move_clock((time.parse("2027-03-31T21:50:15Z") else panic("that's a time")) - Clock.now())
    minder = start_firing()
    pass_minutes(10)
    minder.signal(:term)
    expect minder.wait_for_exit(1m) == 0
    expect recorded(3).fired_seconds + recorded(4).fired_seconds == Peers.fired.seconds()
    expect 4 * 60 <= recorded(3).fired_seconds <= 5 * 60
  })
}

test "a replaced relay's counter is logged, and not charged" {
  with_building(count: 2, () => {
    minder = start_minder()
    pass_minutes(2)
    Peers.fired = 5000h
    pass_minutes(2)
    expect recorded(3).fired_seconds == 0 and minder.stderr().count("counter jumped") == 1
  })
}

test "a counter that jumps after an idle spell isn't charged either" {
  with_building(count: 2, () => {
    minder = start_minder()
    pass_minutes(50)
    Peers.fired = 45m
    pass_minutes(2)
    expect recorded(3).fired_seconds == 0 and minder.stderr().count("counter jumped") == 1
  })
}

test "whatever fails, the rules hold and each second is charged once, to whoever had the heat" {
  set_time_limit(120s)
  with_building(count: 2, () => {
    minder = start_firing()
    simulate(() => {
      wait(1m)
      Peers.flats[0].celsius = 25.0
      wait(90s)
    })

    minder.signal(:kill)
    Peers.flats[0].celsius = 19.0
    _ = start_minder()
    pass_minutes(22)
    expect Peers.firings >= 2 and not is_firing()
    expect recorded(3).ticks.values() == [Peers.fired.seconds() * 60, 0]
  })
}

// ## Who pays

test "a tenant whose valve is stuck shut pays nothing for a neighbor's heat" {
  with_building(count: 2, () => {
    Peers.flats[0] = Flat { celsius: 15.0, valve_travel: forever }
    Peers.flats[1].celsius = 19.0
    _ = start_minder()
    pass_minutes(25)
    expect Peers.fired > 10m and not is_firing()
    expect recorded(3).ticks.values() == [0, Peers.fired.seconds() * 60]
  })
}

type FlatIndex = Int where 0 <= it < 4

type Event =
  | chill(FlatIndex)
  | cool(FlatIndex)
  | warm(FlatIndex)
  | jam(FlatIndex)
  | silence(FlatIndex)
  | restart

// The first apartment's devices always work, so nothing excuses leaving it cold.
test "whatever the neighbors do, a tenant is warmed, and each pays for the heat they had" (
  events: [Event; 6],
) {
  set_time_limit(120s)
  with_building(count: 4, () => {
    for index, edit flat in Peers.flats { flat.valve_travel = 45s * index }
    Peers.flats[0].celsius = 17.0
    Peers.flats[1].celsius = 19.0
    var minder = start_minder()
    for event in events {
      pass_minutes(3)
      match event {
        :chill(index) => Peers.flats[index].celsius = 18.5
        :cool(index) => Peers.flats[index].celsius = 19.8
        :warm(index) => Peers.flats[index].celsius = 21.0
        // No minder could know of an open valve that shut by itself between two calls.
        :jam(index) => if index > 0 and Peers.flats[index].opened_at is none {
          Peers.flats[index] = Flat { ..Peers.flats[index], celsius: 15.0, valve_travel: forever }
        }
        :silence(index) => Peers.flats[index].is_silent = index > 0
        :restart => {
          minder.signal(:kill)
          minder = start_minder()
        }
      }
    }

    // That allows for a rest, a wait for a valve, and the warming itself.
    Peers.flats[0].celsius = 19.4
    expect becomes_true(22m, () => Peers.flats[0].celsius >= 20.0)
    minder.signal(:term)
    expect minder.wait_for_exit(1m) == 0 and not is_firing()

    month = recorded(3)
    expect month.fired_seconds == Peers.fired.seconds()
    for index, ticks in month.ticks.values() {
      (charged, flat) = (1s * ticks / 60, Peers.flats[index])

      // The boiler counts in whole seconds, and a valve may open up to a round before it's
      // confirmed.
      expect if flat.heated == 0s { charged == 0s } else { charged < flat.heated + 1s }
      expect (charged - flat.fair_share).abs() <= 1m
    }
  })
}
