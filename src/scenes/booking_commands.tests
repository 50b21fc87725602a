// `away`, `warm`, `cancel` and `bookings`, with no minder running.
import server/scenarios {
  CommandResult, DiskFault, Peers, check_all_or_nothing, check_concurrent, move_clock, read_file,
  run_command, set_disk_fault, write_file,
}
import ./building { Building }
import ./helpers {
  booking_command, listing, mistype_config, printed, run_arguments, try_booking, try_canceling,
  with_ledger,
}

with scenarios, Peers = Building {}

const holiday = "away 'Flat 2' --from 2099-01-10T08:00 --until 2099-01-24T18:00"
const holiday_line = "1 Flat 2: away from 2099-01-10T08:00 until 2099-01-24T18:00"
const guest = "warm 'Flat 2' 19 --from 2099-01-15T09:00 --until 2099-01-15T12:00"
const guest_line = "2 Flat 2: warm to 19.0 from 2099-01-15T09:00 until 2099-01-15T12:00"

test "bookings are numbered, printed in local time, and listed until they end" {
  with_ledger(time_zone: "IST-5:30", () => {
    expect listing() == printed(["No bookings"])
    expect try_booking(holiday) == printed([holiday_line])
    expect try_booking(guest) == printed([guest_line])

    today = "3 Flat 1: away from 2027-03-01T14:30 until 2027-03-01T15:00"
    expect try_booking("away 'Flat 1' --until 2027-03-01T15:00") == printed([today])
    expect listing() == printed([today, holiday_line, guest_line])
    move_clock(30m)
    expect listing() == printed([holiday_line, guest_line])
    expect try_booking(guest).stdout.starts_with("4 ")
  })
}

test "canceling a booking leaves the others as they are, and doesn't free its number" {
  with_ledger(() => {
    expect try_booking(holiday) == printed([holiday_line])
    expect try_booking(guest) == printed([guest_line])
    expect try_canceling(2) == printed(["Canceled 2"])

    late = "3 Flat 1: warm to 21.5 from 2099-01-05T22:00 until 2099-01-06T01:30"
    expect try_booking("warm 'Flat 1' 21.5 --from 2099-01-05T22:00 --until 2099-01-06T01:30")
      == printed([late])
    expect listing() == printed([late, holiday_line])
  })
}

test "a booking can be canceled while it's under way, but not twice, or once it has ended" {
  with_ledger(() => {
    for _ in 0..2 { _ = try_booking("away 'Flat 1' --until 2027-03-01T10:00") }
    expect try_canceling(1) == printed(["Canceled 1"])
    move_clock(1h)
    saved = read_file("data/bookings.json")
    for number in [-1, 0, 1, 2, 3] {
      expect try_canceling(number) == CommandResult {
        exit_code: 1,
        stderr: "boiler-minder: no booking {number} is under way or to come\n",
      }
    }

    expect read_file("data/bookings.json") == saved

    // Setting the date back doesn't undo a cancellation.
    move_clock(-2h)
    expect listing() == printed(["2 Flat 1: away from 2027-03-01T09:00 until 2027-03-01T10:00"])
  })
}

const spent_bookings = """
  \{"bookings": [
    \{"number": 1, "request": \{"name": "Flat 1", "kind": "away",
      "start": "2020-01-10T08:00:00.000Z", "end": "2020-01-24T18:00:00.000Z"}},
    \{"number": 2, "request": \{"name": "Flat 2", "kind": "away",
      "start": "2099-01-10T08:00:00.000Z", "end": "2099-01-24T18:00:00.000Z"},
     "canceled_at": "2026-12-01T09:00:00.000Z"}]}
  """

test "saved bookings that have ended or been canceled aren't listed, and keep their numbers" {
  with_ledger(count: 3, () => {
    write_file("data/bookings.json", spent_bookings)
    expect listing() == printed(["No bookings"])
    ended = try_canceling(1)
    expect ended.exit_code == 1 and ended.stdout == "" and ended.stderr.contains("no booking 1")

    times = "--from 2099-03-01T09:00 --until 2099-03-01T12:00"
    too_warm = try_booking("warm 'Flat 3' 30.1 {times}")
    expect too_warm.exit_code == 2 and too_warm.stdout == ""
    expect too_warm.stderr.contains("isn't a temperature")
    expect try_booking("warm 'Flat 3' 30 {times}")
      == printed(["3 Flat 3: warm to 30.0 from 2099-03-01T09:00 until 2099-03-01T12:00"])
  })
}

// ## Refusals

test "a mistake in a booking is named, changes nothing and uses no number" {
  (words, message) = each(
    ("away 'Flat 9' --from 2099-01-10T08:00 --until 2099-01-24T18:00", "Flat 9"),
    ("away 'Flat 1' --from 2099-01-10T08:00 --until 2099-01-10T08:00", "after --from"),
    ("away 'Flat 1' --from 2020-01-10T08:00 --until 2027-03-01T09:00", "in the future"),
    ("away 'Flat 1' --until tomorrow", `"tomorrow" isn't a time`),
    ("away 'Flat 1'", "--until"),
    ("warm 'Flat 1' -3 --until 2099-01-10T08:00", "isn't a temperature"),
  )
  with_ledger(() => {
    refused = try_booking(words)
    expect refused.exit_code == 2 and refused.stdout == "" and refused.stderr.contains(message)
    expect try_booking(holiday) == printed([holiday_line])
  })
}

test "a booking is refused for any config that the minder would refuse" {
  (right, wrong) = each(
    (`"celsius": 20`, `"celsius": 200`),
    (`"boiler": "http`, `"boiler": "ftp`),
    (`"thermostat": "http`, `"thermostat": "ftp`),
    (`"valve": "http://`, `"valve": "http://admin:hunter2@`),
  )
  with_ledger(() => {
    mistype_config(right, wrong)
    refused = try_booking(holiday)
    expect refused.exit_code == 2 and refused == run_command(run_arguments)
    expect listing() == printed(["No bookings"])
  })
}

fn any_booking_command() -> Text {
  each<Text>(
    booking_command(holiday),
    booking_command(guest),
    "cancel 1 --data data",
    "bookings --data data",
  )
}

test "a folder with no ledger takes no bookings" {
  command = any_booking_command()
  with_ledger(() => {
    expect run_command(command.replace("--data data", "--data records"))
      == CommandResult { exit_code: 1, stderr: "boiler-minder: there's no ledger in records\n" }
  })
}

test "bookings that can't be read are refused, and left as they are" {
  command = any_booking_command()
  contents = each<Str>("", "\{", "\{}", `{"bookings": [`, `{"bookings":[7]}`)
  with_ledger(() => {
    write_file("data/bookings.json", contents)
    refused = run_command(command)
    expect refused.exit_code == 1 and refused.stdout == ""
    expect refused.stderr.contains(`"data/bookings.json" is damaged`)
    expect read_file("data/bookings.json") == contents
  })
}

// ## Saving a change

fn any_change() -> Text { each<Text>(booking_command(guest), "cancel 1 --data data") }

test "two commands at the same moment come out as if they had taken turns" {
  (first, second) = (any_change(), any_change())
  with_ledger(() => {
    _ = try_booking(holiday)
    check_concurrent(first, second, reads: ["bookings --data data"])
  })
}

test "a kill, a power cut or a failing disk loses no booking or cancellation that was confirmed" {
  set_time_limit(120s)
  (is_first, command) = each<(Bool, Text)>(
    (true, booking_command(holiday)),
    (false, booking_command(guest)),
    (false, "cancel 1 --data data"),
  )
  with_ledger(() => {
    if not is_first { _ = try_booking(holiday) }
    check_all_or_nothing(command, reads: ["bookings --data data"])
  })
}

test "wherever a save fails, it changes nothing and uses no number" {
  command = any_change()
  with_ledger(() => {
    _ = try_booking(holiday)
    for fault in [DiskFault.full, :error] + List.filled_by(9, n => DiskFault.error_after(n)) {
      set_disk_fault(fault, optional: true)
      outcome = run_command(command)
      set_disk_fault(:ok)
      if outcome.exit_code == 0 {
        expect fault is :error_after(_)
        expect outcome == printed([guest_line]) or outcome == printed(["Canceled 1"])
        return
      }

      expect outcome.exit_code == 1 and outcome.stdout == "" and outcome.stderr.contains("data/")
      expect listing() == printed([holiday_line])
    }

    panic("a save takes fewer syncs than that")
  })
}
