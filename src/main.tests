// These tests run the real main against the building in scenes/building.tests, on simulated time.
import server/scenarios {
  Behavior, CommandResult, DiskFault, Peers, becomes_true, check_all_or_nothing, check_concurrent,
  move_clock, power_loss, read_file, run_command, set_disk_fault, set_peer_behavior, wait,
  write_file,
}
import ./scenes/building { Building, Flat }
import ./scenes/helpers {
  FewMinutes, Percent, RoundSecond, are_valves_closed, book_ok, booking_command, edit_config,
  habits_of, hang, hourly_heat, is_firing, is_pumping, listing, log_lines, mend_network,
  mistype_config, nine_on, pass_minutes, printed, recorded, run_arguments, run_away_for,
  set_exercise, start_bookable, start_firing, start_minder, try_booking, try_canceling,
  with_building, with_exercise, with_ledger,
}

with scenarios, Peers = Building {}

// This is here because no other test module can name `main`.
pub fn on_machine(time_zone: Str, config_text: Str, scene: fn()) {
  scenarios.run(
    main,
    autostart: false,
    settings: ["TZ={time_zone}"],
    files: [("building.json", config_text)],
    scene,
  )
}

// ## Making bookings

const holiday = "away 'Flat 2' --from 2099-01-10T08:00 --until 2099-01-24T18:00"
const holiday_line = "1 Flat 2: away from 2099-01-10T08:00 until 2099-01-24T18:00"
const guest = "warm 'Flat 2' 19 --from 2099-01-15T09:00 --until 2099-01-15T12:00"
const guest_line = "2 Flat 2: warm to 19.0 from 2099-01-15T09:00 until 2099-01-15T12:00"

test "bookings are numbered, printed in local time, and listed until they end" {
  with_ledger(time_zone: "IST-5:30", () => {
    expect listing() == printed(["No bookings"])
    expect try_booking(holiday) == printed([holiday_line])
    expect try_booking(guest) == printed([guest_line])

    today = "3 Flat 1: away from 2027-03-01T14:30 until 2027-03-01T15:00"
    expect try_booking("away 'Flat 1' --until 2027-03-01T15:00") == printed([today])
    expect listing() == printed([today, holiday_line, guest_line])
    move_clock(30m)
    expect listing() == printed([holiday_line, guest_line])
    expect try_booking(guest).stdout.starts_with("4 ")
  })
}

test "canceling a booking leaves the others as they are, and doesn't free its number" {
  with_ledger(() => {
    expect try_booking(holiday) == printed([holiday_line])
    expect try_booking(guest) == printed([guest_line])
    expect try_canceling(2) == printed(["Canceled 2"])

    late = "3 Flat 1: warm to 21.5 from 2099-01-05T22:00 until 2099-01-06T01:30"
    expect try_booking("warm 'Flat 1' 21.5 --from 2099-01-05T22:00 --until 2099-01-06T01:30")
      == printed([late])
    expect listing() == printed([late, holiday_line])
  })
}

test "a booking can be canceled while it's under way, but not twice, or once it has ended" {
  with_ledger(() => {
    for _ in 0..2 { _ = try_booking("away 'Flat 1' --until 2027-03-01T10:00") }
    expect try_canceling(1) == printed(["Canceled 1"])
    move_clock(1h)
    saved = read_file("data/bookings.json")
    for number in [-1, 0, 1, 2, 3] {
      expect try_canceling(number) == CommandResult {
        exit_code: 1,
        stderr: "boiler-minder: no booking {number} is under way or to come\n",
      }
    }

    expect read_file("data/bookings.json") == saved

    // Setting the date back doesn't undo a cancellation.
    move_clock(-2h)
    expect listing() == printed(["2 Flat 1: away from 2027-03-01T09:00 until 2027-03-01T10:00"])
  })
}

test "a mistake in a booking is named, changes nothing and uses no number" {
  (words, message) = each(
    ("away 'Flat 9' --from 2099-01-10T08:00 --until 2099-01-24T18:00", "Flat 9"),
    ("away 'Flat 1' --from 2099-01-10T08:00 --until 2099-01-10T08:00", "after --from"),
    ("away 'Flat 1' --from 2020-01-10T08:00 --until 2027-03-01T09:00", "in the future"),
    ("away 'Flat 1' --until tomorrow", `"tomorrow" isn't a time`),
    ("away 'Flat 1'", "--until"),
    ("warm 'Flat 1' -3 --until 2099-01-10T08:00", "isn't a temperature"),
  )
  with_ledger(() => {
    refused = try_booking(words)
    expect refused.exit_code == 2 and refused.stdout == "" and refused.stderr.contains(message)
    expect try_booking(holiday) == printed([holiday_line])
  })
}

test "a booking is refused for any config that the minder would refuse" {
  (right, wrong) = each(
    (`"celsius": 20`, `"celsius": 200`),
    (`"boiler": "http`, `"boiler": "ftp`),
    (`"thermostat": "http`, `"thermostat": "ftp`),
    (`"valve": "http://`, `"valve": "http://admin:hunter2@`),
  )
  with_ledger(() => {
    mistype_config(right, wrong)
    refused = try_booking(holiday)
    expect refused.exit_code == 2 and refused == run_command(run_arguments)
    expect listing() == printed(["No bookings"])
  })
}

fn any_booking_command() -> Text {
  each<Text>(
    booking_command(holiday),
    booking_command(guest),
    "cancel 1 --data data",
    "bookings --data data",
  )
}

test "a folder with no ledger takes no bookings" {
  command = any_booking_command()
  with_ledger(() => {
    expect run_command(command.replace("--data data", "--data records"))
      == CommandResult { exit_code: 1, stderr: "boiler-minder: there's no ledger in records\n" }
  })
}

test "bookings that can't be read are refused, and left as they are" {
  (command, contents) = (any_booking_command(), each<Str>("", "\{", "\{}", `{"bookings":[7]}`))
  with_ledger(() => {
    write_file("data/bookings.json", contents)
    refused = run_command(command)
    expect refused.exit_code == 1 and refused.stdout == ""
    expect refused.stderr.contains(`"data/bookings.json" is damaged`)
    expect read_file("data/bookings.json") == contents
  })
}

fn any_change() -> Text { each<Text>(booking_command(guest), "cancel 1 --data data") }

test "two commands at the same moment come out as if they had taken turns" {
  (first, second) = (any_change(), any_change())
  with_ledger(() => {
    _ = try_booking(holiday)
    check_concurrent(first, second, reads: ["bookings --data data"])
  })
}

test "a kill, a power cut or a failing disk loses no booking or cancellation that was confirmed" {
  set_time_limit(120s)
  (is_first, command) = each<(Bool, Text)>(
    (true, booking_command(holiday)),
    (false, booking_command(guest)),
    (false, "cancel 1 --data data"),
  )
  with_ledger(() => {
    if not is_first { _ = try_booking(holiday) }
    check_all_or_nothing(command, reads: ["bookings --data data"])
  })
}

test "wherever a save fails, it changes nothing and uses no number" {
  command = any_change()
  with_ledger(() => {
    _ = try_booking(holiday)
    for fault in [DiskFault.full, :error] + List.filled_by(9, n => DiskFault.error_after(n)) {
      set_disk_fault(fault, optional: true)
      outcome = run_command(command)
      set_disk_fault(:ok)
      if outcome.exit_code == 0 {
        expect fault is :error_after(_)
        expect outcome == printed([guest_line]) or outcome == printed(["Canceled 1"])
        return
      }

      expect outcome.exit_code == 1 and outcome.stdout == "" and outcome.stderr.contains("data/")
      expect listing() == printed([holiday_line])
    }

    panic("a save takes fewer syncs than that")
  })
}

// ## Heating by bookings

// Of the log's lines, only those that begin "booked: " or "canceled: " have this.
const booked_or_canceled = "ed: "

test "a tenant who's away isn't heated, and comes home to a warm apartment" {
  with_building(count: 2, () => {
    _ = start_bookable()
    book_ok("away Ada --until 2027-03-01T11:00")
    wait(1m)
    Peers.flats[0] = Flat { celsius: 17.0, minutes_per_degree: 20.0 }
    Peers.flats[1].celsius = 19.0
    pass_minutes(50)
    expect Peers.flats[0].heated == 0s and Peers.flats[1].celsius > 20.2
    pass_minutes(69)
    expect Peers.flats[0].celsius >= 20.0
  })
}

test "extra warmth is ready on time, shares its firing, and is charged as usual" {
  with_building(count: 2, () => {
    Peers.flats[0].minutes_per_degree = 20.0
    Peers.flats[1].celsius = 19.8
    _ = start_bookable()
    book_ok("warm Ada 22 --from 2027-03-01T10:00 --until 2027-03-01T10:30")
    pass_minutes(24)
    expect Peers.firings == 0
    pass_minutes(36)
    expect Peers.flats[0].celsius >= 22.0 and Peers.flats[1].celsius > 20.2

    pass_minutes(30)
    Peers.flats[0].celsius = 20.5
    pass_minutes(15)
    expect Peers.firings == 1
    for index, ticks in recorded(3).ticks.values() {
      expect (1s * ticks / 60 - Peers.flats[index].fair_share).abs() <= 1m
    }
  })
}

test "each booking and cancellation is taken up within a minute, with no rest, and logged once" (
  second: RoundSecond,
) {
  with_building(count: 1, () => {
    Peers.flats[0].valve_travel = 0s
    minder = start_minder()
    pass_minutes(5)
    wait(1s * second)
    book_ok("warm Ada 25 --until 2027-03-01T12:00")
    expect becomes_true(1m, () => Peers.flats[0].opened_at is not none)
    expect becomes_true(31s, is_firing)
    wait(1s * second)
    expect try_canceling(1).exit_code == 0
    expect becomes_true(1m, () => not is_firing())

    pass_minutes(2)
    line = "1 Ada: warm to 25.0 from 2027-03-01T09:05 until 2027-03-01T12:00"
    expect log_lines(minder, booked_or_canceled) == ["booked: {line}", "canceled: {line}"]
  })
}

test "a firing that a neighbor still wants goes on through bookings and cancellations" {
  with_building(count: 2, () => {
    Peers.flats[1].celsius = 15.0
    minder = start_firing()
    book_ok("away Bo --until 2027-03-02T09:00")
    pass_minutes(2)
    expect Peers.flats[1].opened_at is none

    // These two come between one reading and the next.
    book_ok("away Ada --from 2027-03-02T09:00 --until 2027-03-03T09:00")
    for number in [2, 1] { expect try_canceling(number).exit_code == 0 }
    pass_minutes(3)
    expect Peers.flats[1].is_open(Clock.monotonic()) and is_firing() and Peers.firings == 1
    expect log_lines(minder, booked_or_canceled).size == 4
  })
}

test "bookings outlast a power cut, and one whose name has left the config does nothing" {
  with_building(count: 3, () => {
    _ = start_bookable()
    for name in ["Ada", "Bo"] { book_ok("away {name} --until 2027-03-02T09:00") }
    power_loss()
    expect try_canceling(2).exit_code == 0
    book_ok("warm Cy 30 --until 2027-03-02T09:00")

    edit_config((edit file) => file.apartments[2].name = "Di")
    for index in [0, 1] { Peers.flats[index].celsius = 19.0 }
    minder = start_minder()
    pass_minutes(10)
    expect Peers.flats.map(flat => flat.heated > 0s)[..3] == [false, true, false]
    expect log_lines(minder, booked_or_canceled).size == 2
  })
}

type Unreadable = damaged | denied | hung

fn Unreadable.begin(self) {
  match self {
    :damaged => write_file("data/bookings.json", "\{")
    :denied => scenarios.main_host().edit_disk(disk => disk.denied = ["data/bookings.json"])
    :hung => set_disk_fault(:stalled("data/bookings.json"))
  }
}

test "while the bookings can't be read, the last ones hold, or the timetables after a restart" {
  trouble = each(Unreadable.all)
  with_building(count: 1, () => {
    var minder = start_bookable()
    book_ok("away Ada --until 2027-03-02T09:00")
    saved = read_file("data/bookings.json") else panic("it has been saved")
    wait(1m)
    trouble.begin()
    Peers.flats[0].celsius = 15.0
    pass_minutes(10)
    expect Peers.firings == 0 and minder.stderr().count("reading the bookings") == 1

    minder.signal(:term)
    expect minder.wait_for_exit(5s) == 0
    minder = start_minder()
    pass_minutes(10)
    expect is_firing() and minder.stderr().count("reading the bookings") == 1

    set_disk_fault(:ok)
    scenarios.main_host().edit_disk(disk => disk.denied = [])
    write_file("data/bookings.json", saved)
    expect becomes_true(1m, () => not is_firing())
    expect minder.stderr().contains("reading the bookings: working again")
  })
}

test "a silent apartment is heated though its tenant is away, and for warmth until it's canceled" {
  with_building(from: "10:00", to: "11:00", count: 1, () => {
    Peers.flats[0].is_silent = true
    _ = start_bookable()
    book_ok("away Ada --until 2027-03-02T09:00")
    book_ok("warm Ada 19 --from 2027-03-01T12:45 --until 2027-03-01T15:00")
    expect hourly_heat(4) == [0, 20, 0, 20]
    expect try_canceling(2).exit_code == 0
    expect hourly_heat(1) == [0]
  })
}

type Lead = Int where -3 <= it <= 3
data Spell { is_for_second: Bool, lead: Lead, lasts: FewMinutes }
type BookingEvent = away(Spell) | warm(Spell) | cancel(FewMinutes) | restart

fn Spell.words(self, command: Str, celsius: Str) -> Text {
  from = Clock.now() + 1m * @lead
  times = [from, max(from, Clock.now()) + 1m * @lasts].map(at => zone.format("%Y-%m-%dT%H:%M", at))
  name = if @is_for_second { "Bo" } else { "Ada" }
  "{command} {name} {celsius} --from {times[0]} --until {times[1]}"
}

// Ada is too cold for her timetable, and Bo only for a booking. The building checks every order.
test "the boiler's rules hold whenever bookings begin, end or are canceled" (
  events: [(BookingEvent, RoundSecond); 8],
) {
  set_time_limit(120s)
  with_building(count: 2, () => {
    Peers.flats[0] = Flat { celsius: 17.0, minutes_per_degree: 1000.0 }
    Peers.flats[1] = Flat { minutes_per_degree: 1000.0, valve_travel: 100s }
    var minder = start_bookable()
    pass_minutes(3)
    for (event, second) in events {
      match event {
        :away(spell) => book_ok(spell.words("away", ""))
        :warm(spell) => book_ok(spell.words("warm", "22"))
        :cancel(number) => {
          is_listed = listing().stdout.lines().any(line => line.starts_with("{number} "))
          expect try_canceling(number).exit_code == if is_listed { 0 } else { 1 }
        }
        :restart => {
          minder.signal(:kill)
          minder = start_minder()
        }
      }

      wait(1m)
      wait(2s * second)
    }

    pass_minutes(18)
    expect is_firing() and Peers.flats[1].opened_at is none
  })
}

// ## The exercise

test "a config with an exercise takes bookings" {
  field = each(`{"day": "wed", "at": "11:00"}`, `{"day": "sun", "at": "00:00"}`)
  with_ledger(() => {
    set_exercise(field)
    expect try_booking("away 'Flat 2' --from 2099-07-04T08:00 --until 2099-07-18T18:00")
      == printed(["1 Flat 2: away from 2099-07-04T08:00 until 2099-07-18T18:00"])
    expect try_booking("warm 'Flat 1' 19.5 --from 2099-07-01T09:00 --until 2099-07-01T10:00")
      == printed(["2 Flat 1: warm to 19.5 from 2099-07-01T09:00 until 2099-07-01T10:00"])
  })
}

test "a mistake in the exercise is refused as in any bad config" {
  (field, message) = each(
    (`{"at": "11:00"}`, "day is needed"),
    (`{"day": "wed"}`, "at is needed"),
    (`{"day": "wednesday", "at": "11:00"}`, "day"),
    (`{"day": "wed", "at": "25:00"}`, "at"),
    (`{"day": "wed", "at": "11:00", "minutes": 5}`, "isn't allowed here"),
    (`"wed"`, "exercise"),
  )
  with_ledger(() => {
    set_exercise(field)
    refused = run_command(run_arguments)
    expect refused.exit_code == 2 and refused.stdout == "" and Peers.now is none
    expect refused.stderr.contains("building.json") and refused.stderr.contains(message)
    expect try_booking("warm 'Flat 2' 19 --from 2099-01-15T09:00 --until 2099-01-15T12:00")
      == refused
    expect listing() == printed(["No bookings"])
  })
}

fn has_pumped(time: Duration) -> Bool { time <= Peers.pumped + 100ms and Peers.pumped <= time + 2s }

test "an exercise opens every valve, whatever is booked, then runs the pump, then closes them" {
  overrun = each(2, 5, 8)
  with_exercise(count: 6, () => {
    edit_config((edit file) => file.overrun = overrun)
    Peers.flats[4].valve_travel = 3m
    minder = start_bookable()
    book_ok("away Bo --until 2027-03-02T09:00")
    pass_minutes(9)
    wait(50s)
    expect are_valves_closed()
    wait(1m)
    expect Peers.flats.all(flat => flat.opened_at is not none)

    expect becomes_true(4m, is_pumping)
    while is_pumping() {
      expect Peers.flats.all(flat => flat.is_open(Clock.monotonic()))
      expect log_lines(minder, "exercise").is_empty()
      wait(10s)
    }

    wait(31s)
    expect are_valves_closed() and log_lines(minder, "exercise") == ["exercise done"]
    pass_minutes(45)
    expect has_pumped(5m)
      and Peers.fired == 0s
      and log_lines(minder, "exercise") == ["exercise done"]
    expect recorded(3).fired_seconds == 0 and habits_of("Ada").pattern.seconds[9] == 0
  })
}

test "without the field there's no exercise" {
  with_building(count: 2, () => {
    minder = start_minder()
    pass_minutes(20)
    expect Peers.pumped == 0s and log_lines(minder, "exercise").is_empty()
    expect Peers.valve_calls.all(call => not call.to_open)
  })
}

test "it comes each week, on its day and by local time, and only once if the date is set back" {
  // The scene begins at 08:00 in the Azores.
  with_exercise(time_zone: "AZO1", () => {
    minder = start_minder()
    for (day, hours, count) in [(0, 0, 0), (0, 1, 1), (0, 1, 1), (1, 1, 1), (7, 1, 2)] {
      move_clock(nine_on(day) + 1h * hours + 9m - Clock.now())
      pass_minutes(10)
      expect log_lines(minder, "exercise") == List.filled<Text>(count, "exercise done")
        and has_pumped(5m * count)
    }
  })
}

test "a minder that starts after the time skips the week" {
  (start, news) = each<(Duration, List<Text>)>((599s, ["exercise done"]), (601s, []))
  with_exercise(() => {
    move_clock(start)
    minder = start_minder()
    pass_minutes(12)
    expect log_lines(minder, "exercise") == news and has_pumped(5m * news.size)
  })
}

test "an exercise is dropped if an apartment is to be heated at its time" {
  with_exercise(() => {
    minder = start_firing()
    pass_minutes(15)
    expect log_lines(minder, "exercise") == ["exercise dropped"]
      and is_firing()
      and Peers.firings == 1
    expect Peers.valve_calls.all(call => call.flat == 0 or not call.to_open)
  })
}

type ExerciseSecond = Int where 0 <= it <= 320

test "heating takes over from an exercise with no rest, and only its own tenant has it or pays" (
  second: ExerciseSecond,
) {
  set_time_limit(120s)
  with_exercise(() => {
    Peers.flats[1].celsius = 19.8  // A small need alone doesn't drop it.
    minder = start_minder()
    pass_minutes(10)
    for _ in 0..second / 30 { wait(30s) }
    wait(1s * (second % 30))
    expect log_lines(minder, "exercise").is_empty()

    Peers.flats[1].celsius = 19.0
    expect becomes_true(125s, is_firing)
    pass_minutes(20)
    expect log_lines(minder, "exercise") == ["exercise dropped"]
      and Peers.firings == 1
      and are_valves_closed()
    expect Peers.flats[0].heated == 0s
    expect recorded(3).ticks.values() == [0, Peers.fired.seconds() * 60]
  })
}

test "an exercise that's due as a firing ends goes ahead, and is neither charged nor recorded" {
  with_building(to: "09:20", count: 2, () => {
    set_exercise(`{"day": "mon", "at": "09:20"}`)
    Peers.flats[0].celsius = 15.0
    minder = start_minder()
    pass_minutes(19)
    expect is_firing()
    pass_minutes(42)
    expect log_lines(minder, "exercise") == ["exercise done"] and Peers.flats[1].heated == 0s
    expect recorded(3).ticks.values() == [Peers.fired.seconds() * 60, 0]
    expect habits_of("Ada").pattern.seconds[9] is some(had)
      and (had - Peers.fired.seconds()).abs() <= 1
    expect habits_of("Bo").pattern.seconds[9] == 0 and habits_of("Bo").pace == 20 * 60
  })
}

test "a stuck valve is logged and isn't waited for, but with none open the pump isn't run" {
  (count, news, pumped) =
    each<(Int, Text, Duration)>((2, "exercise done", 5m), (1, "exercise dropped", 0s))
  with_exercise(count: count, () => {
    Peers.flats[0].valve_travel = forever
    minder = start_minder()
    pass_minutes(14)
    wait(59s)
    expect Peers.pumped == 0s and log_lines(minder, "exercise").is_empty()
    wait(62s)
    expect is_pumping() == (count == 2)
    expect minder.stderr().count("Ada's heating: the valve hasn't opened") == 1

    pass_minutes(6)
    expect log_lines(minder, "exercise") == [news] and has_pumped(pumped) and are_valves_closed()
  })
}

test "valves that open in 280 seconds aren't called stuck, and have their exercise" {
  with_exercise(() => {
    for edit flat in Peers.flats { flat.valve_travel = 280s }
    minder = start_minder()
    pass_minutes(22)
    expect not minder.stderr().contains("hasn't opened")
    expect log_lines(minder, "exercise") == ["exercise done"] and has_pumped(5m)
  })
}

test "a valve that won't close doesn't keep an exercise from being done" {
  with_exercise(() => {
    Peers.flats[0].jammed_at = "open"
    minder = start_minder()
    pass_minutes(18)
    expect log_lines(minder, "exercise") == ["exercise done"]
      and minder.stderr().count("hasn't closed") == 1
  })
}

test "the pump has its five minutes after an outage, and a long one drops the exercise" {
  (outage, news, pumped) =
    each<(Int, Text, Duration)>((4, "exercise done", 5m), (20, "exercise dropped", 2m))
  with_exercise(() => {
    minder = start_minder()
    pass_minutes(10)
    expect becomes_true(3m, is_pumping)
    hang("/boiler")
    pass_minutes(outage)
    mend_network()
    pass_minutes(6)
    expect log_lines(minder, "exercise") == [news] and has_pumped(pumped) and are_valves_closed()
  })
}

// The building fails the test if the last valve is closed under the pump.
test "wherever a stop or a restart falls, the pump is left an open valve, and nothing is resumed" (
  second: ExerciseSecond,
  is_killed: Bool,
) {
  set_time_limit(120s)
  with_exercise(() => {
    first = start_minder()
    pass_minutes(10)
    for _ in 0..second / 30 { wait(30s) }
    wait(1s + 1s * (second % 30))
    first.signal(if is_killed { :kill } else { :term })
    if not is_killed { expect first.wait_for_exit(5s) == 0 }

    wait(1s)
    pump_left = max(Peers.pump_until - Peers.advance(), 0s)
    (calls, pumped) = (Peers.valve_calls.size, Peers.pumped + pump_left)
    minder = start_minder()
    pass_minutes(8)
    expect log_lines(minder, "exercise").is_empty() and Peers.pumped == pumped and not is_pumping()
    expect are_valves_closed() and Peers.valve_calls[calls..].all(call => not call.to_open)
  })
}

test "a boiler that's running away isn't given every valve" {
  with_exercise(() => {
    minder = start_minder()
    pass_minutes(8)
    run_away_for(1h)
    pass_minutes(4)
    expect log_lines(minder, "exercise") == ["exercise dropped"] and are_valves_closed()
  })
}

test "a firing by hand is shared by everyone, and not just by those whose valves were exercised" {
  (lasts, news) = each<(Duration, Text)>((10s, "exercise done"), (40s, "exercise dropped"))
  with_exercise(() => {
    Peers.flats[0].valve_travel = forever
    minder = start_minder()
    pass_minutes(12)
    wait(5s)
    Peers.burner_until = Peers.advance() + lasts
    pass_minutes(50)
    share = Peers.fired.seconds() * 30
    expect share > 0 and recorded(3).ticks.values() == [share, share]
    expect log_lines(minder, "exercise") == [news] and habits_of("Bo").pattern.seconds[9] == 0
  })
}

// Calls are lost, refused, or carried out up to 30 s late. The building checks every order.
test "on a bad network, an exercise ends, breaks no safety rule, and fires nothing by itself" (
  loss: Percent,
  is_boilers: Bool,
  chilled_after: FewMinutes?,
) {
  set_time_limit(120s)
  with_exercise(() => {
    minder = start_minder()
    pass_minutes(9)
    path = if is_boilers { "/boiler" } else { "/valve" }
    set_peer_behavior("building", Behavior { response: :flaky(loss), path }, optional: true)
    for minute in 0..20 {
      if chilled_after == minute { Peers.flats[0].celsius = 10.0 }
      wait(1m)
    }

    expect log_lines(minder, "exercise").size == 1
    mend_network()
    pass_minutes(8)
    expect is_firing() == (chilled_after is not none) and Peers.flats[1].opened_at is none
    expect recorded(3).ticks.values()[1] == 0
    if chilled_after is none { expect Peers.fired == 0s and are_valves_closed() }
  })
}
