// What the scenes in this folder share. A helper that only one file needs is in that file.
import json
import time
import server/scenarios {
  Behavior, CommandResult, HostProcess, Peers, becomes_true, move_clock, peer_address, read_file,
  run_command, set_peer, set_peer_behavior, start_command, wait, write_file,
}
import ../apartment { Habits }
import ../ledger { Ledger }
import ../main { on_machine }
import ../store { Learned }
import ../usage { Usage }
import ./building { Building }
import ./config_file { ConfigFile, Entry }

with scenarios, Peers = Building {}

// ## Setting the scene

// A scene begins at 09:00 UTC on Monday, 2027-03-01, with no minder running.
pub fn with_building(
  from: Str = "06:00",
  to: Str = "23:00",
  count: Int = 6,
  time_zone: Str = "UTC",
  scene: fn(),
) {
  file = ConfigFile {
    site: peer_address("building"),
    apartments: building.names[..count].map(name => Entry { name, devices: name }),
    from,
    to,
    rest: building.min_rest / 1m,
    overrun: building.pump_overrun / 1m,
  }

  Peers.config = file
  on_machine(time_zone, file.text(), scene)
}

// The scene's exercise is at 09:10, ten minutes after it begins.
pub fn with_exercise(count: Int = 2, time_zone: Str = "UTC", scene: fn()) {
  with_building(count: count, time_zone: time_zone, () => {
    set_exercise(`{"day": "mon", "at": "09:10"}`)
    scene()
  })
}

pub const january_ledger = """
  \{"months": \{"2027-01": \{"fired_seconds": 600,
    "ticks": \{"Flat 1": 13000, "Flat 2": 13000, "Flat 3": 10000}}}}
  """

// The apartments are "Flat 1", "Flat 2" and so on, and the minder has run here before.
pub fn with_ledger(count: Int = 2, time_zone: Str = "UTC", scene: fn()) {
  with_building(count: count, time_zone: time_zone, () => {
    edit_config((edit file) => {
      for index, edit each in file.apartments { each.name = "Flat {index + 1}" }
    })

    write_file("data/ledger.json", january_ledger)
    scene()
  })
}

// ## Changing the config

fn current_config() -> ConfigFile { Peers.config else panic("the scene has a config") }

pub fn edit_config(change: fn(edit ConfigFile)) {
  var file = current_config()
  change(edit file)
  write_file("building.json", file.text())
  Peers.config = file
}

// The defaults are the program's. A scene begins with a rest of 4 minutes and an overrun of 2.
pub fn set_times(rest: Int = 10, overrun: Int = 3, valve_wait: Int = 5) {
  edit_config((edit file) => file = ConfigFile { ..file, rest, overrun, valve_wait })
}

pub fn set_exercise(field: Str) { edit_config((edit file) => file.exercise = field) }

pub fn mistype_config(right: Str, wrong: Str) {
  write_file("building.json", current_config().text().replace(right, wrong))
}

// ## Time

// A long `wait` would skip some of the minder's rounds.
pub fn pass_minutes(minutes: Int) {
  for _ in 0..minutes { wait(1m) }
}

pub fn nine_on(nth_day: Int) -> Moment {
  (time.parse("2027-03-01T09:00:00Z") else panic("that's a time")) + 24h * nth_day
}

// Sets the date to ten minutes before 09:00 on the scene's nth day, and waits until that hour.
pub fn skip_to_day(nth_day: Int) {
  move_clock(nine_on(nth_day) - 10m - Clock.now())
  pass_minutes(10)
}

// ## The state of the building

pub fn is_firing() -> Bool { Clock.monotonic() < Peers.burner_until }
pub fn is_pumping() -> Bool { Clock.monotonic() < Peers.pump_until }
pub fn are_valves_closed() -> Bool { Peers.flats.all(flat => flat.opened_at is none) }

// The minutes of heat that the first apartment gets in each of the next few hours. The calls that
// begin and end a firing may differ by some milliseconds.
pub fn hourly_heat(hours: Int) -> List<Int> {
  List.filled_by(hours, _ => {
    before = Peers.flats[0].heated
    pass_minutes(60)
    (Peers.flats[0].heated - before + 100ms) / 1m
  })
}

// ## Faults

// Calls to the devices under this path get no answer, until `mend_network`.
pub fn hang(path: Str) {
  set_peer_behavior("building", Behavior { response: :stall, path })
}

pub fn mend_network() { set_peer("building", :ok) }

// The boiler fires for this long, and its relay accepts orders without carrying them out.
pub fn run_away_for(time: Duration) {
  Peers.ignores_orders = true
  Peers.burner_until = Peers.advance() + time
}

// ## Commands

pub const run_arguments = "run --config building.json --data data"
pub fn start_minder() -> HostProcess { start_command(run_arguments) }

// Returns once it has saved a ledger, so that it can take bookings.
pub fn start_bookable() -> HostProcess {
  minder = start_minder()
  wait(5s)
  minder
}

// Starts the minder with one apartment far too cold, and returns once the boiler is firing.
pub fn start_firing() -> HostProcess {
  Peers.flats[0].celsius = 10.0
  minder = start_minder()
  expect becomes_true(10m, is_firing)
  minder
}

pub fn statement_for(month: Str) -> CommandResult { run_command("statement {month} --data data") }
pub fn booking_command(words: Str) -> Text { "{words} --config building.json --data data" }
pub fn try_booking(words: Str) -> CommandResult { run_command(booking_command(words)) }
pub fn book_ok(words: Str) { expect try_booking(words).exit_code == 0 }
pub fn try_canceling(number: Int) -> CommandResult { run_command("cancel {number} --data data") }
pub fn listing() -> CommandResult { run_command("bookings --data data") }
pub fn printed(lines: [Str]) -> CommandResult { CommandResult { stdout: lines.join("\n") + "\n" } }

// ## The log and the saved files

pub fn log_lines(minder: HostProcess, containing: Str) -> List<Text> {
  minder.stderr().lines().filter(line => line.contains(containing)).map(line => copy line)
}

pub fn saved_ledger() -> Ledger {
  json.decode_saved<Ledger>(read_file("data/ledger.json") else panic("it has been saved"))
}

// The firing that the saved ledger has for this month of 2027.
pub fn recorded(month: time.Month) -> Usage {
  saved_ledger().months.get(time.YearMonth { year: 2027, month }) else panic("that month has begun")
}

pub fn habits_of(name: Str) -> Habits {
  saved = read_file("data/learned.json") else panic("it has been saved")
  json.decode_saved<Learned>(saved).apartments[name]
}

// The hours of Monday that an apartment has a saved record of.
pub fn recorded_hours(name: Str) -> List<Int> {
  seconds = habits_of(name).pattern.seconds
  List.filled_by(24, hour => hour).filter(hour => seconds[hour] is not none)
}

// ## Generated inputs

pub type FewMinutes = Int where 1 <= it <= 8
pub type RoundSecond = Int where 0 <= it < 30
pub type Percent = Int where 5 <= it <= 40
