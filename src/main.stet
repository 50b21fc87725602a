// boiler-minder run --config FILE --data FOLDER
// boiler-minder statement YYYY-MM --data FOLDER
// boiler-minder away NAME [--from TIME] --until TIME --config FILE --data FOLDER
// boiler-minder warm NAME CELSIUS [--from TIME] --until TIME --config FILE --data FOLDER
// boiler-minder cancel NUMBER --data FOLDER
// boiler-minder bookings --data FOLDER
import cli
import client
import error
import io
import settings
import sockets
import system
import time
import zone
import ./config { Config }
import ./devices
import ./ledger { Ledger }
import ./minder
import ./plant
import ./statement
import ./store { Store }
import ./wording { Wording }

// Keeps each apartment on its own heating timetable from one boiler.
data Options { command: Command }

type Command =
  | run(Run)                                  // mind the boiler until stopped
  | statement(month: time.YearMonth, Folder)  // divide a month's firing, such as 2027-03's
  | away(name: Text, Book)                    // keep an apartment at its setback for a while
  | warm(name: Text, celsius: Text, Book)     // warm an apartment for a while, to 5 to 30 degrees
  | cancel(number: Int, Folder)               // cancel a booking, even one that's under way
  | bookings(Folder)                          // list the bookings that are under way or to come

data Run {
  config: cli.File,  // the building's devices and timetables
  data: cli.File,    // where to keep the ledger and what's learned
}

data Folder {
  data: cli.File,  // the folder that `run` was given
}

data Book {
  from: Text?,       // a local time, such as 2099-01-10T08:00, or else the current minute
  until: Text,       // when it ends
  config: cli.File,  // the config that `run` was given
  data: cli.File,    // the folder that `run` was given
}

Options is cli.Cli { command as "COMMAND" }
Run is cli.Cli { config as "--config FILE", data as "--data FOLDER" }
Folder is cli.Cli { data as "--data FOLDER" }

Book is cli.Cli {
  from as "--from TIME"
  until as "--until TIME"
  config as "--config FILE"
  data as "--data FOLDER"
}

// The boiler gets no order but the one that the interlock has just chosen.
claim before devices.Boiler.send(_, order) {
  last plant.Plant.boiler_order returned chosen and chosen == order
}

claim before devices.Boiler.send_to_pump(_, order) {
  last plant.Plant.pump_order returned chosen and chosen == order
}

// Orders are only sent from these, whose claims say what the interlock is asked and told.
claim never uses devices.Boiler.send except [minder.Minder.order_boiler]
claim never uses devices.Boiler.send_to_pump except [minder.Minder.order_pump]
claim never uses devices.Valve.drive except [minder.Minder.call_devices]

claim never uses network except [
  devices.Thermostat.read,
  devices.Valve.drive,
  devices.Boiler.read,
  devices.Boiler.send,
  devices.Boiler.send_to_pump,
]

const program: Literal = "boiler-minder"

// The function that `settings.load` runs may only see the operator's own text, so it can't capture
// the config's path, and has to read the command line again.
fn load_config() -> Config {
  settings.load(() => {
    file = match cli.given<Options>().command {
      :run(given) => given.config.path()
      :away(_, given) | :warm(_, _, given) => given.config.path()
      :statement(_, _) | :cancel(_, _) | :bookings(_) => panic("these have no config")
    }

    settings.read_json<Config>(file)
  })
}

fn run(folder: Path) -> u8 {
  building = load_config() catch e { return io.report(2, "{program}: {e}") }
  local = zone.local(system.time_zone())

  io.make_folders(folder)
  _lock = io.lock("{folder}/", 0s) catch io.Error { reason: :busy, .. } {
    fail error.other("another minder is using {folder.display()}")
  }

  saved = Store.open(folder)

  // The minder logs a device's failures itself, once and not at every poll.
  with Http = client.new_pool(quiet: true) {
    _ = sockets.until_signal([:int, :term, :hup], minder.shutdown_time + 5s, () => {
      minder.run(building, local, saved)
    }) catch e {
      return io.report(2, "{program}: {e}")
    }
  }

  0
}

// A folder with no ledger is most likely a mistyped one, which no minder reads.
fn require_ledger(folder: Path) -> Ledger {
  store.read_ledger(folder) else fail error.other("there's no ledger in {folder.display()}")
}

fn print_statement(folder: Path, month: time.YearMonth) -> u8 {
  usage = require_ledger(folder).months.get(month)
    else fail error.other("nothing was recorded in {month}")
  io.write_stdout(statement.divide(usage).text(month))
  0
}

// A booking calls no device, but a config that `run` would refuse is refused here too.
fn load_checked_config() -> Config {
  building = load_config()
  devices.check_address(building.boiler)
  for each in building.apartments {
    devices.check_address(each.thermostat)
    devices.check_address(each.valve)
  }

  building
}

fn book(name: Text, celsius: Text?, given: Book) -> u8 {
  claim before Console.print(_) { store.change_diary returned _ }

  building = load_checked_config() catch e { return io.report(2, "{program}: {e}") }
  local = zone.local(system.time_zone())
  words = Wording { name, celsius, from: given.from, until: given.until }
  request = words.request(building, local, Clock.now()) catch e {
    return io.report(2, "{program}: {e}")
  }

  folder = given.data.path()
  _ = require_ledger(folder)
  booking = store.change_diary(folder, (edit diary) => diary.add(request))
  Console.print(booking.text(local))
  0
}

fn cancel(folder: Path, number: Int) -> u8 {
  claim before Console.print(_) { store.change_diary returned _ }

  _ = require_ledger(folder)
  store.change_diary(folder, (edit diary) => {
    if not diary.cancel(number, Clock.now()) {
      fail error.other("no booking {number} is under way or to come")
    }
  })

  Console.print("Canceled {number}")
  0
}

fn print_bookings(folder: Path) -> u8 {
  local = zone.local(system.time_zone())
  _ = require_ledger(folder)
  lines = store.read_diary(folder).standing(Clock.now()).map(each => "{each.text(local)}\n")
  io.write_stdout(if lines.is_empty() { "No bookings\n" } else { lines.join("") })
  0
}

fn main() -> u8 {
  options = cli.read<Options>(program) catch e { return cli.report(e) }
  match options.command {
    :run(given) => run(given.data.path())
    :statement(month, given) => print_statement(given.data.path(), month)
    :away(name, given) => book(name, none, given)
    :warm(name, celsius, given) => book(name, celsius, given)
    :cancel(number, given) => cancel(given.data.path(), number)
    :bookings(given) => print_bookings(given.data.path())
  } catch e {
    // An unknown time zone is a mistake in the setup, as a bad config is.
    io.report(if e is zone.UnknownZone(_) { 2 } else { 1 }, "{program}: {e}")
  }
}
