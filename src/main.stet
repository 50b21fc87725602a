// boiler-minder run --config FILE --data FOLDER
// boiler-minder statement YYYY-MM --data FOLDER
import cli
import client
import error
import io
import settings
import sockets
import system
import time
import zone
import ./config { Config }
import ./devices
import ./minder
import ./plant
import ./statement
import ./store { Store }

// Keeps each apartment on its own heating timetable from one boiler.
data Options { command: Command }

type Command =
  | run(Run)                                     // mind the boiler until stopped
  | statement(month: time.YearMonth, Statement)  // divide a month's firing, such as 2027-03's

data Run {
  config: cli.File,  // the building's devices and timetables
  data: cli.File,    // where to keep the ledger and what's learned
}

data Statement {
  data: cli.File,  // the folder that `run` was given
}

Options is cli.Cli { command as "COMMAND" }
Run is cli.Cli { config as "--config FILE", data as "--data FOLDER" }
Statement is cli.Cli { data as "--data FOLDER" }

// The boiler gets no order but the one that the interlock has just chosen.
claim before devices.Boiler.send(_, order) {
  last plant.Plant.boiler_order returned chosen and chosen == order
}

// Orders are only sent from these, whose claims say what the interlock is asked and told.
claim never uses devices.Boiler.send except [minder.Minder.order_boiler]
claim never uses devices.Valve.drive except [minder.Minder.call_devices]

claim never uses network except [
  devices.Thermostat.read,
  devices.Valve.drive,
  devices.Boiler.read,
  devices.Boiler.send,
]

const program: Literal = "boiler-minder"

fn load_config() -> Config {
  settings.load(() => {
    :run(options) = cli.given<Options>().command else panic("only `run` has a config")
    settings.read_json<Config>(options.config.path())
  })
}

fn run(folder: Path) -> u8 {
  building = load_config() catch e { return io.report(2, "{program}: {e}") }
  local = zone.local(system.time_zone()) catch e { return io.report(2, "{program}: {e}") }

  io.make_folders(folder)
  _lock = io.lock("{folder}/", 0s) catch io.Error { reason: :busy, .. } {
    fail error.other("another minder is using {folder.display()}")
  }

  saved = Store.open(folder)

  // The minder logs a device's failures itself, once and not at every poll.
  with Http = client.new_pool(quiet: true) {
    _ = sockets.until_signal([:int, :term, :hup], minder.shutdown_time + 5s, () => {
      minder.run(building, local, saved)
    }) catch e {
      return io.report(2, "{program}: {e}")
    }
  }

  0
}

fn print_statement(folder: Path, month: time.YearMonth) -> u8 {
  ledger =
    store.read_ledger(folder) else fail error.other("there's no ledger in {folder.display()}")
  usage = ledger.months.get(month) else fail error.other("nothing was recorded in {month}")
  io.write_stdout(statement.divide(usage).text(month))
  0
}

fn main() -> u8 {
  options = cli.read<Options>(program) catch e { return cli.report(e) }
  match options.command {
    :run(given) => run(given.data.path())
    :statement(month, given) => print_statement(given.data.path(), month)
  } catch e {
    io.report(1, "{program}: {e}")
  }
}
