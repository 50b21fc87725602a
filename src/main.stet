// boiler-minder run --config FILE
//
// Keeps each apartment on its own heating timetable from one boiler.
import cli
import client
import io
import settings
import sockets
import system
import zone
import ./config { Config }
import ./minder

// Keeps each apartment on its own heating timetable from one boiler.
data Options { command: Command }

type Command =
  | run(Run)  // mind the boiler until stopped

data Run {
  config: cli.File,  // the building's devices and timetables
}

Options is cli.Cli { command as "COMMAND" }
Run is cli.Cli { config as "--config FILE" }

const program = "boiler-minder"

fn load_config() -> Config {
  settings.load(() => {
    :run(options) = cli.given<Options>().command
    settings.read_json<Config>(options.config.path())
  })
}

fn run() -> u8 {
  building = load_config() catch e { return io.report(2, "{program}: {e}") }
  local = zone.local(system.time_zone()) catch e { return io.report(2, "{program}: {e}") }

  // The minder logs a device's failures itself, once and not at every poll.
  with Http = client.new_pool(quiet: true) {
    _ = sockets.until_signal([:int, :term, :hup], minder.shutdown_time + 5s, () => {
      minder.run(building, local)
    }) catch e {
      return io.report(2, "{program}: {e}")
    }
  }

  0
}

fn main() -> u8 {
  options = cli.read<Options>(program) catch e { return cli.report(e) }
  match options.command {
    :run(_) => run()
  }
}
