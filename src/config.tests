import io
import settings
import system { FakeDisk }

with Fs, Disk, FileInfo, FileControl = FakeDisk.new()

// Returns a config with this many apartments, and with only the fields that have no default.
fn plain_config(count: Int) -> Config {
  apartments = List.filled_by(count, n => """
    \{"name": "Flat {n}", "thermostat": "http://t{n}", "valve": "http://v{n}", "timetable": []}
    """)
  io.save(
    "building.json",
    """
      \{"boiler": "http://b", "apartments": [{apartments.join(", ")}]}
      """,
  )
  settings.load(() => settings.read_json<Config>("building.json"))
}

test "what's left out has the README's default" {
  building = plain_config(1)
  expect building.timing() == Timing { min_rest: 10m, pump_overrun: 3m, valve_wait: 5m }
  expect building.apartments[0].setback_celsius == 12
}

test "there may be six apartments, and no more" {
  expect plain_config(6).apartments.size == 6
  expect plain_config(7) fails _
}
