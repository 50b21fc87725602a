import io
import settings
import system { FakeDisk }

with Fs, Disk, FileInfo, FileControl = FakeDisk.new()

// Returns a config with this many apartments, and with only the fields that have no default.
fn plain_config(count: Int) -> Config {
  apartments = List.filled_by(count, n => """
    \{"name": "Flat {n}", "thermostat": "http://t{n}", "valve": "http://v{n}", "timetable": []}
    """)
  config_of(apartments)
}

fn config_of(apartments: [Text]) -> Config {
  io.save(
    "building.json",
    """
      \{"boiler": "http://b", "apartments": [{apartments.join(", ")}]}
      """,
  )
  settings.load(() => settings.read_json<Config>("building.json"))
}

test "what's left out has the README's default" {
  building = plain_config(1)
  expect building.timing() == Timing { min_rest: 10m, pump_overrun: 3m, valve_wait: 5m }
  expect building.apartments[0].setback_celsius == 12
  expect building.exercise is none
}

test "there may be six apartments, and no more" {
  expect plain_config(6).apartments.size == 6
  expect plain_config(7) fails _
}

data Place { scheme: Text, host: Text, port: Int, path: Text, query: Text }
data Spelling { shouts_scheme: Bool, shouts_host: Bool, shows_port: Bool, ends_in_slash: Bool }

const place = Place { scheme: "http", host: "flat", port: 80, path: "/a", query: "" }

// No two of these are the same.
const places: List<Place> = [
  place,
  Place { ..place, scheme: "https" },
  Place { ..place, scheme: "https", port: 443 },
  Place { ..place, port: 443 },
  Place { ..place, port: 8080 },
  Place { ..place, host: "flat2" },
  Place { ..place, host: "[fe80::a]" },
  Place { ..place, path: "" },
  Place { ..place, path: "/A" },
  Place { ..place, path: "/a/b" },
  Place { ..place, query: "?n=a" },
  Place { ..place, query: "?n=A" },
  Place { ..place, query: "?n=a/" },
  Place { ..place, path: "", query: "?n=a" },
]

fn Place.spelled(self, spelling: Spelling) -> Text {
  scheme = if spelling.shouts_scheme { @scheme.upper_ascii() } else { @scheme }
  host = if spelling.shouts_host { @host.upper_ascii() } else { @host }
  is_default = [("http", 80), ("https", 443)].any(usual => usual.0 == @scheme and usual.1 == @port)
  port = if is_default and not spelling.shows_port { "" } else { ":{@port}" }
  "{scheme}://{host}{port}{@path}{if spelling.ends_in_slash { "/" } else { "" }}{@query}"
}

test "however they're spelled, two URLs are refused just when they're the same place" (
  spellings: [Spelling; 2],
  are_valves: Bool,
) {
  (kind, other_kind) = if are_valves { ("valve", "thermostat") } else { ("thermostat", "valve") }
  for one in places {
    for other in places {
      apartments = List.filled_by(2, n => {
        url = (if n == 0 { one } else { other }).spelled(spellings[n])
        """
          \{"name": "Flat {n}", "{kind}": "{url}", "{other_kind}": "http://o{n}", "timetable": []}
          """
      })

      if one == other {
        expect config_of(apartments) fails _
      } else {
        expect config_of(apartments) succeeds
      }
    }
  }
}
