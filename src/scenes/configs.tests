// The configs that are accepted, and those that are refused.
import json
import server/scenarios { CommandResult, Peers, peer_address, run_command, write_file }
import ./building { Building }
import ./config_file { Entry }
import ./helpers { edit_config, listing, mistype_config, run_arguments, try_booking, with_building }

with scenarios, Peers = Building {}

test "a mistake in the config is named, and nothing is called" {
  (right, wrong, message) = each(
    (`"celsius": 20`, `"celsius": 200`, "celsius"),
    (`"from": "06:00"`, `"from": "6am"`, "from"),
    (`"name": "Bo"`, `"name": "Ada"`, "the same name"),
    (`"name": "Flo"`, `"name": "Ada"`, "the same name"),
    ("valve/Bo", "valve/Ada", "the same name, thermostat or valve"),
    ("thermostat/Bo", "thermostat/Ada", "the same name, thermostat or valve"),
    (`"name": "Bo"`, `"name": "Bo\nCy"`, "one line"),
    (`"name": "Bo"`, `"name": " "`, "not blank"),
    (`"min_rest_minutes": 4`, `"min_rest_minutes": 0`, "min_rest_minutes"),
    ("min_rest_minutes", "min_rest", "min_rest"),
    (`"valve": "http`, `"valve": "ftp`, "isn't an http or https URL"),
  )
  with_building(() => {
    mistype_config(right, wrong)
    refused = run_command(run_arguments)
    expect refused.exit_code == 2 and refused.stderr.contains(message)
    expect Peers.now is none
  })
}

test "a building with no apartments is refused" {
  with_building(count: 0, () => {
    refused = run_command(run_arguments)
    expect refused.exit_code == 2 and refused.stderr.contains("one to six apartments")
  })
}

test "a building with seven apartments is refused" {
  with_building(() => {
    edit_config((edit file) => file.apartments.push(Entry { name: "Gus", devices: "Gus" }))
    refused = run_command(run_arguments)
    expect refused.exit_code == 2 and refused.stdout == ""
    expect refused.stderr.contains("one to six apartments")
  })
}

test "an unknown time zone is refused" {
  with_building(time_zone: "Nowhere/Else", () => {
    refused = run_command(run_arguments)
    expect refused.exit_code == 2 and refused.stderr.contains("Nowhere/Else")
    expect try_booking("away Ada --until 2099-01-24T18:00") == refused and listing() == refused
  })
}

// ## The devices' URLs

// Runs the minder on a building that has a thermostat and a valve at each pair of URLs. Its ledger
// is damaged, so a config that's accepted ends with 1.
fn run_with_devices(urls: [(Str, Str)]) -> CommandResult {
  apartments = List.filled_by(urls.size, n => {
    json.object()
      .put("name", "Flat {n}")
      .put("thermostat", urls[n].0)
      .put("valve", urls[n].1)
      .put("timetable", List<Int>())
      .finish()
  })

  write_file(
    "building.json",
    """
      \{"boiler": "http://127.0.0.1:9/boiler", "apartments": [{apartments.join(", ")}]}
      """,
  )
  write_file("data/ledger.json", "\{")
  run_command(run_arguments)
}

test "a device that's listed twice in two spellings is refused" {
  (one, other) = each(
    ("http://127.0.0.1:9/valve/1", "http://127.0.0.1:9/valve/1/"),
    ("http://localhost/valve/1", "HTTP://LocalHost:80/valve/1"),
    ("https://localhost:443/t/", "https://localhost/t"),
  )
  with_building(() => {
    between = ("http://t2", "http://v2")
    for urls in [
      [("http://t1", one), between, ("http://t3", other)],
      [(one, "http://v1"), between, (other, "http://v3")],
    ] {
      refused = run_with_devices(urls)
      expect refused.exit_code == 2 and refused.stdout == ""
      expect refused.stderr.contains("the same name, thermostat or valve")
    }
  })
}

test "URLs that differ in their path's case, their port or their query are different devices" {
  with_building(() => {
    accepted = run_with_devices([
      ("http://t1", "http://127.0.0.1:9/valve/a"),
      ("http://t2", "http://127.0.0.1:9/valve/A"),
      ("http://t3", "http://127.0.0.1:19/valve/a"),
      ("http://t4", "http://127.0.0.1:9/valve/b?n=1"),
      ("http://t5", "http://127.0.0.1:9/valve/b?n=2"),
    ])
    expect accepted.exit_code == 1 and accepted.stderr.contains("is damaged")
  })
}

test "a URL with a password is refused for that, and its password isn't printed" {
  device = each("/boiler", "/thermostat/Bo", "/valve/Bo")
  with_building(() => {
    mistype_config(peer_address("building") + device, "http://admin:hunter2@127.0.0.1:9{device}")
    refused = run_command(run_arguments)
    expect refused.exit_code == 2 and refused.stdout == "" and Peers.now is none
    expect refused.stderr.contains("a URL can't have a name or password")
    expect refused.stderr.contains("127.0.0.1:9{device}") and not refused.stderr.contains("hunter2")
  })
}
