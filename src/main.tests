// These tests run the real main against the building in building.tests, on simulated time.
import ./building { Building, config_text }
import server/scenarios {
  CommandResult, HostProcess, Peers, becomes_true, peer_address, run_command, start_command, wait,
  write_file,
}

with scenarios, Peers = Building {}

fn with_building(from: Str = "06:00", to: Str = "23:00", count: Int = 6, scene: fn()) {
  text = config_text(peer_address("building"), from, to, count)
  scenarios.run(
    main,
    autostart: false,
    settings: ["TZ=UTC"],
    files: [("building.json", text)],
    scene,
  )
}

const run_arguments = "run --config building.json"

fn start_minder() -> HostProcess { start_command(run_arguments) }

// A long `wait` would skip some of the minder's rounds.
fn pass_minutes(minutes: Int) {
  for _ in 0..minutes { wait(1m) }
}

fn is_firing() -> Bool { Clock.monotonic() < Peers.burner_until }

test "a cold apartment is warmed to its target, and the others are left alone" {
  with_building(() => {
    Peers.flats[2].celsius = 19.0
    minder = start_minder()
    pass_minutes(30)
    expect Peers.firings == 1 and not is_firing() and 20.2 < Peers.flats[2].celsius < 20.5
    expect Peers.flats.count(flat => flat.heated > 0s) == 1
    expect Peers.flats.all(flat => flat.opened_at is none)
    expect minder.stderr().contains("firing for Cy")
  })
}
