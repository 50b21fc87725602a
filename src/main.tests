// The tests of the whole program are in scenes/, with a file for each subject. They run the real
// main on simulated time, against the building in scenes/building.tests. Read scenes/helpers.tests
// first.
import server/scenarios

// This is here because no other test module can name `main`.
pub fn on_machine(time_zone: Str, config_text: Str, scene: fn()) {
  scenarios.run(
    main,
    autostart: false,
    settings: ["TZ={time_zone}"],
    files: [("building.json", config_text)],
    scene,
  )
}
