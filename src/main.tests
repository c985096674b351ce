// Runs the real server on a simulated network, disk and clock. The tests that do so are in
// src/scenes/, with a file for each subject.
import server/scenarios

pub fn with_server(scenario: fn()) {
  scenarios.run(main, settings: ["ADMIN_NAME=ada", "ADMIN_PASSWORD=ada long password"], scenario)
}
