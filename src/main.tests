// These let the tests in tests/ run the real main, on a simulated network and clock.
import server/scenarios

pub fn with_server(scenario: fn()) {
  scenarios.run(main, settings: ["--listen", "0.0.0.0:8090"], scenario)
}

// For a test that provides `Shared` itself, so that it can reach into the club.
pub fn with_server_on_shared_club(scenario: fn()) {
  scenarios.run(
    () => {
      serve() catch _ { return 1 }
      0
    },
    settings: ["--listen", "127.0.0.1:8090"],
    scenario,
  )
}
