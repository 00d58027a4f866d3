// Runs the real main on a simulated network and clock. The tests are in scenes/, by topic, and
// scene.tests plays their clients.
import server/scenarios
import ./sample { site_json }
import ./scene { tokens_setting }

// The long default for `silence_limit` spares most tests from sending heartbeats.
pub fn with_relay(silence_limit: Str = "10m", site_file: [u8] = site_json, scenario: fn()) {
  scenarios.run(
    main,
    settings: [
      tokens_setting(),
      "--listen",
      "127.0.0.1:8090",
      "--site",
      "site.json",
      "--silence-limit",
      silence_limit,
    ],
    files: [("site.json", site_file)],
    scenario,
  )
}

// The scenario starts the relay itself, with this TOKENS setting.
pub fn before_start_up(tokens: Str, site_file: [u8] = site_json, scenario: fn()) {
  scenarios.run(
    main,
    autostart: false,
    settings: ["{tokens}"],
    files: [("site.json", site_file)],
    scenario,
  )
}
