// Helpers for the tests that run the real main on a simulated network and clock.
import server/scenarios { write_bytes }
import ./sample { sample_site }

pub fn token(name: Str) -> Text { "secret-token-of-{name}" }

pub fn tokens_setting() -> Text {
  "TOKENS={sample_site().client_names().map(name => "{name}:{token(name)}").join(",")}"
}

pub fn hello(name: Str) -> Text { "hello {name} {token(name)}" }

// Sends a line on the named connection, and returns the lines that have arrived there.
pub fn send(connection: Str, line: Str) -> List<Text> { exchange(connection, "{line}\n") }

pub fn receive(connection: Str) -> List<Text> { exchange(connection, "") }

fn exchange(connection: Str, text: Str) -> List<Text> {
  write_bytes(connection, text, 100ms).bytes().utf8_lossy().lines().map(line => "{line}")
}

// Signs in, on a connection that has the client's own name.
pub fn dial(name: Str) -> List<Text> { send(name, hello(name)) }
