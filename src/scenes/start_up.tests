// The tokens, options and site files that the relay starts with, and those that it refuses.
import json
import server/scenarios { run_command, start }
import ../main { before_start_up }
import ../sample { sample_site, site_json }
import ../scene { send, token, tokens_setting }

const command_line = "--listen 127.0.0.1:8090 --site site.json"

fn expect_refusal(complaint: Str, more_options: Str = "") {
  result = run_command("{command_line} {more_options}".trim())
  expect result.exit_code == 2 and result.stdout == ""
  expect result.stderr.contains(complaint)

  // Each token that can't sign in has this word.
  expect not result.stderr.contains("horse")
}

fn expect_sign_in(name: Str, secret: Str) {
  start(command_line.words().map(word => "{word}"))
  expect send(name, "hello {name} {secret}").last() == "ok"
}

// TOKENS is pairs, or a JSON object from each token to its name. This gives the client a second.
fn tokens_with_spare(name: Str, secret: Str, is_json: Bool) -> Text {
  if not is_json { return "{tokens_setting()},{name}:{secret}" }
  var names = Map.of(sample_site().client_names(), client => (token(client), client))
  names["{secret}"] = "{name}"
  "TOKENS={json.encode(names)}"
}

test "the relay doesn't start unless the barge has a token" with scenarios {
  tokens = tokens_setting().replace("barge:", "brage:")
  before_start_up(tokens, () => expect_refusal("no token for"))
}

test "the relay doesn't start if a shore desk has the barge's token, or the silence limit is 0"
    with scenarios {
  (tokens, limit, complaint) = each(
    (tokens_setting().replace(token("shore-1"), token("barge")), "5s", "TOKENS"),
    (tokens_setting(), "0s", "--silence-limit"),
  )
  before_start_up(tokens, () => expect_refusal(complaint, "--silence-limit {limit}"))
}

test "the relay doesn't start if a floor is out of range, or on a doser" with scenarios {
  (part, replacement, complaint) = each(
    (`"floor": 40`, `"floor": 101`, "a floor has to be between min and max"),
    (`"max": 500`, `"max": 500, "floor": 40`, "only a blower can have a floor"),
  )
  site_file = site_json.replace(part, replacement)
  before_start_up(tokens_setting(), site_file, () => expect_refusal(complaint))
}

test "the relay doesn't start with a token that has a space, or is too long" with scenarios {
  (name, secret) = each(
    ("barge", "correct horse battery staple"),
    ("barge", "horse".pad_end(1013, 'x')),
    ("doser-1", "horse".pad_end(1011, 'x')),
  )
  before_start_up(tokens_setting().replace(token(name), secret), () => expect_refusal(name))
}

test "the longest token that fits in a hello signs in" with scenarios {
  (name, size) = each(("barge", 1012), ("doser-1", 1010))
  secret = "horse".pad_end(size, 'x')
  before_start_up(tokens_setting().replace(token(name), secret), () => expect_sign_in(name, secret))
}

test "whatever a token is, either it signs in or the relay names its client and doesn't start"
    with scenarios {
  name = each("shore-2", "selector")
  room = 1024 - "hello {name} ".size
  odd = each(
    " ",
    "\t",
    "\r",
    "\n",
    "\u{c}",
    ":",
    "é",
    "\u{a0}",
    "x".repeat(room - 10),
    "é".repeat(505),
  )
  secret = each("{odd}horsehorse", "horse{odd}horse", "horsehorse{odd}")
  before_start_up(tokens_with_spare(name, secret, is_json: each(false, true)), () => {
    if secret.size <= room and secret.bytes.all(byte => byte > ' ') {
      expect_sign_in(name, secret)
    } else {
      expect_refusal(name)
    }
  })
}
