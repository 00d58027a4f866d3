// Helpers for the tests that run the real main on a simulated network and clock.
import server/scenarios { Checkpoint, checkpoint, close, wait, write_bytes }
import ./sample { sample_site }
import ./site { Kind }

pub fn token(name: Str) -> Text { "secret-token-of-{name}" }

pub fn tokens_setting() -> Text {
  "TOKENS={sample_site().client_names().map(name => "{name}:{token(name)}").join(",")}"
}

pub fn hello(name: Str) -> Text { "hello {name} {token(name)}" }

// Sends a line on the named connection, and returns the lines that have arrived there.
pub fn send(connection: Str, line: Str) -> List<Text> { exchange(connection, "{line}\n") }

pub fn receive(connection: Str) -> List<Text> { exchange(connection, "") }

pub fn exchange(connection: Str, text: Str, timeout: Duration = 100ms) -> List<Text> {
  write_bytes(connection, text, timeout).bytes().utf8_lossy().lines().map(line => "{line}")
}

// Waits until this long after the checkpoint. Each exchange takes about 150 ms, so `wait` drifts.
pub fn wait_until(began: Checkpoint, time: Duration) {
  wait(time - Duration.from_ms(checkpoint().at - began.at))
}

// Signs in, on a connection that has the client's own name.
pub fn dial(name: Str) -> List<Text> { send(name, hello(name)) }

// Sends a command, and returns just its reply.
pub fn ask(desk: Str, line: Str) -> Text {
  send(desk, line).last_where(reply => reply.cut(' ').0 is "ok" | "no") else "no reply"
}

// Only the desk and the north pipe's machines dial in. The desk takes those three, and starts
// blower-1 and doser-1, whose next orders are number 3.
pub fn feed_pen_2_with_selector_stopped(desk: Str) {
  north = [("blower-1", "speed", 60), ("selector", "pen", 2), ("doser-1", "rate", 200)]
  _ = dial(desk)
  for (name, setting, value) in north {
    _ = dial(name)
    for number in 0..=1 { _ = send(name, "status {number} stopped {setting}={value}") }
    expect ask(desk, "set {name} {setting} {value}\ntake {name}") == "ok"
  }

  for (name, setting, value) in north {
    if name == "selector" { continue }  // That would make the south pipe run too.
    expect ask(desk, "start {name}") == "ok"
    expect receive(name) == ["order 2 run {setting}={value}"]
    _ = send(name, "status 2 running {setting}={value}")
  }

  _ = receive(desk)
}

// Reports the levers for `feed_pen_2_with_selector_stopped`, from a desk that's watching.
pub fn match_north_pipe(desk: Str, speed: Int) {
  lines = "set blower-1 speed {speed}\nset selector pen 2\nset doser-1 rate 200"
  expect ask(desk, lines) == "ok noted"
}

// Every machine dials in stopped, and confirms order 1.
fn dial_machines() {
  for equipment in sample_site().machines {
    value = usual_setting(equipment.kind).join("=")
    _ = dial(equipment.name)
    for number in 0..=1 { _ = send(equipment.name, "status {number} stopped {value}") }
  }
}

fn usual_setting(kind: Kind) -> List<Text> {
  match kind {
    :doser => ["rate", "200"]
    :blower => ["speed", "60"]
    :selector => ["pen", "3"]
  }
}

// Every machine dials in, and so does every desk. shore-1 runs blower-3 at 60, and its next order
// is number 3. The rest are stopped, and nobody holds them.
pub fn run_blower_3() {
  dial_machines()
  _ = dial("shore-1")
  expect ask("shore-1", "set blower-3 speed 60\ntake blower-3\nstart blower-3") == "ok"
  expect send("blower-3", "status 2 running speed=60") == ["order 2 run speed=60", "ok"]
  _ = receive("shore-1")
  for desk in ["barge", "shore-2"] { _ = dial(desk) }
}

// Every machine dials in, and so do shore-1 and the barge. shore-1 holds all six, which are
// stopped.
pub fn hold_everything() {
  dial_machines()
  _ = dial("shore-1")
  for equipment in sample_site().machines {
    lever = usual_setting(equipment.kind).join(" ")
    expect ask("shore-1", "set {equipment.name} {lever}\ntake {equipment.name}") == "ok"
  }

  _ = dial("barge")
}

// After `hold_everything`, shore-1 starts these in turn, and each confirms order 2.
pub fn start_in_turn(machines: [Str]) {
  for name in machines {
    equipment =
      sample_site().machines.first_where(each => each.name == name) else panic("no such machine")
    expect ask("shore-1", "start {name}") == "ok"
    confirm(name, "order 2 run {usual_setting(equipment.kind).join("=")}")
  }

  for desk in ["shore-1", "barge"] { _ = receive(desk) }
}

// After `hold_everything`, shore-1 starts the selector, blower-1 and doser-1, whose next orders are
// number 3. The running selector ties the south pipe's machines to them.
pub fn feed_pen_3_with_selector_running() {
  hold_everything()
  start_in_turn(["selector", "blower-1", "doser-1"])
}

// Returns the `pipe` lines that have arrived for the desk.
pub fn pipe_news(desk: Str) -> List<Text> {
  receive(desk).filter(line => line.starts_with("pipe "))
}

// What a machine says once it has carried out this order.
pub fn status_after(order: Str) -> Text {
  ["order", number, action, value] = order.words().list() else panic("it isn't an order")
  "status {number} {if action == "run" { "running" } else { "stopped" }} {value}"
}

// The machine has been sent just this order, and confirms it.
pub fn confirm(machine: Str, order: Str) {
  expect send(machine, status_after(order)) == ["{order}", "ok"]
}

// Returns who holds each machine, by the board that shore-2 is sent as it signs in.
pub fn holders() -> List<Text> {
  board = send("fresh", hello("shore-2")).filter(line => line.starts_with("machine "))
  close("fresh")
  board.map(line => "{line.words().list()[2]}")
}
