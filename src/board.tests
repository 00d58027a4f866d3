import json
import ./pacer { Pacer }
import ./protocol
import ./sample { at_second, blower_1, blower_3, sample_site, selector, site_json }
import ./site { Client, Site, SiteFile }

fn Relay.hear(edit self, sender: Client, line: Str) {
  _ = @handle(protocol.parse(@plant.site, sender, line), at_second(0))
}

// What the desk would be sent if it signed in now.
fn lines(relay: Relay, desk: Desk) -> List<Text> {
  var board = Board(desk)
  board.catch_up(relay).lines().map(line => "{line}")
}

// What the machine would be sent if it had been sent nothing yet.
fn orders(relay: Relay, id: MachineId) -> List<Text> {
  var pacer = Pacer()
  _ = pacer.follow(relay.plant.machines[id], at_second(0))
  order = pacer.sent else return []
  [protocol.order_line(relay.plant.site.machines[id], order)]
}

test "a machine sees its order, and a desk sees how far it has got" {
  var relay = Relay(sample_site())
  expect orders(relay, blower_1) == []
  expect lines(relay, :barge)[blower_1] == "machine blower-1 nobody stopped offline free"

  relay.hear(:machine(blower_1), "status 0 stopped speed=40")
  expect orders(relay, blower_1) == ["order 1 stop speed=40"]
  expect lines(relay, :barge)[blower_1] == "machine blower-1 nobody stopped busy free speed=40"

  relay.hear(:machine(blower_1), "status 1 stopped speed=40")
  expect lines(relay, :barge)[blower_1] == "machine blower-1 nobody stopped steady free speed=40"
}

test "guidance says what a handover is waiting for, until it's canceled" {
  var relay = Relay(sample_site())
  relay.hear(:desk(:barge), "request blower-1")
  expect lines(relay, :barge).last() == "handover blower-1 offline"
  relay.hear(:machine(blower_1), "status 0 stopped speed=40")
  expect lines(relay, :barge).last() == "handover blower-1 busy"
  relay.hear(:desk(:barge), "cancel")
  expect lines(relay, :barge) == lines(relay, :shore_1)
  expect lines(relay, :barge).has("request barge none")
}

test "each of a machine's settings keeps its name, from a status or a lever to the next order" {
  gate = `"tolerance": 0 }, { "name": "gate", "min": -9, "max": 9, "tolerance": 1`
  var relay = Relay(Site(json.decode<SiteFile>(site_json.replace(`"tolerance": 0`, gate))))
  expect relay.hear(:machine(selector), "status 0 stopped gate=3 pen=2") fails :bad_line
  for number in 0..=1 {
    relay.hear(:machine(selector), "status {number} stopped pen=2 gate=-3")
  }

  for line in ["set selector gate -4", "set selector pen 2", "take selector"] {
    relay.hear(:desk(:shore_1), line)
  }

  expect orders(relay, selector) == ["order 1 stop pen=2 gate=-3"]
  relay.hear(:desk(:shore_1), "set selector gate -4")
  expect orders(relay, selector) == ["order 2 stop pen=2 gate=-4"]

  // The machine moves its own gate, and a new pen leaves that alone.
  relay.hear(:machine(selector), "status 2 stopped pen=2 gate=7")
  relay.hear(:desk(:shore_1), "set selector pen 3")
  expect orders(relay, selector) == ["order 3 stop pen=3 gate=7"]
  expect lines(relay, :barge)[selector] == "machine selector shore-1 stopped busy free pen=3 gate=7"
  expect lines(relay, :shore_1).filter(line => line.starts_with("guide "))
    == ["guide selector gate raise 6 8"]
}

test "a desk's board shows a lock, until it's lifted" {
  var relay = Relay(sample_site())
  for number in 0..=1 {
    relay.hear(:machine(blower_3), "status {number} stopped speed=40")
  }

  for line in ["set blower-3 speed 40", "take blower-3", "start blower-3"] {
    relay.hear(:desk(:shore_1), line)
  }

  relay.hear(:desk(:barge), "stop blower-3")
  expect lines(relay, :shore_1)[blower_3]
    == "machine blower-3 shore-1 stopping busy locked speed=40"
  relay.hear(:desk(:barge), "unlock blower-3")
  expect lines(relay, :shore_1)[blower_3] == "machine blower-3 shore-1 stopping busy free speed=40"

  // Its own machine needs no guidance.
  relay.hear(:desk(:shore_1), "request blower-3")
  expect lines(relay, :shore_1).has("request shore-1 none")
}
