import ./protocol
import ./sample { at_second, blower_1, sample_site }

fn Relay.hear(edit self, sender: Client, line: Str) {
  _ = @handle(protocol.parse(@plant.site, sender, line), at_second(0))
}

test "a machine sees its order, and a desk sees how far it has got" {
  var relay = Relay(sample_site())
  expect lines(relay, :machine(blower_1)) == []
  expect lines(relay, :desk(:barge))[blower_1] == "machine blower-1 nobody stopped offline free"

  relay.hear(:machine(blower_1), "status 0 stopped speed=40")
  expect lines(relay, :machine(blower_1)) == ["order 1 stop speed=40"]
  expect lines(relay, :desk(:barge))[blower_1]
    == "machine blower-1 nobody stopped busy free speed=40"

  relay.hear(:machine(blower_1), "status 1 stopped speed=40")
  expect lines(relay, :desk(:barge))[blower_1]
    == "machine blower-1 nobody stopped steady free speed=40"
}

test "guidance says what a handover is waiting for, until it's canceled" {
  var relay = Relay(sample_site())
  relay.hear(:desk(:barge), "request blower-1")
  expect lines(relay, :desk(:barge)).last() == "handover blower-1 offline"
  relay.hear(:machine(blower_1), "status 0 stopped speed=40")
  expect lines(relay, :desk(:barge)).last() == "handover blower-1 busy"
  relay.hear(:desk(:barge), "cancel")
  expect lines(relay, :desk(:barge)) == lines(relay, :desk(:shore_1))
  expect lines(relay, :desk(:barge)).has("request barge none")
}
