// The pen doesn't change while there's feed in a pipe, or if it does, the feeding stops.
import server/scenarios { close, wait }
import ../main { with_relay }
import ../sample { sample_site, site_json }
import ../scene {
  ask, confirm, dial, feed_pen_3_with_selector_running, hold_everything, pipe_news, receive, send,
  start_in_turn,
}

test "the pen can't change until the pipe is clear, and a refused set isn't saved up"
    with scenarios {
  with_relay(() => {
    feed_pen_3_with_selector_running()
    expect send("shore-1", "set selector pen 5") == ["guide selector pen lower 3 3", "no loaded"]
    expect ask("shore-1", "set selector pen 6") == "no unmatched"
    expect ask("shore-1", "set selector pen 3") == "ok"
    expect ask("shore-1", "stop doser-1") == "ok"
    confirm("doser-1", "order 3 stop rate=200")
    wait(9s)
    expect ask("shore-1", "set selector pen 5") == "no loaded"
    wait(600ms)
    expect pipe_news("barge") == []
    wait(100ms)
    for desk in ["barge", "shore-1"] { expect pipe_news(desk) == ["pipe north air clear"] }
    expect receive("selector") == []

    for pen in [3, 5] { expect ask("shore-1", "set selector pen {pen}") == "ok" }
    expect receive("selector") == ["order 3 run pen=5"]
  })
}

test "the barge can't change the pen, whichever of the selector's pipes is loaded" with scenarios {
  with_relay(() => {
    hold_everything()
    start_in_turn(["blower-2", "doser-2"])
    levers = "set doser-2 rate 200\nset blower-2 speed 60\nset selector pen 3"
    expect ask("barge", "{levers}\ntake selector") == "ok"
    expect ask("barge", "set selector pen 4") == "no loaded"
    expect receive("selector") == []
  })
}

test "of a new pen and a doser's start that are sent together, just one is carried out"
    with scenarios {
  with_relay(() => {
    hold_everything()
    start_in_turn(["blower-1"])
    (lines, refusal) = each(
      ("set selector pen 4\nstart doser-1", "no busy"),
      ("start doser-1\nset selector pen 4", "no loaded"),
    )
    expect ask("shore-1", lines) == refusal
    expect (receive("selector") + receive("doser-1")).size == 1
  })
}

test "a selector that turns during a meal stops its dosers, and nothing else" with scenarios {
  with_relay(() => {
    feed_pen_3_with_selector_running()
    start_in_turn(["blower-2", "doser-2"])
    expect send("selector", "status 2 running pen=3") == ["ok"]
    for name in ["doser-1", "doser-2", "barge"] { expect receive(name) == [] }

    expect send("selector", "status 2 running pen=5") == ["ok"]
    for doser in ["doser-1", "doser-2"] { confirm(doser, "order 3 stop rate=200") }
    for name in ["blower-1", "blower-2", "blower-3", "selector"] { expect receive(name) == [] }
    board = receive("barge")
    expect board.has("machine selector shore-1 running steady free pen=5")
    expect board.has("machine doser-1 shore-1 stopped steady free rate=200")

    expect ask("shore-1", "start doser-1") == "ok"
    confirm("doser-1", "order 4 run rate=200")
    expect ask("barge", "stop selector") == "ok"
    confirm("selector", "order 3 stop pen=5")
    for doser in ["doser-1", "doser-2"] { expect receive(doser) == [] }
  })
}

test "a selector that turns while it's busy stops its dosers" with scenarios {
  with_relay(() => {
    feed_pen_3_with_selector_running()
    expect ask("shore-1", "stop selector") == "ok"
    expect send("selector", "status 2 running pen=5") == ["order 3 stop pen=3", "ok"]
    confirm("doser-1", "order 3 stop rate=200")
    expect ask("shore-1", "start doser-1") == "no busy"
  })
}

test "a stopped selector that's lost stops its dosers, and its return starts nothing"
    with scenarios {
  with_relay(() => {
    hold_everything()
    start_in_turn(["blower-1", "doser-1"])
    close("selector")
    confirm("doser-1", "order 3 stop rate=200")
    expect dial("shore-2").has("machine blower-1 shore-1 running steady free speed=60")
    expect ask("shore-1", "start doser-1") == "no offline"

    _ = dial("selector")
    expect send("selector", "status 0 stopped pen=7") == ["order 1 stop pen=7", "ok"]
    expect send("selector", "status 1 stopped pen=7") == ["ok"]
    wait(1m)
    for name in ["doser-1", "blower-1"] { expect receive(name) == [] }
    expect ask("shore-1", "start doser-1") == "ok"
    expect receive("doser-1") == ["order 4 run rate=200"]
  })
}

test "a selector that turns back matches its lever again, and restarts nothing" with scenarios {
  with_relay(() => {
    feed_pen_3_with_selector_running()
    expect send("selector", "status 2 running pen=5") == ["ok"]
    confirm("doser-1", "order 3 stop rate=200")
    expect receive("shore-1").has("guide selector pen raise 5 5")
    expect send("selector", "status 2 running pen=3") == ["ok"]
    expect receive("shore-1").has("guide selector pen matched 3 3")
    wait(1m)
    for equipment in sample_site().machines { expect receive(equipment.name) == [] }
    expect ask("shore-1", "start doser-1") == "ok"
    expect receive("doser-1") == ["order 4 run rate=200"]
  })
}

test "a selector whose pipe is misspelled is on a new pipe, and can turn during a meal"
    with scenarios {
  with_relay(site_file: site_json.replace(`["north", "south"]`, `["nroth", "south"]`), () => {
    feed_pen_3_with_selector_running()
    expect dial("shore-2").has("pipe nroth still clear")
    expect ask("shore-1", "set selector pen 5") == "ok"
    confirm("selector", "order 3 run pen=5")
    expect receive("doser-1") == []
  })
}
