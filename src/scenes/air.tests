// A doser runs only with air, and a pipe stays loaded until it's blown out or cleared by hand.
import tasks
import server/scenarios { wait }
import ../main { with_relay }
import ../sample { site_json }
import ../scene {
  ask, confirm, dial, feed_pen_3_with_selector_running, hold_everything, pipe_news, receive, send,
  start_in_turn,
}

test "a doser starts only with air, and a steady selector" with scenarios {
  with_relay(() => {
    hold_everything()
    expect ask("shore-1", "start doser-1") == "no air"
    expect ask("shore-1", "start blower-1") == "ok"
    expect ask("shore-1", "start doser-1") == "no air"
    expect pipe_news("barge") == []
    confirm("blower-1", "order 2 run speed=60")
    for desk in ["barge", "shore-1"] { expect pipe_news(desk) == ["pipe north air clear"] }

    expect ask("shore-1", "set selector pen 4") == "ok"
    expect ask("shore-1", "start doser-1") == "no busy"
    confirm("selector", "order 2 stop pen=4")
    expect send("shore-1", "start doser-1").last_items(2) == ["pipe north air loaded", "ok"]
    expect receive("doser-1") == ["order 2 run rate=200"]
    expect ask("shore-1", "start doser-2") == "no air"
  })
}

test "a blower that's set below its floor stops its doser, which doesn't restart" with scenarios {
  with_relay(() => {
    feed_pen_3_with_selector_running()
    expect ask("shore-1", "set blower-1 speed 40") == "ok"
    confirm("blower-1", "order 3 run speed=40")
    expect receive("doser-1") == []

    expect send("shore-1", "set blower-1 speed 39").last_items(2)
      == ["pipe north still loaded", "ok"]
    confirm("doser-1", "order 3 stop rate=200")
    confirm("blower-1", "order 4 run speed=39")

    expect ask("shore-1", "set blower-1 speed 60") == "ok"
    expect ask("shore-1", "start doser-1") == "no air"
    expect pipe_news("barge") == ["pipe north still loaded"]
    confirm("blower-1", "order 5 run speed=60")
    for desk in ["barge", "shore-1"] { expect pipe_news(desk) == ["pipe north air loaded"] }
    expect receive("doser-1") == []
  })
}

test "a blower that slows by itself stops its doser, and nothing else" with scenarios {
  with_relay(() => {
    feed_pen_3_with_selector_running()
    start_in_turn(["blower-2", "doser-2"])
    expect send("blower-1", "status 2 running speed=30") == ["ok"]
    expect receive("doser-1") == ["order 3 stop rate=200"]
    wait(1m)
    for name in ["blower-1", "selector", "doser-2"] { expect receive(name) == [] }
  })
}

test "a pipe has air until its last blower stops" with scenarios {
  with_relay(site_file: site_json.replace("nursery", "north"), () => {
    feed_pen_3_with_selector_running()
    start_in_turn(["blower-3"])
    expect ask("shore-1", "stop blower-1") == "ok"
    confirm("blower-1", "order 3 stop speed=60")
    expect receive("doser-1") == []
    expect ask("shore-1", "stop blower-3") == "ok"
    expect receive("doser-1") == ["order 3 stop rate=200"]
  })
}

test "a doser whose start races the end of its air is refused, or stopped again" with scenarios {
  rival = each(("barge", "stop blower-1"), ("blower-1", "status 2 running speed=30"))
  with_relay(() => {
    hold_everything()
    start_in_turn(["blower-1"])
    commands = [("shore-1", "start doser-1"), rival]
    replies = simulate(only: [], () => tasks.map(commands, command => ask(command.0, command.1)))
    expect replies[0] is ("ok" | "no air") and replies[1] == "ok"
    expect receive("doser-1").last()
      == if replies[0] == "ok" { "order 3 stop rate=200" } else { none }
  })
}

test "the barge's stop of a blower stops its doser, and leaves the pipe to be blown out"
    with scenarios {
  with_relay(() => {
    feed_pen_3_with_selector_running()
    expect ask("barge", "stop blower-1") == "ok"
    confirm("doser-1", "order 3 stop rate=200")
    confirm("blower-1", "order 3 stop speed=60")
    expect receive("shore-1").has("machine doser-1 shore-1 stopped steady free rate=200")
    wait(1m)
    expect receive("selector") == []
    expect pipe_news("barge") == []
    expect dial("shore-2").filter(line => line.starts_with("pipe "))
      == ["pipe north still loaded", "pipe south still clear", "pipe nursery still clear"]

    expect ask("barge", "unlock blower-1") == "ok"
    expect ask("shore-1", "start blower-1") == "ok"
    confirm("blower-1", "order 4 run speed=60")
    wait(6s)
    expect ask("shore-1", "stop blower-1") == "ok"
    confirm("blower-1", "order 5 stop speed=60")
    expect ask("shore-1", "start blower-1") == "ok"
    wait(2s)
    confirm("blower-1", "order 6 run speed=60")
    wait(9.7s)
    expect pipe_news("barge")
      == ["pipe north air loaded", "pipe north still loaded", "pipe north air loaded"]
    wait(100ms)
    expect pipe_news("barge") == ["pipe north air clear"]
  })
}

test "the barge clears a pipe by its word, once no doser on it may be moving" with scenarios {
  with_relay(() => {
    feed_pen_3_with_selector_running()
    start_in_turn(["blower-2", "doser-2"])
    expect ask("shore-1", "cleared west") == "no unknown-pipe"
    expect ask("shore-1", "cleared north") == "no barge-only"
    expect ask("barge", "cleared north") == "no dosing"
    expect ask("barge", "stop all\ncleared north") == "no dosing"
    for doser in ["doser-1", "doser-2"] { confirm(doser, "order 3 stop rate=200") }

    _ = receive("barge")
    expect send("barge", "cleared north") == ["pipe north still clear", "ok"]
    expect send("barge", "cleared north") == ["ok"]
    expect dial("shore-2").has("pipe south still loaded")
  })
}
