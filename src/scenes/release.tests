// A holder gives machines up.
import tasks
import server/scenarios { close, wait }
import ../main { with_relay }
import ../scene {
  ask, confirm, dial, feed_pen_3_with_selector_running, hold_everything, holders, pipe_news,
  receive, send, start_in_turn,
}

test "a desk that releases a machine only watches it, and can take it back" with scenarios {
  with_relay(() => {
    hold_everything()
    _ = dial("shore-2")
    released = "machine blower-3 nobody stopped steady free speed=60"
    expect send("shore-1", "release blower-3") == [released, "ok"]
    for desk in ["barge", "shore-2"] { expect receive(desk) == [released] }
    expect holders() == List<Text>.filled(5, "shore-1") + ["nobody"]

    expect ask("shore-1", "take blower-3") == "ok"
    expect ask("shore-1", "release blower-3") == "ok"
    expect send("shore-1", "set blower-3 speed 70") == ["ok noted"]
    expect send("shore-1", "start blower-3") == ["no not-yours"]
    expect send("shore-1", "release blower-3") == ["no not-yours"]
    expect send("shore-1", "take blower-3") == ["no unmatched"]
    expect receive("blower-3") == []
  })
}

test "only the holder releases a machine" with scenarios {
  with_relay(() => {
    hold_everything()
    _ = dial("shore-2")
    for desk in ["barge", "shore-2"] { expect send(desk, "release blower-3") == ["no not-yours"] }
    expect send("barge", "release all") == ["ok"]
    expect send("shore-1", "release blower-9") == ["no unknown-machine"]
    expect send("shore-1", "release") == ["no bad-line"]
    expect holders() == List<Text>.filled(6, "shore-1")
  })
}

test "a machine can't be released until it has said that it has stopped" with scenarios {
  with_relay(() => {
    hold_everything()
    start_in_turn(["blower-3"])
    expect send("shore-1", "release blower-3") == ["no moving"]
    expect ask("shore-1", "stop blower-3") == "ok"
    expect send("shore-1", "release blower-3") == ["no moving"]
    confirm("blower-3", "order 3 stop speed=60")
    expect ask("shore-1", "release blower-3") == "ok"
  })
}

test "a stopped machine can't be released from a running pipe" with scenarios {
  with_relay(() => {
    hold_everything()
    start_in_turn(["blower-1"])
    expect send("shore-1", "release doser-1") == ["no shared-pipe"]
    expect ask("shore-1", "stop blower-1") == "ok"
    confirm("blower-1", "order 3 stop speed=60")
    expect ask("shore-1", "release doser-1") == "ok"
    expect send("shore-1", "start blower-1") == ["no shared-pipe"]
  })
}

test "a locked machine can be released, and stays locked" with scenarios {
  with_relay(() => {
    hold_everything()
    expect ask("barge", "stop blower-3") == "ok"
    confirm("blower-3", "order 2 stop speed=60")
    _ = receive("shore-1")
    expect send("shore-1", "release blower-3")
      == ["machine blower-3 nobody stopped steady locked speed=60", "ok"]

    _ = dial("shore-2")
    expect ask("shore-2", "set blower-3 speed 60") == "ok noted"
    expect ask("shore-2", "take blower-3") == "ok"
    expect ask("shore-2", "start blower-3") == "no locked"
  })
}

test "an offline machine can be released, but not taken back" with scenarios {
  with_relay(() => {
    hold_everything()
    close("blower-3")
    _ = receive("shore-1")
    expect send("shore-1", "release blower-3")
      == ["machine blower-3 nobody stopped offline free speed=60", "ok"]
    expect send("shore-1", "take blower-3") == ["no offline"]
  })
}

test "a busy machine can be released, and doesn't go to the desk that has requested it"
    with scenarios {
  with_relay(() => {
    hold_everything()
    _ = dial("shore-2")
    expect ask("shore-2", "request blower-3\nset blower-3 speed 70") == "ok noted"
    expect ask("shore-1", "set blower-3 speed 70") == "ok"
    expect send("shore-1", "release blower-3")
      == ["machine blower-3 nobody stopped busy free speed=70", "ok"]

    _ = receive("shore-2")
    confirm("blower-3", "order 2 stop speed=70")
    expect receive("shore-2")
      == ["machine blower-3 nobody stopped steady free speed=70", "handover blower-3 ready"]
    expect ask("shore-2", "take blower-3") == "ok"
    expect receive("barge").has("machine blower-3 shore-2 stopped steady free speed=70")
  })
}

test "a release that races another desk's take leaves that desk with the machine" with scenarios {
  with_relay(() => {
    hold_everything()
    expect ask("barge", "set blower-3 speed 60") == "ok noted"
    commands = [("shore-1", "release blower-3"), ("barge", "take blower-3")]
    replies = simulate(only: [], () => tasks.map(commands, command => ask(command.0, command.1)))
    expect replies[0] is ("ok" | "no not-yours") and replies[1] == "ok"
    expect holders() == List<Text>.filled(5, "shore-1") + ["barge"]
    expect receive("blower-3") == []
  })
}

test "release all keeps a machine that's running" with scenarios {
  with_relay(() => {
    hold_everything()
    start_in_turn(["blower-3"])
    expect ask("shore-1", "release all") == "ok"
    expect holders() == List<Text>.filled(5, "nobody") + ["shore-1"]
    expect dial("shore-2").has("machine blower-3 shore-1 running steady free speed=60")
  })
}

test "release all keeps the whole of a running pipe, so losing the desk still stops it in order"
    with scenarios {
  with_relay(() => {
    hold_everything()
    start_in_turn(["blower-1", "doser-1"])
    expect ask("shore-1", "release all") == "ok"
    expect holders() == ["shore-1", "shore-1", "nobody", "nobody", "shore-1", "nobody"]

    close("shore-1")
    confirm("doser-1", "order 3 stop rate=200")
    expect receive("blower-1") == []
    wait(10s)
    expect receive("blower-1") == ["order 3 stop speed=60"]
  })
}

test "a loaded pipe stays loaded when its machines are released" with scenarios {
  with_relay(() => {
    feed_pen_3_with_selector_running()
    expect ask("shore-1", "stop all") == "ok"
    confirm("doser-1", "order 3 stop rate=200")
    confirm("blower-1", "order 3 stop speed=60")
    confirm("selector", "order 3 stop pen=3")
    expect ask("shore-1", "release all") == "ok"
    expect holders() == List<Text>.filled(6, "nobody")
    expect pipe_news("barge").last() == "pipe north still loaded"

    _ = dial("shore-2")
    expect ask("shore-2", "set selector pen 3") == "ok noted"
    expect ask("shore-2", "take selector") == "ok"
    expect ask("shore-2", "set selector pen 5") == "no loaded"
  })
}
