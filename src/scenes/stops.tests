// A stop gets through, and the barge's leaves a lock.
import tasks
import server/scenarios { close, wait, write_bytes }
import ../main { with_relay }
import ../scene {
  ask, confirm, dial, feed_pen_2_with_selector_stopped, feed_pen_3_with_selector_running, hello,
  hold_everything, match_north_pipe, receive, run_blower_3, send, start_in_turn,
}

// What may befall the barge's connection ahead of a stop. It reads nothing meanwhile.
type Mishap = nonsense | long_line | flood | dial_again | other_connection_closes | pause

fn befall_barge(mishap: Mishap, other_connection: Str) {
  match mishap {
    :nonsense => _ = write_bytes("barge", "dance\n", 0s)
    :long_line => _ = write_bytes("barge", "{"x".repeat(3000)}\n", 0s)
    :flood => _ = write_bytes("barge", "?\n".repeat(12_000), 0s)
    :dial_again => _ = send(other_connection, hello("barge"))
    :other_connection_closes => {
      _ = send(other_connection, hello("barge"))
      close(other_connection)
    }
    :pause => wait(1m)
  }
}

test "the barge stops everything, and a machine that was offline gets its stop later"
    with scenarios {
  with_relay(() => {
    feed_pen_2_with_selector_stopped("shore-1")
    _ = dial("barge")
    expect ask("barge", "stop doser-1") == "ok"
    expect receive("doser-1") == ["order 3 stop rate=200"]

    close("blower-1")
    expect ask("barge", "stop all") == "ok offline"
    _ = dial("blower-1")
    expect send("blower-1", "status 0 running speed=60") == ["order 1 stop speed=60", "ok"]
    _ = send("blower-1", "status 1 stopped speed=60")

    expect ask("shore-1", "start blower-1") == "no locked"
    expect ask("barge", "unlock all") == "ok"
    expect ask("shore-1", "start blower-1") == "ok"
  })
}

test "stop all from the shore reaches only that desk's machines" with scenarios {
  with_relay(() => {
    feed_pen_2_with_selector_stopped("shore-1")
    _ = dial("shore-2")
    expect ask("shore-2", "stop all") == "ok"
    expect receive("blower-1") == []
    expect ask("shore-1", "stop all") == "ok"
    expect receive("blower-1") == ["order 3 stop speed=60"]
  })
}

test "a stop from the barge wins a race with the holder and a newcomer" with scenarios {
  with_relay(() => {
    feed_pen_2_with_selector_stopped("shore-1")
    for desk in ["barge", "shore-2"] { _ = dial(desk) }
    match_north_pipe("shore-2", speed: 61)
    commands = [
      ("barge", "stop blower-1"),
      ("shore-1", "set blower-1 speed 90\nstart blower-1"),
      ("shore-2", "take blower-1\nstart blower-1"),
    ]

    replies = simulate(only: [], () => tasks.map(commands, command => ask(command.0, command.1)))
    expect replies[0] == "ok"
    expect receive("blower-1").last() is some(order) and order.contains(" stop ")
  })
}

test "a stop that the barge sent just as it dialed in again gets through" with scenarios {
  with_relay(() => {
    feed_pen_2_with_selector_stopped("shore-1")
    _ = dial("barge")
    _ = send("again", hello("barge"))
    _ = send("barge", "stop doser-1")
    expect receive("doser-1") == ["order 3 stop rate=200"]
  })
}

test "whatever has befallen the barge's connection, a stop that arrives on it is obeyed" (
  mishaps: [Mishap?; 3],
  stops_all: Bool,
) with scenarios {
  with_relay(() => {
    feed_pen_2_with_selector_stopped("shore-1")
    _ = dial("barge")
    for at, mishap in mishaps.filter_map(mishap => mishap) { befall_barge(mishap, "other-{at}") }
    _ = write_bytes("barge", if stops_all { "stop all\n" } else { "stop doser-1\n" }, 0s)
    expect receive("doser-1") == ["order 3 stop rate=200"]
    expect receive("blower-1") == if stops_all { ["order 3 stop speed=60"] } else { [] }
  })
}

test "after its bye the barge can stop for one silence limit, however much it says" with scenarios {
  with_relay("5s", () => {
    _ = dial("barge")
    wait(5s)
    expect receive("barge") == ["bye silent"]
    _ = dial("shore-1")
    expect send("barge", "stop blower-3\nunlock all") == []
    expect receive("shore-1") == ["machine blower-3 nobody stopped offline locked"]
    wait(3s)
    expect not write_bytes("barge", "ping\n", 100ms).is_closed()
    expect write_bytes("barge", "ping\n", 2s).is_closed()
  })
}

test "a lock outlasts the barge's connection, and whatever the shore tries" with scenarios {
  with_relay(() => {
    feed_pen_2_with_selector_stopped("shore-1")
    _ = dial("barge")
    expect ask("barge", "stop doser-1") == "ok"
    _ = send("doser-1", "status 3 stopped rate=200")
    close("barge")
    expect send("shore-1", "unlock doser-1\nunlock all").last_items(2)
      == ["no barge-only", "no barge-only"]
    expect ask("shore-1", "stop doser-1\nstart doser-1") == "no locked"

    _ = dial("barge")
    expect ask("shore-1", "start doser-1") == "no locked"
    expect ask("barge", "unlock doser-1") == "ok"
    expect ask("shore-1", "start doser-1") == "ok"
    expect receive("doser-1") == ["order 4 run rate=200"]
  })
}

test "the shore's stop sends no order to a locked machine, but the barge's does" with scenarios {
  with_relay(() => {
    hold_everything()
    expect ask("barge", "stop selector") == "ok"
    confirm("selector", "order 2 stop pen=3")
    expect ask("shore-1", "stop selector") == "ok"
    expect ask("shore-1", "stop all") == "ok"
    expect receive("selector") == []
    expect receive("blower-1") == ["order 2 stop speed=60"]
    expect dial("shore-2").has("machine selector shore-1 stopped steady locked pen=3")

    expect ask("barge", "stop selector") == "ok"
    expect receive("selector") == ["order 3 stop pen=3"]
    close("selector")
    expect ask("shore-2", "stop selector") == "no not-yours"
    for line in ["stop selector", "stop all"] { expect ask("shore-1", line) == "ok offline" }
  })
}

test "the shore can't turn a selector that the barge has stopped" with scenarios {
  with_relay(() => {
    run_blower_3()
    expect ask("shore-1", "set selector pen 3\ntake selector") == "ok"
    expect ask("barge", "stop selector") == "ok"
    expect send("selector", "status 2 stopped pen=3") == ["order 2 stop pen=3", "ok"]
    _ = receive("shore-1")
    answer = send("shore-1", "set selector pen 5")
    expect receive("selector") == []
    expect answer == ["guide selector pen lower 3 3", "no locked"]

    expect ask("barge", "unlock selector") == "ok"
    expect ask("shore-1", "set selector pen 6") == "no unmatched"
    expect ask("shore-1", "set selector pen 3") == "ok"
    expect receive("selector") == []
    expect ask("shore-1", "set selector pen 6") == "ok"
    expect receive("selector") == ["order 3 stop pen=6"]
  })
}

test "the barge can set a locked machine that it holds" with scenarios {
  with_relay(() => {
    run_blower_3()
    expect ask("barge", "set selector pen 3\ntake selector\nstop selector") == "ok"
    expect send("selector", "status 2 stopped pen=3") == ["order 2 stop pen=3", "ok"]
    expect ask("shore-1", "set selector pen 5") == "ok noted"
    expect ask("barge", "set selector pen 4") == "ok"
    expect receive("selector") == ["order 3 stop pen=4"]
    expect receive("shore-1") == ["machine selector barge stopped busy locked pen=4"]
  })
}

test "a set that races the barge's stop is carried out before it, or not at all" with scenarios {
  with_relay(() => {
    run_blower_3()
    commands = [("barge", "stop blower-3"), ("shore-1", "set blower-3 speed 90")]
    replies = simulate(only: [], () => tasks.map(commands, command => ask(command.0, command.1)))
    expect replies[0] == "ok" and replies[1] is ("ok" | "no locked")
    expect receive("blower-3").first_where(order => order.contains(" stop "))
      == if replies[1] == "ok" { "order 4 stop speed=90" } else { "order 3 stop speed=60" }
  })
}

test "stopping and locking a selector doesn't stop the feed through it" with scenarios {
  with_relay(() => {
    feed_pen_3_with_selector_running()
    expect ask("barge", "stop selector") == "ok"
    confirm("selector", "order 3 stop pen=3")
    expect receive("barge") == ["machine selector shore-1 stopped steady locked pen=3"]
    start_in_turn(["blower-2", "doser-2"])
    expect ask("shore-1", "start selector") == "no locked"
    expect receive("doser-1") == []
  })
}
