// A holder's `set`, and how a lever that has come adrift is guided back.
import server/scenarios { close }
import ../main { with_relay }
import ../scene { ask, dial, feed_pen_2_with_selector_stopped, receive, run_blower_3, send }

test "the holder's commands are forwarded, while the others watch" with scenarios {
  with_relay(() => {
    feed_pen_2_with_selector_stopped("shore-1")
    _ = dial("shore-2")
    expect send("shore-2", "set blower-1 speed 90\nstop blower-1") == ["ok noted", "no not-yours"]
    expect ask("shore-1", "set blower-1 speed 101") == "no out-of-range"
    expect ask("shore-1", "set blower-1 speed 60") == "ok"
    expect receive("blower-1") == []

    expect ask("shore-1", "set blower-1 speed 70") == "ok"
    expect receive("blower-1") == ["order 3 run speed=70"]
    expect receive("shore-2") == ["machine blower-1 shore-1 running busy free speed=70"]
  })
}

test "a set gets the first reply that fits" with scenarios {
  with_relay(() => {
    run_blower_3()
    _ = send("blower-3", "status 2 running speed=20")
    expect ask("shore-1", "set blower-3 speed 61") == "no unmatched"
    expect ask("barge", "stop blower-3") == "ok"
    expect ask("shore-1", "set blower-3 speed 61") == "no locked"
    close("blower-3")
    expect ask("shore-1", "set blower-3 speed 61") == "no offline"
    expect ask("shore-2", "set blower-3 speed 61") == "ok noted"
    for desk in ["shore-1", "shore-2"] {
      expect ask(desk, "set blower-3 speed 101") == "no out-of-range"
    }
  })
}

test "a touch of the holder's lever doesn't undo a machine's own change" with scenarios {
  with_relay(() => {
    run_blower_3()
    _ = send("blower-3", "status 2 running speed=20")
    reply = ask("shore-1", "set blower-3 speed 61")
    expect receive("blower-3") == []
    expect reply == "no unmatched"
  })
}

test "a holder whose lever has come adrift is guided back, and nobody else is" with scenarios {
  with_relay(() => {
    run_blower_3()
    expect ask("shore-2", "set blower-3 speed 61\ntake blower-3") == "ok"
    for desk in ["barge", "shore-1"] { _ = receive(desk) }
    _ = send("blower-3", "status 2 running speed=20")
    board: List<Text> = [
      "machine blower-3 shore-2 running steady free speed=20",
      "pipe nursery still clear",
    ]
    expect receive("shore-2") == board + ["guide blower-3 speed lower 18 22"]
    for desk in ["barge", "shore-1"] { expect receive(desk) == board }

    expect send("shore-2", "set blower-3 speed 62") == ["no unmatched"]
    expect send("shore-2", "set blower-3 speed 17")
      == ["guide blower-3 speed raise 18 22", "no unmatched"]
    expect receive("blower-3") == []

    expect send("shore-2", "set blower-3 speed 18") == [
      "machine blower-3 shore-2 running busy free speed=18",
      "guide blower-3 speed matched 16 20",
      "ok",
    ]
    expect receive("blower-3") == ["order 3 run speed=18"]
    expect send("shore-2", "set blower-3 speed 70")
      == ["machine blower-3 shore-2 running busy free speed=70", "ok"]
    expect receive("blower-3") == ["order 4 run speed=70"]
  })
}

test "a lever that its machine falls short of doesn't hinder a stop or a start" with scenarios {
  with_relay(() => {
    run_blower_3()
    _ = send("blower-3", "status 2 running speed=58")
    expect receive("shore-1") == ["machine blower-3 shore-1 running steady free speed=58"]
    expect ask("shore-1", "set blower-3 speed 90") == "ok"
    expect send("blower-3", "status 3 running speed=87") == ["order 3 run speed=90", "ok"]
    expect receive("shore-1").last() == "guide blower-3 speed lower 85 89"
    expect ask("shore-1", "set blower-3 speed 91") == "no unmatched"

    expect ask("shore-1", "stop blower-3") == "ok"
    expect send("blower-3", "status 4 stopped speed=87") == ["order 4 stop speed=87", "ok"]
    expect ask("shore-1", "start blower-3") == "ok"
    expect receive("blower-3") == ["order 5 run speed=87"]
  })
}

test "a holder's lever comes adrift if it's out of range or can't be read" with scenarios {
  (value, advice, reply) =
    each(("101", "lower", "no out-of-range"), ("6.5", "report", "no bad-line"))
  with_relay(() => {
    run_blower_3()
    expect send("shore-1", "set blower-3 speed {value}")
      == ["guide blower-3 speed {advice} 58 62", reply]
    expect ask("shore-1", "set blower-3 speed 100") == "no unmatched"
    expect ask("shore-1", "set blower-3 speed 62") == "ok"
    expect receive("blower-3") == ["order 3 run speed=62"]
  })
}

test "a holder's guides and its request leave each other alone" with scenarios {
  with_relay(() => {
    run_blower_3()
    _ = send("shore-1", "request selector")
    _ = send("blower-3", "status 2 running speed=20")
    expect receive("shore-1")[1..]
      == ["pipe nursery still clear", "guide blower-3 speed lower 18 22"]
    expect send("shore-1", "set selector pen 3")
      == ["guide selector pen matched 3 3", "handover selector ready", "ok noted"]
    expect send("shore-1", "cancel") == ["request shore-1 none", "ok"]

    // It's the machine that comes back to the lever.
    _ = send("blower-3", "status 2 running speed=59")
    expect receive("shore-1")[1..]
      == ["pipe nursery air clear", "guide blower-3 speed matched 57 61"]
  })
}
