// A `finish` or a lost desk stops dosers, then blowers, and then selectors.
import server/scenarios { checkpoint, close, wait, write_bytes }
import ../main { with_relay }
import ../scene {
  ask, confirm, dial, feed_pen_2_with_selector_stopped, feed_pen_3_with_selector_running, hello,
  pipe_news, receive, send, start_in_turn, wait_until,
}

test "the holder finishes a meal in order, and keeps the machines" with scenarios {
  with_relay(() => {
    feed_pen_3_with_selector_running()
    expect send("barge", "finish doser-1") == ["no not-yours"]
    expect send("barge", "finish all") == ["ok"]
    expect ask("shore-1", "finish doser-1") == "ok"
    confirm("doser-1", "order 3 stop rate=200")
    expect ask("shore-1", "start doser-1") == "no stopping"
    wait(9.6s)
    expect receive("blower-1") == []
    wait(100ms)
    expect receive("selector") == []
    confirm("blower-1", "order 3 stop speed=60")
    confirm("selector", "order 3 stop pen=3")
    expect pipe_news("barge").last() == "pipe north still clear"
    expect dial("shore-2").count(line => line.contains(" shore-1 stopped steady free ")) == 6

    expect ask("shore-1", "finish doser-1") == "ok"
    for (name, setting) in [
      ("selector", "pen=3"),
      ("blower-1", "speed=60"),
      ("doser-1", "rate=200"),
    ] {
      expect ask("shore-1", "start {name}") == "ok"
      confirm(name, "order 4 run {setting}")
    }
  })
}

test "finish reaches just what's tied to the machine, and finish all the rest" with scenarios {
  with_relay(() => {
    feed_pen_3_with_selector_running()
    start_in_turn(["blower-3"])
    expect ask("shore-1", "finish blower-2") == "ok"
    expect receive("doser-1") == ["order 3 stop rate=200"]
    expect receive("blower-3") == []
    expect ask("shore-1", "finish all") == "ok"
    expect receive("blower-3") == ["order 3 stop speed=60"]
  })
}

test "repeating a finish puts off no deadline, and a stop doesn't wait for one" with scenarios {
  line = each("finish doser-1", "finish all")
  with_relay(() => {
    feed_pen_3_with_selector_running()
    expect ask("shore-1", line) == "ok"
    wait(10s)
    expect ask("shore-1", line) == "ok"
    wait(4.6s)
    expect receive("blower-1") == []
    wait(100ms)
    expect receive("blower-1") == ["order 3 stop speed=60"]
    expect receive("doser-1") == ["order 3 stop rate=200"]

    expect receive("selector") == []
    expect ask("shore-1", "stop selector") == "ok"
    expect receive("selector") == ["order 3 stop pen=3"]
  })
}

test "a blower that's too slow to clear its pipe runs to its deadline, and leaves it loaded"
    with scenarios {
  with_relay(() => {
    feed_pen_3_with_selector_running()
    expect ask("barge", "cleared north") == "no dosing"
    expect send("blower-1", "status 2 running speed=30") == ["ok"]
    confirm("doser-1", "order 3 stop rate=200")
    expect ask("shore-1", "finish all") == "ok"
    wait(14.7s)
    expect receive("blower-1") == []
    wait(100ms)
    expect receive("selector") == []
    confirm("blower-1", "order 3 stop speed=30")
    confirm("selector", "order 3 stop pen=3")

    expect ask("shore-1", "set selector pen 5") == "no loaded"
    expect ask("shore-1", "cleared north") == "no barge-only"
    expect ask("barge", "cleared west") == "no unknown-pipe"
    expect send("barge", "cleared north") == ["pipe north still clear", "ok"]
  })
}

test "a desk that hangs up or dials in again triggers an ordered stop" with scenarios {
  hangs_up = each(true, false)
  with_relay(() => {
    feed_pen_2_with_selector_stopped("shore-1")
    if hangs_up { close("shore-1") } else { _ = send("again", hello("shore-1")) }
    expect receive("doser-1") == ["order 3 stop rate=200"]
    _ = send("doser-1", "status 3 stopped rate=200")
    wait(9s)
    expect receive("blower-1") == []
    wait(1s)
    expect receive("blower-1") == ["order 3 stop speed=60"]
  })
}

test "a desk that goes silent triggers an ordered stop, even partway through a line"
    with scenarios {
  dribble = each("", "p")
  with_relay("5s", () => {
    feed_pen_2_with_selector_stopped("shore-1")
    expect ask("shore-1", "ping") == "ok"
    for _ in 0..4 {
      _ = write_bytes("shore-1", dribble, 100ms)
      wait(700ms)
      expect send("blower-1", "status 2 running speed=60") == ["ok"]
      expect send("doser-1", "status 2 running rate=200") == ["ok"]
      expect send("selector", "status 1 stopped pen=2") == ["ok"]
    }

    wait(1s)
    expect receive("doser-1") == ["order 3 stop rate=200"]
  })
}

test "a desk that talks but never listens is lost" with scenarios {
  with_relay(() => {
    feed_pen_2_with_selector_stopped("shore-1")
    _ = write_bytes("shore-1", "?\n".repeat(15_000), 0s)
    expect receive("doser-1") == ["order 3 stop rate=200"]
  })
}

test "no heartbeat, lost client, `cleared` or `finish` cuts a blower's wait short" with scenarios {
  with_relay(() => {
    feed_pen_3_with_selector_running()
    _ = dial("shore-2")
    began = checkpoint()
    expect ask("shore-1", "finish doser-1") == "ok"
    confirm("doser-1", "order 3 stop rate=200")
    for second in 1..=9 {
      wait_until(began, Duration.from_seconds(second))
      match second {
        2 => expect ask("barge", "cleared north") == "ok"
        3 => close("shore-2")
        4 => expect ask("shore-1", "finish all") == "ok"
        5 => close("blower-3")
        else => expect ask("shore-1", "ping") == "ok"
      }

      expect send("doser-1", "status 3 stopped rate=200") == ["ok"]
      expect send("blower-1", "status 2 running speed=60") == ["ok"]
      expect send("selector", "status 2 running pen=3") == ["ok"]
    }

    wait_until(began, 9.7s)
    expect receive("blower-1") == []
    expect receive("selector") == []
    wait_until(began, 10.3s)
    confirm("blower-1", "order 3 stop speed=60")
    expect receive("selector") == ["order 3 stop pen=3"]
  })
}
