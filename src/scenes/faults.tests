// A machine trips, starts by itself, is lost or sends a status that's refused.
import server/scenarios { checkpoint, close, wait, write_bytes }
import ../main { with_relay }
import ../scene {
  ask, confirm, dial, feed_pen_2_with_selector_stopped, feed_pen_3_with_selector_running, hello,
  hold_everything, holders, receive, send, start_in_turn, wait_until,
}

// The ways to write the parts of doser-1's status that come before and after its third word.
const status_starts: List<Text> = [
  "status 0", "status 1", "status 9", "status -1", "status x", "\tstatus  1", "staus 1",
]

fn status_ends() -> List<List<u8>> {
  texts: List<Text> = [
    "",
    " rate=200",
    " rate=501",
    " rate=2.5",
    " rat=200",
    " rate=1 rate=1",
    " {"x".repeat(1100)}",
  ]
  texts.map(text => copy text.bytes) + [[' ', 0xff]]
}

test "a blower that trips, hangs up, dials in again or talks nonsense stops its doser"
    with scenarios {
  line = each("status 2 stopped speed=60", "close", "redial", "status 9 running speed=60")
  with_relay(() => {
    feed_pen_2_with_selector_stopped("shore-1")
    match line {
      "close" => close("blower-1")
      "redial" => _ = send("again", hello("blower-1"))
      else => _ = send("blower-1", line)
    }

    expect receive("doser-1") == ["order 3 stop rate=200"]
    expect receive("shore-1").has("machine doser-1 shore-1 stopping busy free rate=200")
  })
}

test "a blower that goes silent stops its doser" with scenarios {
  with_relay("5s", () => {
    feed_pen_2_with_selector_stopped("shore-1")
    expect send("blower-1", "status 2 running speed=60") == ["ok"]
    for _ in 0..4 {
      expect ask("shore-1", "ping") == "ok"
      expect send("doser-1", "status 2 running rate=200") == ["ok"]
      expect send("selector", "status 1 stopped pen=2") == ["ok"]
      wait(700ms)
    }

    wait(1s)
    expect receive("doser-1") == ["order 3 stop rate=200"]
    expect receive("blower-1") == ["bye silent"]
  })
}

test "a selector that starts by itself is stopped, and so is its pipe" with scenarios {
  with_relay(() => {
    feed_pen_2_with_selector_stopped("shore-1")
    expect send("selector", "status 1 running pen=2") == ["order 2 stop pen=2", "ok"]
    expect receive("doser-1") == ["order 3 stop rate=200"]
    expect receive("shore-1").has("machine blower-1 nobody winding-down steady free speed=60")
    wait(14s)
    expect receive("blower-1") == []
    wait(1s)
    expect receive("blower-1") == ["order 3 stop speed=60"]
  })
}

test "a machine whose refused status says that it's running counts as having started by itself"
    with scenarios {
  line = each("status 1 running rate=501", "status 9 running rate=200", "status 1 running rat=200")
  with_relay(() => {
    hold_everything()
    expect send("doser-1", line) == ["bye bad-status"]
    board = dial("shore-2")
    expect board.has("machine doser-1 nobody stopping offline free rate=200")
    expect board.has("pipe north still loaded")
    expect holders() == ["nobody", "nobody", "shore-1", "shore-1", "nobody", "shore-1"]

    close("doser-1")
    _ = dial("doser-1")
    for number in 0..=1 { _ = send("doser-1", "status {number} stopped rate=200") }
    expect ask("shore-1", "take selector") == "ok"
    expect ask("shore-1", "set selector pen 5") == "no loaded"
  })
}

test "a machine whose refused status says that it's stopped is only lost" with scenarios {
  with_relay(() => {
    hold_everything()
    expect send("doser-1", "status 1 stopped rate=501") == ["bye bad-status"]
    expect receive("barge") == ["machine doser-1 shore-1 stopped offline free rate=200"]
  })
}

test "whatever else is wrong with a status, a machine that says it's running isn't shown as stopped"
    with scenarios {
  has_reported = each(true, false)
  line = concat([each(status_starts), " running", each(status_ends()), "\n"])
  with_relay(() => {
    _ = dial("doser-1")
    if has_reported {
      _ = send("doser-1", "status 0 stopped rate=200\nstatus 1 stopped rate=200")
    }

    _ = write_bytes("doser-1", line, 100ms)
    board = dial("barge")
    expect board[0].starts_with("machine doser-1 nobody stopping ")
    expect board.has("pipe north still loaded")
  })
}

test "a refused status with any other third word moves nothing" with scenarios {
  line = concat([
    "status 9 ",
    each("stopped", "runnin", "running=1", "x running"),
    each(status_ends()),
    "\n",
  ])
  with_relay(() => {
    _ = dial("doser-1")
    expect write_bytes("doser-1", line, 100ms).bytes()
      == if line.size > 1024 { "bye bad-line\n" } else { "bye bad-status\n" }
    expect dial("barge")[0] == "machine doser-1 nobody stopped offline free"
  })
}

test "losing a running selector gives each doser one stop, and both pipes are blown out"
    with scenarios {
  with_relay(() => {
    feed_pen_3_with_selector_running()
    start_in_turn(["blower-2", "doser-2", "blower-3"])
    close("selector")
    began = checkpoint()
    for doser in ["doser-1", "doser-2"] { confirm(doser, "order 3 stop rate=200") }
    news = receive("barge")
    blowers = ["blower-1", "blower-2"]
    for name in blowers {
      expect news.has("machine {name} shore-1 winding-down steady free speed=60")
    }

    wait_until(began, 9.6s)
    for name in blowers { expect receive(name) == [] }
    wait_until(began, 10.3s)
    for name in blowers { confirm(name, "order 3 stop speed=60") }
    for name in ["doser-1", "doser-2", "blower-3"] { expect receive(name) == [] }
    expect holders() == List<Text>.filled(6, "shore-1")
    board = dial("shore-2")
    expect board.has("machine selector shore-1 stopping offline free pen=3")
    expect board.has("machine blower-3 shore-1 running steady free speed=60")
    for pipe in ["north", "south"] { expect board.has("pipe {pipe} still clear") }
  })
}

test "a reading that's just out of range drops a blower, and ends the meal with the pipe loaded"
    with scenarios {
  with_relay(() => {
    feed_pen_3_with_selector_running()
    expect send("blower-1", "status 2 running speed=101") == ["bye bad-status"]
    confirm("doser-1", "order 3 stop rate=200")
    board = dial("shore-2")
    expect board.has("machine blower-1 shore-1 winding-down offline free speed=60")
    expect board.has("machine selector shore-1 winding-down steady free pen=3")
    expect board.has("pipe north still loaded")
    expect ask("shore-1", "start doser-1") == "no offline"
  })
}

test "a doser that's lost while running keeps its pipe loaded, and holds up its selector"
    with scenarios {
  with_relay(() => {
    feed_pen_3_with_selector_running()
    close("doser-1")
    began = checkpoint()
    for (time, name, setting) in [(15s, "blower-1", "speed=60"), (20s, "selector", "pen=3")] {
      wait_until(began, time - 300ms)
      expect receive(name) == []
      wait_until(began, time + 300ms)
      confirm(name, "order 3 stop {setting}")
    }

    board = dial("shore-2")
    expect board.has("machine doser-1 shore-1 stopping offline free rate=200")
    expect board.has("pipe north still loaded")
    expect ask("barge", "cleared north") == "no dosing"
    expect ask("shore-1", "start selector") == "no offline"

    _ = dial("doser-1")
    expect send("doser-1", "status 0 stopped rate=200") == ["order 1 stop rate=200", "ok"]
    expect send("doser-1", "status 1 stopped rate=200") == ["ok"]
    expect ask("barge", "cleared north") == "ok"
    expect ask("shore-1", "start selector") == "ok"
  })
}
