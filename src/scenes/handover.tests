// A newcomer matches its levers, and takes machines over.
import tasks
import server/scenarios { close, write_bytes }
import ../main { with_relay }
import ../scene {
  ask, dial, feed_pen_2_with_selector_stopped, match_north_pipe, receive, run_blower_3, send,
}

type Speed = Int where 55 <= it <= 65
type Reading = near(Speed) | any_number(Int) | tenths(Speed) | with_unit(Speed) | garbled | blank

fn Reading.bytes(self) -> List<u8> {
  match self {
    :near(speed) => concat(["{speed}"])
    :any_number(number) => concat(["{number}"])
    :tenths(speed) => concat(["{speed}.5"])
    :with_unit(speed) => concat(["{speed} rpm"])
    :garbled => [0xff]
    :blank => []
  }
}

test "a newcomer is guided into agreement, and takes over a running pipe" with scenarios {
  with_relay(() => {
    feed_pen_2_with_selector_stopped("barge")
    _ = dial("shore-1")
    expect send("shore-1", "request blower-1") == [
      "request shore-1 blower-1 doser-1 selector",
      "guide blower-1 speed report 58 62",
      "guide doser-1 rate report 190 210",
      "guide selector pen report 2 2",
      "handover blower-1 unmatched",
      "ok",
    ]
    expect receive("barge") == ["request shore-1 blower-1 doser-1 selector"]
    expect send("shore-1", "set blower-1 speed 30")[0] == "guide blower-1 speed raise 58 62"
    expect send("shore-1", "set blower-1 speed 61")[0] == "guide blower-1 speed matched 58 62"
    expect ask("shore-1", "take blower-1") == "no unmatched"

    // The guide follows the machine when its holder changes it.
    _ = send("barge", "set blower-1 speed 50")
    _ = send("blower-1", "status 3 running speed=50")
    expect receive("shore-1").has("guide blower-1 speed lower 48 52")

    _ = send("shore-1", "set selector pen 2\nset doser-1 rate 200")
    expect send("shore-1", "set blower-1 speed 52").has("handover blower-1 ready")
    expect send("shore-1", "take blower-1") == [
      "machine doser-1 shore-1 running steady free rate=200",
      "machine blower-1 shore-1 running steady free speed=50",
      "machine selector shore-1 stopped steady free pen=2",
      "request shore-1 none",
      "ok",
    ]
    expect receive("blower-1") == []
    expect ask("barge", "set blower-1 speed 90") == "ok noted"
  })
}

test "a guide stands while its machine is in the desk's request, and is sent again if it returns"
    with scenarios {
  with_relay(() => {
    feed_pen_2_with_selector_stopped("barge")
    _ = dial("shore-1")
    _ = send("shore-1", "request blower-1")
    expect send("shore-1", "request doser-1")
      == ["request shore-1 doser-1 blower-1 selector", "handover doser-1 unmatched", "ok"]
    expect send("shore-1", "cancel") == ["request shore-1 none", "ok"]
    expect send("shore-1", "request doser-1").count(line => line.starts_with("guide ")) == 3
  })
}

test "a lever that's pushed out of range no longer matches" with scenarios {
  with_relay(() => {
    feed_pen_2_with_selector_stopped("shore-1")
    _ = dial("barge")
    match_north_pipe("barge", speed: 60)
    expect ask("barge", "set blower-1 speed 101") == "no out-of-range"
    expect ask("barge", "take blower-1") == "no unmatched"
  })
}

test "a lever whose value can't be read no longer matches" with scenarios {
  with_relay(() => {
    feed_pen_2_with_selector_stopped("shore-1")
    _ = dial("barge")
    match_north_pipe("barge", speed: 60)
    expect ask("barge", "set blower-1 speed 95.5") == "no bad-line"
    expect ask("barge", "take blower-1") == "no unmatched"
  })
}

test "whatever a lever has read, only its last reading can match" (earlier: Reading, last: Reading)
    with scenarios {
  with_relay(() => {
    feed_pen_2_with_selector_stopped("shore-1")
    _ = dial("barge")
    match_north_pipe("barge", speed: 60)
    for reading in [earlier, last] {
      _ = write_bytes("barge", concat(["set blower-1 speed ", reading.bytes(), "\n"]), 100ms)
    }

    is_matched = last is (:near(58..=62) | :any_number(58..=62))
    expect send("barge", "request blower-1").has("handover blower-1 ready") == is_matched
    expect ask("barge", "take blower-1") == if is_matched { "ok" } else { "no unmatched" }
  })
}

test "a desk that comes back has to report its levers again" with scenarios {
  with_relay(() => {
    feed_pen_2_with_selector_stopped("shore-1")
    _ = dial("barge")
    match_north_pipe("barge", speed: 60)
    close("barge")
    _ = dial("barge")
    expect ask("barge", "take blower-1") == "no unmatched"
  })
}

test "a handover that crosses a machine's own change doesn't undo it" with scenarios {
  with_relay(() => {
    run_blower_3()
    expect ask("shore-2", "set blower-3 speed 61") == "ok noted"
    taken = send("shore-2", "take blower-3")
    expect receive("blower-3") == []
    expect taken == ["machine blower-3 shore-2 running steady free speed=60", "ok"]

    expect send("blower-3", "status 2 running speed=20") == ["ok"]
    expect receive("barge").last_items(2)
      == ["machine blower-3 shore-2 running steady free speed=20", "pipe nursery still clear"]
  })
}

test "after a handover, a machine stays where it is until a lever is next reported" with scenarios {
  speed = each(62, 80)
  with_relay(() => {
    run_blower_3()
    expect ask("shore-2", "set blower-3 speed 62\ntake blower-3") == "ok"
    expect receive("blower-3") == []
    expect ask("shore-2", "set blower-3 speed {speed}") == "ok"
    expect receive("blower-3") == ["order 3 run speed={speed}"]
  })
}

// Each is within 2 of the blower, but if it followed both, its speed would jump by 4.
test "of two desks that take over at once, one ends up with the whole pipe" with scenarios {
  with_relay(() => {
    feed_pen_2_with_selector_stopped("barge")
    rivals = [("shore-1", 58), ("shore-2", 62)]
    for (desk, speed) in rivals {
      _ = dial(desk)
      match_north_pipe(desk, speed)
    }

    replies = simulate(only: [], () => tasks.map(rivals, rival => ask(rival.0, "take doser-1")))
    expect replies == ["ok", "ok"]
    expect receive("blower-1") == []
    board = receive("barge").last_items(3)
    expect rivals.any(rival => board.count(line => line.contains(rival.0)) == 3)
  })
}
