// These tests run the real main on a simulated network and clock.
import server/scenarios { close, wait, write_bytes }
import ./sample { site_json }
import ./scene {
  ask, confirm, dial, exchange, feed_pen_2_with_selector_stopped, feed_pen_3_with_selector_running,
  hello, hold_everything, holders, pipe_news, receive, send, start_in_turn, status_after,
  tokens_setting,
}

// The long default for `silence_limit` spares most tests from sending heartbeats.
pub fn with_relay(silence_limit: Str = "10m", site_file: [u8] = site_json, scenario: fn()) {
  scenarios.run(
    main,
    settings: [
      tokens_setting(),
      "--listen",
      "127.0.0.1:8090",
      "--site",
      "site.json",
      "--silence-limit",
      silence_limit,
    ],
    files: [("site.json", site_file)],
    scenario,
  )
}

// The scenario starts the relay itself, with this TOKENS setting.
pub fn before_start_up(tokens: Str, site_file: [u8] = site_json, scenario: fn()) {
  scenarios.run(
    main,
    autostart: false,
    settings: ["{tokens}"],
    files: [("site.json", site_file)],
    scenario,
  )
}

test "a desk that hangs up or dials in again triggers an ordered stop" with scenarios {
  hangs_up = each(true, false)
  with_relay(() => {
    feed_pen_2_with_selector_stopped("shore-1")
    if hangs_up { close("shore-1") } else { _ = send("again", hello("shore-1")) }
    expect receive("doser-1") == ["order 3 stop rate=200"]
    _ = send("doser-1", "status 3 stopped rate=200")
    wait(9s)
    expect receive("blower-1") == []
    wait(1s)
    expect receive("blower-1") == ["order 3 stop speed=60"]
  })
}

test "a desk that goes silent triggers an ordered stop, even partway through a line"
    with scenarios {
  dribble = each("", "p")
  with_relay("5s", () => {
    feed_pen_2_with_selector_stopped("shore-1")
    expect ask("shore-1", "ping") == "ok"
    for _ in 0..4 {
      _ = write_bytes("shore-1", dribble, 100ms)
      wait(700ms)
      expect send("blower-1", "status 2 running speed=60") == ["ok"]
      expect send("doser-1", "status 2 running rate=200") == ["ok"]
      expect send("selector", "status 1 stopped pen=2") == ["ok"]
    }

    wait(1s)
    expect receive("doser-1") == ["order 3 stop rate=200"]
  })
}

test "a desk that talks but never listens is lost" with scenarios {
  with_relay(() => {
    feed_pen_2_with_selector_stopped("shore-1")
    _ = write_bytes("shore-1", "?\n".repeat(15_000), 0s)
    expect receive("doser-1") == ["order 3 stop rate=200"]
  })
}

test "a blower that trips, hangs up, dials in again or talks nonsense stops its doser"
    with scenarios {
  line = each("status 2 stopped speed=60", "close", "redial", "status 9 running speed=60")
  with_relay(() => {
    feed_pen_2_with_selector_stopped("shore-1")
    match line {
      "close" => close("blower-1")
      "redial" => _ = send("again", hello("blower-1"))
      else => _ = send("blower-1", line)
    }

    expect receive("doser-1") == ["order 3 stop rate=200"]
    expect receive("shore-1").has("machine doser-1 shore-1 stopping busy free rate=200")
  })
}

test "a blower that goes silent stops its doser" with scenarios {
  with_relay("5s", () => {
    feed_pen_2_with_selector_stopped("shore-1")
    expect send("blower-1", "status 2 running speed=60") == ["ok"]
    for _ in 0..4 {
      expect ask("shore-1", "ping") == "ok"
      expect send("doser-1", "status 2 running rate=200") == ["ok"]
      expect send("selector", "status 1 stopped pen=2") == ["ok"]
      wait(700ms)
    }

    wait(1s)
    expect receive("doser-1") == ["order 3 stop rate=200"]
    expect receive("blower-1") == ["bye silent"]
  })
}

test "a selector that starts by itself is stopped, and so is its pipe" with scenarios {
  with_relay(() => {
    feed_pen_2_with_selector_stopped("shore-1")
    expect send("selector", "status 1 running pen=2") == ["order 2 stop pen=2", "ok"]
    expect receive("doser-1") == ["order 3 stop rate=200"]
    expect receive("shore-1").has("machine blower-1 nobody winding-down steady free speed=60")
    wait(14s)
    expect receive("blower-1") == []
    wait(1s)
    expect receive("blower-1") == ["order 3 stop speed=60"]
  })
}

test "the holder finishes a meal in order, and keeps the machines" with scenarios {
  with_relay(() => {
    feed_pen_3_with_selector_running()
    expect send("barge", "finish doser-1") == ["no not-yours"]
    expect send("barge", "finish all") == ["ok"]
    expect ask("shore-1", "finish doser-1") == "ok"
    confirm("doser-1", "order 3 stop rate=200")
    expect ask("shore-1", "start doser-1") == "no stopping"
    wait(9.6s)
    expect receive("blower-1") == []
    wait(100ms)
    expect receive("selector") == []
    confirm("blower-1", "order 3 stop speed=60")
    confirm("selector", "order 3 stop pen=3")
    expect pipe_news("barge").last() == "pipe north still clear"
    expect dial("shore-2").count(line => line.contains(" shore-1 stopped steady free ")) == 6

    expect ask("shore-1", "finish doser-1") == "ok"
    for (name, setting) in [
      ("selector", "pen=3"),
      ("blower-1", "speed=60"),
      ("doser-1", "rate=200"),
    ] {
      expect ask("shore-1", "start {name}") == "ok"
      confirm(name, "order 4 run {setting}")
    }
  })
}

test "finish reaches just what's tied to the machine, and finish all the rest" with scenarios {
  with_relay(() => {
    feed_pen_3_with_selector_running()
    start_in_turn(["blower-3"])
    expect ask("shore-1", "finish blower-2") == "ok"
    expect receive("doser-1") == ["order 3 stop rate=200"]
    expect receive("blower-3") == []
    expect ask("shore-1", "finish all") == "ok"
    expect receive("blower-3") == ["order 3 stop speed=60"]
  })
}

test "repeating a finish puts off no deadline, and a stop doesn't wait for one" with scenarios {
  line = each("finish doser-1", "finish all")
  with_relay(() => {
    feed_pen_3_with_selector_running()
    expect ask("shore-1", line) == "ok"
    wait(10s)
    expect ask("shore-1", line) == "ok"
    wait(4.6s)
    expect receive("blower-1") == []
    wait(100ms)
    expect receive("blower-1") == ["order 3 stop speed=60"]
    expect receive("doser-1") == ["order 3 stop rate=200"]

    expect receive("selector") == []
    expect ask("shore-1", "stop selector") == "ok"
    expect receive("selector") == ["order 3 stop pen=3"]
  })
}

test "a blower that's too slow to clear its pipe runs to its deadline, and leaves it loaded"
    with scenarios {
  with_relay(() => {
    feed_pen_3_with_selector_running()
    expect ask("barge", "cleared north") == "no dosing"
    expect send("blower-1", "status 2 running speed=30") == ["ok"]
    confirm("doser-1", "order 3 stop rate=200")
    expect ask("shore-1", "finish all") == "ok"
    wait(14.7s)
    expect receive("blower-1") == []
    wait(100ms)
    expect receive("selector") == []
    confirm("blower-1", "order 3 stop speed=30")
    confirm("selector", "order 3 stop pen=3")

    expect ask("shore-1", "set selector pen 5") == "no loaded"
    expect ask("shore-1", "cleared north") == "no barge-only"
    expect ask("barge", "cleared west") == "no unknown-pipe"
    expect send("barge", "cleared north") == ["pipe north still clear", "ok"]
  })
}

// Plays doser-1 from its first order to run. It carries out its orders one after another, and only
// when the test says so.
type SlowDoser {
  is_stuck: Bool = false,  // It finishes no order.
  waiting: Deque<Text> = Deque(),
  last_order: Text = "order 2 run rate=200",
  status: Text = "status 2 running rate=200",
}

fn SlowDoser.exchange(edit self, text: Str) {
  for line in exchange("doser-1", text, 0s) {
    if line == "ok" { continue }
    @waiting.push_back(line)
    @last_order = line
  }
}

fn SlowDoser.finish_an_order(edit self) {
  @exchange("")
  if @is_stuck { return }
  order = @waiting.pop_front() else return
  @status = status_after(order)
  @exchange("{@status}\n")
}

// It takes 100 ms over each order, while shore-1 sends one of these lines every 20 ms. Returns how
// many of them got `ok`.
fn SlowDoser.work_through(edit self, lines: [Text]) -> Int {
  var answers = List<Text>()
  for at, line in lines {
    answers += exchange("shore-1", "{line}\n", 0s)
    wait(20ms)
    if at % 5 == 4 { @finish_an_order() }
  }

  answers += exchange("shore-1", "", 0s)
  answers.count(line => line == "ok")
}

fn SlowDoser.work_for(edit self, time: Duration) {
  for _ in 0..time.ms() / 100 {
    wait(100ms)
    @finish_an_order()
  }
}

fn lever_moves(count: Size) -> List<Text> {
  List.filled_by(count, at => "set doser-1 rate {200 + (at + 1) % 100}")
}

test "a doser that's slower than the lever soon has the latest rate, and its stop" with scenarios {
  hangs_up = each(false, true)
  with_relay(() => {
    feed_pen_3_with_selector_running()
    var doser = SlowDoser {}
    expect doser.work_through(lever_moves(500) + ["set doser-1 rate 350"]) == 501
    doser.work_for(900ms)
    expect doser.status.ends_with(" running rate=350")
    expect receive("shore-1").last() == "machine doser-1 shore-1 running steady free rate=350"

    expect doser.work_through(lever_moves(500)) == 500
    if hangs_up { close("shore-1") } else { expect ask("barge", "stop all") == "ok" }
    doser.work_for(900ms)
    expect doser.status.ends_with(" stopped rate=200")
  })
}

test "a doser that confirms nothing still gets its stop" with scenarios {
  with_relay(() => {
    feed_pen_3_with_selector_running()
    for rate in 201..=300 { expect ask("shore-1", "set doser-1 rate {rate}") == "ok" }
    _ = send("doser-1", "status 2 running rate=200")
    expect ask("barge", "stop doser-1") == "ok"
    expect receive("doser-1") == ["order 103 stop rate=300"]
    wait(1m)
    expect send("doser-1", "status 2 running rate=200") == ["ok"]
  })
}

type Verb = set | start | stop | finish
type Repeats = Int where 1 <= it <= 20

// shore-1 goes round these commands so many times.
data Burst { commands: [Verb; 3], repeats: Repeats }

fn lines_of(bursts: [Burst]) -> List<Text> {
  commands = bursts.flat_map(burst => List.filled(burst.repeats, burst.commands).flat_map(it => it))
  List.filled_by(commands.size, at => {
    if commands[at] is :set { "set doser-1 rate {201 + at}" } else { "{commands[at].name} doser-1" }
  })
}

test "whatever commands came before, a slow doser soon has the latest order" (bursts: [Burst; 3])
    with scenarios {
  with_relay(() => {
    feed_pen_3_with_selector_running()
    var doser = SlowDoser {}
    _ = doser.work_through(lines_of(bursts))
    doser.work_for(900ms)
    [_, _, motion, rate] = doser.status.words().list() else panic("a status has four words")
    expect doser.waiting.is_empty()
    expect dial("shore-2").has("machine doser-1 shore-1 {motion} steady free {rate}")
  })
}

type Stop = by_barge | by_holder | lost_desk | lost_air

test "whatever commands came before, a stop is sent promptly, behind few orders to run" (
  bursts: [Burst; 3],
) with scenarios {
  stop = each(Stop.all)
  is_stuck = each(false, true)
  with_relay(() => {
    feed_pen_3_with_selector_running()
    var doser = SlowDoser { is_stuck }
    _ = doser.work_through(lever_moves(10) + lines_of(bursts))
    doser.is_stuck = true
    doser.work_for(100ms)
    earlier_order = copy doser.last_order
    match stop {
      :by_barge => expect ask("barge", "stop doser-1") == "ok"
      :by_holder => expect ask("shore-1", "stop doser-1") == "ok"
      :lost_desk => close("shore-1")
      :lost_air => expect ask("barge", "stop blower-1") == "ok"
    }

    doser.work_for(800ms)
    expect doser.waiting.count(order => order.contains(" run ")) <= 2
    expect doser.last_order.contains(" stop ")
    if stop is :by_barge | :by_holder { expect doser.last_order != earlier_order }
  })
}

test "a stop that repeats an unconfirmed one follows it after half a second" with scenarios {
  with_relay(() => {
    feed_pen_3_with_selector_running()
    for rate in 201..=205 { expect ask("shore-1", "set doser-1 rate {rate}") == "ok" }
    expect receive("doser-1") == ["order 3 run rate=201", "order 4 run rate=202"]
    for desk in ["shore-1", "barge", "barge"] { expect ask(desk, "stop doser-1") == "ok" }
    expect receive("doser-1") == ["order 8 stop rate=205"]
    wait(100ms)
    expect receive("doser-1") == ["order 10 stop rate=205"]
  })
}

test "a stopped machine's new settings wait for it, but its stop doesn't" with scenarios {
  with_relay(() => {
    hold_everything()
    for pen in 4..=8 { expect ask("shore-1", "set selector pen {pen}") == "ok" }
    wait(1m)
    expect receive("selector") == ["order 2 stop pen=4", "order 3 stop pen=5"]
    expect send("selector", "status 1 running pen=3") == ["order 7 stop pen=8", "ok"]
  })
}

test "a machine whose refused status says that it's running counts as having started by itself"
    with scenarios {
  line = each("status 1 running rate=501", "status 9 running rate=200", "status 1 running rat=200")
  with_relay(() => {
    hold_everything()
    expect send("doser-1", line) == ["bye bad-status"]
    board = dial("shore-2")
    expect board.has("machine doser-1 nobody stopping offline free rate=200")
    expect board.has("pipe north still loaded")
    expect holders() == ["nobody", "nobody", "shore-1", "shore-1", "nobody", "shore-1"]

    close("doser-1")
    _ = dial("doser-1")
    for number in 0..=1 { _ = send("doser-1", "status {number} stopped rate=200") }
    expect ask("shore-1", "take selector") == "ok"
    expect ask("shore-1", "set selector pen 5") == "no loaded"
  })
}

test "a machine whose refused status says that it's stopped is only lost" with scenarios {
  with_relay(() => {
    hold_everything()
    expect send("doser-1", "status 1 stopped rate=501") == ["bye bad-status"]
    expect receive("barge") == ["machine doser-1 shore-1 stopped offline free rate=200"]
  })
}

// The ways to write the parts of doser-1's status that come before and after its third word.
const status_starts: List<Text> = [
  "status 0", "status 1", "status 9", "status -1", "status x", "\tstatus  1", "staus 1",
]

fn status_ends() -> List<List<u8>> {
  texts: List<Text> = [
    "",
    " rate=200",
    " rate=501",
    " rate=2.5",
    " rat=200",
    " rate=1 rate=1",
    " {"x".repeat(1100)}",
  ]
  texts.map(text => copy text.bytes) + [[' ', 0xff]]
}

test "whatever else is wrong with a status, a machine that says it's running isn't shown as stopped"
    with scenarios {
  has_reported = each(true, false)
  line = concat([each(status_starts), " running", each(status_ends()), "\n"])
  with_relay(() => {
    _ = dial("doser-1")
    if has_reported {
      _ = send("doser-1", "status 0 stopped rate=200\nstatus 1 stopped rate=200")
    }

    _ = write_bytes("doser-1", line, 100ms)
    board = dial("barge")
    expect board[0].starts_with("machine doser-1 nobody stopping ")
    expect board.has("pipe north still loaded")
  })
}

test "a refused status with any other third word moves nothing" with scenarios {
  line = concat([
    "status 9 ",
    each("stopped", "runnin", "running=1", "x running"),
    each(status_ends()),
    "\n",
  ])
  with_relay(() => {
    _ = dial("doser-1")
    expect write_bytes("doser-1", line, 100ms).bytes()
      == if line.size > 1024 { "bye bad-line\n" } else { "bye bad-status\n" }
    expect dial("barge")[0] == "machine doser-1 nobody stopped offline free"
  })
}
