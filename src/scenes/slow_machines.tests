// Orders wait for a machine that's behind, but a stop doesn't. test/slow_link.py has the cases that
// need real sockets.
import server/scenarios { close, wait }
import ../main { with_relay }
import ../scene {
  ask, dial, exchange, feed_pen_3_with_selector_running, hold_everything, receive, send,
  status_after,
}

// Plays doser-1 from its first order to run. It carries out its orders one after another, and only
// when the test says so.
type SlowDoser {
  is_stuck: Bool = false,  // It finishes no order.
  waiting: Deque<Text> = Deque(),
  last_order: Text = "order 2 run rate=200",
  status: Text = "status 2 running rate=200",
}

fn SlowDoser.exchange(edit self, text: Str) {
  for line in exchange("doser-1", text, 0s) {
    if line == "ok" { continue }
    @waiting.push_back(line)
    @last_order = line
  }
}

fn SlowDoser.finish_an_order(edit self) {
  @exchange("")
  if @is_stuck { return }
  order = @waiting.pop_front() else return
  @status = status_after(order)
  @exchange("{@status}\n")
}

// It takes 100 ms over each order, while shore-1 sends one of these lines every 20 ms. Returns how
// many of them got `ok`.
fn SlowDoser.work_through(edit self, lines: [Text]) -> Int {
  var answers = List<Text>()
  for at, line in lines {
    answers += exchange("shore-1", "{line}\n", 0s)
    wait(20ms)
    if at % 5 == 4 { @finish_an_order() }
  }

  answers += exchange("shore-1", "", 0s)
  answers.count(line => line == "ok")
}

fn SlowDoser.work_for(edit self, time: Duration) {
  for _ in 0..time.ms() / 100 {
    wait(100ms)
    @finish_an_order()
  }
}

fn lever_moves(count: Size) -> List<Text> {
  List.filled_by(count, at => "set doser-1 rate {200 + (at + 1) % 100}")
}

type Verb = set | start | stop | finish
type Repeats = Int where 1 <= it <= 20

// shore-1 goes round these commands so many times.
data Burst { commands: [Verb; 3], repeats: Repeats }

fn lines_of(bursts: [Burst]) -> List<Text> {
  commands = bursts.flat_map(burst => List.filled(burst.repeats, burst.commands).flat_map(it => it))
  List.filled_by(commands.size, at => {
    if commands[at] is :set { "set doser-1 rate {201 + at}" } else { "{commands[at].name} doser-1" }
  })
}

type Stop = by_barge | by_holder | lost_desk | lost_air

test "a doser that's slower than the lever soon has the latest rate, and its stop" with scenarios {
  hangs_up = each(false, true)
  with_relay(() => {
    feed_pen_3_with_selector_running()
    var doser = SlowDoser {}
    expect doser.work_through(lever_moves(500) + ["set doser-1 rate 350"]) == 501
    doser.work_for(900ms)
    expect doser.status.ends_with(" running rate=350")
    expect receive("shore-1").last() == "machine doser-1 shore-1 running steady free rate=350"

    expect doser.work_through(lever_moves(500)) == 500
    if hangs_up { close("shore-1") } else { expect ask("barge", "stop all") == "ok" }
    doser.work_for(900ms)
    expect doser.status.ends_with(" stopped rate=200")
  })
}

test "a doser that confirms nothing still gets its stop" with scenarios {
  with_relay(() => {
    feed_pen_3_with_selector_running()
    for rate in 201..=300 { expect ask("shore-1", "set doser-1 rate {rate}") == "ok" }
    _ = send("doser-1", "status 2 running rate=200")
    expect ask("barge", "stop doser-1") == "ok"
    expect receive("doser-1") == ["order 103 stop rate=300"]
    wait(1m)
    expect send("doser-1", "status 2 running rate=200") == ["ok"]
  })
}

test "whatever commands came before, a slow doser soon has the latest order" (bursts: [Burst; 3])
    with scenarios {
  with_relay(() => {
    feed_pen_3_with_selector_running()
    var doser = SlowDoser {}
    _ = doser.work_through(lines_of(bursts))
    doser.work_for(900ms)
    [_, _, motion, rate] = doser.status.words().list() else panic("a status has four words")
    expect doser.waiting.is_empty()
    expect dial("shore-2").has("machine doser-1 shore-1 {motion} steady free {rate}")
  })
}

test "whatever commands came before, a stop is sent promptly, behind few orders to run" (
  bursts: [Burst; 3],
) with scenarios {
  stop = each(Stop.all)
  is_stuck = each(false, true)
  with_relay(() => {
    feed_pen_3_with_selector_running()
    var doser = SlowDoser { is_stuck }
    _ = doser.work_through(lever_moves(10) + lines_of(bursts))
    doser.is_stuck = true
    doser.work_for(100ms)
    earlier_order = copy doser.last_order
    match stop {
      :by_barge => expect ask("barge", "stop doser-1") == "ok"
      :by_holder => expect ask("shore-1", "stop doser-1") == "ok"
      :lost_desk => close("shore-1")
      :lost_air => expect ask("barge", "stop blower-1") == "ok"
    }

    doser.work_for(800ms)
    expect doser.waiting.count(order => order.contains(" run ")) <= 2
    expect doser.last_order.contains(" stop ")
    if stop is :by_barge | :by_holder { expect doser.last_order != earlier_order }
  })
}

test "a stop that repeats an unconfirmed one follows it after half a second" with scenarios {
  with_relay(() => {
    feed_pen_3_with_selector_running()
    for rate in 201..=205 { expect ask("shore-1", "set doser-1 rate {rate}") == "ok" }
    expect receive("doser-1") == ["order 3 run rate=201", "order 4 run rate=202"]
    for desk in ["shore-1", "barge", "barge"] { expect ask(desk, "stop doser-1") == "ok" }
    expect receive("doser-1") == ["order 8 stop rate=205"]
    wait(100ms)
    expect receive("doser-1") == ["order 10 stop rate=205"]
  })
}

test "a stopped machine's new settings wait for it, but its stop doesn't" with scenarios {
  with_relay(() => {
    hold_everything()
    for pen in 4..=8 { expect ask("shore-1", "set selector pen {pen}") == "ok" }
    wait(1m)
    expect receive("selector") == ["order 2 stop pen=4", "order 3 stop pen=5"]
    expect send("selector", "status 1 running pen=3") == ["order 7 stop pen=8", "ok"]
  })
}
