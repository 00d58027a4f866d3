import ./sample { at_second }

fn stopped(number: Int, speed: Level = 40) -> Status {
  Status { number, is_running: false, values: [speed] }
}

fn running(number: Int, speed: Level = 40) -> Status {
  Status { number, is_running: true, values: [speed] }
}

// Returns a machine that has dialed in and confirmed its first order.
fn idle_machine() -> Machine {
  var machine = Machine()
  machine.report(stopped(0), at_second(0))
  machine.report(stopped(1), at_second(0))
  machine
}

test "a machine that dials in keeps its own settings, and is told to stand still" {
  var machine = Machine()
  machine.report(each(stopped(0), running(0)), at_second(0))
  expect machine.order == Order { number: 1, is_run: false, values: [40] }
  expect not machine.is_steady()

  machine.report(stopped(1), at_second(0))
  expect machine.is_steady() and machine.motion == :stopped
}

test "a status that crossed an order on the wire doesn't answer it" {
  var machine = idle_machine()
  machine.start()
  machine.adjust([70])
  machine.stop()
  machine.report(stopped(1), at_second(0))
  expect machine.motion == :stopping and machine.values == [70]

  machine.report(running(4, 70), at_second(0))
  expect machine.motion == :stopping
  machine.report(stopped(4, 70), at_second(0))
  expect machine.motion == :stopped
}

test "a machine has the last word on what it's set to" {
  var machine = idle_machine()
  machine.adjust([100])
  machine.report(stopped(2, 90), at_second(0))
  expect machine.is_steady() and machine.values == [90]
}

test "a machine that trips isn't started again" {
  var machine = idle_machine()
  machine.start()
  machine.report(running(2), at_second(0))
  machine.report(stopped(2), at_second(0))
  expect machine.order == Order { number: 3, is_run: false, values: [40] }
}

test "a trip is noticed while a new setting is on its way" {
  var machine = idle_machine()
  machine.start()
  machine.adjust([70])
  machine.report(stopped(2), at_second(0))
  expect machine.order == Order { number: 4, is_run: false, values: [70] }
}

test "a machine that starts by itself is told to stop" {
  var machine = idle_machine()
  machine.report(running(1), at_second(0))
  expect machine.motion == :stopping
  expect machine.order == Order { number: 2, is_run: false, values: [40] }
}

test "a stop waits for a machine that's offline" {
  var machine = idle_machine()
  machine.start()
  machine.go_offline()
  machine.stop()
  expect machine.order is none and not machine.could_confirm(2)

  machine.report(running(0), at_second(0))
  expect machine.order == Order { number: 1, is_run: false, values: [40] }
}
