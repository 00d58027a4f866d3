// Runs the relay against pretend machines on slow wires, and judges it by what those machines
// really do, which can differ from what the relay believes.
import ./machine { Order, Status }
import ./sample { at_second, blower_1, blower_2, doser_1, doser_2, sample_site, selector }
import ./site { Level }

type Id = Int where 0 <= it <= 5
type Value = Int where 1 <= it <= 8

type Step =
  | set(Desk, Id, Value)
  | take_over(Desk, Id)
  | match_and_take(Desk, Id)
  | start(Desk, Id)
  | stop(Desk, Id)
  | run_everything(Desk)
  | deliver_order(Id)
  | deliver_status(Id)
  | deliver_everything
  | pass(seconds: Value)
  | fault(Fault)

type Fault = lose_desk(Desk) | redial(Id) | trip(Id) | start_alone(Id)

type Metal {
  is_running: Bool = false,
  is_tripped: Bool = false,         // It ignores `run` until it has had a `stop`.
  has_started_alone: Bool = false,  // and the relay may not have heard
  value: Level = 5,
  done_number: Int = 0,
  sent_number: Int = 0,
  orders: Deque<Order> = Deque(),
  statuses: Deque<Status> = Deque(),
}

fn Metal.speak(edit self) {
  @statuses.push_back(Status { number: @done_number, is_running: @is_running, values: [@value] })
}

type Farm { relay: Relay, metal: List<Metal>, second: Int = 0 }

fn Farm.new() -> Farm {
  var farm = Farm { relay: Relay(sample_site()), metal: List.filled(6, Metal {}) }
  for edit metal in farm.metal { metal.speak() }
  farm
}

fn Farm.post_orders(edit self) {
  for id, machine in @relay.plant.machines {
    if machine.order is some(order) and order.number != @metal[id].sent_number {
      @metal[id].sent_number = order.number
      @metal[id].orders.push_back(order)
    }
  }
}

fn Farm.command(edit self, desk: Desk, command: Command) {
  before = copy self
  _ = @relay.handle(:command(desk, command), at_second(@second))
  @post_orders()

  for id, operator in @relay.plant.operators {
    if operator == before.relay.plant.operators[id] { continue }
    lever = @relay.panel(desk).controls.lever(id, 0) else panic("it was taken with no lever")
    expect operator == desk and before.metal[id].orders.is_empty()
    expect (lever - @metal[id].value).abs() <= @relay.plant.site.machines[id].settings[0].tolerance
    expect @metal[id].orders.all(order => order.values == [lever])
  }
}

fn Farm.deliver_order(edit self, id: MachineId) {
  edit metal = @metal[id]
  order = metal.orders.pop_front() else return
  if not order.is_run { metal.is_tripped = false }
  metal.is_running = order.is_run and not metal.is_tripped
  metal.value = order.values[0]
  metal.done_number = order.number
  metal.speak()
}

fn Farm.deliver_status(edit self, id: MachineId) {
  status = @metal[id].statuses.pop_front() else return
  expect @relay.handle(:status(id, status), at_second(@second)) == :done
  @post_orders()
}

fn Farm.deliver_everything(edit self) {
  while @metal.any(metal => metal.orders.size + metal.statuses.size > 0) {
    for id in 0..@metal.size {
      @deliver_order(id)
      @deliver_status(id)
    }
  }

  for edit metal in @metal { metal.has_started_alone = false }
}

fn Farm.pass(edit self, seconds: Int) {
  @second += seconds
  @relay.advance(at_second(@second))
  @post_orders()
}

fn Farm.match_and_take(edit self, desk: Desk, wanted: MachineId) {
  for id in 0..@metal.size {
    if @relay.plant.machines[id].values is [value] { @command(desk, :set(id, 0, value)) }
  }

  @command(desk, :take_over(wanted))
}

fn Farm.suffer(edit self, fault: Fault) {
  match fault {
    :lose_desk(desk) => @relay.lose(:desk(desk), at_second(@second))
    :redial(id) => {
      @relay.lose(:machine(id), at_second(@second))
      @metal[id] = Metal {
        ..@metal[id],
        done_number: 0,
        sent_number: 0,
        orders: Deque(),
        statuses: Deque(),
      }

      @metal[id].speak()
    }
    :trip(id) => if @metal[id].is_running {
      @metal[id] = Metal { ..@metal[id], is_running: false, is_tripped: true }
      @metal[id].speak()
    }
    :start_alone(id) => {
      @metal[id] = Metal { ..@metal[id], is_running: true, has_started_alone: true }
      @metal[id].speak()
    }
  }

  @post_orders()
}

fn Farm.step(edit self, step: Step) {
  match step {
    :set(desk, id, value) => @command(desk, :set(id, 0, value))
    :take_over(desk, id) => @command(desk, :take_over(id))
    :match_and_take(desk, id) => @match_and_take(desk, id)
    :start(desk, id) => @command(desk, :start(id))
    :stop(desk, id) => @command(desk, :stop(id))
    :run_everything(desk) => {
      @deliver_everything()
      for id in 0..@metal.size { @match_and_take(desk, id) }
      for id in 0..@metal.size { @command(desk, :start(id)) }
    }
    :deliver_order(id) => @deliver_order(id)
    :deliver_status(id) => @deliver_status(id)
    :deliver_everything => @deliver_everything()
    :pass(seconds) => @pass(seconds)
    :fault(fault) => @suffer(fault)
  }
}

const pipes = [[doser_1, blower_1, selector], [doser_2, blower_2, selector]]

// Plays a day's events, and checks every handover and every running pipe on the way.
fn farm_after(steps: [Step]) -> Farm {
  var farm = Farm()
  farm.step(:run_everything(:shore_1))
  for step in steps {
    farm.step(step)
    operators = farm.relay.plant.operators
    for pipe in pipes {
      if pipe.any(id => farm.metal[id].is_running and not farm.metal[id].has_started_alone) {
        expect pipe.all(id => operators[id] == operators[selector])
      }
    }
  }

  farm
}

test "whatever has happened, the barge stops everything" (steps: [Step; 40]) {
  var farm = farm_after(steps)
  farm.command(:barge, :stop_all)
  for desk in [Desk.shore_1, Desk.shore_2] { farm.step(:run_everything(desk)) }
  farm.deliver_everything()
  expect not farm.metal.any(metal => metal.is_running)
}

test "whatever has happened, losing the desks stops everything in order" (steps: [Step; 40]) {
  var farm = farm_after(steps)
  farm.deliver_everything()
  farm.pass(20)  // Any earlier ordered stop ends.
  farm.deliver_everything()
  before = copy farm.metal
  for desk in Desk.all { farm.suffer(:lose_desk(desk)) }

  for second in 0..=10 {
    farm.deliver_everything()
    for [doser, blower, valve] in pipes {
      expect not farm.metal[doser].is_running
      if before[doser].is_running and before[blower].is_running {
        expect farm.metal[blower].is_running == (second < 10)
      }

      if before[valve].is_running and farm.metal[blower].is_running {
        expect farm.metal[valve].is_running
      }
    }

    farm.pass(1)
  }

  expect not farm.metal.any(metal => metal.is_running)
}

test "whatever has happened, feeding can start again" (steps: [Step; 40], desk: Desk) {
  var farm = farm_after(steps)
  farm.deliver_everything()
  farm.pass(20)
  farm.command(:barge, :unlock_all)
  farm.step(:run_everything(desk))
  farm.deliver_everything()
  expect farm.metal.all(metal => metal.is_running)
  expect farm.relay.plant.operators.all(operator => operator == desk)
}
