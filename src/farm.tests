// A pretend farm, whose machines are on slow wires. It judges the relay by what those machines
// really do, which can differ from what the relay believes.
//
// Its machines are handed every order that the relay issues, without going through the pacer, and
// `skip_order` stands in for one that the pacer would hold back. So nothing here tests when an
// order is sent. scenes/slow_machines.tests does that.
import ./machine { Order, Status }
import ./protocol { Command }
import ./relay { Relay, Reply }
import ./sample { Layout, at_second, low_floor_site }
import ./site { Desk, Kind, Level, MachineId, Site }

pub type Id = Int where 0 <= it <= 5
pub type At = Int where 0 <= it <= 2  // It wraps around, on a machine that has fewer settings.
pub type Value = Int where 1 <= it <= 8

pub type Step =
  | set(Desk, Id, At, Value)
  | bad_set(Desk, Id, At)
  | request(Desk, Id)
  | take_over(Desk, Id)
  | match_and_take(Desk, Id)
  | release(Desk, Id)
  | release_all(Desk)
  | start(Desk, Id)
  | stop(Desk, Id)
  | stop_all(Desk)
  | finish(Desk, Id)
  | finish_all(Desk)
  | unlock(Desk, Id)
  | cleared(Desk, Id)  // the machine's first pipe
  | start_everything(Desk)
  | run_everything(Desk)
  | drift(Id, At, Value)  // The machine changes its own setting.
  | skip_order(Id)
  | deliver_order(Id)
  | deliver_status(Id)
  | deliver_everything
  | pass(seconds: Value)
  | fault(Fault)

pub type Fault = lose_desk(Desk) | redial(Id) | trip(Id) | start_alone(Id) | start_garbled(Id)

// A machine as it really is, and what's on its two wires.
pub data Metal {
  is_running: Bool = false,
  is_tripped: Bool = false,         // It ignores `run` until it has had a `stop`.
  has_started_alone: Bool = false,  // and the relay may not have heard
  values: List<Level>,
  heard_values: List<Level> = [],  // in the last status that reached the relay
  has_drifted: Bool = false,       // and the relay may not have heard
  is_locked: Bool = false,         // The barge has stopped it, and hasn't taken that back.
  done_number: Int = 0,
  sent_number: Int = 0,
  start_number: Int? = none,  // of the order that started it, unless it's been told to stop since
  running_number: Int? = none,  // in the last status that reached the relay, if that said running
  pens: List<List<Level>> = [],  // what its selectors had last said when it was told to start
  orders: Deque<Order> = Deque(),
  statuses: Deque<Status> = Deque(),
}

fn Metal.speak(edit self) {
  @statuses.push_back(Status { number: @done_number, is_running: @is_running, values: @values })
}

// A plain model of a pipe, which counts the seconds of a purge.
type Pipe { name: Text, is_loaded: Bool = false, seconds_blown: Int? = none }

fn Pipe.blow(edit self, seconds: Int, purge_seconds: Int) {
  total = (@seconds_blown else 0) + seconds
  @seconds_blown = total
  if total >= purge_seconds { @is_loaded = false }
}

pub data Farm {
  site: Site,
  relay: Relay,
  metal: List<Metal>,
  pipes: List<Pipe>,
  levers: Map<(Desk, MachineId, Size), Level> = Map(),  // what each desk has reported
  second: Int = 0,
}

pub fn Farm.new(site: Site) -> Farm {
  var metal =
    site.machines.map(equipment => Metal { values: List.filled(equipment.settings.size, 5) })
  for edit each in metal { each.speak() }
  names = Set.of(site.machines.flat_map(equipment => equipment.pipes)).keys()
  Farm { site, relay: Relay(site), metal, pipes: names.map(name => Pipe { name }) }
}

// Returns the machines that have a pipe in common with this one.
pub fn Farm.neighbors(self, id: MachineId) -> List<MachineId> {
  List.filled_by(@metal.size, other => Size(other)).filter(other => {
    @site.machines[other].pipes.any(pipe => @site.machines[id].pipes.has(pipe))
  })
}

pub fn Farm.on_pipe(self, pipe: Str, kind: Kind) -> List<MachineId> {
  List.filled_by(@metal.size, id => Size(id)).filter(id => {
    @site.machines[id].kind == kind and @site.machines[id].pipes.any(name => name == pipe)
  })
}

pub fn Farm.is_running_beside(self, id: MachineId, kind: Kind) -> Bool {
  @neighbors(id).any(other => @site.machines[other].kind == kind and @metal[other].is_running)
}

fn Farm.selectors_of(self, id: MachineId) -> List<MachineId> {
  @neighbors(id).filter(other => @site.machines[other].kind is :selector)
}

fn Farm.heard_pens(self, id: MachineId) -> List<List<Level>> {
  @selectors_of(id).map(other => @metal[other].heard_values)
}

fn Farm.has_air(self, pipe: Str) -> Bool {
  @on_pipe(pipe, :blower).any(id => {
    metal = @metal[id]
    start_number = metal.start_number else return false
    running_number = metal.running_number else return false
    if running_number < start_number { return false }
    for at, setting in @site.machines[id].settings {
      lowest = min(@relay.plant.machines[id].values[at], metal.heard_values[at])
      if setting.floor is some(floor) and lowest < floor { return false }
    }

    true
  })
}

fn Farm.is_dosing(self, pipe: Str) -> Bool {
  @on_pipe(pipe, :doser).any(id => @relay.plant.machines[id].motion is not :stopped)
}

pub fn Farm.has_loaded_pipe(self, id: MachineId) -> Bool {
  @pipes.any(pipe => pipe.is_loaded and @site.machines[id].pipes.any(name => name == pipe.name))
}

fn Farm.follow_pipes(edit self) {
  for at in 0..@pipes.size {
    name = copy @pipes[at].name
    if @is_dosing(name) {
      @pipes[at] = Pipe { name, is_loaded: true }
    } else if @has_air(name) {
      @pipes[at].blow(0, @site.purge_time.seconds())
    } else {
      @pipes[at].seconds_blown = none
    }
  }
}

pub fn Farm.pipe_lines(self) -> List<Text> {
  @pipes.map(pipe => {
    air = if @has_air(pipe.name) { "air" } else { "still" }
    "pipe {pipe.name} {air} {if pipe.is_loaded { "loaded" } else { "clear" }}"
  })
}

// Puts each new order on its machine's wire at once, with no pacer.
fn Farm.post_orders(edit self) {
  for id, machine in @relay.plant.machines {
    if machine.order is some(order) and order.number != @metal[id].sent_number {
      expect not (order.is_run and @metal[id].is_locked)
      @metal[id].sent_number = order.number
      if @metal[id].start_number is none { @metal[id].pens = @heard_pens(id) }
      @metal[id].start_number = if order.is_run {
        @metal[id].start_number else order.number
      } else {
        none
      }

      @metal[id].orders.push_back(order)
    }
  }

  @follow_pipes()
  for pipe in @pipes {
    is_told_to_feed = @on_pipe(pipe.name, :doser).any(id => @metal[id].start_number is not none)
    expect @has_air(pipe.name) or not is_told_to_feed
  }

  // A doser is only ever told to feed the pens that it began with, through selectors that are
  // online.
  for id, metal in @metal {
    if @site.machines[id].kind is not :doser or metal.start_number is none { continue }
    expect @heard_pens(id) == metal.pens
    expect @selectors_of(id).all(other => @metal[other].sent_number > 0)
  }
}

pub fn Farm.command(edit self, desk: Desk, command: Command) {
  before = copy self
  reply = @relay.handle(:command(desk, command), at_second(@second))
  match (desk, command) {
    (_, :set(id, at, value)) => @levers[(desk, id, at)] = value
    (_, :bad_set(id, at)) => _ = @levers.swap_remove((desk, id, at))
    (:barge, :stop(id)) => @metal[id].is_locked = true
    (:barge, :unlock(id) | :start(id)) if reply is :done => @metal[id].is_locked = false
    (:barge, :stop_all | :unlock_all) => for edit metal in @metal {
      metal.is_locked = command is :stop_all
    }
    (:barge, :cleared(pipe)) => {
      expect reply
        == if @is_dosing(@pipes[pipe].name) { Reply.refused(:dosing) } else { Reply.done }
      if reply is :done { @pipes[pipe].is_loaded = false }
    }
    else => {}
  }

  @post_orders()
  for id, equipment in @site.machines {
    if equipment.kind is :selector and before.has_loaded_pipe(id) {
      expect @relay.plant.machines[id].values == before.relay.plant.machines[id].values
    }
  }

  // If the relay has heard all that a machine has said, it doesn't start one that would ignore it.
  // Any earlier order may be skipped.
  for id, metal in @metal {
    if @relay.plant.machines[id].is_driven() and not before.relay.plant.machines[id].is_driven() {
      expect not (metal.is_tripped and metal.statuses.is_empty())
    }
  }

  if command is :release(_) | :release_all { return @check_release(desk, command, reply, before) }
  for id, operator in @relay.plant.operators {
    if operator == before.relay.plant.operators[id] { continue }
    expect operator == desk and before.metal[id].orders.is_empty()
    @check_handover(desk, id)
  }
}

fn Farm.release_reply(self, desk: Desk, id: MachineId) -> Reply {
  plant = @relay.plant
  if plant.operators[id] != desk { return :refused(:not_yours) }
  if plant.machines[id].motion is not :stopped { return :refused(:moving) }
  is_pipe_running = @neighbors(id).any(other => plant.machines[other].motion is not :stopped)
  if is_pipe_running { :refused(:shared_pipe) } else { :done }
}

fn Farm.check_release(self, desk: Desk, command: Command, reply: Reply, before: Farm) {
  expect reply == if command is :release(id) { before.release_reply(desk, id) } else { Reply.done }
  for id, operator in before.relay.plant.operators {
    is_named = command is :release_all or command == :release(id)
    is_released = is_named and before.release_reply(desk, id) is :done
    expect @relay.plant.operators[id] == if is_released { none } else { operator }
  }

  expect @metal == before.metal
  expect Desk.all.all(each => @relay.panel(each) == before.relay.panel(each))
}

fn Farm.check_handover(self, desk: Desk, id: MachineId) {
  metal = @metal[id]
  settings = @site.machines[id].settings
  levers = List.filled_by(settings.size, at => {
    @levers.get((desk, id, at)) else panic("it was taken with no lever")
  })

  // No relay could match a change whose status is still on the wire.
  values = if metal.has_drifted { metal.heard_values } else { metal.values }
  for at, setting in settings { expect (levers[at] - values[at]).abs() <= setting.tolerance }
  expect metal.orders.is_empty()
}

fn Farm.deliver_order(edit self, id: MachineId) {
  edit metal = @metal[id]
  order = metal.orders.pop_front() else return
  if not order.is_run { metal.is_tripped = false }
  metal.is_running = order.is_run and not metal.is_tripped
  metal.values = order.values
  metal.done_number = order.number
  metal.speak()
}

pub fn Farm.deliver_status(edit self, id: MachineId) {
  status = @metal[id].statuses.pop_front() else return
  @metal[id].heard_values = status.values
  @metal[id].running_number = if status.is_running { status.number } else { none }
  if @metal[id].statuses.is_empty() { @metal[id].has_drifted = false }
  expect @relay.handle(:status(id, status), at_second(@second)) == :done

  // If a purge takes no time, this status can clear a pipe before the orders that it leads to.
  @follow_pipes()
  @post_orders()
}

pub fn Farm.deliver_everything(edit self) {
  while @metal.any(metal => metal.orders.size + metal.statuses.size > 0) {
    for id in 0..@metal.size {
      @deliver_order(id)
      @deliver_status(id)
    }
  }

  for edit metal in @metal { metal.has_started_alone = false }

  // With nothing left on the wires, the relay knows just what each machine is doing.
  for id, machine in @relay.plant.machines {
    expect machine.is_steady() and machine.values == @metal[id].values
    expect machine.is_active() == @metal[id].is_running
  }

  // And no doser is really feeding a pipe that's really still.
  for pipe in @pipes {
    if @on_pipe(pipe.name, :doser).any(id => @metal[id].is_running) {
      expect @on_pipe(pipe.name, :blower).any(id => {
        @metal[id].is_running and @site.machines[id].reaches_floors(@metal[id].values)
      })
    }
  }
}

pub fn Farm.pass(edit self, seconds: Int) {
  @second += seconds
  for edit pipe in @pipes {
    if pipe.seconds_blown is not none { pipe.blow(seconds, @site.purge_time.seconds()) }
  }

  @relay.advance(at_second(@second))
  @post_orders()
}

fn Farm.match_and_take(edit self, desk: Desk, wanted: MachineId) {
  for id in 0..@metal.size {
    for at, value in copy @relay.plant.machines[id].values { @command(desk, :set(id, at, value)) }
  }

  @command(desk, :take_over(wanted))
}

fn Farm.drift(edit self, id: MachineId, at: Size, value: Level) {
  if not @site.machines[id].settings[at].allows(value) { return }
  @metal[id].values[at] = value
  @metal[id].has_drifted = true
  @metal[id].speak()
}

fn Farm.position(self, id: MachineId, at: At) -> Size? {
  count = @site.machines[id].settings.size
  if count == 0 { none } else { at % count }
}

pub fn Farm.suffer(edit self, fault: Fault) {
  match fault {
    :lose_desk(desk) => {
      @relay.lose(:desk(desk), at_second(@second))
      @levers.retain((key, _) => key.0 != desk)
    }
    :redial(id) => {
      @relay.lose(:machine(id), at_second(@second))
      @metal[id] = Metal {
        ..@metal[id],
        done_number: 0,
        sent_number: 0,
        start_number: none,
        running_number: none,
        orders: Deque(),
        statuses: Deque(),
      }

      @metal[id].speak()
    }
    :trip(id) => if @metal[id].is_running {
      @metal[id] = Metal { ..@metal[id], is_running: false, is_tripped: true }
      @metal[id].speak()
    }
    :start_alone(id) => {
      @metal[id] = Metal { ..@metal[id], is_running: true, has_started_alone: true }
      @metal[id].speak()
    }
    // It says so in a status that's refused, and then dials in again.
    :start_garbled(id) => {
      while not @metal[id].statuses.is_empty() { @deliver_status(id) }
      @metal[id] = Metal { ..@metal[id], is_running: true, has_started_alone: true }
      _ = @relay.handle(:running(id), at_second(@second))
      @post_orders()
      @suffer(:redial(id))
      expect @relay.plant.machines[id].motion is not :stopped
    }
  }

  @post_orders()
}

pub fn Farm.step(edit self, step: Step) {
  match step {
    :set(desk, id, at, value) => if @position(id, at) is some(position) {
      @command(desk, :set(id, position, value))
    }
    :bad_set(desk, id, at) => if @position(id, at) is some(position) {
      @command(desk, :bad_set(id, position))
    }
    :request(desk, id) => @command(desk, :request(id))
    :take_over(desk, id) => @command(desk, :take_over(id))
    :match_and_take(desk, id) => @match_and_take(desk, id)
    :release(desk, id) => @command(desk, :release(id))
    :release_all(desk) => @command(desk, :release_all)
    :start(desk, id) => @command(desk, :start(id))
    :stop(desk, id) => @command(desk, :stop(id))
    :stop_all(desk) => @command(desk, :stop_all)
    :finish(desk, id) => @command(desk, :finish(id))
    :finish_all(desk) => @command(desk, :finish_all)
    :unlock(desk, id) => @command(desk, :unlock(id))
    :cleared(desk, id) => if @site.machines[id].pipes.first() is some(name) {
      @type_line(desk, "cleared {name}")
    }
    :start_everything(desk) => {
      @deliver_everything()
      for id in 0..@metal.size { @match_and_take(desk, id) }
      for id in 0..@metal.size { @command(desk, :start(id)) }
    }
    // The dosers can start only once their blowers have confirmed.
    :run_everything(desk) => for _ in 0..2 { @step(:start_everything(desk)) }
    :drift(id, at, value) => if @position(id, at) is some(position) { @drift(id, position, value) }
    :skip_order(id) => if @metal[id].orders.size > 1 { _ = @metal[id].orders.pop_front() }
    :deliver_order(id) => @deliver_order(id)
    :deliver_status(id) => @deliver_status(id)
    :deliver_everything => @deliver_everything()
    :pass(seconds) => @pass(seconds)
    :fault(fault) => @suffer(fault)
  }
}

// Plays a day's events, on the sample farm and on a drawn one, and checks every handover and every
// pipe on the way.
pub fn farm_after(layout: Layout, steps: [Step]) -> Farm {
  var farm = Farm(if each(true, false) { low_floor_site() } else { layout.site() })
  farm.step(:run_everything(:shore_1))
  for step in steps {
    farm.step(step)
    expect farm.relay.plant.feed.map(feed => feed is not :clear)
      == farm.pipes.map(pipe => pipe.is_loaded)
    operators = farm.relay.plant.operators
    for id, metal in farm.metal {
      if metal.is_running and not metal.has_started_alone {
        expect farm.neighbors(id).all(other => operators[other] == operators[id])
      }
    }
  }

  farm
}

// Waits until any ordered stop has ended.
pub fn Farm.settle(edit self) {
  @deliver_everything()
  @pass(@site.purge_time.seconds() + 10)
  @deliver_everything()
}

pub fn Farm.type_line(edit self, desk: Desk, line: Str) {
  :command(sender, command) =
    protocol.parse(@site, :desk(desk), line) else panic("it isn't a command")
  @command(sender, command)
}
