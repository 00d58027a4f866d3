// What the relay knows of one machine, and what it has told it. Who may tell it is up to the plant.
must only panic explicitly

import ./site { Level }

// All that a machine should be doing. Each order replaces the one before, so only the latest has to
// be delivered.
pub data Order { number: Int, is_run: Bool, values: List<Level> }

// A machine's account of itself. `number` is the last order that it has carried out, which tells
// a status that crossed an order on the wire from the answer to that order.
pub data Status { number: Int, is_running: Bool, values: List<Level> }

pub type Motion =
  | stopped
  | running
  | winding_down(deadline: MonotonicTime)  // It runs on until its turn in an ordered stop.
  | stopping                               // It has to stop, and hasn't yet said that it has.

pub type Machine {
  pub readonly motion: Motion = :stopped,
  pub readonly values: List<Level> = [],  // as last ordered or confirmed, whichever came later
  pub readonly reported_values: List<Level> = [],  // in its latest status
  pub readonly order: Order? = none,  // none while it's offline
  pub readonly confirmed_number: Int = 0,
  pub readonly stopped_at: MonotonicTime? = none,  // when it last came to rest
  pub readonly switch_number: Int = 0,  // the order that last switched between run and stop
  pub readonly stop_number: Int = 0,  // the order that last told it to stop, and didn't just set it
}
  // The order that goes out says what the relay wants.
  claim if @order is some(order) { order.is_run == (@motion is :running | :winding_down(_)) }
  claim if @order is some(order) and order.number != @confirmed_number { order.values == @values }
  claim if @order?.number == @confirmed_number { @reported_values == @values }
  claim 0 <= @confirmed_number <= (@order?.number else 0)
  claim 0 <= @switch_number <= (@order?.number else 0)
  // A new order has a new number, so no earlier status can pass for its answer.
  claim every pub method {
    if @order is some(order) and @order != old @order {
      order.number == ((old @order)?.number else 0) + 1
    }
  }
  claim every pub method {
    if @order is some(order) {
      @switch_number
        == if order.is_run == (old @order)?.is_run { old @switch_number } else { order.number }
    }
  }
  // Only the machine's own word confirms an order, or shows that it has come to rest.
  claim every pub method except [report] {
    (@order is none or @confirmed_number == old @confirmed_number)
      and ((old @motion) is :stopped or @motion is not :stopped)
      and @stopped_at == old @stopped_at
      and @reported_values == old @reported_values
  }

pub fn Machine.new() -> Machine { Machine {} }

pub fn Machine.is_online(self) -> Bool { @order is not none }

// Orders are numbered from 1 on each connection.
fn Machine.order_number(self) -> Int { @order?.number else 0 }

// Whether `values` is what the machine is really set to, with no order on its way.
pub fn Machine.is_steady(self) -> Bool {
  @order is some(order) and order.number == @confirmed_number
}

// Claims use this and `motion`, and not the helpers that the code decides by, so that a slip in one
// of those can't change the claims too.
pub spec fn Machine.has_confirmed_its_order(self) -> Bool {
  @order is some(order) and order.number == @confirmed_number
}

// Whether it may be moving.
pub fn Machine.is_active(self) -> Bool { @motion is not :stopped }

// Whether it has yet to confirm that it's to stand still. One that has stopped by itself is at rest
// already, but ignores `run` until it has had a stop.
pub fn Machine.owes_a_stop(self) -> Bool {
  @motion is :stopping or (@motion is :stopped and @confirmed_number < @switch_number)
}

// Whether it's meant to be moving, and has said on this connection that it is.
pub fn Machine.has_confirmed_its_start(self) -> Bool {
  @is_online() and @is_driven() and @confirmed_number >= @switch_number
}

// Whether the relay wants it to be moving.
pub fn Machine.is_driven(self) -> Bool { @motion.is_driven() }

fn Motion.is_driven(self) -> Bool { self is :running | :winding_down(_) }

fn Machine.send_order(edit self, motion: Motion, values: [Level]) {
  number = @order_number().checked_add(1) else panic("no connection lasts for 2^63 orders")
  if @order?.is_run != motion.is_driven() { @switch_number = number }
  @motion = motion
  @values = values
  @order = Order { number, is_run: motion.is_driven(), values }
}

fn Machine.send_stop(edit self, motion: Motion) {
  @send_order(motion, @values)
  @stop_number = @order_number()
}

// It isn't to run, and if it can be reached, it has a new order that says so.
pub spec fn Machine.was_told_to_stop(self, before: Machine) -> Bool {
  @motion is (:stopped | :stopping)
    and if before.order is some(earlier) {
      @order is some(order) and not order.is_run and order.number >= @stop_number > earlier.number
    }
}

// Either it had to stop, and was told to with its settings as they were, or it's untouched.
pub spec fn Machine.was_stopped_if(self, must_stop: Bool, before: Machine) -> Bool {
  if must_stop { @was_told_to_stop(before) and @values == before.values } else { self == before }
}

// It goes on as it was but for these values, which a new order carries unless it has them already.
pub spec fn Machine.was_set_to(self, values: [Level], before: Machine) -> Bool {
  if values == before.values { return self == before }
  @motion == before.motion and @values == values and @has_new_order(before)
}

// It's running at the settings that it had, and has a new order unless it was running already.
pub spec fn Machine.was_started(self, before: Machine) -> Bool {
  if before.motion is :running { return self == before }
  @motion is :running and @values == before.values and @has_new_order(before)
}

spec fn Machine.has_new_order(self, before: Machine) -> Bool {
  @order is some(order)
    and before.order is some(earlier)
    and order.number > earlier.number
    and order.values == @values
}

pub fn Machine.stop(edit self) {
  motion: Motion = if @is_active() { :stopping } else { :stopped }
  if @is_online() { @send_stop(motion) } else { @motion = motion }
}

// It's moving though it wasn't told to.
pub fn Machine.start_alone(edit self) {
  if @is_online() { @send_stop(:stopping) } else { @motion = :stopping }
}

pub fn Machine.wind_down(edit self, deadline: MonotonicTime) {
  if @motion is :running { @motion = :winding_down(deadline) }
}

pub fn Machine.start(edit self) { @send_order(:running, @values) }

pub fn Machine.adjust(edit self, values: [Level]) { @send_order(@motion, values) }

// Its motion stays as it was, since a machine that can't be heard may still be moving.
pub fn Machine.go_offline(edit self) {
  @order = none
  @confirmed_number = 0
  @switch_number = 0
  @stop_number = 0
}

pub fn Machine.could_confirm(self, number: Int) -> Bool {
  @confirmed_number <= number <= @order_number()
}

// It says that it's stopped, and didn't say so before it heard that it should start or stop.
pub spec fn Machine.is_shown_at_rest_by(self, status: Status) -> Bool {
  not status.is_running and (@motion is :stopped or status.number >= @switch_number)
}

pub spec fn Machine.is_shown_tripped_by(self, status: Status) -> Bool {
  @motion is :running and @is_shown_at_rest_by(status)
}

pub spec fn Machine.is_shown_starting_alone_by(self, status: Status) -> Bool {
  @motion is :stopped and status.is_running
}

pub spec fn Machine.has_heard(self, status: Status, before: Machine, now: MonotonicTime) -> Bool {
  motion: Motion = if before.is_shown_at_rest_by(status) {
    :stopped
  } else if before.is_shown_starting_alone_by(status) {
    :stopping
  } else {
    before.motion
  }

  // Its own word on its settings stands, unless an order that replaces them is on its way.
  values = if status.number == (before.order?.number else 0) {
    status.values
  } else {
    before.values
  }

  has_come_to_rest = motion is :stopped and before.motion is not :stopped
  has_acted_alone = motion != before.motion and before.motion is not :stopping

  @motion == motion
    and @values == values
    and @reported_values == status.values
    and @confirmed_number == status.number
    and @stopped_at == (if has_come_to_rest { now } else { before.stopped_at })
    and @order is not none
    and if has_acted_alone {
      @was_told_to_stop(before)
    } else {
      before.order is none or @order == before.order
    }
}

pub fn Machine.report(edit self, status: Status, now: MonotonicTime) {
  require @could_confirm(status.number)
  claim @has_heard(status, old self, now)

  motion = motion_after(@motion, status.is_running, status.number >= @switch_number)
  if @is_active() and motion is :stopped { @stopped_at = now }
  if status.number == @order_number() { @values = status.values }
  @confirmed_number = status.number
  @reported_values = status.values

  // A machine that started by itself is told to stop, and so is one that stopped by itself, or its
  // standing order would start it again.
  has_acted_alone = motion != @motion and @motion is not :stopping
  if has_acted_alone {
    @send_stop(motion)
  } else if @is_online() {
    @motion = motion
  } else {
    @send_order(motion, @values)
  }
}

table motion_after(motion: Motion, is_running: Bool, has_switched: Bool) -> Motion {
  :stopped | true  | _    => :stopping
  _        | false | true => :stopped
  _        | _     | _    => motion
}
