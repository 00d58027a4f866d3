// Decides when a machine's latest order goes on the wire. An order that has been sent can't be
// taken back, and a stop would have to queue behind it, so the rest wait here and are skipped.
must only panic explicitly

import ./machine { Machine, Order }

// With two, a machine has its next order at hand as it finishes one.
const max_unconfirmed = 2

// A stop waits for no confirmation, so only this keeps a flood of stops from piling up.
const repeat_interval = 500ms

// What one connection has been sent.
pub type Pacer {
  pub readonly sent: Order? = none,  // the last order
  sent_at: MonotonicTime = MonotonicTime.distant_past(),
  unconfirmed: List<Int> = [],                       // the orders' numbers
  pub readonly next_stop_at: MonotonicTime? = none,  // if a repeated stop is waiting
}
  // All that follows the first two unconfirmed orders is stops.
  claim if @sent?.is_run == true { @unconfirmed.size <= 2 }

pub fn Pacer.new() -> Pacer { Pacer {} }

// Makes the machine's latest order the one that's `sent`, if it may go now. Returns whether that's
// a new order, which the caller has to write.
pub fn Pacer.follow(edit self, machine: Machine, now: MonotonicTime) -> Bool {
  claim result == (@sent != old @sent)
  claim @sent == old @sent or @sent == machine.order

  // A stop goes at once, unless the last order was a stop too. Then it's within half a second.
  claim if machine.order is some(order)
      and not order.is_run
      and machine.stop_number > ((old @sent)?.number else 0) {
    @sent == order
      or ((old @sent)?.is_run != true
        and @next_stop_at is some(time)
        and now < time <= old @sent_at + 500ms)
  }

  // A machine that has confirmed all that it was sent gets the latest.
  claim if machine.order is some(order)
      and (old @unconfirmed).all(number => number <= machine.confirmed_number) {
    @sent == order
  }

  @unconfirmed.retain(number => number > machine.confirmed_number)
  @next_stop_at = none
  order = machine.order else return false
  if order == @sent { return false }

  // Once the machine has its fill of orders, only a new stop may follow them.
  is_full = @unconfirmed.size >= max_unconfirmed
  has_new_stop = not order.is_run and machine.stop_number > (@sent?.number else 0)
  if is_full and not has_new_stop { return false }

  // So if it has even more, the last that it was sent is a stop already, and this one can wait.
  repeats_a_stop = @unconfirmed.size > max_unconfirmed
  if repeats_a_stop and now < @sent_at + repeat_interval {
    @next_stop_at = @sent_at + repeat_interval
    return false
  }

  @sent = order
  @sent_at = now
  @unconfirmed.push(order.number)
  true
}
