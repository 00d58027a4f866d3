// Decides when each machine's turn comes in an ordered stop.
must only panic explicitly

import ./machine { Machine }
import ./pipes { Feed }
import ./site { MachineId, Site }

// How long a stage gets to confirm its stop. A machine that's dead or stuck mustn't keep the later
// ones running with nobody watching.
const stage_time = 5s

// The longest that a machine runs on after an ordered stop begins.
pub fn longest_wait(site: Site, id: MachineId) -> Duration {
  require id < site.machines.size
  claim result <= site.purge_time + 10s
  claim if site.machines[id].kind is :doser { result == 0s }

  // A deadline that came sooner would cut the purge short, or stop the stages out of order.
  claim if site.machines[id].kind is :blower { result == site.purge_time + 5s }
  claim if site.machines[id].kind is :selector { result == site.purge_time + 10s }

  match site.machines[id].kind {
    :doser => 0s
    :blower => site.purge_time + stage_time
    :selector => site.purge_time + stage_time * 2
  }
}

// Stopping this machine leaves no feed in a pipe, and shuts no valve against a blower.
pub spec fn is_safe_to_stop(
  site: Site,
  machines: [Machine],
  feed: [Feed],
  id: MachineId,
  now: MonotonicTime,
) -> Bool {
  if machines.size != site.machines.size or id >= machines.size { return false }
  if site.machines[id].kind is :blower and pipes.is_on_a_loaded_pipe(site, feed, id) {
    return false
  }

  every other in 0..machines.size {
    if site.shares_pipe(id, other) {
      match (site.machines[id].kind, site.machines[other].kind) {
        (:blower | :selector, :doser) => machines[other].motion is :stopped
          and if machines[other].stopped_at is some(time) { time + site.purge_time <= now }
        (:selector, :blower) => machines[other].motion is :stopped
        else => true
      }
    }
  }
}

// It's in an ordered stop, and has reached its deadline or is safe to stop before it.
pub spec fn has_turn_come(
  site: Site,
  machines: [Machine],
  feed: [Feed],
  id: MachineId,
  now: MonotonicTime,
) -> Bool {
  id < machines.size
    and machines[id].motion is :winding_down(deadline)
    and (now >= deadline or is_safe_to_stop(site, machines, feed, id, now))
}

pub fn is_due(
  site: Site,
  machines: [Machine],
  feed: [Feed],
  id: MachineId,
  now: MonotonicTime,
) -> Bool {
  require machines.size == site.machines.size
    and feed.size == site.pipe_names.size
    and id < machines.size
  claim result == has_turn_come(site, machines, feed, id, now)

  :winding_down(deadline) = machines[id].motion else return false
  if now >= deadline { return true }
  if site.machines[id].kind is :blower and not pipes.are_clear(site, feed, id) { return false }
  every other in 0..machines.size {
    not waits_for(site, id, other) or is_out_of_the_way(site, other, machines[other], now)
  }
}

fn waits_for(site: Site, id: MachineId, other: MachineId) -> Bool {
  require id < site.machines.size and other < site.machines.size

  site.shares_pipe(id, other)
    and site.machines[other].kind.stop_stage < site.machines[id].kind.stop_stage
}

// A doser's feed is still in the pipe for a while after it has stopped.
fn is_out_of_the_way(site: Site, id: MachineId, machine: Machine, now: MonotonicTime) -> Bool {
  require id < site.machines.size

  if machine.is_active() { return false }
  stopped_at = machine.stopped_at else return true
  site.machines[id].kind is not :doser or now >= stopped_at + site.purge_time
}
