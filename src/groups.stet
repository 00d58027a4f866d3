// Works out which machines have to change hands together.
must only panic explicitly

import ./machine { Machine }
import ./site { MachineId, Site }

// A pipe is running while any machine on it may be moving. Two idle machines on such a pipe are
// tied through the one that's moving.
spec fn share_a_running_pipe(site: Site, machines: [Machine], a: MachineId, b: MachineId) -> Bool {
  machines.size == site.machines.size
    and max(a, b) < machines.size
    and site.shares_pipe(a, b)
    and not (machines[a].motion is :stopped and machines[b].motion is :stopped)
}

fn are_tied(site: Site, machines: [Machine], a: MachineId, b: MachineId) -> Bool {
  require machines.size == site.machines.size and a < machines.size and b < machines.size

  site.shares_pipe(a, b) and (machines[a].is_active() or machines[b].is_active())
}

// Each member after the first is tied to an earlier one.
pub spec fn is_chain(site: Site, machines: [Machine], members: [MachineId]) -> Bool {
  every at in 1..members.size {
    any earlier in 0..at {
      share_a_running_pipe(site, machines, members[earlier], members[at])
    }
  }
}

// Returns `id`, and then each machine that a chain of running pipes ties to it.
pub fn group_of(site: Site, machines: [Machine], id: MachineId) -> List<MachineId> {
  require machines.size == site.machines.size and id < machines.size
  claim result.size > 0 and result[0] == id
  claim every member in result { member < machines.size }

  // Nothing is left behind, and nothing is dragged along without a reason.
  claim every member in result {
    every other in 0..machines.size {
      if share_a_running_pipe(site, machines, member, other) { result.has(other) }
    }
  }

  claim is_chain(site, machines, result)

  var members: List<MachineId> = [id]
  var is_member = List.filled(machines.size, false), done = 0
  is_member[id] = true
  while done < members.size {
    member = members[done]
    for other in 0..machines.size {
      if not is_member[other] and are_tied(site, machines, member, other) {
        is_member[other] = true
        members.push(other)
      }
    }

    done += 1
  }

  members
}
