// Works out which machines have to change hands together.
must only panic explicitly

import ./machine { Machine }
import ./site { MachineId, Site }

// A pipe is running while any machine on it may be moving. Two idle machines on such a pipe are
// tied through the one that's moving.
spec fn share_a_running_pipe(site: Site, machines: [Machine], a: MachineId, b: MachineId) -> Bool {
  machines.size == site.machines.size
    and max(a, b) < machines.size
    and site.shares_pipe(a, b)
    and not (machines[a].motion is :stopped and machines[b].motion is :stopped)
}

fn are_tied(site: Site, machines: [Machine], a: MachineId, b: MachineId) -> Bool {
  require machines.size == site.machines.size and a < machines.size and b < machines.size

  site.shares_pipe(a, b) and (machines[a].is_active() or machines[b].is_active())
}

// None of these members is tied to a machine outside the group.
spec fn is_closed(
  site: Site,
  machines: [Machine],
  members: [MachineId],
  group: [MachineId],
) -> Bool {
  every member in members {
    every other in 0..machines.size {
      if share_a_running_pipe(site, machines, member, other) { group.has(other) }
    }
  }
}

// Each member after the first is tied to an earlier one.
pub spec fn is_chain(site: Site, machines: [Machine], members: [MachineId]) -> Bool {
  every at in 1..members.size {
    any earlier in 0..at {
      share_a_running_pipe(site, machines, members[earlier], members[at])
    }
  }
}

// Returns `id`, and then each machine that a chain of running pipes ties to it.
pub fn group_of(site: Site, machines: [Machine], id: MachineId) -> List<MachineId> {
  require machines.size == site.machines.size and id < machines.size
  claim never panics
  claim terminates
  claim result.size > 0 and result[0] == id
  claim every member in result { member < machines.size }

  // Nothing is left behind, and nothing is dragged along without a reason.
  claim is_closed(site, machines, result, result)
  claim is_chain(site, machines, result)

  var members: List<MachineId> = [id]
  var is_member = List.filled(machines.size, false), done = 0
  is_member[id] = true
  while done < members.size {
    invariant members.size == is_member.count(each => each)
    invariant every each in 0..machines.size { is_member[each] == members.has(each) }
    invariant is_closed(site, machines, members[..done], members)
    invariant is_chain(site, machines, members)
    decreases machines.size - done

    member = members[done]
    for other in 0..machines.size {
      invariant members.size == is_member.count(each => each)
      invariant done < members.size and members[done] == member

      // Adding a member keeps all that the outer loop relies on.
      invariant is_closed(site, machines, members[..done], members)
        and is_chain(site, machines, members)
        and every each in 0..machines.size { is_member[each] == members.has(each) }

      invariant every each in 0..other {
        if share_a_running_pipe(site, machines, member, each) { is_member[each] }
      }

      if not is_member[other] and are_tied(site, machines, member, other) {
        is_member[other] = true
        members.push(other)
      }
    }

    done += 1
  }

  members
}

// A group depends only on which machines are at rest, so an ordered stop doesn't change it as it
// begins.
pub proof fn group_is_kept(site: Site, before: [Machine], after: [Machine], id: MachineId) {
  require before.size == site.machines.size and after.size == before.size and id < before.size
  require every each in 0..before.size {
    (before[each].motion is :stopped) == (after[each].motion is :stopped)
  }

  claim every other in 0..before.size {
    group_of(site, before, id).has(other) == group_of(site, after, id).has(other)
  }

  earlier = group_of(site, before, id)
  later = group_of(site, after, id)
  chain_stays_inside(site, before, earlier, earlier.size, later)
  chain_stays_inside(site, before, later, later.size, earlier)
}

proof fn chain_stays_inside(
  site: Site,
  machines: [Machine],
  chain: [MachineId],
  count: Int,
  group: [MachineId],
) {
  require 0 <= count <= chain.size and chain.size > 0 and group.has(chain[0])
  require is_chain(site, machines, chain) and is_closed(site, machines, group, group)
  claim every at in 0..count { group.has(chain[at]) }

  if count > 0 { chain_stays_inside(site, machines, chain, count - 1, group) }
}
