// How a machine changes hands, by a `take` or a `release`.
part of plant

spec fn Plant.is_matched(self, id: MachineId, controls: Controls) -> Bool {
  id < @machines.size
    and @machines[id].has_confirmed_its_order()
    and controls.agree_with(id, @site.machines[id].settings, @machines[id].values)
}

// Fails with what keeps a desk that has these levers from taking this machine.
pub fn Plant.match_controls(self, id: MachineId, controls: Controls) {
  require id < @machines.size
  claim succeeds == @is_matched(id, controls)

  machine = @machines[id]
  if not machine.is_online() { fail Refusal.offline }
  if not machine.is_steady() { fail Refusal.busy }
  if not controls.all_match(id, @site.machines[id].settings, machine.values) {
    fail Refusal.unmatched
  }
}

// A machine changes hands only to this desk, and only if it was matched.
pub spec fn Plant.is_fair_handover(
  self,
  id: MachineId,
  desk: Desk,
  controls: Controls,
  before: Plant,
) -> Bool {
  if id >= @machines.size or id >= before.machines.size { return false }
  @operators[id] == before.operators[id]
    or (@operators[id] == desk and before.is_matched(id, controls))
}

pub spec fn Plant.are_matched(self, members: [MachineId], controls: Controls) -> Bool {
  every member in members { @is_matched(member, controls) }
}

pub spec fn Plant.has_handed_group_to(self, desk: Desk, id: MachineId, before: Plant) -> Bool {
  @operators.size == before.operators.size
    and id < @operators.size
    and every other in 0..@operators.size {
      @operators[other] == if before.group(id).has(other) { desk } else { before.operators[other] }
    }
}

// Gives the desk this machine's whole group, or none of it. The machines are sent nothing, since
// an order could undo a change whose status is still on its way.
pub fn Plant.take_over(edit self, desk: Desk, id: MachineId, controls: Controls) {
  require id < @machines.size
  spec is_newcomer = (old @operators)[id] != desk
  claim succeeds == (not is_newcomer or (old self).are_matched((old self).group(id), controls))
  claim if succeeds and is_newcomer {
    @has_handed_group_to(desk, id, old self)
  } else {
    identical(self, old self)
  }

  claim every other in 0..@machines.size { @is_fair_handover(other, desk, controls, old self) }
  claim @machines == old @machines

  if @operators[id] == desk { return }
  members = @group(id)
  proof sharing_is_mutual(@site)

  // The whole group has one operator, so the newcomer holds none of it yet.
  proof has_one_operator(self, members, members.size)
  for member in members { @match_controls(member, controls) }
  assign(edit @operators, members, desk)
}

// The desk holds it, and neither it nor anything on its pipes may be moving.
pub spec fn Plant.accepts_release(self, desk: Desk, id: MachineId) -> Bool {
  id < @machines.size and @operators[id] == desk and every other in 0..@machines.size {
    if other == id or @site.shares_pipe(id, other) { @machines[other].motion is :stopped }
  }
}

pub spec fn Plant.differs_only_in_operators(self, before: Plant) -> Bool {
  identical(@machines, before.machines)
    and identical(@locked, before.locked)
    and identical(@feed, before.feed)
}

pub fn Plant.release(edit self, desk: Desk, id: MachineId) {
  require id < @machines.size
  claim succeeds == (old self).accepts_release(desk, id)
  claim if fails {
    identical(self, old self)
  } else {
    @operators == (old @operators).with_item_at(id, none) and @differs_only_in_operators(old self)
  }

  if @operators[id] != desk { fail Refusal.not_yours }
  if @machines[id].is_active() { fail Refusal.moving }

  // A running pipe has one operator, even for the machines on it that stand still.
  for other, machine in @machines {
    if machine.is_active() and @site.shares_pipe(id, other) { fail Refusal.shared_pipe }
  }

  @operators[id] = none
}

pub fn Plant.release_all(edit self, desk: Desk) {
  claim @differs_only_in_operators(old self)
  claim every id in 0..@machines.size {
    @operators[id] == if (old self).accepts_release(desk, id) { none } else { (old @operators)[id] }
  }

  for id in 0..@machines.size {
    invariant every each in 0..@machines.size {
      is_released = each < id and (old self).accepts_release(desk, each)
      @operators[each] == if is_released { none } else { (old @operators)[each] }
    }

    @release(desk, id) catch _ {}  // One that's refused stays as it is.
  }
}
