// A desk's `set`, `start` and `stop`, and the locks that the barge's stop leaves.
part of plant

fn Plant.is_locked_against(self, desk: Desk, id: MachineId) -> Bool {
  @locked.has(id) and desk is not :barge
}

spec fn Plant.differs_only_at(self, id: MachineId, before: Plant) -> Bool {
  @operators == before.operators and every other in 0..@machines.size {
    other == id
      or (@machines[other] == before.machines[other]
        and @locked.has(other) == before.locked.has(other))
  }
}

// Only a blower takes air away, and only from its own pipes.
spec fn Plant.has_taken_air_only_beside(self, id: MachineId, before: Plant) -> Bool {
  id < @machines.size and every other in 0..@machines.size {
    (@site.machines[id].kind is :blower and @site.shares_pipe(other, id))
      or @has_kept_its_air(other, before)
  }
}

pub spec fn Plant.accepts_set(
  self,
  desk: Desk,
  id: MachineId,
  at: Size,
  value: Level,
  moved_from: Level?,
) -> Bool {
  @site.machines.get(id) is some(equipment)
    and equipment.settings.get(at) is some(setting)
    and setting.min <= value <= setting.max
    and @operators[id] == desk
    and @machines[id].order is not none
    and (desk is :barge or not @locked.has(id))
    and @machines[id].values.get(at) is some(current)
    and (agrees(moved_from, setting, current) or agrees(value, setting, current))
    and (value == current
      or equipment.kind is not :selector
      or not is_on_a_loaded_pipe(@site, @feed, id))
}

// That one setting has the value, and nothing else about the machine has changed.
pub spec fn Plant.has_set(self, id: MachineId, at: Size, value: Level, before: Plant) -> Bool {
  id < @machines.size
    and @locked.has(id) == before.locked.has(id)
    and before.machines.get(id) is some(machine)
    and at < machine.values.size
    and @machines[id].was_set_to(machine.values.with_item_at(at, value), machine)
}

// `moved_from` is where the desk's lever stood just before, if that's known.
pub fn Plant.set(edit self, desk: Desk, id: MachineId, at: Size, value: Level, moved_from: Level?) {
  require id < @machines.size and at < @site.machines[id].settings.size
  claim succeeds == (old self).accepts_set(desk, id, at, value, moved_from)
  claim if fails {
    identical(self, old self)
  } else {
    @has_set(id, at, value, old self) and @differs_only_at(id, old self)
  }

  claim @has_taken_air_only_beside(id, old self)

  setting = @site.machines[id].settings[at]
  if not setting.allows(value) { fail Refusal.out_of_range }
  if @operators[id] != desk { fail Refusal.not_yours }
  if not @machines[id].is_online() { fail Refusal.offline }
  if @is_locked_against(desk, id) { fail Refusal.locked }
  range = window(setting, @machines[id].values[at])
  if not (range.matches(moved_from) or range.matches(value)) { fail Refusal.unmatched }

  var values = copy @machines[id].values
  values[at] = value

  // A desk that repeats its levers' positions mustn't keep the machine too busy to hand over.
  if values == @machines[id].values { return }
  is_selector = @site.machines[id].kind is :selector
  if is_selector and not pipes.are_clear(@site, @feed, id) { fail Refusal.loaded }
  @machines[id].adjust(values)
}

// Starting a machine makes its pipes run, so the desk has to hold everything on them already.
pub spec fn Plant.accepts_start(self, desk: Desk, id: MachineId) -> Bool {
  id < @machines.size
    and (@machines[id].motion is :running
      or (@machines[id].motion is :stopped
        and @machines[id].confirmed_number >= @machines[id].switch_number))
    and (desk is :barge or not @locked.has(id))
    and every other in 0..@machines.size {
      if other == id or @site.shares_pipe(id, other) {
        @operators[other] == desk
          and @machines[other].order is not none
          and @machines[other].motion is not :winding_down(_)
      }
    }
    and if @site.machines[id].kind is :doser and @machines[id].motion is :stopped {
      @is_ready_for_feed(id)
    }
}

pub spec fn Plant.has_started(self, id: MachineId, before: Plant) -> Bool {
  id < @machines.size
    and @differs_only_at(id, before)
    and @machines[id].was_started(before.machines[id])
}

pub fn Plant.start(edit self, desk: Desk, id: MachineId) {
  require id < @machines.size
  claim succeeds == (old self).accepts_start(desk, id)
  claim if fails { identical(self, old self) } else { @has_started(id, old self) }

  if @operators[id] != desk { fail Refusal.not_yours }
  if @is_locked_against(desk, id) { fail Refusal.locked }
  for other, machine in @machines {
    if other != id and not @site.shares_pipe(id, other) { continue }
    if @operators[other] != desk { fail Refusal.shared_pipe }
    if not machine.is_online() { fail Refusal.offline }
    if machine.motion is :winding_down(_) { fail Refusal.stopping }
  }

  // A stop can't be overtaken before the machine has carried it out.
  if @machines[id].owes_a_stop() { fail Refusal.stopping }
  if @machines[id].motion is :stopped {
    if @site.machines[id].kind is :doser { @check_ready_for_feed(id) }
    @machines[id].start()
  }

  @locked.swap_remove(id)
}

pub fn Plant.may_stop(self, desk: Desk, id: MachineId) -> Bool {
  require id < @machines.size

  desk is :barge or @operators[id] == desk
}

pub fn Plant.stop(edit self, desk: Desk, id: MachineId) {
  require id < @machines.size
  claim succeeds == (desk is :barge or (old @operators)[id] == desk)
  claim if fails or (desk is not :barge and (old @locked).has(id)) {
    identical(self, old self)
  } else {
    @machines[id].was_told_to_stop((old @machines)[id])
  }

  claim @locked.has(id) == (desk is :barge or (old @locked).has(id))
  claim @differs_only_at(id, old self) and @has_taken_air_only_beside(id, old self)

  if not @may_stop(desk, id) { fail Refusal.not_yours }

  // It has been told already, and another order could undo the crew's change by hand.
  if @is_locked_against(desk, id) { return }
  @machines[id].stop()
  if desk is :barge { @locked.add(id) }
}

pub fn Plant.unlock(edit self, desk: Desk, id: MachineId) {
  claim if desk is :barge { succeeds and not @locked.has(id) } else { identical(self, old self) }
  claim @differs_only_at(id, old self) and @machines == old @machines

  if desk is not :barge { fail Refusal.barge_only }
  @locked.swap_remove(id)
}
