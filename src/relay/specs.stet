// The terms that the relay's claims use. None of this runs, and the code mustn't be merged with it.
part of relay

// ---- Desks and their commands

spec fn Relay.controls_of(self, desk: Desk) -> Controls { @panels[Int(desk)].controls.value }

spec fn asks_to_stop(command: Command, id: MachineId) -> Bool {
  command is :stop_all or (command is :stop(named) and named == id)
}

spec fn asks_to_release(command: Command, id: MachineId) -> Bool {
  command is :release_all or (command is :release(named) and named == id)
}

spec fn lifts_lock(message: Message, id: MachineId) -> Bool {
  message is :command(:barge, :unlock_all)
    or (message is :command(:barge, :unlock(named) | :start(named)) and named == id)
}

// ---- Stops

// The desk may stop it, but it's offline.
spec fn is_out_of_reach(plant: Plant, desk: Desk, id: MachineId) -> Bool {
  id < plant.machines.size
    and (desk is :barge or plant.operators[id] == desk)
    and plant.machines[id].order is none
}

// It has been told to stop just if the desk's stop counts there, and the barge's has locked it.
spec fn has_stopped_if_allowed(plant: Plant, before: Plant, desk: Desk, id: MachineId) -> Bool {
  id < plant.machines.size
    and id < before.machines.size
    and plant.machines[id].values == before.machines[id].values
    and plant.locked.has(id) == (desk is :barge or before.locked.has(id))
    and if desk is :barge or (before.operators[id] == desk and not before.locked.has(id)) {
      plant.machines[id].was_told_to_stop(before.machines[id])
    } else {
      plant.machines[id] == before.machines[id]
    }
}

// ---- Settings, and what a command leaves alone

// Each setting that has changed had its lever within tolerance of it, before the command or after.
spec fn Relay.has_moved_in_step(self, desk: Desk, id: MachineId, before: Relay) -> Bool {
  if id >= @plant.machines.size or id >= before.plant.machines.size { return false }
  settings = before.plant.site.machines[id].settings
  values = before.plant.machines[id].values
  every at in 0..min(settings.size, values.size) {
    @plant.machines[id].values.get(at) == values[at]
      or is_near(before.controls_of(desk).lever(id, at), values[at], settings[at].tolerance)
      or is_near(@controls_of(desk).lever(id, at), values[at], settings[at].tolerance)
  }
}

spec fn is_near(lever: Level?, value: Level, tolerance: Level) -> Bool {
  lever is some(position) and value - tolerance <= position <= value + tolerance
}

// No desk's levers or machines are different, and no purge has been cut short or put off.
spec fn Relay.has_kept_desks_and_purges(self, before: Relay, now: MonotonicTime) -> Bool {
  identical(@panels, before.panels)
    and @plant.operators == before.plant.operators
    and every pipe in 0..@plant.feed.size { @plant.has_timed_purge(pipe, before.plant, now) }
}

// The other machines are as they were, but for dosers that have lost their air. Those are the
// desk's own, unless it's the barge.
spec fn has_spared_the_rest(plant: Plant, before: Plant, desk: Desk, named: MachineId) -> Bool {
  plant.machines.size == before.machines.size and every id in 0..plant.machines.size {
    id == named
      or (plant.has_followed_its_air(id, before)
        and plant.locked.has(id) == before.locked.has(id)
        and (desk is :barge
          or plant.operators[id] == desk
          or plant.machines[id] == before.machines[id]))
  }
}

// ---- Ordered stops

// If it was running, it's untouched.
spec fn runs_on(plant: Plant, before: Plant, id: MachineId) -> Bool {
  id < plant.machines.size
    and id < before.machines.size
    and if before.machines[id].motion is :running { plant.machines[id] == before.machines[id] }
}

// An ordered stop has begun, whether for a `finish` or a fault. If the machine was running, it's
// stopping if it's part of that, and otherwise it's untouched.
spec fn stops_in_order_or_runs_on(
  plant: Plant,
  before: Plant,
  id: MachineId,
  is_part: Bool,
  now: MonotonicTime,
) -> Bool {
  if is_part { plant.has_begun_to_stop(id, before, now) } else { runs_on(plant, before, id) }
}

// A `finish` starts, sets, locks and unlocks nothing. It touches a machine that's locked, or isn't
// the desk's, only if that was due to stop anyway.
spec fn is_finish_confined_to(plant: Plant, before: Plant, desk: Desk, now: MonotonicTime) -> Bool {
  plant.has_started_nothing(before) and every id in 0..plant.machines.size {
    plant.machines[id].values == before.machines[id].values
      and plant.locked.has(id) == before.locked.has(id)
      and ((plant.operators[id] == desk and not before.locked.has(id))
        or is_untouched_unless_due(plant, before, id, now))
  }
}

// It's untouched, unless it was in an ordered stop already and its turn has come.
spec fn is_untouched_unless_due(
  plant: Plant,
  before: Plant,
  id: MachineId,
  now: MonotonicTime,
) -> Bool {
  id < plant.machines.size
    and id < before.machines.size
    and if before.machines[id].motion is :winding_down(_) {
      plant.has_advanced(id, before, now)
    } else {
      plant.machines[id] == before.machines[id]
    }
}

// ---- Statuses

// The record has what the sender really said, and no other machine is confirmed, set or at rest
// because of it.
spec fn has_recorded(plant: Plant, before: Plant, sender: MachineId, status: Status) -> Bool {
  plant.machines.size == before.machines.size and every id in 0..plant.machines.size {
    machine = plant.machines[id]
    earlier = before.machines[id]
    if id == sender {
      is_latest = status.number == (earlier.order?.number else 0)
      machine.confirmed_number == status.number
        and machine.reported_values == status.values
        and machine.values == (if is_latest { status.values } else { earlier.values })
        and (machine.motion is :stopped) == earlier.is_shown_at_rest_by(status)
    } else {
      machine.confirmed_number == earlier.confirmed_number
        and machine.reported_values == earlier.reported_values
        and machine.values == earlier.values
        and (machine.motion is :stopped) == (earlier.motion is :stopped)
    }
  }
}

// If a machine trips or starts by itself, it's told to stop, and all that's tied to it begins an
// ordered stop. Whatever else is running goes on, except a doser that has lost its air, or whose
// selector says that it isn't where the board has it.
spec fn follows_from_status(
  plant: Plant,
  before: Plant,
  sender: MachineId,
  status: Status,
  now: MonotonicTime,
) -> Bool {
  if sender >= plant.machines.size or plant.machines.size != before.machines.size { return false }
  starts_alone = before.machines[sender].is_shown_starting_alone_by(status)
  is_fault = starts_alone or before.machines[sender].is_shown_tripped_by(status)
  has_turned = status.values != before.machines[sender].values
  group = plant.group(sender)
  every id in 0..plant.machines.size {
    is_tied = is_fault and group.has(id)
    plant.operators[id] == (if is_tied and starts_alone { none } else { before.operators[id] })
      and if id == sender {
        if is_fault { plant.machines[id].was_told_to_stop(before.machines[id]) }
      } else if has_turned and before.feeds_through(id, sender) {
        plant.machines[id].was_told_to_stop(before.machines[id])
      } else if is_tied {
        plant.has_begun_to_stop(id, before, now)
      } else {
        if before.machines[id].motion is :running { plant.has_followed_its_air(id, before) }
      }
  }
}

// If the sender was stopped, it has started by itself. No setting changes.
spec fn follows_from_running(
  plant: Plant,
  before: Plant,
  sender: MachineId,
  now: MonotonicTime,
) -> Bool {
  if sender >= plant.machines.size or plant.machines.size != before.machines.size { return false }
  group = plant.group(sender)
  every id in 0..plant.machines.size {
    is_tied = before.machines[sender].motion is :stopped and group.has(id)
    plant.machines[id].values == before.machines[id].values
      and plant.operators[id] == (if is_tied { none } else { before.operators[id] })
      and stops_in_order_or_runs_on(plant, before, id, is_tied, now)
  }
}
