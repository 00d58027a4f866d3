// Works out what's in each pipe.
must only panic explicitly

import ./machine { Machine }
import ./site { Equipment, MachineId, PipeId, Site }

pub type Feed =
  | clear
  | loaded
  | purging(since: MonotonicTime)  // It's loaded, but has had air and no dosing since then.

// This has to be called whenever the air or the dosing changes, so a purge that's under way has
// had no break before `now`.
pub fn Feed.next(
  self,
  is_dosing: Bool,
  has_air: Bool,
  purge_time: Duration,
  now: MonotonicTime,
) -> Feed {
  if is_dosing { return :loaded }
  since = match self {
    :clear => return :clear
    :loaded => if has_air { now } else { return :loaded }
    :purging(since) => since
  }

  if now >= since + purge_time { :clear } else if has_air { :purging(since) } else { :loaded }
}

pub spec fn is_on_a_loaded_pipe(site: Site, feed: [Feed], id: MachineId) -> Bool {
  any pipe in 0..feed.size { site.is_on(id, pipe) and feed[pipe] is not :clear }
}

// Whether each of this machine's pipes is clear.
pub fn are_clear(site: Site, feed: [Feed], id: MachineId) -> Bool {
  require feed.size == site.pipe_names.size and id < site.machines.size
  claim result == not is_on_a_loaded_pipe(site, feed, id)

  site.pipes_of(id).all(pipe => feed[pipe] is :clear)
}

fn gives_air(equipment: Equipment, machine: Machine) -> Bool {
  equipment.kind is :blower
    and machine.has_confirmed_its_start()
    and equipment.reaches_floors(machine.values)
    and equipment.reaches_floors(machine.reported_values)
}

// Returns, for each pipe, whether a blower on it gives air.
pub fn air_by_pipe(site: Site, machines: [Machine]) -> List<Bool> {
  require machines.size == site.machines.size

  var has_air = List.filled(site.pipe_names.size, false)
  for id, machine in machines {
    if gives_air(site.machines[id], machine) { mark(edit has_air, site.pipes_of(id)) }
  }

  has_air
}

// Returns, for each pipe, whether a doser on it may be moving.
pub fn dosing_by_pipe(site: Site, machines: [Machine]) -> List<Bool> {
  require machines.size == site.machines.size

  var is_dosing = List.filled(site.pipe_names.size, false)
  for id, machine in machines {
    if site.machines[id].kind is :doser and machine.is_active() {
      mark(edit is_dosing, site.pipes_of(id))
    }
  }

  is_dosing
}

fn mark(edit marks: [Bool], pipes: [PipeId]) {
  require every pipe in pipes { pipe < marks.size }

  for pipe in pipes { marks[pipe] = true }
}
