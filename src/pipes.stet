// Works out what's in each pipe.
must only panic explicitly

import ./machine { Machine }
import ./site { Equipment, Level, MachineId, PipeId, Site }

pub type Feed =
  | clear
  | loaded
  | purging(since: MonotonicTime)  // It's loaded, but has had air and no dosing since then.

pub spec fn is_blowing(equipment: Equipment, machine: Machine) -> Bool {
  equipment.kind is :blower
    and machine.order is not none
    and machine.motion is (:running | :winding_down(_))
    and machine.confirmed_number >= machine.switch_number
    and carries_feed(equipment, machine.values)
    and carries_feed(equipment, machine.reported_values)
}

spec fn carries_feed(equipment: Equipment, values: [Level]) -> Bool {
  values.size == equipment.settings.size and every at in 0..values.size {
    if equipment.settings[at].floor is some(floor) { values[at] >= floor }
  }
}

pub spec fn has_air(site: Site, machines: [Machine], pipe: PipeId) -> Bool {
  any id in 0..machines.size {
    site.is_on(id, pipe) and is_blowing(site.machines[id], machines[id])
  }
}

pub spec fn is_dosing(site: Site, machines: [Machine], pipe: PipeId) -> Bool {
  any id in 0..machines.size {
    site.is_on(id, pipe)
      and site.machines[id].kind is :doser
      and machines[id].motion is not :stopped
  }
}

// The relay wants this doser to be feeding, whether or not it has started yet.
pub spec fn is_doser_to_run(site: Site, machines: [Machine], id: MachineId) -> Bool {
  id < site.machines.size
    and id < machines.size
    and site.machines[id].kind is :doser
    and machines[id].motion is (:running | :winding_down(_))
}

pub spec fn is_on_a_still_pipe(site: Site, machines: [Machine], id: MachineId) -> Bool {
  any pipe in 0..site.pipe_names.size { site.is_on(id, pipe) and not has_air(site, machines, pipe) }
}

// A pipe is loaded while it's dosed, and is being purged just while it has air and isn't dosed.
pub spec fn Feed.fits(self, is_dosed: Bool, is_blown: Bool) -> Bool {
  match self {
    :clear => not is_dosed
    :loaded => is_dosed or not is_blown
    :purging(_) => is_blown and not is_dosed
  }
}

// Only a doser loads a pipe. A purge keeps the time at which it began, and clears the pipe when it
// has run its full length, and no sooner.
pub spec fn Feed.follows(
  self,
  before: Feed,
  is_dosed: Bool,
  purge_time: Duration,
  now: MonotonicTime,
) -> Bool {
  is_purged = before is :purging(since) and now - since >= purge_time
  match self {
    :clear => before is :clear or is_purged or purge_time == 0s
    :loaded => is_dosed or not (before is :clear or is_purged)
    :purging(since) =>
      now - since < purge_time and (before == self or (before is :loaded and since == now))
  }
}

// This has to be called whenever the air or the dosing changes, so a purge that's under way has
// had no break before `now`.
pub fn Feed.next(
  self,
  is_dosed: Bool,
  is_blown: Bool,
  purge_time: Duration,
  now: MonotonicTime,
) -> Feed {
  if is_dosed { return :loaded }
  since = match self {
    :clear => return :clear
    :loaded => if is_blown { now } else { return :loaded }
    :purging(since) => since
  }

  if now - since >= purge_time { :clear } else if is_blown { :purging(since) } else { :loaded }
}

pub spec fn is_on_a_loaded_pipe(site: Site, feed: [Feed], id: MachineId) -> Bool {
  any pipe in 0..feed.size { site.is_on(id, pipe) and feed[pipe] is not :clear }
}

// Whether each of this machine's pipes is clear.
pub fn are_clear(site: Site, feed: [Feed], id: MachineId) -> Bool {
  require feed.size == site.pipe_names.size and id < site.machines.size
  claim result == not is_on_a_loaded_pipe(site, feed, id)

  site.pipes_of(id).all(pipe => feed[pipe] is :clear)
}

fn gives_air(equipment: Equipment, machine: Machine) -> Bool {
  claim result == is_blowing(equipment, machine)

  equipment.kind is :blower
    and machine.has_confirmed_its_start()
    and equipment.reaches_floors(machine.values)
    and equipment.reaches_floors(machine.reported_values)
}

// Returns, for each pipe, whether a blower on it gives air.
pub fn air_by_pipe(site: Site, machines: [Machine]) -> List<Bool> {
  require machines.size == site.machines.size
  claim result.size == site.pipe_names.size
  claim every pipe in 0..result.size { result[pipe] == has_air(site, machines, pipe) }

  var is_blown = List.filled(site.pipe_names.size, false)
  for id, machine in machines {
    if gives_air(site.machines[id], machine) { mark(edit is_blown, site.pipes_of(id)) }
  }

  is_blown
}

// Returns, for each pipe, whether a doser on it may be moving.
pub fn dosing_by_pipe(site: Site, machines: [Machine]) -> List<Bool> {
  require machines.size == site.machines.size
  claim result.size == site.pipe_names.size
  claim every pipe in 0..result.size { result[pipe] == is_dosing(site, machines, pipe) }

  var is_dosed = List.filled(site.pipe_names.size, false)
  for id, machine in machines {
    if site.machines[id].kind is :doser and machine.is_active() {
      mark(edit is_dosed, site.pipes_of(id))
    }
  }

  is_dosed
}

fn mark(edit marks: [Bool], pipes: [PipeId]) {
  require every pipe in pipes { pipe < marks.size }
  claim every pipe in 0..marks.size { marks[pipe] == ((old marks)[pipe] or pipes.has(pipe)) }

  for pipe in pipes { marks[pipe] = true }
}
