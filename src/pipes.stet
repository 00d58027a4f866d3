// Works out what's in each pipe.
must only panic explicitly

import ./machine { Machine }
import ./site { Equipment, PipeId, Site }

fn gives_air(equipment: Equipment, machine: Machine) -> Bool {
  equipment.kind is :blower
    and machine.has_confirmed_its_start()
    and equipment.reaches_floors(machine.values)
    and equipment.reaches_floors(machine.reported_values)
}

// Returns, for each pipe, whether a blower on it gives air.
pub fn air_by_pipe(site: Site, machines: [Machine]) -> List<Bool> {
  require machines.size == site.machines.size

  var has_air = List.filled(site.pipe_names.size, false)
  for id, machine in machines {
    if gives_air(site.machines[id], machine) { mark(edit has_air, site.pipes_of(id)) }
  }

  has_air
}

fn mark(edit marks: [Bool], pipes: [PipeId]) {
  require every pipe in pipes { pipe < marks.size }

  for pipe in pipes { marks[pipe] = true }
}
