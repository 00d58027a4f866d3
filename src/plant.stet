// All the machines, and the rules for who may do what with them. Nothing here waits or reads a
// clock. This file has the record and the claims that always hold of it, and its parts change it.
must only panic explicitly

import ./controls { Controls, agrees, window }
import ./groups { group_is_kept, group_of, is_chain }
import ./machine { Machine, Status }
import ./ordered_stop
import ./pipes {
  Feed, air_by_pipe, dosing_by_pipe, has_air, is_doser_to_run, is_dosing, is_on_a_loaded_pipe,
  is_on_a_still_pipe,
}
import ./site { Desk, Level, MachineId, PipeId, Setting, Site, sharing_is_mutual }

part plant/handover
part plant/commands
part plant/faults
part plant/winding_down
part plant/interlocks

pub table Refusal | label: Str {
  not_yours       | "not-yours"
  shared_pipe     | "shared-pipe"
  offline         | "offline"
  busy            | "busy"
  unmatched       | "unmatched"
  moving          | "moving"
  stopping        | "stopping"
  locked          | "locked"
  air             | "air"
  loaded          | "loaded"
  dosing          | "dosing"
  barge_only      | "barge-only"
  out_of_range    | "out-of-range"
  bad_line        | "bad-line"
  bad_status      | "bad-status"
}

pub type Plant {
  pub readonly site: Frozen<Site>,
  pub readonly machines: List<Machine>,
  pub readonly operators: List<Desk?>,  // who holds each machine
  // stopped by the barge, so the shore can't start or set them
  pub readonly locked: Set<MachineId> = Set(),
  pub readonly feed: List<Feed>,  // in each pipe
}
  where machines.size == site.machines.size and operators.size == machines.size,
    feed.size == site.pipe_names.size
  // Machines that share a running pipe have the same operator.
  claim every a in 0..@machines.size {
    every b in 0..@machines.size {
      if @machines[a].motion is not :stopped and @site.shares_pipe(a, b) {
        @operators[a] == @operators[b]
      }
    }
  }
  claim every a in 0..@machines.size {
    if @machines[a].order is not none {
      @machines[a].values.size == @site.machines[a].settings.size
    }
  }
  // Nothing is left running without an operator, or beside a machine that's winding down.
  claim every a in 0..@machines.size {
    if @machines[a].motion is :running { @operators[a] is not none }
  }
  claim every a in 0..@machines.size {
    every b in 0..@machines.size {
      if @machines[a].motion is :running and @site.shares_pipe(a, b) {
        @machines[b].motion is not :winding_down(_)
      }
    }
  }
  // What the barge has stopped isn't told to run.
  claim every each in 0..@machines.size {
    if @locked.has(each) {
      @machines[each].order?.is_run != true and @machines[each].motion is (:stopped | :stopping)
    }
  }
  claim every pub method except [start, unlock] {
    every each in 0..@machines.size {
      if (old @locked).has(each) { @locked.has(each) }
    }
  }
  // Only `start` starts a machine, and nothing calls off a stop or puts off its deadline.
  claim every pub method except [start] { @has_started_nothing(old self) }
  // Nobody gets a machine but by taking it over.
  claim every pub method except [take_over] {
    every each in 0..@operators.size {
      @operators[each] is none or @operators[each] == (old @operators)[each]
    }
  }
  // A setting is changed only by its holder or the machine itself.
  claim every pub method except [set, report] {
    every each in 0..@machines.size { @machines[each].values == (old @machines)[each].values }
  }
  claim every pub method except [advance, mark_cleared, tend_pipes] { @feed == old @feed }
  // An ordered stop never takes the air from under a machine that's to run on.
  claim every pub method except [set, stop, report] {
    every each in 0..@machines.size {
      if @machines[each].motion is :running { @has_kept_its_air(each, old self) }
    }
  }

spec fn Plant.has_kept_its_air(self, id: MachineId, before: Plant) -> Bool {
  is_on_a_still_pipe(@site, before.machines, id) or not is_on_a_still_pipe(@site, @machines, id)
}

// No machine has been started, and no stop has been called off or had its deadline put off.
pub spec fn Plant.has_started_nothing(self, before: Plant) -> Bool {
  @machines.size == before.machines.size and every id in 0..@machines.size {
    @machines[id].motion == before.machines[id].motion
      or before.machines[id].motion is :running
      or @machines[id].motion is (:stopped | :stopping)
  }
}

pub fn Plant.new(take site: Site) -> Plant {
  count = site.machines.size
  Plant {
    feed: List.filled(site.pipe_names.size, :clear),
    site: Frozen.of(site),
    machines: List.filled(count, Machine()),
    operators: List.filled(count, none),
  }
}

// Returns the machines that change hands with this one, beginning with itself.
pub fn Plant.group(self, id: MachineId) -> List<MachineId> {
  require id < @machines.size

  group_of(@site, @machines, id)
}

// A chain of running pipes has one operator from end to end.
proof fn has_one_operator(plant: Plant, chain: [MachineId], count: Int) {
  require 0 <= count <= chain.size
  require every member in chain { member < plant.machines.size }
  require is_chain(plant.site, plant.machines, chain)
  claim every at in 0..count { plant.operators[chain[at]] == plant.operators[chain[0]] }

  // Either end of a link may be the one that's moving.
  sharing_is_mutual(plant.site)
  if count > 0 { has_one_operator(plant, chain, count - 1) }
}

// Nothing has been heard from a machine, and none has come to rest or left it.
spec fn has_heard_nothing(machines: [Machine], before: [Machine]) -> Bool {
  machines.size == before.size and every id in 0..machines.size {
    (machines[id].motion is :stopped) == (before[id].motion is :stopped)
      and machines[id].stopped_at == before[id].stopped_at
      and machines[id].confirmed_number == before[id].confirmed_number
      and machines[id].reported_values == before[id].reported_values
      and (machines[id].order is none) == (before[id].order is none)
  }
}

fn assign(edit operators: [Desk?], members: [MachineId], operator: Desk?) {
  require every id in members { id < operators.size }
  claim every id in 0..operators.size {
    operators[id] == if members.has(id) { operator } else { (old operators)[id] }
  }

  for id in members { operators[id] = operator }
}
