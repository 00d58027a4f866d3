// All the machines, and the rules for who may do what with them. Nothing here waits or reads a
// clock.
import ./machine { Machine, Status }
import ./site { MachineId, Site }

pub table Refusal | label: Str {
  bad_status      | "bad-status"
}

pub type Plant { pub readonly site: Frozen<Site>, pub readonly machines: List<Machine> }
  where machines.size == site.machines.size

pub fn Plant.new(take site: Site) -> Plant {
  machines = List.filled(site.machines.size, Machine())
  Plant { site: Frozen.of(site), machines }
}

pub fn Plant.report(edit self, id: MachineId, status: Status) {
  require id < @machines.size

  if not @machines[id].could_confirm(status.number) { fail Refusal.bad_status }
  if not @site.machines[id].allows(status.values) { fail Refusal.bad_status }
  @machines[id].report(status)
}

pub fn Plant.lose_machine(edit self, id: MachineId) {
  require id < @machines.size

  @machines[id].go_offline()
}
