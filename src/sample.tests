// The farm in site.json, which most tests use. Its north and south pipes each have a doser and a
// blower, and meet at the selector. blower-3 has a pipe to itself.
import json
import ./controls { Controls }
import ./machine { Status }
import ./plant { Plant }
import ./site { Desk, Equipment, Kind, MachineId, Setting, Site, SiteFile }

pub const site_json: [u8] = embed "../site.json"

pub const doser_1 = 0
pub const blower_1 = 1
pub const doser_2 = 2
pub const blower_2 = 3
pub const selector = 4
pub const blower_3 = 5

pub fn sample_site() -> Site {
  Site(json.decode<SiteFile>(site_json) catch e { panic("{e}") })
}

// For tests that keep every setting near 5.
pub fn low_floor_site() -> Site {
  text = site_json.replace(`"floor": 40`, `"floor": 3`)
  Site(json.decode<SiteFile>(text) catch e { panic("{e}") })
}

type Pipe = east | west | north | south
type Low = Int where 1 <= it <= 5
type High = Int where 5 <= it <= 8
type Few = Int where 0 <= it <= 3
type PurgeSeconds = Int where 0 <= it <= 10

data Dial { min: Low, max: High, tolerance: Few, floor: Low? }
data Plan { kind: Kind, pipes: [Pipe?; 2], dials: [Dial?; 3] }

// A farm for tests to draw. It has six machines, as the sample does, and 5 is in every range and
// reaches every floor.
pub data Layout { plans: [Plan; 6], purge_seconds: PurgeSeconds }

pub fn Layout.site(self) -> Site {
  machines = List.filled_by(@plans.size, id => {
    dials = @plans[id].dials.filter_map(dial => dial)
    Equipment {
      name: "machine-{id}",
      kind: @plans[id].kind,
      pipes: @plans[id].pipes.filter_map(pipe => pipe).map(pipe => "{pipe.name}"),
      settings: List.filled_by(dials.size, at => Setting {
        name: "dial-{at}",
        min: dials[at].min,
        max: dials[at].max,
        tolerance: dials[at].tolerance,
        floor: if @plans[id].kind is :blower {
          dials[at].floor.map(floor => max(floor, dials[at].min))
        } else {
          none
        },
      }),
    }
  })

  Site(SiteFile { purge_seconds: @purge_seconds, machines })
}

pub fn at_second(second: Int) -> MonotonicTime {
  MonotonicTime.distant_past() + Duration.from_seconds(second)
}

// Has a machine carry out its order, and say so.
pub fn obey(edit plant: Plant, id: MachineId, second: Int = 0) {
  order = plant.machines[id].order else return
  plant.report(
    id,
    Status { number: order.number, is_running: order.is_run, values: order.values },
    at_second(second),
  )
  plant.tend_pipes(at_second(second))
}

pub fn obey_all(edit plant: Plant) {
  for id in 0..plant.machines.size { obey(edit plant, id) }
}

// Every machine is online and stopped, with its setting at 5, and nobody holds any.
pub fn idle_plant() -> Plant {
  var plant = Plant(low_floor_site())
  for id in 0..plant.machines.size {
    plant.report(id, Status { number: 0, is_running: false, values: [5] }, at_second(0))
  }

  obey_all(edit plant)
  plant
}

pub fn matching_controls(plant: Plant) -> Controls {
  var controls = Controls()
  for id, machine in plant.machines {
    for at, value in machine.values { controls.move_lever(id, at, value) }
  }

  controls
}

// The desk holds every machine, and runs those that are listed.
pub fn plant_run_by(desk: Desk, running: [MachineId]) -> Plant {
  var plant = idle_plant()
  for id in 0..plant.machines.size { plant.take_over(desk, id, matching_controls(plant)) }
  for kind in [Kind.selector, Kind.blower, Kind.doser] {
    for id in running {
      if plant.site.machines[id].kind == kind { plant.start(desk, id) }
    }

    obey_all(edit plant)
  }

  plant
}
