import ./machine { Status }
import ./sample { at_second, blower_1, blower_2, doser_1, doser_2, sample_site, selector }
import ./site { Equipment, SiteFile }

fn machine_that(is_running: Bool) -> Machine {
  var machine = Machine()
  machine.report(Status { number: 0, is_running, values: [] }, at_second(0))
  machine
}

fn sample_group(id: MachineId, running: [Int]) -> List<MachineId> {
  site = sample_site()
  machines = List.filled_by(site.machines.size, at => machine_that(running.has(at)))
  group_of(site, machines, id).sorted()
}

test "only a running pipe ties machines together" {
  expect sample_group(doser_1, running: []) == [doser_1]
  expect sample_group(doser_1, running: [blower_2]) == [doser_1]
  expect sample_group(doser_1, running: [blower_1]) == [doser_1, blower_1, selector]
}

test "a machine on two running pipes ties both together" {
  expect sample_group(doser_1, running: [blower_1, blower_2])
    == [doser_1, blower_1, doser_2, blower_2, selector]
}

type Pipe = a | b | c | d | e | f | g | h
data Plumbed { pipes: [Pipe; 2], is_running: Bool }

// The spec's own words, worked out a pipe at a time.
fn plain_group(farm: [Plumbed]) -> List<Int> {
  var members = Set.of([0])
  for _ in farm {
    for pipe in Pipe.all {
      on_pipe = List.filled_by(farm.size, id => Int(id)).filter(id => farm[id].pipes.has(pipe))
      if on_pipe.any(id => farm[id].is_running) and on_pipe.any(id => members.has(id)) {
        members.extend(on_pipe)
      }
    }
  }

  members.keys().sorted()
}

test "a group is the same as a plain search finds, however the pipes run" (farm: [Plumbed; 7]) {
  equipment = List.filled_by(farm.size, id => Equipment {
    name: "machine-{id}",
    kind: :blower,
    pipes: [farm[id].pipes[0].name, farm[id].pipes[1].name],
    settings: [],
  })

  site = Site(SiteFile { purge_seconds: 0, machines: equipment })
  group = group_of(site, farm.map(plumbed => machine_that(plumbed.is_running)), 0)
  expect group.map(id => Int(id)).sorted() == plain_group(farm)
}
