// The farm as it's built: its desks, its machines and the pipes between them. None of this changes
// while the relay runs.
import json { Json }

pub const max_machines = 256
pub const max_settings = 16
pub const max_pipes = 16

pub table Desk | label: Str {
  barge        | "barge"
  shore_1      | "shore-1"
  shore_2      | "shore-2"
}

// A machine's position in the site file.
pub type MachineId = Size

// A pipe's position, in the order that the site file first names them.
pub type PipeId = Size

// Whoever dials in.
pub type Client = desk(Desk) | machine(MachineId)

// An ordered stop goes by stages: it shuts off the feed, then the air, and only then the valve that
// they pass through.
pub table Kind | stop_stage: Int {
  doser        | 0
  blower       | 1
  selector     | 2
}

// A setting's value, in whatever unit its machine uses.
pub type Level = Int where -1_000_000_000 <= it <= 1_000_000_000

pub type Name = Text where is_name(it), "must be 1 to 32 lower-case letters, digits or hyphens"

fn is_name(text: Str) -> Bool {
  1 <= text.size <= 32 and text.bytes.all(byte => byte is 'a'..='z' | '0'..='9' | '-')
}

// The protocol uses these words where a machine's name could also stand.
fn is_reserved(name: Str) -> Bool {
  name == "all" or name == "none" or Desk.all.any(desk => desk.label == name)
}

pub data Setting {
  name: Name,
  min: Level,
  max: Level,
  tolerance: Level,
  floor: Level? = none,  // the least value at which a blower carries feed
}
  where min <= max, "min can't be above max",
    tolerance >= 0, "tolerance can't be negative",
    min <= (floor else min) <= max, "a floor has to be between min and max"

pub fn Setting.allows(self, value: Int) -> Bool { @min <= value <= @max }

pub data Equipment { name: Name, kind: Kind, pipes: List<Name>, settings: List<Setting> }
  where not is_reserved(name), "a machine can't be named all or none, or after a desk",
    pipes.size <= max_pipes, "a machine can be on at most 16 pipes",
    settings.size <= max_settings, "a machine can have at most 16 settings",
    settings.all(a => settings.count(b => a.name == b.name) == 1), "two settings have one name",
    kind is :blower or settings.all(setting => setting.floor is none),
    "only a blower can have a floor"

// Whether there's a value for each setting, and each is in its range.
pub fn Equipment.allows(self, values: [Level]) -> Bool {
  values.size == @settings.size and every at in 0..values.size { @settings[at].allows(values[at]) }
}

pub fn Equipment.reaches_floors(self, values: [Level]) -> Bool {
  values.size == @settings.size and every at in 0..values.size {
    if @settings[at].floor is some(floor) { values[at] >= floor } else { true }
  }
}

pub type PurgeSeconds = Int where 0 <= it <= 3600

pub data SiteFile is Json { purge_seconds: PurgeSeconds, machines: List<Equipment> }
  where machines.size <= max_machines, "a site can have at most 256 machines",
    machines.all(a => machines.count(b => a.name == b.name) == 1), "two machines have one name"

pub type Site {
  pub readonly machines: List<Equipment>,
  pub readonly purge_time: Duration,  // how long a blower needs to clear a pipe of feed
  // `shares_pipe` for each pair, since finding a group asks about them all
  sharing: List<List<Bool>>,
  pub readonly pipe_names: List<Name>,
  pipe_ids: List<List<PipeId>>,  // `pipes_of` for each machine
}
  where purge_time >= 0s,
    sharing.size == machines.size and every row in sharing { row.size == machines.size },
    pipe_ids.size == machines.size
      and every row in pipe_ids { row.all(pipe => pipe < pipe_names.size) }
  claim every a in 0..@machines.size {
    every b in 0..@machines.size {
      @sharing[a][b] == @machines[a].pipes.any(pipe => @machines[b].pipes.has(pipe))
    }
  }
  claim every machine in @machines {
    every name in machine.pipes { @pipe_names.has(name) }
  }
  claim every id in 0..@machines.size {
    every pipe in 0..@pipe_names.size {
      @pipe_ids[id].has(pipe) == @machines[id].pipes.has(@pipe_names[pipe])
    }
  }

pub fn Site.new(file: SiteFile) -> Site {
  machines = file.machines
  sharing = machines.map(a => machines.map(b => a.pipes.any(pipe => b.pipes.has(pipe))))
  var pipe_names = List<Name>()
  for machine in machines {
    for name in machine.pipes { pipe_names.push_unique(name) }
  }

  every_pipe = List.filled_by(pipe_names.size, pipe => PipeId(pipe))
  pipe_ids = machines.map(machine => every_pipe.filter(pipe => machine.pipes.has(pipe_names[pipe])))
  Site {
    machines,
    purge_time: Duration.from_seconds(file.purge_seconds),
    sharing,
    pipe_names,
    pipe_ids,
  }
}

// The site file puts the machine on the pipe.
pub spec fn Site.is_on(self, id: MachineId, pipe: PipeId) -> Bool {
  id < @machines.size and pipe < @pipe_names.size and @machines[id].pipes.has(@pipe_names[pipe])
}

pub fn Site.pipes_of(self, id: MachineId) -> [PipeId] {
  require id < @machines.size
  claim every pipe in result { pipe < @pipe_names.size }
  claim every pipe in 0..@pipe_names.size { result.has(pipe) == @is_on(id, pipe) }

  @pipe_ids[id]
}

pub fn Site.shares_pipe(self, a: MachineId, b: MachineId) -> Bool {
  require a < @machines.size and b < @machines.size
  claim result == any pipe in @machines[a].pipes { @machines[b].pipes.has(pipe) }

  @sharing[a][b]
}

pub fn Site.find_machine(self, name: Str) -> MachineId? {
  @machines.find_where(machine => machine.name == name)
}

pub fn Site.find_pipe(self, name: Str) -> PipeId? { @pipe_names.find_where(pipe => pipe == name) }

pub fn Site.find_client(self, name: Str) -> Client? {
  if Desk.all.first_where(desk => desk.label == name) is some(desk) { return :desk(desk) }
  :machine(try @find_machine(name))
}

pub fn Site.client_name(self, client: Client) -> Text {
  match client {
    :desk(desk) => desk.label
    :machine(id) => @machines[id].name
  }
}

pub fn Site.client_names(self) -> List<Text> {
  Desk.all.map(desk => "{desk.label}") + @machines.map(machine => "{machine.name}")
}

pub proof fn sharing_is_mutual(site: Site) {
  claim every a in 0..site.machines.size {
    every b in 0..site.machines.size { site.shares_pipe(a, b) == site.shares_pipe(b, a) }
  }
}
