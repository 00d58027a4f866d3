// Reads the lines that desks and machines send once they've signed in, and writes a machine's
// orders. README.md lists them.
import ./machine { Order, Status }
import ./site { Client, Desk, Equipment, Level, MachineId, PipeId, Site }

pub type Command =
  | ping
  | set(id: MachineId, at: Size, value: Level)
  | bad_set(id: MachineId, at: Size)  // It names a lever, but its value can't be read.
  | request(MachineId)
  | cancel
  | take_over(MachineId)
  | release(MachineId)
  | release_all
  | start(MachineId)
  | stop(MachineId)
  | stop_all
  | finish(MachineId)
  | finish_all
  | unlock(MachineId)
  | unlock_all
  | cleared(PipeId)

pub type Message =
  | command(Desk, Command)
  | status(MachineId, Status)
  | running(MachineId)  // all that's believed of a refused status that says so

// Whether the site has the machine and the setting that it names.
pub fn Message.fits(self, site: Site) -> Bool {
  match self {
    :command(_, command) => command.fits(site)
    :status(id, _) | :running(id) => id < site.machines.size
  }
}

fn Command.fits(self, site: Site) -> Bool {
  match self {
    :set(id, at, _) | :bad_set(id, at) =>
      id < site.machines.size and at < site.machines[id].settings.size
    :request(id)
      | :take_over(id)
      | :release(id)
      | :start(id)
      | :stop(id)
      | :finish(id)
      | :unlock(id) => id < site.machines.size
    :cleared(pipe) => pipe < site.pipe_names.size
    :ping | :cancel | :release_all | :stop_all | :finish_all | :unlock_all => true
  }
}

pub table ParseError | label: Str {
  bad_line           | "bad-line"
  unknown_machine    | "unknown-machine"
  unknown_setting    | "unknown-setting"
  unknown_pipe       | "unknown-pipe"
}

pub fn parse(site: Site, sender: Client, line: [u8]) -> Message {
  // Whatever a line says, it speaks only for the client that sent it.
  claim if succeeds {
    match result {
      :command(desk, _) => sender == :desk(desk)
      :status(id, _) | :running(id) => sender == :machine(id)
    }
  }

  claim if succeeds { result.fits(site) }

  text = line.utf8_lossy()
  words = text.words().list()
  match sender {
    :desk(desk) => :command(desk, parse_command(site, words))
    :machine(id) =>
      :status(id, parse_status(site.machines[id], words) else fail ParseError.bad_line)
  }
}

// Whether a machine's line says that it's running, whatever else is wrong with it.
pub fn says_running(line: [u8]) -> Bool { line.words().get(2) == "running" }

fn parse_command(site: Site, words: [Str]) -> Command {
  match words {
    ["ping"] => :ping
    ["set", name, setting, ..] => parse_set(site, machine_named(site, name), setting, words[3..])
    ["request", name] => :request(machine_named(site, name))
    ["cancel"] => :cancel
    ["take", name] => :take_over(machine_named(site, name))
    ["release", "all"] => :release_all
    ["release", name] => :release(machine_named(site, name))
    ["start", name] => :start(machine_named(site, name))
    ["stop", "all"] => :stop_all
    ["stop", name] => :stop(machine_named(site, name))
    ["finish", "all"] => :finish_all
    ["finish", name] => :finish(machine_named(site, name))
    ["unlock", "all"] => :unlock_all
    ["unlock", name] => :unlock(machine_named(site, name))
    ["cleared", name] => :cleared(site.find_pipe(name) else fail ParseError.unknown_pipe)
    else => fail ParseError.bad_line
  }
}

fn machine_named(site: Site, name: Str) -> MachineId {
  site.find_machine(name) else fail ParseError.unknown_machine
}

fn parse_set(site: Site, id: MachineId, name: Str, rest: [Str]) -> Command {
  settings = site.machines[id].settings
  at = settings.find_where(setting => setting.name == name) else fail ParseError.unknown_setting
  if rest is [word] and parse_level(word) is some(value) {
    :set(id, at, value)
  } else {
    :bad_set(id, at)
  }
}

fn parse_level(text: Str) -> Level? { Level.of(try text.to_int()) }

// The settings have to be named, in the site file's order, so that a machine whose list differs
// from the file's is noticed.
fn parse_status(equipment: Equipment, words: [Str]) -> Status? {
  ["status", number, motion, ..] = words else return none
  pairs = words[3..]
  if motion is not ("running" | "stopped") or pairs.size != equipment.settings.size { return none }

  var values = List<Level>()
  for at, pair in pairs {
    value = try pair.strip_prefix("{equipment.settings[at].name}=")
    values.push(try parse_level(value))
  }

  Status { number: try number.to_int(), is_running: motion == "running", values }
}

pub fn order_line(equipment: Equipment, order: Order) -> Text {
  action = if order.is_run { "run" } else { "stop" }
  "order {order.number} {action}{named_values(equipment, order.values)}"
}

// Each one has a space before it.
pub fn named_values(equipment: Equipment, values: [Level]) -> Text {
  var text = ""
  for at, value in values { text.add(" {equipment.settings[at].name}={value}") }
  text
}
