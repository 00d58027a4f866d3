// Reads the lines that desks and machines send once they've signed in. README.md lists them.
import ./machine { Status }
import ./site { Client, Desk, Equipment, Level, MachineId, Site }

pub type Command = ping

pub type Message = command(Desk, Command) | status(MachineId, Status)

pub table ParseError | label: Str {
  bad_line           | "bad-line"
}

pub fn parse(site: Site, sender: Client, line: [u8]) -> Message {
  text = line.utf8() else fail ParseError.bad_line
  words = text.words().list()
  match sender {
    :desk(desk) => :command(desk, parse_command(words))
    :machine(id) =>
      :status(id, parse_status(site.machines[id], words) else fail ParseError.bad_line)
  }
}

fn parse_command(words: [Str]) -> Command {
  match words {
    ["ping"] => :ping
    else => fail ParseError.bad_line
  }
}

// The settings have to be named, in the site file's order, so that a machine whose list differs
// from the file's is noticed.
fn parse_status(equipment: Equipment, words: [Str]) -> Status? {
  ["status", number, motion, ..] = words else return none
  pairs = words[3..]
  if motion is not ("running" | "stopped") or pairs.size != equipment.settings.size { return none }

  var values = List<Level>()
  for at, pair in pairs {
    value = try pair.strip_prefix("{equipment.settings[at].name}=")
    values.push(try Level.of(try value.to_int()))
  }

  Status { number: try number.to_int(), is_running: motion == "running", values }
}
