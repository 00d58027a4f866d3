// Writes the lines that a desk is sent unasked. Its board is all that it should know now, and its
// connection sends the lines that weren't on the board before.
import ./controls { Advice, Controls, Window, window }
import ./pipes { air_by_pipe }
import ./plant { Plant }
import ./protocol { named_values }
import ./relay { Panel, Relay }
import ./site { Desk, Equipment, MachineId }

// What one connection of a desk has been shown.
pub type Board {
  desk: Desk,
  lines: List<Text> = [],
  // For the machines that the desk holds. These lapse when it loses one, so they're kept apart from
  // a request's guides, which then have to be sent even if they read the same.
  holder_guides: List<Text> = [],
  unmatched: Set<(MachineId, Size)> = Set(),  // the levers that either kind of guide says to move
  // A site can have thousands of pipes, so only those that differ from the last board get a line.
  pipes: List<PipeState> = [],
}

pub fn Board.new(desk: Desk) -> Board { Board { desk } }

// Brings the board up to date, and returns the lines that do the same for the desk.
pub fn Board.catch_up(edit self, relay: Relay) -> Text {
  latest = @next(relay)
  news = new_lines(latest.lines, @lines) + new_lines(latest.holder_guides, @holder_guides)
  self = latest

  var text = ""
  for line in news { text.add("{line}\n") }
  text
}

fn Board.next(self, relay: Relay) -> Board {
  plant = relay.plant
  machine_lines = List.filled_by(plant.machines.size, id => machine_line(plant, id))
  requests = Desk.all.map(asker => request_line(relay, asker))
  pipes = pipe_states(plant)
  lines = machine_lines + changed_pipe_lines(plant, pipes, @pipes) + requests

  var board = Board { desk: @desk, lines, pipes }
  board.guide_newcomer(plant, relay.panel(@desk))
  board.guide_holder(plant, relay.panel(@desk).controls, self)
  board
}

fn new_lines(lines: [Text], before: [Text]) -> List<Text> {
  shown = Set.of(before)
  lines.filter(line => not shown.has(line))
}

fn machine_line(plant: Plant, id: MachineId) -> Text {
  equipment = plant.site.machines[id]
  machine = plant.machines[id]
  motion = match machine.motion {
    :stopped => "stopped"
    :running => "running"
    :winding_down(_) => "winding-down"
    :stopping => "stopping"
  }

  link = if machine.is_steady() {
    "steady"
  } else if machine.is_online() {
    "busy"
  } else {
    "offline"
  }

  operator = plant.operators[id]?.label else "nobody"
  lock = if plant.locked.has(id) { "locked" } else { "free" }
  "machine {equipment.name} {operator} {motion} {link} {lock}{named_values(equipment, machine.values)}"
}

data PipeState { has_air: Bool, is_clear: Bool }

fn pipe_states(plant: Plant) -> List<PipeState> {
  has_air = air_by_pipe(plant.site, plant.machines)
  List.filled_by(has_air.size, pipe => PipeState {
    has_air: has_air[pipe],
    is_clear: plant.feed[pipe] is :clear,
  })
}

fn changed_pipe_lines(plant: Plant, states: [PipeState], before: [PipeState]) -> List<Text> {
  var lines = List<Text>()
  for pipe, state in states {
    if before.get(pipe) == state { continue }
    air = if state.has_air { "air" } else { "still" }
    feed = if state.is_clear { "clear" } else { "loaded" }
    lines.push("pipe {plant.site.pipe_names[pipe]} {air} {feed}")
  }

  lines
}

// The group is worked out afresh, since the holder may start or stop a pipe during the request.
fn request_line(relay: Relay, desk: Desk) -> Text {
  id = relay.panel(desk).request else return "request {desk.label} none"
  names = relay.plant.group(id).map(member => relay.plant.site.client_name(:machine(member)))
  "request {desk.label} {names.join(" ")}"
}

// Says which way to move each lever, and then how a `take` would be answered now.
fn Board.guide_newcomer(edit self, plant: Plant, panel: Panel) {
  wanted = panel.request else return
  members = plant.group(wanted)
  for id in members {
    for at, guide in guides(plant, id, panel.controls) {
      if guide.advice is not :matched { @unmatched.add((id, at)) }
      @lines.push(guide.line(plant.site.machines[id], at))
    }
  }

  state = readiness(plant, members, panel.controls)
  @lines.push("handover {plant.site.machines[wanted].name} {state}")
}

// A lever that matches gets a guide only if the last one that the desk was shown said otherwise.
fn Board.guide_holder(edit self, plant: Plant, controls: Controls, before: Board) {
  for id, operator in plant.operators {
    if operator != @desk { continue }
    for at, guide in guides(plant, id, controls) {
      if guide.advice is not :matched { @unmatched.add((id, at)) }
      if guide.advice is not :matched or before.unmatched.has((id, at)) {
        @holder_guides.push(guide.line(plant.site.machines[id], at))
      }
    }
  }
}

data Guide { advice: Advice, range: Window }

// There's one for each of the machine's settings, or none until it has first reported them.
fn guides(plant: Plant, id: MachineId, controls: Controls) -> List<Guide> {
  values = plant.machines[id].values
  List.filled_by(values.size, at => {
    range = window(plant.site.machines[id].settings[at], values[at])
    Guide { advice: range.advice(controls.lever(id, at)), range }
  })
}

fn Guide.line(self, equipment: Equipment, at: Size) -> Text {
  setting = equipment.settings[at]
  "guide {equipment.name} {setting.name} {@advice.name} {@range.low} {@range.high}"
}

fn readiness(plant: Plant, members: [MachineId], controls: Controls) -> Text {
  for id in members {
    plant.match_controls(id, controls) catch refusal { return refusal.label }
  }

  "ready"
}
