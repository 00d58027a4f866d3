// Writes the lines that the relay sends unasked. A client's view is all that it should know now,
// and its connection sends the lines that weren't in the view before.
import ./controls { Advice, Controls, Window, window }
import ./machine { Order }
import ./pacer { Pacer }
import ./pipes { air_by_pipe }
import ./plant { Plant }
import ./relay { Panel, Relay }
import ./site { Client, Desk, Equipment, Level, MachineId }

pub type View {
  lines: List<Text> = [],
  // For the machines that the desk holds. These lapse when it loses one, so they're kept apart from
  // a request's guides, which then have to be sent even if they read the same.
  holder_guides: List<Text> = [],
  unmatched: Set<(MachineId, Size)> = Set(),  // the levers that either kind of guide says to move
  // A site can have thousands of pipes, so only those that differ from the last view get a line.
  pipes: List<PipeState> = [],
  pacer: Pacer = Pacer(),  // for a machine
}

// What a connection has been shown when it begins.
pub fn View.new() -> View { View {} }

// Returns the view that follows this one.
pub fn View.next(self, relay: Relay, client: Client, now: MonotonicTime) -> View {
  plant = relay.plant
  match client {
    :machine(id) => {
      var pacer = copy @pacer
      pacer.follow(plant.machines[id], now)
      View { lines: order_lines(plant.site.machines[id], pacer.sent), pacer }
    }
    :desk(desk) => {
      board = List.filled_by(plant.machines.size, id => machine_line(plant, id))
      requests = Desk.all.map(asker => request_line(relay, asker))
      pipes = pipe_states(plant)
      var view = View { lines: board + changed_pipe_lines(plant, pipes, @pipes) + requests, pipes }
      view.guide_newcomer(plant, relay.panel(desk))
      view.guide_holder(plant, desk, relay.panel(desk).controls, self)
      view
    }
  }
}

// When the next view is due even if the relay doesn't change.
pub fn View.expires_at(self) -> MonotonicTime? { @pacer.next_stop_at }

pub fn View.news_since(self, before: View) -> List<Text> {
  new_lines(@lines, before.lines) + new_lines(@holder_guides, before.holder_guides)
}

fn new_lines(lines: [Text], before: [Text]) -> List<Text> {
  shown = Set.of(before)
  lines.filter(line => not shown.has(line))
}

fn order_lines(equipment: Equipment, sent: Order?) -> List<Text> {
  order = sent else return []
  action = if order.is_run { "run" } else { "stop" }
  ["order {order.number} {action}{named_values(equipment, order.values)}"]
}

fn machine_line(plant: Plant, id: MachineId) -> Text {
  equipment = plant.site.machines[id]
  machine = plant.machines[id]
  motion = match machine.motion {
    :stopped => "stopped"
    :running => "running"
    :winding_down(_) => "winding-down"
    :stopping => "stopping"
  }

  link = if machine.is_steady() {
    "steady"
  } else if machine.is_online() {
    "busy"
  } else {
    "offline"
  }

  operator = plant.operators[id]?.label else "nobody"
  lock = if plant.locked.has(id) { "locked" } else { "free" }
  "machine {equipment.name} {operator} {motion} {link} {lock}{named_values(equipment, machine.values)}"
}

data PipeState { has_air: Bool, is_clear: Bool }

fn pipe_states(plant: Plant) -> List<PipeState> {
  has_air = air_by_pipe(plant.site, plant.machines)
  List.filled_by(has_air.size, pipe => PipeState {
    has_air: has_air[pipe],
    is_clear: plant.feed[pipe] is :clear,
  })
}

fn changed_pipe_lines(plant: Plant, states: [PipeState], before: [PipeState]) -> List<Text> {
  var lines = List<Text>()
  for pipe, state in states {
    if before.get(pipe) == state { continue }
    air = if state.has_air { "air" } else { "still" }
    feed = if state.is_clear { "clear" } else { "loaded" }
    lines.push("pipe {plant.site.pipe_names[pipe]} {air} {feed}")
  }

  lines
}

// The group is worked out afresh, since the holder may start or stop a pipe during the request.
fn request_line(relay: Relay, desk: Desk) -> Text {
  id = relay.panel(desk).request else return "request {desk.label} none"
  names = relay.plant.group(id).map(member => relay.plant.site.client_name(:machine(member)))
  "request {desk.label} {names.join(" ")}"
}

// Says which way to move each lever, and then how a `take` would be answered now.
fn View.guide_newcomer(edit self, plant: Plant, panel: Panel) {
  wanted = panel.request else return
  members = plant.group(wanted)
  for id in members {
    for at, guide in guides(plant, id, panel.controls) {
      if guide.advice is not :matched { @unmatched.add((id, at)) }
      @lines.push(guide.line(plant.site.machines[id], at))
    }
  }

  state = readiness(plant, members, panel.controls)
  @lines.push("handover {plant.site.machines[wanted].name} {state}")
}

// A lever that matches gets a guide only if the last one that the desk was shown said otherwise.
fn View.guide_holder(edit self, plant: Plant, desk: Desk, controls: Controls, before: View) {
  for id, operator in plant.operators {
    if operator != desk { continue }
    for at, guide in guides(plant, id, controls) {
      if guide.advice is not :matched { @unmatched.add((id, at)) }
      if guide.advice is not :matched or before.unmatched.has((id, at)) {
        @holder_guides.push(guide.line(plant.site.machines[id], at))
      }
    }
  }
}

data Guide { advice: Advice, range: Window }

// There's one for each of the machine's settings, or none until it has first reported them.
fn guides(plant: Plant, id: MachineId, controls: Controls) -> List<Guide> {
  values = plant.machines[id].values
  List.filled_by(values.size, at => {
    range = window(plant.site.machines[id].settings[at], values[at])
    Guide { advice: range.advice(controls.lever(id, at)), range }
  })
}

fn Guide.line(self, equipment: Equipment, at: Size) -> Text {
  setting = equipment.settings[at]
  "guide {equipment.name} {setting.name} {@advice.name} {@range.low} {@range.high}"
}

fn readiness(plant: Plant, members: [MachineId], controls: Controls) -> Text {
  for id in members {
    plant.match_controls(id, controls) catch refusal { return refusal.label }
  }

  "ready"
}

// Each one has a space before it.
fn named_values(equipment: Equipment, values: [Level]) -> Text {
  var text = ""
  for at, value in values { text.add(" {equipment.settings[at].name}={value}") }
  text
}
