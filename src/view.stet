// Writes the lines that the relay sends unasked. A client's view is all that it should know now,
// and its connection sends the lines that weren't in the view before.
import ./controls { Controls, window }
import ./plant { Plant }
import ./relay { Panel, Relay }
import ./site { Client, Desk, Equipment, Level, MachineId }

pub fn lines(relay: Relay, client: Client) -> List<Text> {
  plant = relay.plant
  match client {
    :machine(id) => order_lines(plant, id)
    :desk(desk) => {
      board = List.filled_by(plant.machines.size, id => machine_line(plant, id))
      requests = Desk.all.map(asker => request_line(relay, asker))
      board + requests + guidance(plant, relay.panel(desk))
    }
  }
}

fn order_lines(plant: Plant, id: MachineId) -> List<Text> {
  order = plant.machines[id].order else return []
  action = if order.is_run { "run" } else { "stop" }
  ["order {order.number} {action}{named_values(plant.site.machines[id], order.values)}"]
}

fn machine_line(plant: Plant, id: MachineId) -> Text {
  equipment = plant.site.machines[id]
  machine = plant.machines[id]
  motion = match machine.motion {
    :stopped => "stopped"
    :running => "running"
    :winding_down(_) => "winding-down"
    :stopping => "stopping"
  }

  link = if machine.is_steady() {
    "steady"
  } else if machine.is_online() {
    "busy"
  } else {
    "offline"
  }

  operator = plant.operators[id]?.label else "nobody"
  lock = if plant.locked.has(id) { "locked" } else { "free" }
  "machine {equipment.name} {operator} {motion} {link} {lock}{named_values(equipment, machine.values)}"
}

// The group is worked out afresh, since the holder may start or stop a pipe during the request.
fn request_line(relay: Relay, desk: Desk) -> Text {
  id = relay.panel(desk).request else return "request {desk.label} none"
  names = relay.plant.group(id).map(member => relay.plant.site.client_name(:machine(member)))
  "request {desk.label} {names.join(" ")}"
}

// Says which way to move each lever, and then how a `take` would be answered now.
fn guidance(plant: Plant, panel: Panel) -> List<Text> {
  id = panel.request else return []
  members = plant.group(id)
  guides = members.flat_map(member => guide_lines(plant, member, panel.controls))
  guides + ["handover {plant.site.machines[id].name} {readiness(plant, members, panel.controls)}"]
}

fn guide_lines(plant: Plant, id: MachineId, controls: Controls) -> List<Text> {
  equipment = plant.site.machines[id]
  var guides = List<Text>()
  for at, value in plant.machines[id].values {
    setting = equipment.settings[at]
    range = window(setting, value)
    advice = range.advice(controls.lever(id, at))
    guides.push("guide {equipment.name} {setting.name} {advice.name} {range.low} {range.high}")
  }

  guides
}

fn readiness(plant: Plant, members: [MachineId], controls: Controls) -> Text {
  for id in members {
    _ = plant.match_controls(id, controls) catch refusal { return refusal.label }
  }

  "ready"
}

// Each one has a space before it.
fn named_values(equipment: Equipment, values: [Level]) -> Text {
  var text = ""
  for at, value in values { text.add(" {equipment.settings[at].name}={value}") }
  text
}
