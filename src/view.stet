// Writes the lines that the relay sends unasked. A client's view is all that it should know now,
// and its connection sends the lines that weren't in the view before.
import ./plant { Plant }
import ./site { Client, Equipment, Level, MachineId }

pub fn lines(plant: Plant, client: Client) -> List<Text> {
  match client {
    :machine(id) => order_lines(plant, id)
    :desk(_) => List.filled_by(plant.machines.size, id => machine_line(plant, id))
  }
}

fn order_lines(plant: Plant, id: MachineId) -> List<Text> {
  order = plant.machines[id].order else return []
  action = if order.is_run { "run" } else { "stop" }
  ["order {order.number} {action}{named_values(plant.site.machines[id], order.values)}"]
}

fn machine_line(plant: Plant, id: MachineId) -> Text {
  equipment = plant.site.machines[id]
  machine = plant.machines[id]
  motion = match machine.motion {
    :stopped => "stopped"
    :running => "running"
    :winding_down(_) => "winding-down"
    :stopping => "stopping"
  }

  link = if machine.is_steady() {
    "steady"
  } else if machine.is_online() {
    "busy"
  } else {
    "offline"
  }

  operator = plant.operators[id]?.label else "nobody"
  lock = if plant.locked.has(id) { "locked" } else { "free" }
  "machine {equipment.name} {operator} {motion} {link} {lock}{named_values(equipment, machine.values)}"
}

// Each one has a space before it.
fn named_values(equipment: Equipment, values: [Level]) -> Text {
  var text = ""
  for at, value in values { text.add(" {equipment.settings[at].name}={value}") }
  text
}
