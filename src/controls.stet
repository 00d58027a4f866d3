// Where one desk's levers stand, and whether they agree with a machine.
must only panic explicitly

import ./site { Level, MachineId, Setting }

// A lever is known by its machine and the position of its setting. One that the desk hasn't
// reported matches nothing.
pub type Controls { levers: Map<(MachineId, Size), Level> = Map() }

pub fn Controls.new() -> Controls {
  claim result.is_blank()

  Controls {}
}

pub spec fn Controls.is_blank(self) -> Bool {
  every id: MachineId {
    every at: Size { @lever(id, at) is none }
  }
}

pub fn Controls.lever(self, id: MachineId, at: Size) -> Level? { @levers.get((id, at)) }

// That lever stands at the value, or is unknown if there's none, and no other has moved.
pub spec fn Controls.is_one_move_from(
  self,
  before: Controls,
  id: MachineId,
  at: Size,
  value: Level?,
) -> Bool {
  @lever(id, at) == value and every other_id: MachineId {
    every other_at: Size {
      (other_id == id and other_at == at)
        or @lever(other_id, other_at) == before.lever(other_id, other_at)
    }
  }
}

pub fn Controls.move_lever(edit self, id: MachineId, at: Size, value: Level) {
  claim @is_one_move_from(old self, id, at, value)

  @levers[(id, at)] = value
}

pub fn Controls.forget_lever(edit self, id: MachineId, at: Size) {
  claim @is_one_move_from(old self, id, at, none)

  @levers.swap_remove((id, at))
}

// The lever has been reported, is in its range, and is within tolerance of the value.
pub spec fn agrees(lever: Level?, setting: Setting, value: Level) -> Bool {
  lever is some(position)
    and setting.min <= position <= setting.max
    and (position - value).abs() <= setting.tolerance
}

pub spec fn Controls.agree_with(self, id: MachineId, settings: [Setting], values: [Level]) -> Bool {
  values.size == settings.size
    and every at in 0..settings.size { agrees(@lever(id, at), settings[at], values[at]) }
}

// The lever positions that match a setting, including both ends.
pub data Window { low: Int, high: Int }

pub fn window(setting: Setting, value: Level) -> Window {
  Window {
    low: max(value - setting.tolerance, setting.min),
    high: min(value + setting.tolerance, setting.max),
  }
}

pub type Advice = report | raise | lower | matched

pub fn Window.advice(self, lever: Level?) -> Advice {
  position = lever else return :report
  if position < @low { :raise } else if position > @high { :lower } else { :matched }
}

pub fn Window.matches(self, lever: Level?) -> Bool { @advice(lever) is :matched }

pub fn Controls.all_match(self, id: MachineId, settings: [Setting], values: [Level]) -> Bool {
  require values.size == settings.size
  claim result == @agree_with(id, settings, values)

  every at in 0..settings.size { window(settings[at], values[at]).matches(@lever(id, at)) }
}
