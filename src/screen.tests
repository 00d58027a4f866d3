// A pretend desk, which checks each line that it's sent against the pretend farm.
import ./board { Board }
import ./farm { Farm }
import ./site { Desk, Level, Setting }

// A desk's program, which keeps each guide for as long as README.md says that it stands.
pub data Screen {
  desk: Desk,
  board: Board,  // the relay's record of what it has shown this desk
  held: Set<Text> = Set(),
  requested: List<Text> = [],
  guides: Map<(Text, Text), Text> = Map(),  // by machine and setting
  pipe_lines: Map<Text, Text> = Map(),
}

pub fn Screen.new(desk: Desk) -> Screen { Screen { desk, board: Board(desk) } }

fn Screen.hear(edit self, words: [Str]) {
  match words {
    ["machine", name, holder, ..] if holder == @desk.label => _ = @held.add(name)
    ["machine", name, ..] => _ = @held.swap_remove(name)
    ["request", asker, ..] if asker == @desk.label => @requested = words[2..].map(name => "{name}")
    ["pipe", name, ..] => {
      expect @pipe_lines.get(name) != words.join(" ")
      @pipe_lines["{name}"] = words.join(" ")
    }
    ["guide", name, setting, advice, ..] => {
      lever = ("{name}", "{setting}")
      expect @held.has(name) or @requested.has(name)
      if @held.has(name) and advice == "matched" {
        expect @guides.get(lever) is some(earlier) and not earlier.starts_with("matched")
      }

      @guides[lever] = words[3..].join(" ")
    }
    else => {}
  }

  @guides.retain((lever, _) => @held.has(lever.0) or @requested.has(lever.0))
}

pub fn Screen.catch_up(edit self, farm: Farm) {
  news = @board.catch_up(farm.relay)
  for line in news.lines() { @hear(line.words().list()) }
  expect @pipe_lines.values() == farm.pipe_lines()

  for id, equipment in farm.site.machines {
    for at, value in farm.relay.plant.machines[id].values {
      setting = equipment.settings[at]
      due = right_guide(setting, value, farm.levers.get((@desk, id, at)))
      standing = @guides.get(("{equipment.name}", "{setting.name}"))
      if @held.has(equipment.name) and due.starts_with("matched") {
        expect standing?.starts_with("matched") != false
      } else if @held.has(equipment.name) or @requested.has(equipment.name) {
        expect standing == due
      }
    }
  }
}

fn right_guide(setting: Setting, value: Level, lever: Level?) -> Text {
  low = max(setting.min, value - setting.tolerance)
  high = min(setting.max, value + setting.tolerance)
  advice = match lever {
    none => "report"
    some(position) if low <= position <= high => "matched"
    some(position) => if position < value { "raise" } else { "lower" }
  }

  "{advice} {low} {high}"
}
