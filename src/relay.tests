// Plays days on the pretend farm in farm.tests, most of them drawn at random. The farm makes its
// own checks at every step, and hands its machines every order without going through the pacer.
import ./board { Board }
import ./farm { Farm, Fault, Id, Step, Value, farm_after }
import ./machine { Order }
import ./sample { Layout, low_floor_site, sample_site }
import ./screen { Screen }
import ./site { SiteFile }

// Returns the words of each line that the desk is shown and that begins with this word.
fn Farm.shown(self, desk: Desk, first_word: Str) -> List<List<Text>> {
  var board = Board(desk)
  lines = board.catch_up(@relay).lines()
  lines.map(line => line.words().map(word => "{word}")).filter(words => words[0] == first_word)
}

// Leaves out the guides for machines that the desk holds.
fn Farm.newcomer_guides(self, desk: Desk) -> List<List<Text>> {
  held = @shown(desk, "machine").filter(words => words[2] == desk.label).map(words => words[1])
  @shown(desk, "guide").filter(words => not held.has(words[1]))
}

test "whatever has happened, the barge stops everything" (layout: Layout, steps: [Step; 40]) {
  var farm = farm_after(layout, steps)
  farm.command(:barge, :stop_all)
  for desk in [Desk.shore_1, Desk.shore_2] { farm.step(:run_everything(desk)) }
  farm.deliver_everything()
  expect not farm.metal.any(metal => metal.is_running)
}

test "whatever has happened, losing the desks stops everything in order" (
  layout: Layout,
  steps: [Step; 40],
) {
  var farm = farm_after(layout, steps)
  farm.settle()
  before = copy farm
  for desk in Desk.all { farm.suffer(:lose_desk(desk)) }

  purge_seconds = farm.site.purge_time.seconds()
  for second in 0..=purge_seconds + 5 {
    farm.deliver_everything()
    for id, equipment in farm.site.machines {
      is_needed = match equipment.kind {
        :doser => false
        :blower => (before.is_running_beside(id, :doser) and second < purge_seconds)
          or (farm.has_loaded_pipe(id) and second < purge_seconds + 5)
        :selector => farm.is_running_beside(id, :blower)
          or (before.is_running_beside(id, :doser) and second < purge_seconds)
      }

      expect farm.metal[id].is_running == (before.metal[id].is_running and is_needed)
    }

    farm.pass(1)
  }

  expect not farm.metal.any(metal => metal.is_running)
}

test "whatever has happened, a machine's fault stops all that's on its pipes" (
  layout: Layout,
  steps: [Step; 40],
  id: Id,
) {
  var farm = farm_after(layout, steps)
  farm.settle()
  farm.suffer(
    if farm.metal[id].is_running {
      each(Fault.trip(id), :redial(id))
    } else {
      each(Fault.start_alone(id), :start_garbled(id))
    }
  )
  farm.deliver_everything()
  expect not farm.is_running_beside(id, :doser)
  farm.settle()
  expect not (farm.neighbors(id) + [id]).any(other => farm.metal[other].is_running)
}

test "whatever has happened, a start just after a trip is refused or obeyed" (
  layout: Layout,
  steps: [Step; 40],
  id: Id,
) {
  var farm = farm_after(layout, steps)
  if not farm.metal[id].is_running { farm.suffer(:start_alone(id)) }
  farm.suffer(:trip(id))
  if each(true, false) { farm.suffer(:redial(id)) }
  while not farm.metal[id].statuses.is_empty() { farm.deliver_status(id) }
  for desk in Desk.all { farm.command(desk, :start(id)) }
}

test "whatever statuses are on their way, the settings end up as if there had been no handover" (
  layout: Layout,
  steps: [Step; 40],
  desk: Desk,
  id: Id,
  levers: [Value; 3],
  turned_to: Value,
) {
  var farm = farm_after(layout, steps)
  if each(true, false) { farm.deliver_everything() }
  for at, value in levers { farm.step(:set(desk, id, at, value)) }
  farm.step(:drift(id, 0, turned_to))

  var untaken = copy farm
  farm.command(desk, :take_over(id))
  farm.deliver_everything()
  untaken.deliver_everything()
  expect farm.metal.map(metal => metal.values) == untaken.metal.map(metal => metal.values)
}

test "whatever has happened, a desk that has released all it can still commands what's moving" (
  layout: Layout,
  steps: [Step; 40],
  id: Id,
) {
  var farm = farm_after(layout, steps)
  farm.deliver_everything()
  desk = farm.relay.plant.operators[id] else return
  before = copy farm.relay.plant.operators
  farm.command(desk, :release(id))
  farm.command(desk, :release_all)
  farm.command(desk, :stop_all)
  farm.deliver_everything()
  for other, metal in farm.metal { expect not (before[other] == desk and metal.is_running) }

  farm.command(desk, :release_all)
  expect not farm.relay.plant.operators.has(desk)
}

test "whatever has happened, feeding can start again" (
  layout: Layout,
  steps: [Step; 40],
  desk: Desk,
) {
  var farm = farm_after(layout, steps)
  farm.settle()
  farm.command(:barge, :unlock_all)
  farm.step(:run_everything(desk))

  // The blowers may have been left below their floors.
  for id, equipment in copy farm.site.machines {
    if equipment.kind is not :blower { continue }
    for at in 0..equipment.settings.size { farm.command(desk, :set(id, at, 5)) }
  }

  farm.step(:run_everything(desk))
  farm.deliver_everything()
  for id, equipment in farm.site.machines {
    has_blowers = equipment.pipes.all(pipe => farm.on_pipe(pipe, :blower).size > 0)
    expect farm.metal[id].is_running == (equipment.kind is not :doser or has_blowers)
  }

  expect farm.relay.plant.operators.all(operator => operator == desk)
}

test "whatever has happened, a newcomer that does as it's guided gets just what it was shown" (
  layout: Layout,
  steps: [Step; 40],
  desk: Desk,
  id: Id,
  is_high: Bool,
) {
  var farm = farm_after(layout, steps)
  farm.deliver_everything()
  if farm.relay.plant.operators[id] == desk { return }
  name = farm.site.machines[id].name
  farm.type_line(desk, "request {name}")

  // Each lever goes to the edge of its window, after one step past it.
  for guide in farm.newcomer_guides(desk) {
    [_, machine, setting, _, low, high] = guide else panic("a guide has six words")
    edge = (if is_high { high } else { low }).to_int() else panic("an edge is a number")
    farm.type_line(desk, "set {machine} {setting} {if is_high { edge + 1 } else { edge - 1 }}")
    expect farm.shown(desk, "handover") == [["handover", name, "unmatched"]]
    expect farm.shown(desk, "guide")
      .has(["guide", machine, setting, if is_high { "lower" } else { "raise" }, low, high])
    farm.type_line(desk, "set {machine} {setting} {edge}")
  }

  expect farm.newcomer_guides(desk).all(guide => guide[3] == "matched")
  expect farm.shown(desk, "handover") == [["handover", name, "ready"]]
  offered = farm.shown(desk, "request")[Int(desk)][2..]
  before = copy farm.relay.plant.operators
  farm.type_line(desk, "take {name}")
  expect offered.has(name) and farm.shown(desk, "handover").is_empty()
  for other, equipment in farm.site.machines {
    expect farm.relay.plant.operators[other]
      == if offered.has(equipment.name) { desk } else { before[other] }
  }
}

test "whatever happens, and however seldom a desk reads, the guides that stand are right" (
  layout: Layout,
  steps: [(Step, Value); 40],
  eagerness: Value,
) {
  var farm = farm_after(layout, [])
  var screens = Desk.all.map(desk => Screen(desk))
  for (step, reluctance) in steps {
    farm.step(step)
    if reluctance > eagerness { continue }
    for edit screen in screens { screen.catch_up(farm) }
  }
}

test "a guide is right for a desk that has gained or lost the machine since it last read" {
  var farm = Farm(sample_site()), screen = Screen(:shore_1)
  farm.deliver_everything()
  farm.type_line(:shore_1, "request selector")
  screen.catch_up(farm)
  for line in ["set selector pen 5", "take selector"] { farm.type_line(:shore_1, line) }
  screen.catch_up(farm)
  expect screen.guides.values() == ["matched 5 5"]

  farm.type_line(:shore_1, "set selector pen 9")
  screen.catch_up(farm)
  for line in ["set selector pen 5", "take selector"] { farm.type_line(:barge, line) }
  farm.type_line(:shore_1, "request selector")
  screen.catch_up(farm)
  expect screen.guides.values() == ["lower 5 5"]
}

test "a released machine's guide lapses, and is sent again if the desk requests it" {
  var farm = Farm(sample_site()), screen = Screen(:shore_1)
  farm.deliver_everything()
  for line in ["set selector pen 5", "take selector", "set selector pen 9"] {
    farm.type_line(:shore_1, line)
  }

  screen.catch_up(farm)
  expect screen.guides.values() == ["lower 5 5"]
  farm.type_line(:shore_1, "release selector")
  if each(true, false) {
    screen.catch_up(farm)
    expect screen.guides.is_empty()
  }

  farm.type_line(:shore_1, "request selector")
  screen.catch_up(farm)
  expect screen.guides.values() == ["lower 5 5"]
}

test "stop all gives a doser one order, wherever its blower is in the site file" {
  file = SiteFile { purge_seconds: 10, machines: low_floor_site().machines.reversed() }
  var farm = Farm(Site(file))
  farm.step(:run_everything(:shore_1))
  farm.command(each(:barge, :shore_1), :stop_all)
  expect farm.relay.plant.machines.all(
    machine => machine.order == Order { number: 3, is_run: false, values: [5] }
  )
}

test "if a purge takes no time, a blower's turn comes as soon as its doser has stopped" {
  var farm = Farm(Site(SiteFile { purge_seconds: 0, machines: low_floor_site().machines }))
  farm.step(:run_everything(:shore_1))
  farm.command(:shore_1, :finish_all)
  farm.deliver_everything()
  expect not farm.metal.any(metal => metal.is_running)
  expect farm.relay.plant.feed.all(feed => feed is :clear)
}
