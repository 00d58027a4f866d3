import ./machine { Status }
import ./plant { Plant }
import ./sample {
  at_second, blower_1, blower_2, blower_3, doser_1, doser_2, matching_controls, obey, plant_run_by,
  selector,
}

// Returns the machines that still have to run at that time.
fn driven_at(edit plant: Plant, second: Int) -> List<Int> {
  plant.advance(at_second(second))
  List.filled_by(plant.machines.size, id => Int(id)).filter(id => plant.machines[id].is_driven())
}

fn abandoned_plant() -> Plant {
  var plant = plant_run_by(:shore_1, [doser_1, blower_1, selector, blower_3])
  plant.lose_desk(:shore_1, at_second(0))
  plant
}

test "the doser stops, then the blower once the pipe is clear, and then the selector" {
  var plant = abandoned_plant()
  expect driven_at(edit plant, 0) == [blower_1, selector]
  obey(edit plant, doser_1, second: 2)
  expect driven_at(edit plant, 11) == [blower_1, selector]
  expect driven_at(edit plant, 12) == [selector]
  obey(edit plant, blower_1, second: 13)
  expect driven_at(edit plant, 13) == []
}

test "a machine that never confirms holds up the rest only for a while" {
  var plant = abandoned_plant()
  expect driven_at(edit plant, 14) == [blower_1, selector]
  expect driven_at(edit plant, 15) == [selector]
  expect driven_at(edit plant, 19) == [selector]
  expect driven_at(edit plant, 20) == []
}

test "feed that was dosed just before the desk was lost is still blown out" {
  var plant = plant_run_by(:shore_1, [doser_1, blower_1])
  plant.stop(:shore_1, doser_1)
  obey(edit plant, doser_1, second: 0)
  plant.lose_desk(:shore_1, at_second(3))
  expect driven_at(edit plant, 9) == [blower_1]
  expect driven_at(edit plant, 10) == []
}

test "losing a watcher stops nothing" {
  var plant = plant_run_by(:shore_1, [doser_1, blower_1])
  plant.lose_desk(:barge, at_second(0))
  expect driven_at(edit plant, 99) == [doser_1, blower_1]
}

test "a new holder can't feed a pipe whose blower is about to stop" {
  var plant = abandoned_plant()
  plant.advance(at_second(0))
  obey(edit plant, doser_1)
  plant.take_over(:barge, doser_1, matching_controls(plant))
  expect plant.start(:barge, each(doser_1, blower_1)) fails :stopping
  expect driven_at(edit plant, 20) == []
}

test "a blower that trips or is lost stops its doser, and no other pipe" {
  var plant = plant_run_by(:shore_1, [doser_1, blower_1, blower_3])
  if each(true, false) {
    plant.lose_machine(blower_1, at_second(0))
  } else {
    plant.report(blower_1, Status { number: 2, is_running: false, values: [5] }, at_second(0))
  }

  expect not driven_at(edit plant, 0).has(doser_1)
  expect driven_at(edit plant, 99) == [blower_3]
  expect plant.operators[doser_1] == :shore_1
}

test "a pipe that has come to rest by a trip ties nothing, but one whose blower is lost still does" {
  var plant = plant_run_by(:shore_1, [blower_1, blower_2])
  var lost = copy plant
  plant.report(blower_1, Status { number: 2, is_running: false, values: [5] }, at_second(0))
  expect driven_at(edit plant, 99) == [blower_2]

  lost.lose_machine(blower_1, at_second(0))
  expect driven_at(edit lost, 99) == []
}

test "a machine that starts by itself between two desks takes the pipes from both" {
  var plant = plant_run_by(:shore_1, [blower_1, blower_3])
  plant.take_over(:shore_2, doser_2, matching_controls(plant))
  plant.report(selector, Status { number: 1, is_running: true, values: [5] }, at_second(0))
  expect plant.operators[..blower_3].all(operator => operator is none)
  expect driven_at(edit plant, 0) == [blower_3]
}

// Its doser stopped long ago, with the blower, which has been running again since second 100.
fn plant_being_blown_out() -> Plant {
  var plant = plant_run_by(:shore_1, [doser_1, blower_1])
  plant.advance(at_second(0))
  for id in [doser_1, blower_1] {
    plant.stop(:shore_1, id)
    obey(edit plant, id)
  }

  plant.start(:shore_1, blower_1)
  obey(edit plant, blower_1, second: 100)
  plant.advance(at_second(100))
  plant
}

test "a blower waits for its pipe to clear, however long ago its doser stopped" {
  var plant = plant_being_blown_out()
  plant.lose_desk(:shore_1, at_second(103))
  expect driven_at(edit plant, 109) == [blower_1]
  expect driven_at(edit plant, 110) == []
  expect plant.feed.all(feed => feed is :clear)
}

test "a deadline that cuts a purge short leaves the pipe loaded" {
  var plant = abandoned_plant()
  plant.advance(at_second(0))
  obey(edit plant, doser_1, second: 6)
  expect driven_at(edit plant, 6) == [blower_1, selector]
  expect driven_at(edit plant, 15) == [selector]
  expect driven_at(edit plant, 99) == []
  expect plant.feed[0] == :loaded
}

test "the barge's word ends a blower's wait for its pipe" {
  var plant = plant_being_blown_out()
  plant.finish_all(:shore_1, at_second(103))
  plant.mark_cleared(:barge, 0)
  expect driven_at(edit plant, 103) == []
}

test "the barge's word doesn't end a blower's wait for the purge time after its doser" {
  var plant = abandoned_plant()
  plant.advance(at_second(0))
  obey(edit plant, doser_1)
  plant.mark_cleared(:barge, 0)
  expect driven_at(edit plant, 9) == [blower_1, selector]
  expect driven_at(edit plant, 10) == [selector]
}
