import ./machine { Order }
import ./sample {
  at_second, blower_1, blower_2, doser_1, doser_2, idle_plant, matching_controls, obey,
  plant_run_by, sample_site, selector,
}

fn Plant.take_matched(edit self, desk: Desk, id: MachineId) {
  @take_over(desk, id, matching_controls(self))
}

test "a status is refused if it's out of range, or confirms an order that wasn't sent" {
  var plant = Plant(sample_site())
  status = each(
    Status { number: 0, is_running: false, values: [101] },
    Status { number: 1, is_running: false, values: [40] },
    Status { number: -1, is_running: false, values: [40] },
  )
  expect plant.report(blower_1, status, at_second(0)) fails :bad_status
  expect not plant.machines[blower_1].is_online()
}

test "only the holder commands a machine" {
  var plant = plant_run_by(:shore_1, [blower_1])
  expect plant.set(:barge, blower_1, 0, 60, moved_from: 5) fails :not_yours
  expect plant.start(:barge, doser_1) fails :not_yours
  expect plant.stop(:shore_2, blower_1) fails :not_yours
  plant.set(:shore_1, blower_1, 0, 60, moved_from: 5)
  expect plant.machines[blower_1].order == Order { number: 3, is_run: true, values: [60] }
}

test "a lever is obeyed if it matched before its move, or matches after it" {
  var plant = plant_run_by(:shore_1, [blower_1])
  adrift: Level? = each(none, 2, 8)
  expect plant.set(:shore_1, blower_1, 0, each(2, 8), moved_from: adrift) fails :unmatched
  expect plant == plant_run_by(:shore_1, [blower_1])

  plant.set(:shore_1, blower_1, 0, 7, moved_from: adrift)
  plant.set(:shore_1, blower_1, 0, 100, moved_from: each(5, 9))
  expect plant.machines[blower_1].order == Order { number: 4, is_run: true, values: [100] }

  // It's within tolerance, but out of range.
  expect plant.set(:shore_1, blower_1, 0, 50, moved_from: 101) fails :unmatched
}

test "a running pipe changes hands whole, or not at all" {
  var plant = plant_run_by(:shore_1, [blower_1])
  var controls = matching_controls(plant)
  controls.move_lever(blower_1, 0, 7)
  controls.move_lever(selector, 0, 6)
  expect plant.take_over(:barge, doser_1, controls) fails :unmatched
  expect plant == plant_run_by(:shore_1, [blower_1])

  controls.move_lever(selector, 0, 5)
  plant.take_over(:barge, doser_1, controls)
  expect plant.held_by(:barge) == [doser_1, blower_1, selector]
  expect plant.machines == plant_run_by(:shore_1, [blower_1]).machines
}

test "nothing changes hands while an order is on its way, or a machine can't be heard" {
  var plant = plant_run_by(:shore_1, [blower_1])
  plant.set(:shore_1, doser_1, 0, 300, moved_from: 5)
  expect plant.take_matched(:barge, blower_1) fails :busy
  plant.lose_machine(doser_1, at_second(0))
  expect plant.take_matched(:barge, blower_1) fails :offline
}

test "a holder that repeats itself doesn't hold up a handover" {
  var plant = plant_run_by(:shore_1, [blower_1])
  plant.set(:shore_1, blower_1, 0, 5, moved_from: 5)
  plant.start(:shore_1, blower_1)
  plant.take_matched(:barge, blower_1)
  expect plant.operators[blower_1] == :barge
}

test "a machine starts only if its holder has everything on its pipes, and can hear it" {
  var plant = idle_plant()
  for id in [doser_1, blower_1] { plant.take_matched(:shore_1, id) }
  for id in [doser_2, blower_2] { plant.take_matched(:shore_2, id) }
  expect plant.start(:shore_1, blower_1) fails :shared_pipe

  plant.take_matched(:shore_1, selector)
  expect plant.start(:shore_2, blower_2) fails :shared_pipe
  plant.lose_machine(doser_1, at_second(0))
  expect plant.start(:shore_1, blower_1) fails :offline
}

test "a pipe runs until its machines say that they've stopped" {
  var plant = plant_run_by(:shore_1, [blower_1])
  plant.stop(:shore_1, blower_1)
  expect plant.group(doser_1) == [doser_1, blower_1, selector]
  expect plant.start(:shore_1, blower_1) fails :stopping
  obey(edit plant, blower_1)
  expect plant.group(doser_1) == [doser_1]
}

test "a stopped machine can't be released until its pipes have come to rest" {
  var plant = plant_run_by(:shore_1, [blower_1])
  match each(0..4) {
    0 => plant.stop(:shore_1, blower_1)
    1 => plant.finish(:shore_1, blower_1, at_second(0))
    2 => plant.lose_machine(blower_1, at_second(0))
    else => {}
  }

  before = copy plant
  expect plant.release(:barge, each(doser_1, blower_1)) fails :not_yours
  expect plant.release(:shore_1, blower_1) fails :moving
  for id in [doser_1, selector] { expect plant.release(:shore_1, id) fails :shared_pipe }
  expect plant == before

  // The selector stands still, so the south pipe isn't running.
  plant.release(:shore_1, doser_2)
  expect plant.operators[doser_2] is none
}

test "a stop from the barge stays in force until the barge lifts it" {
  var plant = plant_run_by(:shore_1, [blower_1])
  plant.stop(:barge, blower_1)
  obey(edit plant, blower_1)
  plant.take_matched(:shore_2, blower_1)
  expect plant.start(:shore_2, blower_1) fails :locked
  expect plant.unlock(:shore_2, blower_1) fails :barge_only

  plant.unlock(:barge, blower_1)
  plant.take_matched(:shore_1, blower_1)
  plant.start(:shore_1, blower_1)
  expect plant.machines[blower_1].is_driven()
}

test "the barge can restart what it has stopped" {
  var plant = plant_run_by(:barge, [blower_1])
  plant.stop(:barge, blower_1)
  obey(edit plant, blower_1)
  plant.start(:barge, blower_1)
  expect plant.machines[blower_1].is_driven() and plant.locked.is_empty()
}

test "a stop from the barge doesn't wait its turn in an ordered stop" {
  var plant = plant_run_by(:shore_1, [doser_1, blower_1])
  plant.lose_desk(:shore_1, at_second(0))
  plant.stop(:barge, blower_1)
  expect plant.machines[blower_1].order == Order { number: 3, is_run: false, values: [5] }
}

// It ignores `run` until it has had a `stop`, and only the latest order has to reach it.
test "a machine that has tripped can't be started until it has had its stop" {
  var plant = plant_run_by(:shore_1, [blower_1])
  plant.report(blower_1, Status { number: 2, is_running: false, values: [5] }, at_second(0))
  expect plant.start(:shore_1, blower_1) fails :stopping
  obey(edit plant, blower_1)
  plant.start(:shore_1, blower_1)
  expect plant.machines[blower_1].order == Order { number: 4, is_run: true, values: [5] }
}

test "a doser starts only once its blower has confirmed a speed that carries feed" {
  var plant = plant_run_by(:shore_1, [blower_2])
  expect plant.start(:shore_1, doser_1) fails :air
  plant.start(:shore_1, blower_1)
  expect plant.start(:shore_1, doser_1) fails :air
  obey(edit plant, blower_1)

  // It's below its floor of 3 on the board, then there and in its status, and then only in that.
  plant.set(:shore_1, blower_1, 0, 2, moved_from: 5)
  expect plant.start(:shore_1, doser_1) fails :air
  obey(edit plant, blower_1)
  expect plant.start(:shore_1, doser_1) fails :air
  plant.set(:shore_1, blower_1, 0, 3, moved_from: 2)
  expect plant.start(:shore_1, doser_1) fails :air

  obey(edit plant, blower_1)
  plant.set(:shore_1, blower_1, 0, 90, moved_from: 3)
  plant.start(:shore_1, doser_1)
  expect plant.machines[doser_1].is_driven()
}

test "a busy selector holds up a stopped doser, after any other refusal" {
  var plant = plant_run_by(:shore_1, [doser_1, blower_1])
  plant.start(:shore_1, selector)
  plant.start(:shore_1, doser_1)
  expect plant.start(:shore_1, doser_2) fails :air
  plant.start(:shore_1, blower_2)
  obey(edit plant, blower_2)
  expect plant.start(:shore_1, doser_2) fails :busy
  plant.stop(:barge, doser_2)
  expect plant.start(:shore_1, doser_2) fails :locked
}
