import ./machine { Status }
import ./sample { at_second, blower_1, sample_site }

test "a machine sees its order, and a desk sees how far it has got" {
  var plant = Plant(sample_site())
  expect lines(plant, :machine(blower_1)) == []
  expect lines(plant, :desk(:barge))[blower_1] == "machine blower-1 nobody stopped offline free"

  plant.report(blower_1, Status { number: 0, is_running: false, values: [40] }, at_second(0))
  expect lines(plant, :machine(blower_1)) == ["order 1 stop speed=40"]
  expect lines(plant, :desk(:barge))[blower_1]
    == "machine blower-1 nobody stopped busy free speed=40"

  plant.report(blower_1, Status { number: 1, is_running: false, values: [40] }, at_second(0))
  expect lines(plant, :desk(:barge))[blower_1]
    == "machine blower-1 nobody stopped steady free speed=40"
}
