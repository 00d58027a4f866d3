const speed = Setting { name: "speed", min: 0, max: 100, tolerance: 2 }

expect window(speed, 40).advice(none) == :report
expect window(speed, 40).advice(37) == :raise
expect window(speed, 40).advice(each(38, 40, 42)) == :matched
expect window(speed, 40).advice(43) == :lower
expect window(speed, 99) == Window { low: 97, high: 100 }

test "every lever has to match, and on the right machine" {
  var controls = Controls()
  controls.move_lever(0, 0, 41)
  controls.move_lever(1, 1, 60)
  expect not controls.all_match(0, [speed, speed], [40, 60])
  controls.move_lever(0, 1, 57)
  expect not controls.all_match(0, [speed, speed], [40, 60])
  controls.move_lever(0, 1, 58)
  expect controls.all_match(0, [speed, speed], [40, 60])
}
