import ./sample { blower_1, sample_site }

test "a status is refused if it's out of range, or confirms an order that wasn't sent" {
  var plant = Plant(sample_site())
  status = each(
    Status { number: 0, is_running: false, values: [101] },
    Status { number: 1, is_running: false, values: [40] },
    Status { number: -1, is_running: false, values: [40] },
  )
  expect plant.report(blower_1, status) fails :bad_status
  expect not plant.machines[blower_1].is_online()
}
