import ./sample { at_second }

fn after(feed: Feed, second: Int, has_air: Bool, purge_time: Duration = 10s) -> Feed {
  feed.next(false, has_air, purge_time, at_second(second))
}

const purging = Feed.purging(at_second(0))

test "a doser that may be moving loads a pipe, however far its purge had got" {
  feed = each(Feed.clear, Feed.loaded, purging)
  expect feed.next(true, each(true, false), 10s, at_second(each(0, 10))) == :loaded
}

test "a break in the air starts a purge over, unless it was complete" {
  expect after(:loaded, 0, has_air: true) == purging
  expect after(purging, 9, has_air: true) == purging
  expect after(purging, 9, has_air: false) == :loaded
  expect after(purging, 10, has_air: each(true, false)) == :clear
}

test "a purge of no length still needs air" {
  expect after(:loaded, 99, has_air: false, purge_time: 0s) == :loaded
  expect after(:loaded, 99, has_air: true, purge_time: 0s) == :clear
}
