import ./machine { Status }
import ./sample { blower_3, sample_site }

with Shared = new(sample_site())

fn blower_3_motion() -> machine.Motion {
  shared_state.read(Shared, hub => hub.relay.plant.machines[blower_3].motion)
}

// Its connection may have read more lines before it learns that it has been replaced.
test "a replaced connection isn't obeyed, and its end doesn't count against the new one" {
  blower = sign_in(:machine(blower_3))
  for number in 0..=1 {
    _ = handle(blower, :status(blower_3, Status { number, is_running: false, values: [5] }))
  }

  earlier = sign_in(:desk(:shore_1))
  later = sign_in(:desk(:shore_1))
  _ = handle(later, :command(:shore_1, :set(blower_3, 0, 5)))
  expect handle(later, :command(:shore_1, :take_over(blower_3))) == :done
  expect handle(earlier, :command(:shore_1, :start(blower_3))) fails :replaced
  expect queue_reply(earlier, "ok") fails :replaced
  expect blower_3_motion() == :stopped

  expect handle(later, :command(:shore_1, :start(blower_3))) == :done
  expect sign_out(earlier) is none
  expect blower_3_motion() == :running
  expect sign_out(later) == "ok\n"
  expect blower_3_motion() != :running
}

test "of what the barge's replaced connection says, just a stop is obeyed" {
  earlier = sign_in(:desk(:barge))
  _ = sign_in(:desk(:barge))
  expect handle(earlier, :command(:barge, each(:stop(blower_3), :stop_all))) == :undelivered
  expect handle(earlier, :command(:barge, each(:unlock(blower_3), :unlock_all))) fails :replaced
  expect shared_state.read(Shared, hub => hub.relay.plant.locked.has(blower_3))
}
