// Carries out a desk's command. The claims here are steps toward those of `Relay.handle`.
part of relay

inline fn Relay.run_command(edit self, desk: Desk, command: Command, now: MonotonicTime) -> Reply {
  edit panel = @panels[Int(desk)]
  match command {
    :ping => {}
    :set(id, at, value) => {
      moved_from = panel.controls.lever(id, at)

      // The lever has moved even if this is refused, and its old position mustn't go on matching.
      panel.controls.edit_value(controls => controls.move_lever(id, at, value))
      @set(desk, id, at, value, moved_from, now) catch :not_yours { return :noted }
    }
    :bad_set(id, at) => {
      panel.controls.edit_value(controls => controls.forget_lever(id, at))
      fail Refusal.bad_line
    }
    :request(id) => panel.request = if @plant.operators[id] == desk { none } else { id }
    :cancel => panel.request = none
    :take_over(id) => {
      @plant.take_over(desk, id, panel.controls)
      if panel.request is some(wanted) and @plant.operators[wanted] == desk { panel.request = none }
    }
    :release(id) => @plant.release(desk, id)
    :release_all => @plant.release_all(desk)
    :start(id) => @start(desk, id, now)
    :stop(id) => {
      @stop(desk, id, now)
      if not @plant.machines[id].is_online() { return :undelivered }
    }
    :stop_all => return @stop_all(desk, now)
    :finish(id) => @finish(desk, id, now)
    :finish_all => @finish_all(desk, now)
    :unlock(id) => @plant.unlock(desk, id)
    :unlock_all => for id in 0..@plant.machines.size {
      invariant every each in 0..@plant.machines.size {
        @plant.locked.has(each)
          == ((old @plant).locked.has(each) and (each >= id or desk is not :barge))
      }

      @plant.unlock(desk, id)
    }
    :cleared(pipe) => @plant.mark_cleared(desk, pipe)
  }

  :done
}

fn Relay.set(
  edit self,
  desk: Desk,
  id: MachineId,
  at: Size,
  value: Level,
  moved_from: Level?,
  now: MonotonicTime,
) {
  require id < @plant.machines.size and at < @plant.site.machines[id].settings.size
  claim succeeds == (old @plant).accepts_set(desk, id, at, value, moved_from)
  claim if fails {
    identical(self, old self)
  } else {
    @plant.has_set(id, at, value, old @plant)
      and has_spared_the_rest(@plant, old @plant, desk, id)
      and @has_kept_desks_and_purges(old self, now)
  }

  claim every other in 0..@plant.machines.size {
    @plant.operators[other] == desk or @plant.machines[other] == (old @plant).machines[other]
  }

  @plant.set(desk, id, at, value, moved_from)
  @plant.tend_pipes(now)
}

fn Relay.start(edit self, desk: Desk, id: MachineId, now: MonotonicTime) {
  require id < @plant.machines.size
  claim succeeds == (old @plant).accepts_start(desk, id)
  claim if fails {
    identical(self, old self)
  } else {
    @plant.has_started(id, old @plant)
      and not @plant.locked.has(id)
      and @has_kept_desks_and_purges(old self, now)
  }

  @plant.start(desk, id)
  spec started = @plant
  prove every each in 0..@plant.machines.size {
    if is_doser_to_run(@plant.site, @plant.machines, each) {
      not is_on_a_still_pipe(@plant.site, @plant.machines, each)
    }
  }

  @plant.tend_pipes(now)
  prove every each in 0..@plant.machines.size { @plant.machines[each] == started.machines[each] }
}

fn Relay.stop(edit self, desk: Desk, id: MachineId, now: MonotonicTime) {
  require id < @plant.machines.size
  claim succeeds == (desk is :barge or (old @plant).operators[id] == desk)
  claim if fails {
    identical(self, old self)
  } else {
    has_stopped_if_allowed(@plant, old @plant, desk, id)
      and has_spared_the_rest(@plant, old @plant, desk, id)
      and @has_kept_desks_and_purges(old self, now)
  }

  claim (@plant.machines[id].order is none) == ((old @plant).machines[id].order is none)

  @plant.stop(desk, id)
  @plant.tend_pipes(now)
}

fn Relay.stop_all(edit self, desk: Desk, now: MonotonicTime) -> Reply {
  claim succeeds and result is not :refused(_)
  claim @has_kept_desks_and_purges(old self, now)
  claim every id in 0..@plant.machines.size { has_stopped_if_allowed(@plant, old @plant, desk, id) }
  claim succeeds
    and (result is :undelivered)
      == any id in 0..@plant.machines.size { is_out_of_reach(old @plant, desk, id) }

  var reply = Reply.done
  for id in 0..@plant.machines.size {
    invariant every done in 0..id { has_stopped_if_allowed(@plant, old @plant, desk, done) }
    invariant (reply is :undelivered)
      == any done in 0..id { is_out_of_reach(old @plant, desk, done) }
    invariant every rest in id..@plant.machines.size {
      @plant.machines[rest] == (old @plant).machines[rest]
        and @plant.locked.has(rest) == (old @plant).locked.has(rest)
    }

    if not @plant.may_stop(desk, id) { continue }
    @plant.stop(desk, id)
    if not @plant.machines[id].is_online() { reply = :undelivered }
  }

  // A doser that's still to run has the same operator as its blowers, so they weren't stopped.
  prove every id in 0..@plant.machines.size {
    if is_doser_to_run(@plant.site, @plant.machines, id) {
      not is_on_a_still_pipe(@plant.site, @plant.machines, id)
    }
  }

  spec stopped = @plant
  @plant.tend_pipes(now)
  prove every id in 0..@plant.machines.size { @plant.machines[id] == stopped.machines[id] }
  reply
}

fn Relay.finish(edit self, desk: Desk, id: MachineId, now: MonotonicTime) {
  require id < @plant.machines.size
  claim succeeds == ((old @plant).operators[id] == desk)
  claim if fails {
    identical(self, old self)
  } else {
    @has_kept_desks_and_purges(old self, now) and every other in 0..@plant.machines.size {
      stops_in_order_or_runs_on(@plant, old @plant, other, (old @plant).group(id).has(other), now)
    }
  }

  claim if succeeds { is_finish_confined_to(@plant, old @plant, desk, now) }

  @plant.finish(desk, id, now)
  @plant.advance(now)
}

fn Relay.finish_all(edit self, desk: Desk, now: MonotonicTime) {
  claim every id in 0..@plant.machines.size {
    stops_in_order_or_runs_on(@plant, old @plant, id, (old @plant).operators[id] == desk, now)
  }

  claim @has_kept_desks_and_purges(old self, now)
  claim is_finish_confined_to(@plant, old @plant, desk, now)

  @plant.finish_all(desk, now)
  @plant.advance(now)
}
