// Begins ordered stops, and moves them on as time passes. ordered_stop.stet says whose turn it is.
part of plant

// If it's part of the ordered stop and was running, it now has its deadline. Otherwise it's
// untouched.
spec fn Plant.has_wound_down(
  self,
  id: MachineId,
  is_part: Bool,
  before: Plant,
  now: MonotonicTime,
) -> Bool {
  if id >= @machines.size or id >= before.machines.size { return false }
  if is_part and before.machines[id].motion is :running {
    @machines[id].motion is :winding_down(deadline)
      and deadline == now + ordered_stop.longest_wait(@site, id)
  } else {
    @machines[id] == before.machines[id]
  }
}

// If it was running, an ordered stop has just taken it in: it has its deadline, or its turn has
// come already.
pub spec fn Plant.has_begun_to_stop(
  self,
  id: MachineId,
  before: Plant,
  now: MonotonicTime,
) -> Bool {
  if id >= @machines.size or id >= before.machines.size { return false }
  if before.machines[id].motion is not :running { return @machines[id].motion is not :running }
  deadline = now + ordered_stop.longest_wait(@site, id)
  if now >= deadline or ordered_stop.is_safe_to_stop(@site, @machines, @feed, id, now) {
    @machines[id].was_told_to_stop(before.machines[id])
  } else {
    @machines[id].motion == :winding_down(deadline)
  }
}

// Begins an ordered stop of the machine and all that's tied to it.
pub fn Plant.finish(edit self, desk: Desk, id: MachineId, now: MonotonicTime) {
  require id < @machines.size
  claim succeeds == (@operators[id] == desk)
  claim if fails {
    identical(self, old self)
  } else {
    every other in 0..@machines.size {
      @has_wound_down(other, (old self).group(id).has(other), old self, now)
    }
  }

  claim every other in 0..@machines.size {
    @operators[other] == desk or @machines[other] == (old @machines)[other]
  }

  if @operators[id] != desk { fail Refusal.not_yours }
  members = @group(id)
  proof has_one_operator(self, members, members.size)
  wind_down(@site, edit @machines, members, now)
}

pub fn Plant.finish_all(edit self, desk: Desk, now: MonotonicTime) {
  claim every id in 0..@machines.size { @has_wound_down(id, @operators[id] == desk, old self, now) }

  wind_down(@site, edit @machines, @held_by(desk), now)
}

pub fn Plant.lose_desk(edit self, desk: Desk, now: MonotonicTime) {
  claim every id in 0..@machines.size {
    @has_wound_down(id, (old @operators)[id] == desk, old self, now)
      and @operators[id] == if (old @operators)[id] == desk { none } else { (old @operators)[id] }
  }

  held = @held_by(desk)
  wind_down(@site, edit @machines, held, now)
  assign(edit @operators, held, none)
}

fn Plant.held_by(self, desk: Desk) -> List<MachineId> {
  claim every id in 0..@operators.size { result.has(id) == (@operators[id] == desk) }

  var held = List<MachineId>()
  for id, operator in @operators {
    if operator == desk { held.push(id) }
  }

  held
}

fn wind_down(site: Site, edit machines: [Machine], members: [MachineId], now: MonotonicTime) {
  require machines.size == site.machines.size
  claim every id in 0..machines.size {
    machines[id].values == (old machines)[id].values
      and machines[id].order == (old machines)[id].order
      and if members.has(id) and (old machines)[id].motion is :running {
        machines[id].motion is :winding_down(deadline)
          and deadline == now + ordered_stop.longest_wait(site, id)
      } else {
        machines[id] == (old machines)[id]
      }
  }

  for id in 0..machines.size {
    if members.has(id) {
      machines[id].wind_down(now + ordered_stop.longest_wait(site, id))
    }
  }
}

// Whether `advance` may have something to do, though no message comes.
pub fn Plant.is_waiting_on_time(self) -> Bool {
  @machines.any(machine => machine.motion is :winding_down(_))
    or @feed.any(feed => feed is :purging(_))
}

pub spec fn Plant.has_advanced(self, id: MachineId, before: Plant, now: MonotonicTime) -> Bool {
  if id >= @machines.size or id >= before.machines.size { return false }
  if ordered_stop.has_turn_come(before.site, before.machines, @feed, id, now) {
    @machines[id].was_told_to_stop(before.machines[id])
  } else {
    @has_followed_its_air(id, before)
  }
}

// Stops each machine whose turn has come in an ordered stop.
pub fn Plant.advance(edit self, now: MonotonicTime) {
  claim every id in 0..@machines.size { @has_advanced(id, old self, now) }
  claim @operators == old @operators
  claim has_heard_nothing(@machines, old @machines)
  claim @is_tended()
  claim every pipe in 0..@feed.size { @has_timed_purge(pipe, old self, now) }
  claim every id in 0..@machines.size {
    if (old @machines)[id].motion is :running
        and not (@site.machines[id].kind is :doser
          and is_on_a_still_pipe(@site, old @machines, id)) {
      @machines[id] == (old @machines)[id]
    }
  }

  @tend_pipes(now)
  spec tended = self
  @stop_those_due(now)
  spec stopped = self

  // A stop can only take air away, so tending the pipes again clears no more of them.
  prove every pipe in 0..@feed.size {
    is_dosing(@site, @machines, pipe) == is_dosing(@site, tended.machines, pipe)
      and if has_air(@site, @machines, pipe) { has_air(@site, tended.machines, pipe) }
  }

  // A blower that has reached its deadline may have cut a purge short.
  @tend_pipes(now)
  prove every pipe in 0..@feed.size { (@feed[pipe] is :clear) == (tended.feed[pipe] is :clear) }
  prove every id in 0..@machines.size {
    ordered_stop.is_safe_to_stop(@site, old @machines, @feed, id, now)
      == ordered_stop.is_safe_to_stop(@site, tended.machines, tended.feed, id, now)
  }

  prove every id in 0..@machines.size {
    is_on_a_still_pipe(@site, @machines, id) == is_on_a_still_pipe(@site, stopped.machines, id)
      and if is_on_a_still_pipe(@site, tended.machines, id) {
        is_on_a_still_pipe(@site, @machines, id)
      }
  }
}

spec fn Plant.has_stopped_if_due(self, id: MachineId, before: Plant, now: MonotonicTime) -> Bool {
  if id >= @machines.size or id >= before.machines.size { return false }
  is_due = ordered_stop.has_turn_come(before.site, before.machines, before.feed, id, now)
  @machines[id].was_stopped_if(is_due, before.machines[id])
}

fn Plant.stop_those_due(edit self, now: MonotonicTime) {
  claim every id in 0..@machines.size { @has_stopped_if_due(id, old self, now) }
  claim has_heard_nothing(@machines, old @machines)

  for id in 0..@machines.size {
    invariant every done in 0..id { @has_stopped_if_due(done, old self, now) }
    invariant every rest in id..@machines.size { @machines[rest] == (old @machines)[rest] }
    invariant has_heard_nothing(@machines, old @machines)

    if ordered_stop.is_due(@site, @machines, @feed, id, now) { @machines[id].stop() }
  }
}
