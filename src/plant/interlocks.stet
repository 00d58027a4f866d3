// Keeps feed out of a pipe that has no air, or whose pen isn't known, and tracks the feed that's in
// each. pipes.stet works out the air and the dosing.
part of plant

spec fn Plant.is_ready_for_feed(self, id: MachineId) -> Bool {
  id < @machines.size
    and not is_on_a_still_pipe(@site, @machines, id)
    and every other in 0..@machines.size {
      if @site.machines[other].kind is :selector and @site.shares_pipe(id, other) {
        @machines[other].has_confirmed_its_order()
      }
    }
}

// Fails unless the doser's feed would be carried, and to a pen that's known.
fn Plant.check_ready_for_feed(self, id: MachineId) {
  require id < @machines.size
  claim succeeds == @is_ready_for_feed(id)

  is_blown = air_by_pipe(@site, @machines)
  if @site.pipes_of(id).any(pipe => not is_blown[pipe]) { fail Refusal.air }
  for other, machine in @machines {
    is_its_selector = @site.machines[other].kind is :selector and @site.shares_pipe(id, other)
    if is_its_selector and not machine.is_steady() { fail Refusal.busy }
  }
}

// No doser is to run without air, and each pipe's feed fits what its machines are doing.
pub spec fn Plant.is_tended(self) -> Bool {
  (every id in 0..@machines.size {
    if is_doser_to_run(@site, @machines, id) { not is_on_a_still_pipe(@site, @machines, id) }
  })
    and every pipe in 0..@feed.size {
      @feed[pipe].fits(is_dosing(@site, @machines, pipe), has_air(@site, @machines, pipe))
    }
}

// If it was a running doser, and a pipe of its has no air now, it has been told to stop. Otherwise
// it's untouched.
pub spec fn Plant.has_followed_its_air(self, id: MachineId, before: Plant) -> Bool {
  if id >= @machines.size or id >= before.machines.size { return false }
  has_lost_its_air =
    is_doser_to_run(@site, before.machines, id) and is_on_a_still_pipe(@site, @machines, id)
  @machines[id].was_stopped_if(has_lost_its_air, before.machines[id])
}

pub spec fn Plant.has_timed_purge(self, pipe: PipeId, before: Plant, now: MonotonicTime) -> Bool {
  pipe < @feed.size
    and pipe < before.feed.size
    and @feed[pipe].follows(
      before.feed[pipe],
      is_dosing(@site, @machines, pipe),
      @site.purge_time,
      now,
    )
}

// Brings each pipe's feed up to date, and stops each doser that has lost its air. This follows a
// whole message, and not each machine's part in it, so that a doser that the message itself stops
// gets just the one order.
pub fn Plant.tend_pipes(edit self, now: MonotonicTime) {
  claim @is_tended()
  claim every id in 0..@machines.size { @has_followed_its_air(id, old self) }
  claim every pipe in 0..@feed.size { @has_timed_purge(pipe, old self, now) }
  claim every pipe in 0..@feed.size {
    is_dosing(@site, @machines, pipe) == is_dosing(@site, old @machines, pipe)
      and has_air(@site, @machines, pipe) == has_air(@site, old @machines, pipe)
      and @feed[pipe] == (old @feed)[pipe].next(
        is_dosing(@site, @machines, pipe),
        has_air(@site, @machines, pipe),
        @site.purge_time,
        now,
      )
  }

  claim every id in 0..@machines.size {
    is_on_a_still_pipe(@site, @machines, id) == is_on_a_still_pipe(@site, old @machines, id)
  }

  claim @operators == old @operators
  claim has_heard_nothing(@machines, old @machines)

  is_blown = air_by_pipe(@site, @machines)
  is_dosed = dosing_by_pipe(@site, @machines)
  for pipe in 0..@feed.size {
    @feed[pipe] = @feed[pipe].next(is_dosed[pipe], is_blown[pipe], @site.purge_time, now)
  }

  stop_dosers(@site, edit @machines, is_blown)
}

// The first is a doser that's to run, and the second a selector on one of its pipes.
pub spec fn Plant.feeds_through(self, doser: MachineId, selector: MachineId) -> Bool {
  max(doser, selector) < @machines.size
    and is_doser_to_run(@site, @machines, doser)
    and @site.machines[selector].kind is :selector
    and @site.shares_pipe(doser, selector)
}

pub spec fn Plant.is_fed_through(self, id: MachineId) -> Bool {
  any doser in 0..@machines.size { @feeds_through(doser, id) }
}

// If the machine is a selector, this stops the dosers on its pipes, since their feed may be going
// to the wrong pen.
pub fn Plant.stop_feed_through(edit self, id: MachineId) {
  require id < @machines.size
  claim every other in 0..@machines.size {
    @machines[other].was_stopped_if((old self).feeds_through(other, id), (old @machines)[other])
  }

  claim @operators == old @operators and @locked == old @locked
  claim has_heard_nothing(@machines, old @machines)

  if @site.machines[id].kind is not :selector { return }
  var takes_feed = List.filled(@feed.size, true)
  for pipe in @site.pipes_of(id) { takes_feed[pipe] = false }
  prove every pipe in 0..takes_feed.size { takes_feed[pipe] == not @site.is_on(id, pipe) }
  prove every other in 0..@machines.size {
    is_cut_off(@site, @machines, takes_feed, other) == @feeds_through(other, id)
  }

  stop_dosers(@site, edit @machines, takes_feed)
}

// It's a doser that's to run, though one of its pipes can't take feed.
spec fn is_cut_off(site: Site, machines: [Machine], takes_feed: [Bool], id: MachineId) -> Bool {
  is_doser_to_run(site, machines, id)
    and any pipe in 0..takes_feed.size { site.is_on(id, pipe) and not takes_feed[pipe] }
}

// Stops the dosers on each pipe that can't take feed.
fn stop_dosers(site: Site, edit machines: [Machine], takes_feed: [Bool]) {
  require machines.size == site.machines.size and takes_feed.size == site.pipe_names.size
  claim every id in 0..machines.size {
    machines[id].was_stopped_if(is_cut_off(site, old machines, takes_feed, id), (old machines)[id])
  }

  claim has_heard_nothing(machines, old machines)

  // A doser gives no air, and counts as dosing until it says that it has stopped.
  claim every pipe in 0..site.pipe_names.size {
    is_dosing(site, machines, pipe) == is_dosing(site, old machines, pipe)
      and has_air(site, machines, pipe) == has_air(site, old machines, pipe)
  }

  for id in 0..machines.size {
    invariant every done in 0..id {
      must_stop = is_cut_off(site, old machines, takes_feed, done)
      machines[done].was_stopped_if(must_stop, (old machines)[done])
    }

    invariant every rest in id..machines.size { machines[rest] == (old machines)[rest] }
    invariant has_heard_nothing(machines, old machines)

    is_feeding = site.machines[id].kind is :doser and machines[id].is_driven()
    if is_feeding and site.pipes_of(id).any(pipe => not takes_feed[pipe]) { machines[id].stop() }
  }
}

// The crew has emptied the pipe by hand.
pub fn Plant.mark_cleared(edit self, desk: Desk, pipe: PipeId) {
  require pipe < @feed.size
  claim succeeds == (desk is :barge and not is_dosing(@site, @machines, pipe))
  claim if fails {
    identical(self, old self)
  } else {
    @feed == (old @feed).with_item_at(pipe, :clear)
  }

  claim @machines == old @machines and @operators == old @operators

  if desk is not :barge { fail Refusal.barge_only }
  if dosing_by_pipe(@site, @machines)[pipe] { fail Refusal.dosing }
  @feed[pipe] = :clear
}
