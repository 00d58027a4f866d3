// All the machines, and the rules for who may do what with them. Nothing here waits or reads a
// clock.
must only panic explicitly

import ./controls { Controls, agrees, window }
import ./groups { group_is_kept, group_of, is_chain }
import ./machine { Machine, Motion, Status }
import ./ordered_stop
import ./pipes {
  Feed, air_by_pipe, dosing_by_pipe, has_air, is_doser_to_run, is_dosing, is_on_a_loaded_pipe,
  is_on_a_still_pipe,
}
import ./site { Desk, Level, MachineId, PipeId, Setting, Site, sharing_is_mutual }

part plant/handover
part plant/commands
part plant/faults

pub table Refusal | label: Str {
  not_yours       | "not-yours"
  shared_pipe     | "shared-pipe"
  offline         | "offline"
  busy            | "busy"
  unmatched       | "unmatched"
  moving          | "moving"
  stopping        | "stopping"
  locked          | "locked"
  air             | "air"
  loaded          | "loaded"
  dosing          | "dosing"
  barge_only      | "barge-only"
  out_of_range    | "out-of-range"
  bad_line        | "bad-line"
  bad_status      | "bad-status"
}

pub type Plant {
  pub readonly site: Frozen<Site>,
  pub readonly machines: List<Machine>,
  pub readonly operators: List<Desk?>,  // who holds each machine
  // stopped by the barge, so the shore can't start or set them
  pub readonly locked: Set<MachineId> = Set(),
  pub readonly feed: List<Feed>,  // in each pipe
}
  where machines.size == site.machines.size and operators.size == machines.size,
    feed.size == site.pipe_names.size
  // Machines that share a running pipe have the same operator.
  claim every a in 0..@machines.size {
    every b in 0..@machines.size {
      if @machines[a].motion is not :stopped and @site.shares_pipe(a, b) {
        @operators[a] == @operators[b]
      }
    }
  }
  claim every a in 0..@machines.size {
    if @machines[a].order is not none {
      @machines[a].values.size == @site.machines[a].settings.size
    }
  }
  // Nothing is left running without an operator, or beside a machine that's winding down.
  claim every a in 0..@machines.size {
    if @machines[a].motion is :running { @operators[a] is not none }
  }
  claim every a in 0..@machines.size {
    every b in 0..@machines.size {
      if @machines[a].motion is :running and @site.shares_pipe(a, b) {
        @machines[b].motion is not :winding_down(_)
      }
    }
  }
  // What the barge has stopped isn't told to run.
  claim every each in 0..@machines.size {
    if @locked.has(each) {
      @machines[each].order?.is_run != true and @machines[each].motion is (:stopped | :stopping)
    }
  }
  claim every pub method except [start, unlock] {
    every each in 0..@machines.size {
      if (old @locked).has(each) { @locked.has(each) }
    }
  }
  // Only `start` starts a machine, and nothing calls off a stop or puts off its deadline.
  claim every pub method except [start] { @has_only_slowed(old self) }
  // Nobody gets a machine but by taking it over.
  claim every pub method except [take_over] {
    every each in 0..@operators.size {
      @operators[each] is none or @operators[each] == (old @operators)[each]
    }
  }
  // A setting is changed only by its holder or the machine itself.
  claim every pub method except [set, report] {
    every each in 0..@machines.size { @machines[each].values == (old @machines)[each].values }
  }
  claim every pub method except [advance, mark_cleared, tend_pipes] { @feed == old @feed }
  // An ordered stop never takes the air from under a machine that's to run on.
  claim every pub method except [set, stop, report] {
    every each in 0..@machines.size {
      if @machines[each].motion is :running { @has_kept_its_air(each, old self) }
    }
  }

spec fn Plant.has_kept_its_air(self, id: MachineId, before: Plant) -> Bool {
  is_on_a_still_pipe(@site, before.machines, id) or not is_on_a_still_pipe(@site, @machines, id)
}

pub spec fn Plant.has_only_slowed(self, before: Plant) -> Bool {
  @machines.size == before.machines.size and every id in 0..@machines.size {
    only_slows(before.machines[id].motion, @machines[id].motion)
  }
}

spec fn only_slows(before: Motion, after: Motion) -> Bool {
  after == before or before is :running or after is (:stopped | :stopping)
}

pub fn Plant.new(take site: Site) -> Plant {
  count = site.machines.size
  Plant {
    feed: List.filled(site.pipe_names.size, :clear),
    site: Frozen.of(site),
    machines: List.filled(count, Machine()),
    operators: List.filled(count, none),
  }
}

// Returns the machines that change hands with this one, beginning with itself.
pub fn Plant.group(self, id: MachineId) -> List<MachineId> {
  require id < @machines.size

  group_of(@site, @machines, id)
}

// A chain of running pipes has one operator from end to end.
proof fn has_one_operator(plant: Plant, chain: [MachineId], count: Int) {
  require 0 <= count <= chain.size
  require every member in chain { member < plant.machines.size }
  require is_chain(plant.site, plant.machines, chain)
  claim every at in 0..count { plant.operators[chain[at]] == plant.operators[chain[0]] }

  // Either end of a link may be the one that's moving.
  sharing_is_mutual(plant.site)
  if count > 0 { has_one_operator(plant, chain, count - 1) }
}

spec fn Plant.is_ready_for_feed(self, id: MachineId) -> Bool {
  id < @machines.size
    and not is_on_a_still_pipe(@site, @machines, id)
    and every other in 0..@machines.size {
      if @site.machines[other].kind is :selector and @site.shares_pipe(id, other) {
        @machines[other].has_confirmed_its_order()
      }
    }
}

// Fails unless the doser's feed would be carried, and to a pen that's known.
fn Plant.check_ready_for_feed(self, id: MachineId) {
  require id < @machines.size
  claim succeeds == @is_ready_for_feed(id)

  is_blown = air_by_pipe(@site, @machines)
  if @site.pipes_of(id).any(pipe => not is_blown[pipe]) { fail Refusal.air }
  for other, machine in @machines {
    is_its_selector = @site.machines[other].kind is :selector and @site.shares_pipe(id, other)
    if is_its_selector and not machine.is_steady() { fail Refusal.busy }
  }
}

// The crew has emptied the pipe by hand.
pub fn Plant.mark_cleared(edit self, desk: Desk, pipe: PipeId) {
  require pipe < @feed.size
  claim succeeds == (desk is :barge and not is_dosing(@site, @machines, pipe))
  claim if fails {
    identical(self, old self)
  } else {
    @feed == (old @feed).with_item_at(pipe, :clear)
  }

  claim @machines == old @machines and @operators == old @operators

  if desk is not :barge { fail Refusal.barge_only }
  if dosing_by_pipe(@site, @machines)[pipe] { fail Refusal.dosing }
  @feed[pipe] = :clear
}

// If it's part of the ordered stop and was running, it now has its deadline. Otherwise it's
// untouched.
spec fn Plant.has_wound_down(
  self,
  id: MachineId,
  is_part: Bool,
  before: Plant,
  now: MonotonicTime,
) -> Bool {
  if id >= @machines.size or id >= before.machines.size { return false }
  if is_part and before.machines[id].motion is :running {
    @machines[id].motion is :winding_down(deadline)
      and deadline == now + ordered_stop.longest_wait(@site, id)
  } else {
    @machines[id] == before.machines[id]
  }
}

// Begins an ordered stop of the machine and all that's tied to it.
pub fn Plant.finish(edit self, desk: Desk, id: MachineId, now: MonotonicTime) {
  require id < @machines.size
  claim succeeds == (@operators[id] == desk)
  claim if fails {
    identical(self, old self)
  } else {
    every other in 0..@machines.size {
      @has_wound_down(other, (old self).group(id).has(other), old self, now)
    }
  }

  claim every other in 0..@machines.size {
    @operators[other] == desk or @machines[other] == (old @machines)[other]
  }

  if @operators[id] != desk { fail Refusal.not_yours }
  members = @group(id)
  proof has_one_operator(self, members, members.size)
  wind_down(@site, edit @machines, members, now)
}

pub fn Plant.finish_all(edit self, desk: Desk, now: MonotonicTime) {
  claim every id in 0..@machines.size { @has_wound_down(id, @operators[id] == desk, old self, now) }

  wind_down(@site, edit @machines, @held_by(desk), now)
}

// The first is a doser that's to run, and the second a selector on one of its pipes.
pub spec fn Plant.feeds_through(self, doser: MachineId, selector: MachineId) -> Bool {
  max(doser, selector) < @machines.size
    and is_doser_to_run(@site, @machines, doser)
    and @site.machines[selector].kind is :selector
    and @site.shares_pipe(doser, selector)
}

pub spec fn Plant.is_fed_through(self, id: MachineId) -> Bool {
  any doser in 0..@machines.size { @feeds_through(doser, id) }
}

// If the machine is a selector, this stops the dosers on its pipes, since their feed may be going
// to the wrong pen.
pub fn Plant.stop_feed_through(edit self, id: MachineId) {
  require id < @machines.size
  claim every other in 0..@machines.size {
    @machines[other].was_stopped_if((old self).feeds_through(other, id), (old @machines)[other])
  }

  claim @operators == old @operators and @locked == old @locked
  claim has_heard_nothing(@machines, old @machines)

  if @site.machines[id].kind is not :selector { return }
  var takes_feed = List.filled(@feed.size, true)
  for pipe in @site.pipes_of(id) { takes_feed[pipe] = false }
  prove every pipe in 0..takes_feed.size { takes_feed[pipe] == not @site.is_on(id, pipe) }
  prove every other in 0..@machines.size {
    is_cut_off(@site, @machines, takes_feed, other) == @feeds_through(other, id)
  }

  stop_dosers(@site, edit @machines, takes_feed)
}

// It's a doser that's to run, though one of its pipes can't take feed.
spec fn is_cut_off(site: Site, machines: [Machine], takes_feed: [Bool], id: MachineId) -> Bool {
  is_doser_to_run(site, machines, id)
    and any pipe in 0..takes_feed.size { site.is_on(id, pipe) and not takes_feed[pipe] }
}

// Stops the dosers on each pipe that can't take feed.
fn stop_dosers(site: Site, edit machines: [Machine], takes_feed: [Bool]) {
  require machines.size == site.machines.size and takes_feed.size == site.pipe_names.size
  claim every id in 0..machines.size {
    machines[id].was_stopped_if(is_cut_off(site, old machines, takes_feed, id), (old machines)[id])
  }

  claim has_heard_nothing(machines, old machines)

  // A doser gives no air, and counts as dosing until it says that it has stopped.
  claim every pipe in 0..site.pipe_names.size {
    is_dosing(site, machines, pipe) == is_dosing(site, old machines, pipe)
      and has_air(site, machines, pipe) == has_air(site, old machines, pipe)
  }

  for id in 0..machines.size {
    invariant every done in 0..id {
      must_stop = is_cut_off(site, old machines, takes_feed, done)
      machines[done].was_stopped_if(must_stop, (old machines)[done])
    }

    invariant every rest in id..machines.size { machines[rest] == (old machines)[rest] }
    invariant has_heard_nothing(machines, old machines)

    is_feeding = site.machines[id].kind is :doser and machines[id].is_driven()
    if is_feeding and site.pipes_of(id).any(pipe => not takes_feed[pipe]) { machines[id].stop() }
  }
}

pub fn Plant.lose_desk(edit self, desk: Desk, now: MonotonicTime) {
  claim every id in 0..@machines.size {
    @has_wound_down(id, (old @operators)[id] == desk, old self, now)
      and @operators[id] == if (old @operators)[id] == desk { none } else { (old @operators)[id] }
  }

  held = @held_by(desk)
  wind_down(@site, edit @machines, held, now)
  assign(edit @operators, held, none)
}

fn Plant.held_by(self, desk: Desk) -> List<MachineId> {
  claim every id in 0..@operators.size { result.has(id) == (@operators[id] == desk) }

  var held = List<MachineId>()
  for id, operator in @operators {
    if operator == desk { held.push(id) }
  }

  held
}

pub spec fn Plant.has_advanced(self, id: MachineId, before: Plant, now: MonotonicTime) -> Bool {
  if id >= @machines.size or id >= before.machines.size { return false }
  if ordered_stop.has_turn_come(before.site, before.machines, @feed, id, now) {
    @machines[id].was_told_to_stop(before.machines[id])
  } else {
    @has_followed_its_air(id, before)
  }
}

// If it was a running doser, and a pipe of its has no air now, it has been told to stop. Otherwise
// it's untouched.
pub spec fn Plant.has_followed_its_air(self, id: MachineId, before: Plant) -> Bool {
  if id >= @machines.size or id >= before.machines.size { return false }
  has_lost_its_air =
    is_doser_to_run(@site, before.machines, id) and is_on_a_still_pipe(@site, @machines, id)
  @machines[id].was_stopped_if(has_lost_its_air, before.machines[id])
}

// No doser is to run without air, and each pipe's feed fits what its machines are doing.
pub spec fn Plant.is_tended(self) -> Bool {
  (every id in 0..@machines.size {
    if is_doser_to_run(@site, @machines, id) { not is_on_a_still_pipe(@site, @machines, id) }
  })
    and every pipe in 0..@feed.size {
      @feed[pipe].fits(is_dosing(@site, @machines, pipe), has_air(@site, @machines, pipe))
    }
}

pub spec fn Plant.has_timed_purge(self, pipe: PipeId, before: Plant, now: MonotonicTime) -> Bool {
  pipe < @feed.size
    and pipe < before.feed.size
    and @feed[pipe].follows(
      before.feed[pipe],
      is_dosing(@site, @machines, pipe),
      @site.purge_time,
      now,
    )
}

// Nothing has been heard from a machine, and none has come to rest or left it.
spec fn has_heard_nothing(machines: [Machine], before: [Machine]) -> Bool {
  machines.size == before.size and every id in 0..machines.size {
    (machines[id].motion is :stopped) == (before[id].motion is :stopped)
      and machines[id].stopped_at == before[id].stopped_at
      and machines[id].confirmed_number == before[id].confirmed_number
      and machines[id].reported_values == before[id].reported_values
      and (machines[id].order is none) == (before[id].order is none)
  }
}

// If it was running, an ordered stop has just taken it in: it has its deadline, or its turn has
// come already.
pub spec fn Plant.has_begun_to_stop(
  self,
  id: MachineId,
  before: Plant,
  now: MonotonicTime,
) -> Bool {
  if id >= @machines.size or id >= before.machines.size { return false }
  if before.machines[id].motion is not :running { return @machines[id].motion is not :running }
  deadline = now + ordered_stop.longest_wait(@site, id)
  if now >= deadline or ordered_stop.is_safe_to_stop(@site, @machines, @feed, id, now) {
    @machines[id].was_told_to_stop(before.machines[id])
  } else {
    @machines[id].motion == :winding_down(deadline)
  }
}

// Whether `advance` may have something to do, though no message comes.
pub fn Plant.is_waiting_on_time(self) -> Bool {
  @machines.any(machine => machine.motion is :winding_down(_))
    or @feed.any(feed => feed is :purging(_))
}

// Stops each machine whose turn has come in an ordered stop.
pub fn Plant.advance(edit self, now: MonotonicTime) {
  claim every id in 0..@machines.size { @has_advanced(id, old self, now) }
  claim @operators == old @operators
  claim has_heard_nothing(@machines, old @machines)
  claim @is_tended()
  claim every pipe in 0..@feed.size { @has_timed_purge(pipe, old self, now) }
  claim every id in 0..@machines.size {
    if (old @machines)[id].motion is :running
        and not (@site.machines[id].kind is :doser
          and is_on_a_still_pipe(@site, old @machines, id)) {
      @machines[id] == (old @machines)[id]
    }
  }

  @tend_pipes(now)
  spec tended = self
  @stop_those_due(now)
  spec stopped = self

  // A stop can only take air away, so tending the pipes again clears no more of them.
  prove every pipe in 0..@feed.size {
    is_dosing(@site, @machines, pipe) == is_dosing(@site, tended.machines, pipe)
      and if has_air(@site, @machines, pipe) { has_air(@site, tended.machines, pipe) }
  }

  // A blower that has reached its deadline may have cut a purge short.
  @tend_pipes(now)
  prove every pipe in 0..@feed.size { (@feed[pipe] is :clear) == (tended.feed[pipe] is :clear) }
  prove every id in 0..@machines.size {
    ordered_stop.is_safe_to_stop(@site, old @machines, @feed, id, now)
      == ordered_stop.is_safe_to_stop(@site, tended.machines, tended.feed, id, now)
  }

  prove every id in 0..@machines.size {
    is_on_a_still_pipe(@site, @machines, id) == is_on_a_still_pipe(@site, stopped.machines, id)
      and if is_on_a_still_pipe(@site, tended.machines, id) {
        is_on_a_still_pipe(@site, @machines, id)
      }
  }
}

spec fn Plant.has_stopped_if_due(self, id: MachineId, before: Plant, now: MonotonicTime) -> Bool {
  if id >= @machines.size or id >= before.machines.size { return false }
  is_due = ordered_stop.has_turn_come(before.site, before.machines, before.feed, id, now)
  @machines[id].was_stopped_if(is_due, before.machines[id])
}

fn Plant.stop_those_due(edit self, now: MonotonicTime) {
  claim every id in 0..@machines.size { @has_stopped_if_due(id, old self, now) }
  claim has_heard_nothing(@machines, old @machines)

  for id in 0..@machines.size {
    invariant every done in 0..id { @has_stopped_if_due(done, old self, now) }
    invariant every rest in id..@machines.size { @machines[rest] == (old @machines)[rest] }
    invariant has_heard_nothing(@machines, old @machines)

    if ordered_stop.is_due(@site, @machines, @feed, id, now) { @machines[id].stop() }
  }
}

// Brings each pipe's feed up to date, and stops each doser that has lost its air. This follows a
// whole message, and not each machine's part in it, so that a doser that the message itself stops
// gets just the one order.
pub fn Plant.tend_pipes(edit self, now: MonotonicTime) {
  claim @is_tended()
  claim every id in 0..@machines.size { @has_followed_its_air(id, old self) }
  claim every pipe in 0..@feed.size { @has_timed_purge(pipe, old self, now) }
  claim every pipe in 0..@feed.size {
    is_dosing(@site, @machines, pipe) == is_dosing(@site, old @machines, pipe)
      and has_air(@site, @machines, pipe) == has_air(@site, old @machines, pipe)
      and @feed[pipe] == (old @feed)[pipe].next(
        is_dosing(@site, @machines, pipe),
        has_air(@site, @machines, pipe),
        @site.purge_time,
        now,
      )
  }

  claim every id in 0..@machines.size {
    is_on_a_still_pipe(@site, @machines, id) == is_on_a_still_pipe(@site, old @machines, id)
  }

  claim @operators == old @operators
  claim has_heard_nothing(@machines, old @machines)

  is_blown = air_by_pipe(@site, @machines)
  is_dosed = dosing_by_pipe(@site, @machines)
  for pipe in 0..@feed.size {
    @feed[pipe] = @feed[pipe].next(is_dosed[pipe], is_blown[pipe], @site.purge_time, now)
  }

  stop_dosers(@site, edit @machines, is_blown)
}

fn wind_down(site: Site, edit machines: [Machine], members: [MachineId], now: MonotonicTime) {
  require machines.size == site.machines.size
  claim every id in 0..machines.size {
    machines[id].values == (old machines)[id].values
      and machines[id].order == (old machines)[id].order
      and if members.has(id) and (old machines)[id].motion is :running {
        machines[id].motion is :winding_down(deadline)
          and deadline == now + ordered_stop.longest_wait(site, id)
      } else {
        machines[id] == (old machines)[id]
      }
  }

  for id in 0..machines.size {
    if members.has(id) {
      machines[id].wind_down(now + ordered_stop.longest_wait(site, id))
    }
  }
}

fn assign(edit operators: [Desk?], members: [MachineId], operator: Desk?) {
  require every id in members { id < operators.size }
  claim every id in 0..operators.size {
    operators[id] == if members.has(id) { operator } else { (old operators)[id] }
  }

  for id in members { operators[id] = operator }
}
