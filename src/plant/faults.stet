// What a machine's status tells the relay, and what follows if it trips, starts by itself or is
// lost.
part of plant

// It answers an order that was sent, in turn, and has a value in range for each setting.
pub spec fn Plant.accepts_status(self, id: MachineId, status: Status) -> Bool {
  if id >= @machines.size { return false }
  settings = @site.machines[id].settings
  @machines[id].confirmed_number <= status.number <= (@machines[id].order?.number else 0)
    and status.values.size == settings.size
    and every at in 0..settings.size { settings[at].min <= status.values[at] <= settings[at].max }
}

pub fn Plant.report(edit self, id: MachineId, status: Status, now: MonotonicTime) {
  require id < @machines.size
  spec trips = (old @machines)[id].is_shown_tripped_by(status)
  spec starts_alone = (old @machines)[id].is_shown_starting_alone_by(status)
  claim succeeds == (old self).accepts_status(id, status)
  claim if fails {
    identical(self, old self)
  } else {
    @machines[id].has_heard(status, (old @machines)[id], now)
  }

  // A machine that trips or starts by itself is told to stop, and all that's tied to it winds down.
  // No other status affects another machine.
  claim if succeeds and (trips or starts_alone) {
    @machines[id].was_told_to_stop((old @machines)[id])
  }

  claim if succeeds {
    every other in 0..@machines.size {
      other == id
        or @has_wound_down(other, (trips or starts_alone) and @group(id).has(other), old self, now)
    }
  }

  // The holder keeps a machine that trips. Nobody holds what's tied to one that starts by itself.
  claim if succeeds {
    every other in 0..@machines.size {
      @operators[other]
        == if starts_alone and @group(id).has(other) { none } else { (old @operators)[other] }
    }
  }

  if not @machines[id].could_confirm(status.number) { fail Refusal.bad_status }
  if not @site.machines[id].allows(status.values) { fail Refusal.bad_status }
  before = @machines[id].motion
  @machines[id].report(status, now)

  if before is :running and not @machines[id].is_active() {
    contain(:tripped, id, @site, edit @machines, edit @operators, now)
  } else if before is :stopped and @machines[id].is_active() {
    contain(:started_alone, id, @site, edit @machines, edit @operators, now)
  }
}

// The machine has said that it's running, in a status that was refused.
pub fn Plant.believe_running(edit self, id: MachineId, now: MonotonicTime) {
  require id < @machines.size
  spec starts_alone = (old @machines)[id].motion is :stopped
  claim if starts_alone {
    @machines[id].motion is :stopping and @machines[id].was_told_to_stop((old @machines)[id])
  } else {
    identical(self, old self)
  }

  claim every other in 0..@machines.size {
    is_tied = starts_alone and @group(id).has(other)
    @operators[other] == (if is_tied { none } else { (old @operators)[other] })
      and @machines[other].reported_values == (old @machines)[other].reported_values
      and (other == id or @has_wound_down(other, is_tied, old self, now))
  }

  if @machines[id].is_active() { return }
  @machines[id].start_alone()
  contain(:started_alone, id, @site, edit @machines, edit @operators, now)
}

type Fault = tripped | started_alone

// Begins an ordered stop of all that's tied to a machine that has acted by itself. It takes the
// plant's fields, since the plant's claims don't hold again until it's done.
inline fn contain(
  fault: Fault,
  id: MachineId,
  site: Site,
  edit machines: [Machine],
  edit operators: [Desk?],
  now: MonotonicTime,
) {
  require id < machines.size == site.machines.size and operators.size == machines.size

  proof sharing_is_mutual(site)
  members = group_of(site, machines, id)
  spec before = machines
  wind_down(site, edit machines, members, now)
  proof group_is_kept(site, before, machines, id)

  // It may have tied together the machines of two desks, and neither has the better claim.
  if fault is :started_alone { assign(edit operators, members, none) }
}

// The rest of its group stops too, since nobody knows what it's doing to their pipes.
pub fn Plant.lose_machine(edit self, id: MachineId, now: MonotonicTime) {
  require id < @machines.size
  spec was_moving = (old @machines)[id].motion is not :stopped
  claim @machines[id].order is none and @machines[id].motion is not :running
  claim (old @machines)[id].motion is :running or @machines[id].motion == (old @machines)[id].motion
  claim @operators == old @operators
  claim every other in 0..@machines.size {
    (other == id and (old @machines)[id].motion is not :running)
      or @has_wound_down(other, was_moving and (old self).group(id).has(other), old self, now)
  }

  claim every other in 0..@machines.size {
    other == id or @machines[other].order == (old @machines)[other].order
  }

  if @machines[id].is_active() { wind_down(@site, edit @machines, @group(id), now) }
  @machines[id].go_offline()
}
