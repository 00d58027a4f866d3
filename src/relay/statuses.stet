// Takes in what a machine says. The claims here are steps toward those of `Relay.handle`.
part of relay

fn Relay.hear_status(edit self, id: MachineId, status: Status, now: MonotonicTime) -> Reply {
  require id < @plant.machines.size
  claim if succeeds {
    every pipe in 0..@plant.feed.size { @plant.has_timed_purge(pipe, old @plant, now) }
  }

  claim if succeeds { has_recorded(@plant, old @plant, id, status) }
  claim if succeeds { follows_from_status(@plant, old @plant, id, status, now) }

  has_turned = status.values != @plant.machines[id].values
  @plant.report(id, status, now)
  spec reported = @plant
  if has_turned { @plant.stop_feed_through(id) }
  @plant.advance(now)
  proof group_is_kept(@plant.site, reported.machines, @plant.machines, id)
  :done
}

fn Relay.hear_running(edit self, id: MachineId, now: MonotonicTime) -> Reply {
  require id < @plant.machines.size
  claim every pipe in 0..@plant.feed.size { @plant.has_timed_purge(pipe, old @plant, now) }
  claim @plant.machines[id].motion is not :stopped
  claim follows_from_running(@plant, old @plant, id, now)

  @plant.believe_running(id, now)
  spec believed = @plant
  @plant.advance(now)
  proof group_is_kept(@plant.site, believed.machines, @plant.machines, id)
  :done
}
