// Carries out each message on the plant, and keeps what each desk has told it.
import ./controls { Controls }
import ./plant { Plant, Refusal }
import ./protocol { Command, Message }
import ./site { Client, Desk, MachineId, Site }

pub data Panel {
  // so that a draft of the relay needn't copy it
  controls: Frozen<Controls> = Frozen.of(Controls()),
  request: MachineId? = none,  // the machine that the desk is being guided to take
}

pub type Relay { pub readonly plant: Plant, panels: [Panel; 3] }

pub fn Relay.new(take site: Site) -> Relay {
  claim every desk: Desk { result.controls_of(desk).is_blank() }

  Relay { plant: Plant(site), panels: [Panel {}, Panel {}, Panel {}] }
}

pub fn Relay.panel(self, desk: Desk) -> read Panel { @panels[Int(desk)] }

spec fn Relay.controls_of(self, desk: Desk) -> Controls { @panels[Int(desk)].controls.value }

pub type Reply =
  | done
  | noted        // A watcher moved a lever, which goes no further than the relay.
  | undelivered  // A stop is in force, but a machine is offline and gets it only when it's back.
  | refused(Refusal)

spec fn is_halted(plant: Plant, before: Plant, id: MachineId) -> Bool {
  id < plant.machines.size
    and id < before.machines.size
    and plant.locked.has(id)
    and plant.machines[id].was_told_to_stop(before.machines[id])
}

pub fn Relay.handle(edit self, message: Message, now: MonotonicTime) -> Reply {
  // A stop from the barge gets through, whatever state the relay is in.
  claim if message is :command(:barge, :stop(id)) { is_halted(@plant, old @plant, id) }
  claim if message is :command(:barge, :stop_all) {
    every id in 0..@plant.machines.size { is_halted(@plant, old @plant, id) }
  }

  // A desk's levers are where it last said they were, even if that was refused.
  claim every desk: Desk {
    if message is :command(sender, :set(id, at, value)) and sender == desk {
      @controls_of(desk).is_one_move_from((old self).controls_of(desk), id, at, value)
    } else {
      identical(@controls_of(desk), (old self).controls_of(desk))
    }
  }

  // A `take` is judged by the sender's own levers, and nothing else gives a desk a machine.
  claim if message is :command(desk, :take_over(id)) {
    (result is :done)
        == ((old @plant).operators[id] == desk
          or (old @plant).are_matched((old @plant).group(id), (old self).controls_of(desk)))
      and if result is :done { @plant.operators[id] == desk } else { identical(@plant, old @plant) }
  }

  claim every id in 0..@plant.machines.size {
    match message {
      :command(desk, :take_over(_)) =>
        @plant.is_fair_handover(id, desk, (old self).controls_of(desk), old @plant)
      :command(_, _) => @plant.operators[id] == (old @plant).operators[id]
      :status(_, _) =>
        @plant.operators[id] is none or @plant.operators[id] == (old @plant).operators[id]
    }
  }

  match message {
    :command(desk, command) => @run_command(desk, command) catch refusal { :refused(refusal) }
    :status(id, status) => {
      @plant.report(id, status, now) catch refusal { return :refused(refusal) }
      @advance(now)
      :done
    }
  }
}

fn Relay.run_command(edit self, desk: Desk, command: Command) -> Reply {
  edit panel = @panels[Int(desk)]
  match command {
    :ping => {}
    :set(id, at, value) => {
      // The lever has moved even if this is refused, and its old position mustn't go on matching.
      panel.controls.edit_value(controls => controls.move_lever(id, at, value))
      @plant.set(desk, id, at, value) catch :not_yours { return :noted }
    }
    :request(id) => panel.request = if @plant.operators[id] == desk { none } else { id }
    :cancel => panel.request = none
    :take_over(id) => {
      @plant.take_over(desk, id, panel.controls)
      if panel.request is some(wanted) and @plant.operators[wanted] == desk { panel.request = none }
    }
    :start(id) => @plant.start(desk, id)
    :stop(id) => {
      @plant.stop(desk, id)
      if not @plant.machines[id].is_online() { return :undelivered }
    }
    :stop_all => return @stop_all(desk)
    :unlock(id) => @plant.unlock(desk, id)
    :unlock_all => for id in 0..@plant.machines.size { @plant.unlock(desk, id) }
  }

  :done
}

fn Relay.stop_all(edit self, desk: Desk) -> Reply {
  var reply = Reply.done
  for id in 0..@plant.machines.size {
    invariant every rest in id..@plant.machines.size {
      @plant.machines[rest] == (old @plant).machines[rest]
    }

    if not @plant.may_stop(desk, id) { continue }
    @plant.stop(desk, id)
    if not @plant.machines[id].is_online() { reply = :undelivered }
  }

  reply
}

pub fn Relay.lose(edit self, client: Client, now: MonotonicTime) {
  match client {
    :machine(id) => @plant.lose_machine(id, now)
    :desk(desk) => {
      @plant.lose_desk(desk, now)
      @panels[Int(desk)] = Panel {}
    }
  }

  @advance(now)
}

pub fn Relay.advance(edit self, now: MonotonicTime) { @plant.advance(now) }
