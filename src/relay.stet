// Carries out each message on the plant, and keeps what each desk has told it.
import ./controls { Controls }
import ./groups { group_is_kept }
import ./machine { Status }
import ./ordered_stop
import ./pipes { has_air, is_doser_to_run, is_dosing, is_on_a_loaded_pipe, is_on_a_still_pipe }
import ./plant { Plant, Refusal }
import ./protocol { Command, Message }
import ./site { Client, Desk, Level, MachineId, Site }

part relay/specs
part relay/commands
part relay/statuses

pub data Panel {
  // so that a draft of the relay needn't copy it
  controls: Frozen<Controls> = Frozen.of(Controls()),
  request: MachineId? = none,  // the machine that the desk is being guided to take
}

pub type Relay { pub readonly plant: Plant, panels: [Panel; 3] }
  claim every panel in @panels {
    if panel.request is some(id) { id < @plant.machines.size }
  }
  claim @plant.is_tended()
  // No doser is left with an order to run while one of its pipes has no air, and none may be moving
  // while one is thought to be clear.
  claim every id in 0..@plant.machines.size {
    every pipe in 0..@plant.feed.size {
      if @plant.site.machines[id].kind is :doser and @plant.site.is_on(id, pipe) {
        (@plant.machines[id].order?.is_run != true or has_air(@plant.site, @plant.machines, pipe))
          and (@plant.machines[id].motion is :stopped or @plant.feed[pipe] is :loaded)
      }
    }
  }
  // Nor is one left with an order to run while a selector on its pipes is offline, or isn't where
  // the board says.
  claim every id in 0..@plant.machines.size {
    if @plant.is_fed_through(id) {
      @plant.machines[id].order is not none
        and @plant.machines[id].reported_values == @plant.machines[id].values
    }
  }
  // However a selector's setting changes on the board, no doser goes on feeding through it.
  claim every pub method {
    every id in 0..@plant.machines.size {
      if @plant.is_fed_through(id) {
        @plant.machines[id].values == (old @plant).machines[id].values
      }
    }
  }
  // Neither a lost client nor the passing of time starts, sets, locks or unlocks a machine, or
  // gives it to a desk.
  claim every pub method except [handle] {
    @plant.has_started_nothing(old @plant) and every id in 0..@plant.machines.size {
      @plant.machines[id].values == (old @plant).machines[id].values
        and @plant.locked.has(id) == (old @plant).locked.has(id)
        and (@plant.operators[id] is none or @plant.operators[id] == (old @plant).operators[id])
    }
  }

pub fn Relay.new(take site: Site) -> Relay {
  claim every desk: Desk { result.controls_of(desk).is_blank() }
  claim every feed in result.plant.feed { feed is :clear }

  Relay { plant: Plant(site), panels: [Panel {}, Panel {}, Panel {}] }
}

pub fn Relay.panel(self, desk: Desk) -> read Panel { @panels[Int(desk)] }

pub type Reply =
  | done
  | noted        // A watcher moved a lever, which goes no further than the relay.
  | undelivered  // A stop is in force, but a machine is offline and gets it only when it's back.
  | refused(Refusal)

// The claims are grouped by topic. Some say exactly what one command does, and others rule out a
// harm whatever the message. Keep both kinds, since they don't share their mistakes.
pub fn Relay.handle(edit self, message: Message, now: MonotonicTime) -> Reply {
  require message.fits(@plant.site)
  spec before = old @plant

  // The other claims are about the calls that return, which all do until order numbers run out.
  claim never panics except [machine.Machine.send_order]
  claim terminates

  // ---- Who holds a machine

  // Nothing but a `take` gives a desk a machine, and then only one that its own levers match.
  claim every id in 0..@plant.machines.size {
    if message is :command(desk, :take_over(_)) {
      @plant.is_fair_handover(id, desk, (old self).controls_of(desk), before)
    } else {
      @plant.operators[id] is none or @plant.operators[id] == before.operators[id]
    }
  }

  // A newcomer's `take` gets the machine's whole group if its levers match, and otherwise nothing.
  claim if message is :command(desk, :take_over(id)) {
    if before.operators[id] == desk {
      result is :done and identical(@plant, before)
    } else if before.are_matched(before.group(id), (old self).controls_of(desk)) {
      result is :done and @plant.has_handed_group_to(desk, id, before)
    } else {
      result is not :done and identical(@plant, before)
    }
  }

  // A `take` sends no order, so it can't undo a change that the relay has yet to hear of.
  claim if message is :command(_, :take_over(_)) { @plant.machines == before.machines }

  // The only other command that changes a holder is that holder's `release`. It gives up just what
  // it names, and only what's at rest on pipes that are too.
  claim if message is :command(desk, command) and command is not :take_over(_) {
    every id in 0..@plant.machines.size {
      is_released = asks_to_release(command, id) and before.accepts_release(desk, id)
      @plant.operators[id] == if is_released { none } else { before.operators[id] }
    }
  }

  // A `release` is refused only for a machine that it names and can't give up. It sends no order,
  // and changes no setting, lock, pipe, lever or request.
  claim if message is :command(desk, command) and command is (:release(_) | :release_all) {
    is_refused = command is :release(id) and not before.accepts_release(desk, id)
    (if is_refused { result is :refused(_) } else { result is :done })
      and @plant.differs_only_in_operators(before)
      and identical(@panels, old @panels)
  }

  // A desk can't affect a machine that it doesn't hold, except by a stop from the barge, which may
  // take a doser's air. A `finish` also checks the time, so another ordered stop may move on.
  claim if message is :command(desk, command) {
    every id in 0..@plant.machines.size {
      @plant.operators[id] == desk
        or (desk is :barge and asks_to_stop(command, id))
        or (desk is :barge and command is :stop(_) and @plant.has_followed_its_air(id, before))
        or (command is (:finish(_) | :finish_all)
          and is_untouched_unless_due(@plant, before, id, now))
        or @plant.machines[id] == before.machines[id]
    }
  }

  // ---- Levers and settings

  // A desk's levers are where it last said they were, even if that was refused. One whose last
  // value couldn't be read is unknown.
  claim every desk: Desk {
    if message is :command(sender, :set(id, at, value)) and sender == desk {
      @controls_of(desk).is_one_move_from((old self).controls_of(desk), id, at, value)
    } else if message is :command(sender, :bad_set(id, at)) and sender == desk {
      @controls_of(desk).is_one_move_from((old self).controls_of(desk), id, at, none)
    } else {
      identical(@controls_of(desk), (old self).controls_of(desk))
    }
  }

  // A `set` is carried out just when the plant accepts it, and never if its value can't be read.
  claim if message is :command(desk, :set(id, at, value)) {
    if before.accepts_set(desk, id, at, value, (old self).controls_of(desk).lever(id, at)) {
      result is :done and @plant.has_set(id, at, value, before)
    } else {
      result is not :done and identical(@plant, before)
    }
  }

  claim if message is :command(_, :bad_set(_, _)) {
    result is :refused(_) and identical(@plant, before)
  }

  // Of the commands, only `set` changes a setting.
  claim if message is :command(_, command) and command is not :set(_, _, _) {
    every id in 0..@plant.machines.size { @plant.machines[id].values == before.machines[id].values }
  }

  // A lever that has come adrift from its machine moves nothing until it's back within tolerance.
  claim if message is :command(desk, _) {
    every id in 0..@plant.machines.size { @has_moved_in_step(desk, id, old self) }
  }

  // ---- Starting

  // A `start` is carried out just when the plant accepts it.
  claim if message is :command(desk, :start(id)) {
    if before.accepts_start(desk, id) {
      result is :done and @plant.has_started(id, before)
    } else {
      result is :refused(_) and identical(@plant, before)
    }
  }

  // Only `start` starts a machine, and nothing calls off a stop or puts off its deadline.
  claim if message is not :command(_, :start(_)) { @plant.has_started_nothing(before) }

  // ---- Stopping

  // A stop from the barge gets through, whatever state the relay is in. So does the holder's,
  // unless the barge's already has.
  claim if message is :command(desk, command) {
    every id in 0..@plant.machines.size {
      is_obeyed = desk is :barge or (before.operators[id] == desk and not before.locked.has(id))
      if asks_to_stop(command, id) and is_obeyed {
        @plant.machines[id].was_told_to_stop(before.machines[id])
      }
    }
  }

  // A stop gets a plain `ok` only if each machine that it stops can be told now.
  claim if message is :command(desk, command) and command is (:stop(_) | :stop_all) {
    (result is :undelivered) == any id in 0..@plant.machines.size {
      asks_to_stop(command, id) and is_out_of_reach(before, desk, id)
    }
  }

  // The holder's `finish` begins an ordered stop of just what it names.
  claim if message is :command(desk, :finish(named)) {
    if before.operators[named] == desk {
      result is :done and every id in 0..@plant.machines.size {
        stops_in_order_or_runs_on(@plant, before, id, before.group(named).has(id), now)
      }
    } else {
      result is :refused(_) and identical(@plant, before)
    }
  }

  claim if message is :command(desk, :finish_all) {
    result is :done and every id in 0..@plant.machines.size {
      stops_in_order_or_runs_on(@plant, before, id, before.operators[id] == desk, now)
    }
  }

  // ---- Locks

  // The barge's stop locks a machine, and nothing else does. Only the barge lifts a lock, and only
  // by saying so.
  claim every id in 0..@plant.machines.size {
    is_halted = message is :command(:barge, command) and asks_to_stop(command, id)
    is_lifted = lifts_lock(message, id) and result is :done
    @plant.locked.has(id) == ((before.locked.has(id) or is_halted) and not is_lifted)
  }

  // The barge's `unlock` is never refused, and nothing is saved up to be sent when a lock is
  // lifted.
  claim if message is :command(desk, :unlock(_) | :unlock_all) {
    @plant.machines == before.machines and if desk is :barge { result is :done }
  }

  // The shore changes no setting of a machine that the barge has locked, and sends it no order.
  claim if message is :command(desk, _) and desk is not :barge {
    every id in 0..@plant.machines.size {
      if before.locked.has(id) { @plant.machines[id] == before.machines[id] }
    }
  }

  // ---- Air and feed

  // A `stop` or a `set` that takes a pipe's air away stops its dosers, and nothing else.
  claim if message is :command(_, :stop(named) | :set(named, _, _)) {
    every id in 0..@plant.machines.size { id == named or @plant.has_followed_its_air(id, before) }
  }

  // No desk changes a selector's setting while one of its pipes is loaded.
  claim if message is :command(_, _) {
    every id in 0..@plant.machines.size {
      if @plant.site.machines[id].kind is :selector
          and is_on_a_loaded_pipe(@plant.site, before.feed, id) {
        @plant.machines[id].values == before.machines[id].values
      }
    }
  }

  // Only a full purge, or the barge's word, clears a loaded pipe.
  claim every pipe in 0..@plant.feed.size {
    if message is :command(:barge, :cleared(named)) and named == pipe and result is :done {
      @plant.feed[pipe] is :clear
    } else {
      @plant.feed[pipe] == before.feed[pipe] or @plant.has_timed_purge(pipe, before, now)
    }
  }

  // That word is accepted just when the pipe's dosers have stopped, and it sends no order.
  claim if message is :command(desk, :cleared(pipe)) {
    @plant.machines == before.machines
      and (result is :done)
        == (desk is :barge and not is_dosing(@plant.site, @plant.machines, pipe))
  }

  // ---- What a machine says

  // A status that makes sense is recorded and acted on, and any other changes nothing.
  claim if message is :status(id, status) {
    if before.accepts_status(id, status) {
      result is :done
        and has_recorded(@plant, before, id, status)
        and follows_from_status(@plant, before, id, status, now)
    } else {
      result is :refused(_) and identical(@plant, before)
    }
  }

  // A machine that says it's running is never left on the board as stopped, even if it says so in a
  // status that's refused.
  claim if message is :status(id, status) and status.is_running and result is :done {
    @plant.machines[id].motion is not :stopped
  }

  claim if message is :running(id) {
    @plant.machines[id].motion is not :stopped and follows_from_running(@plant, before, id, now)
  }

  match message {
    :command(desk, command) => @run_command(desk, command, now) catch refusal { :refused(refusal) }
    :status(id, status) => @hear_status(id, status, now) catch refusal { :refused(refusal) }
    :running(id) => @hear_running(id, now)
  }
}

pub fn Relay.lose(edit self, client: Client, now: MonotonicTime) {
  require if client is :machine(id) { id < @plant.machines.size }
  claim never panics except [machine.Machine.send_order]
  claim terminates

  // A loss neither clears a pipe before its purge is over, nor holds up a purge that has air.
  claim every pipe in 0..@plant.feed.size { @plant.has_timed_purge(pipe, old @plant, now) }

  // All that a lost desk was running begins its ordered stop, and is held by nobody. What the
  // others are running goes on.
  claim if client is :desk(desk) {
    every id in 0..@plant.machines.size {
      if (old @plant).operators[id] == desk {
        @plant.operators[id] is none and @plant.has_begun_to_stop(id, old @plant, now)
      } else {
        @plant.operators[id] == (old @plant).operators[id] and runs_on(@plant, old @plant, id)
      }
    }
  }

  // Its levers and its request are forgotten, and no other desk's.
  claim every desk: Desk {
    if client == :desk(desk) {
      @controls_of(desk).is_blank() and @panel(desk).request is none
    } else {
      identical(@panel(desk), (old self).panel(desk))
    }
  }

  // If a lost machine may be moving, all that's tied to it begins an ordered stop. A selector's
  // dosers are told to stop even if it was at rest.
  claim if client is :machine(lost) {
    @plant.machines[lost].order is none
      and @plant.operators == (old @plant).operators
      and every id in 0..@plant.machines.size {
        if id == lost {
          if (old @plant).machines[id].motion is :running {
            @plant.machines[id].motion is :stopping
              or @plant.machines[id].motion
                == :winding_down(now + ordered_stop.longest_wait(@plant.site, id))
          }
        } else if (old @plant).feeds_through(id, lost) {
          @plant.machines[id].was_told_to_stop((old @plant).machines[id])
        } else if (old @plant).machines[lost].motion is not :stopped
            and (old @plant).group(lost).has(id) {
          @plant.has_begun_to_stop(id, old @plant, now)
        } else {
          runs_on(@plant, old @plant, id)
        }
      }
  }

  match client {
    :machine(id) => {
      @plant.lose_machine(id, now)
      @plant.stop_feed_through(id)
    }
    :desk(desk) => {
      @plant.lose_desk(desk, now)
      @panels[Int(desk)] = Panel {}
    }
  }

  @plant.advance(now)
}

pub fn Relay.advance(edit self, now: MonotonicTime) {
  claim never panics except [machine.Machine.send_order]
  claim terminates
  claim every id in 0..@plant.machines.size { @plant.has_advanced(id, old @plant, now) }
  claim every id in 0..@plant.machines.size { runs_on(@plant, old @plant, id) }
  claim every pipe in 0..@plant.feed.size { @plant.has_timed_purge(pipe, old @plant, now) }
  claim @plant.operators == (old @plant).operators and identical(@panels, old @panels)

  @plant.advance(now)
}
