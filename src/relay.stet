// Carries out each message on the plant, and keeps what each desk has told it.
import ./controls { Controls }
import ./plant { Plant, Refusal }
import ./protocol { Command, Message }
import ./site { Client, Desk, Site }

pub data Panel { controls: Controls = Controls() }

pub type Relay { pub readonly plant: Plant, panels: [Panel; 3] }

pub fn Relay.new(take site: Site) -> Relay {
  Relay { plant: Plant(site), panels: [Panel {}, Panel {}, Panel {}] }
}

pub fn Relay.panel(self, desk: Desk) -> read Panel { @panels[Int(desk)] }

pub type Reply =
  | done
  | noted  // A watcher moved a lever, which goes no further than the relay.
  | refused(Refusal)

pub fn Relay.handle(edit self, message: Message) -> Reply {
  match message {
    :command(desk, command) => @run_command(desk, command) catch refusal { :refused(refusal) }
    :status(id, status) => {
      @plant.report(id, status) catch refusal { return :refused(refusal) }
      :done
    }
  }
}

fn Relay.run_command(edit self, desk: Desk, command: Command) -> Reply {
  edit panel = @panels[Int(desk)]
  match command {
    :ping => {}
    :set(id, at, value) => {
      // The lever has moved even if this is refused, and its old position mustn't go on matching.
      panel.controls.move_lever(id, at, value)
      @plant.set(desk, id, at, value) catch :not_yours { return :noted }
    }
    :take_over(id) => @plant.take_over(desk, id, panel.controls)
    :start(id) => @plant.start(desk, id)
    :stop(id) => @plant.stop(desk, id)
  }

  :done
}

pub fn Relay.lose(edit self, client: Client) {
  match client {
    :machine(id) => @plant.lose_machine(id)
    :desk(desk) => @panels[Int(desk)] = Panel {}
  }
}
