// Carries out each message on the plant.
import ./plant { Plant }
import ./protocol { Message }
import ./site { Client, Site }

pub type Relay { pub readonly plant: Plant }

pub fn Relay.new(take site: Site) -> Relay { Relay { plant: Plant(site) } }

pub table Reply | label: Str {
  done          | "ok"
}

pub fn Relay.handle(edit self, message: Message) -> Reply {
  match message {
    :status(id, status) => @plant.report(id, status)
    :command(_, :ping) => {}
  }

  :done
}

pub fn Relay.lose(edit self, client: Client) {
  match client {
    :machine(id) => @plant.lose_machine(id)
    :desk(_) => {}
  }
}
