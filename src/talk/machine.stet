// A machine's connection, which brings statuses and takes away replies and orders.
part of talk

fn serve_machine(
  edit connection: Connection,
  output: Output,
  site: Site,
  session: Session,
  id: MachineId,
) {
  goodbye = tasks.cancel_when(
    () => read_statuses(edit connection, site, session, id),
    () => write_orders(output, session, id),
  ) catch reason {
    goodbye_after(reason, output, () => hub.sign_out(session))
  }

  output.write_last(last_lines(hub.sign_out(session), goodbye))
}

// Returns the `bye`, if it's the relay that hangs up.
fn read_statuses(edit connection: Connection, site: Site, session: Session, id: MachineId) -> Text {
  loop {
    line = read_line_in_time(edit connection) catch :too_long {
      believe_if_running(session, id, connection.buffered().cut('\n').0)
      fail listener.EndReason.too_long
    }

    answer_status(site, session, line) catch e {
      return match e {
        SessionError(error) => "bye {error.label}\n"
        BadStatus(_) => {
          believe_if_running(session, id, line)
          "bye bad-status\n"
        }
      }
    }
  }
}

// If a machine makes no sense, the relay no longer knows what it's doing, and hangs up.
data BadStatus {}

fn answer_status(site: Site, session: Session, line: [u8]) {
  message = protocol.parse(site, session.client, line) catch _ { fail BadStatus {} }
  if hub.handle(session, message) is :refused(_) { fail BadStatus {} }
  hub.queue_reply(session, "ok")
}

// A machine whose line is refused is about to be lost, and mustn't be left on the board as stopped
// if it has said otherwise.
fn believe_if_running(session: Session, id: MachineId, line: [u8]) {
  if protocol.says_running(line) {
    _ = hub.handle(session, :running(id)) catch SessionError(_) { return }
  }
}

// Unlike a desk's writer, this doesn't wait for room on the link. The pacer holds orders back by
// itself, and a stop mustn't wait.
fn write_orders(output: Output, session: Session, id: MachineId) {
  var pacer = Pacer(), seen_version = 0
  keep_writing(output, () => {
    due_at = pacer.next_stop_at
    hub.next_lines(
      session,
      edit seen_version,
      due_at,
      relay => next_order(edit pacer, relay.plant, id),
    )
  })
}

// Returns the machine's latest order if it may go now, and otherwise nothing.
fn next_order(edit pacer: Pacer, plant: Plant, id: MachineId) -> Text {
  is_new = pacer.follow(plant.machines[id], Clock.monotonic())
  if is_new and pacer.sent is some(order) {
    "{protocol.order_line(plant.site.machines[id], order)}\n"
  } else {
    ""
  }
}
