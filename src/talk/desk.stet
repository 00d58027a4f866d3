// A desk's connection, which brings commands and takes away replies and the board.
part of talk

fn serve_desk(
  edit connection: Connection,
  output: Output,
  site: Site,
  session: Session,
  desk: Desk,
) {
  var board = Board(desk)
  goodbye = tasks.cancel_when_with(
    edit board,
    () => read_commands(edit connection, site, session),
    lent => write_board(output, session, edit lent),
  ) catch reason {
    goodbye_after(reason, output, () => end_with_news(session, edit board))
  }

  lines = last_lines(end_with_news(session, edit board), goodbye)
  _ = tasks.all(
    () => if desk is :barge { read_late_stops(edit connection, site, session) },
    () => output.write_last(lines),
  )
}

// Returns the `bye`, if it's the relay that hangs up.
fn read_commands(edit connection: Connection, site: Site, session: Session) -> Text {
  loop {
    line = read_line_in_time(edit connection)
    answer_command(site, session, line) catch SessionError(error) { return "bye {error.label}\n" }
  }
}

// A desk's mistake is only refused, since hanging up would stop its machines.
fn answer_command(site: Site, session: Session, line: [u8]) {
  message = protocol.parse(site, session.client, line) catch error {
    return hub.queue_reply(session, "no {error.label}")
  }

  match hub.handle(session, message) {
    :done => hub.queue_reply(session, "ok")
    :noted => hub.queue_reply(session, "ok noted")
    :undelivered => hub.queue_reply(session, "ok offline")
    :refused(refusal) => hub.queue_reply(session, "no {refusal.label}")
  }
}

fn write_board(output: Output, session: Session, edit board: Board) {
  var seen_version = 0
  keep_writing(output, () => {
    hub.wait_for_room(session, () => Net.unacked_bytes(output.socket))
    hub.next_lines(session, edit seen_version, due_at: none, relay => board.catch_up(relay))
  })
}

// Ends the session. Returns the replies that weren't sent, after the news of their results, or none
// if it had already ended.
fn end_with_news(session: Session, edit board: Board) -> Text? {
  // Signing out loses the desk, and what that does is no result of its commands.
  relay = hub.latest_relay()
  replies = try hub.sign_out(session)
  if replies.is_empty() { replies } else { board.catch_up(relay) + replies }
}

// However the barge's session ended, it may have sent a stop before it knew. So its lines still go
// to the hub for one more silence limit, and the hub obeys just the stops.
fn read_late_stops(edit connection: Connection, site: Site, session: Session) {
  tasks.limit_waits(connection.idle_timeout, () => {
    loop {
      connection.mark_idle()
      line = connection.read_line(max_line_size) catch :too_long {
        connection.skip_line()
        continue
      }

      message = protocol.parse(site, session.client, line) catch _ { continue }
      _ = hub.handle(session, message) catch SessionError(_) { continue }
    }
  }) catch _ {}  // The connection has closed, or its time is up.
}
