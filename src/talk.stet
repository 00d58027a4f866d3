// Handles one connection, from its `hello` to its `bye`.
import net
import tasks
import server/auth_throttle
import server/config
import server/listener { Connection }
import ./hub { Session, SessionError }
import ./protocol { ParseError }
import ./site { Client, Site }
import ./view { View }

const max_line_size = 1024  // The longest status that a site can call for is under 800 bytes.

// A line that the system has taken can't be skipped any more, so a desk's news waits while more
// than this is on its way. At 9600 baud, it's half a second's worth.
const max_unacked_size = 512

pub fn options(silence_limit: Duration) -> listener.Options {
  listener.Options {
    idle_timeout: silence_limit,
    write_timeout: silence_limit,
    shutdown_timeout: 4s,
    files_per_connection: 0,
    limits: tasks.Limits { cpu: :per_slice(10s), memory: 32 << 20 },
  }
}

// Even if its task panics, the client counts as lost.
unique type SignedIn { session: Session } cleanup hub.sign_out(session)

// Reading and writing have a task each, so that a stop is still read while the desk that sent it is
// too backed up to be written to.
pub fn handle_connection(edit connection: Connection, site: Site, tokens: config.Tokens) {
  client = read_hello(edit connection, site, tokens) else return connection.send("bye denied\n")
  session = hub.sign_in(client)
  _signed_in = SignedIn { session }
  output = Output { socket: connection.socket, timeout: connection.idle_timeout }
  var shown = View()

  goodbye = tasks.cancel_when_with(
    edit shown,
    () => read_messages(edit connection, site, session),
    lent => write_updates(output, session, edit lent),
  ) catch reason {
    // A shutdown cancels this task, so the listener has to send that `bye`.
    if listener.is_draining() {
      output.write_last(sign_out(session, shown) else "")
      fail reason
    }

    // Otherwise `:draining` only means that the writer has ended, and canceled the reader.
    if reason is :draining { "" } else { goodbye_for(reason) }
  }

  last_lines = sign_out(session, shown).map(unsent => unsent + goodbye) else "bye replaced\n"
  _ = tasks.all(
    () => if client is :desk(:barge) { read_late_stops(edit connection, site, session) },
    () => output.write_last(last_lines),
  )
}

// Returns the replies that weren't sent, after a desk's news of their results, or none if the
// session had already ended.
fn sign_out(session: Session, shown: View) -> Text? {
  latest = hub.latest_view(session, shown)
  replies = try hub.sign_out(session)
  if replies.is_empty() or session.client is :machine(_) { return replies }
  news_text(latest, shown) + replies
}

// Returns the `bye`, if it's the relay that hangs up.
fn read_messages(edit connection: Connection, site: Site, session: Session) -> Text {
  loop {
    line = read_line_in_time(edit connection) catch :too_long {
      believe_if_running(session, connection.buffered().cut('\n').0)
      fail listener.EndReason.too_long
    }

    answer(site, session, line) catch e {
      return match e {
        SessionError(:replaced) => "bye replaced\n"
        SessionError(:too_far_behind) => "bye too-far-behind\n"
        BadStatus(_) => {
          believe_if_running(session, line)
          "bye bad-status\n"
        }
      }
    }
  }
}

// A machine whose line is refused is about to be lost, and mustn't be left on the board as stopped
// if it has said otherwise.
fn believe_if_running(session: Session, line: [u8]) {
  if session.client is :machine(id) and protocol.says_running(line) {
    _ = hub.handle(session, :running(id)) catch SessionError(_) { return }
  }
}

// The listener's own timeout doesn't run while the client's system is accepting our output, which
// it goes on doing when the client's program has frozen.
fn read_line_in_time(edit connection: Connection) -> List<u8> {
  connection.mark_idle()
  tasks.limit_waits(connection.idle_timeout, () => connection.read_line(max_line_size))
}

// However the barge's session ended, it may have sent a stop before it knew. So its lines still go
// to the hub for one more silence limit, and the hub obeys just the stops.
fn read_late_stops(edit connection: Connection, site: Site, session: Session) {
  tasks.limit_waits(connection.idle_timeout, () => {
    loop {
      connection.mark_idle()
      line = connection.read_line(max_line_size) catch :too_long {
        connection.skip_line()
        continue
      }

      message = protocol.parse(site, session.client, line) catch _ { continue }
      _ = hub.handle(session, message) catch SessionError(_) { continue }
    }
  }) catch _ {}  // The connection has closed, or its time is up.
}

data BadStatus {}

fn answer(site: Site, session: Session, line: [u8]) {
  message = protocol.parse(site, session.client, line) catch e { return refuse(session, e.label) }
  match hub.handle(session, message) {
    :done => hub.queue_reply(session, "ok")
    :noted => hub.queue_reply(session, "ok noted")
    :undelivered => hub.queue_reply(session, "ok offline")
    :refused(refusal) => refuse(session, refusal.label)
  }
}

// A desk's mistake is only refused, since hanging up would stop its machines. But if a machine
// makes no sense, the relay no longer knows what it's doing.
fn refuse(session: Session, reason: Str) {
  if session.client is :machine(_) { fail BadStatus {} }
  hub.queue_reply(session, "no {reason}")
}

// The view goes ahead of the replies, so a desk that has its `ok` has also seen the result.
fn write_updates(output: Output, session: Session, edit shown: View) {
  var seen_version = 0
  loop {
    // A machine's view holds its orders back by itself, and a stop mustn't wait here.
    if session.client is :desk(_) { hub.wait_for_room(session, () => output.has_room()) }
    update = hub.next_update(session, seen_version, shown) else return
    seen_version = update.version
    var text = ""
    if update.view is some(latest) {
      text = news_text(latest, shown)
      shown = latest
    }

    if not output.write(text + update.replies) { break }
  }

  // Returning ends the session, and the reader may have yet to reach a command that was sent before
  // the connection broke.
  _ = tasks.sleep(1s)
}

fn news_text(latest: View, shown: View) -> Text {
  var text = ""
  for line in latest.news_since(shown) { text.add("{line}\n") }
  text
}

data Output { socket: net.ConnId, timeout: Duration }

fn Output.has_room(self) -> Bool { Net.unacked_bytes(@socket) <= max_unacked_size }

fn Output.write(self, text: Str) -> Bool {
  text.is_empty() or tasks.idle_write_timeout(@timeout, () => Net.write(@socket, text)) is :sent
}

// The connection is ending, whether or not this arrives.
fn Output.write_last(self, text: Str) { _ = @write(text) }

// Returns who has dialed in, or none unless the first line has a name and that name's own token.
fn read_hello(edit connection: Connection, site: Site, tokens: config.Tokens) -> Client? {
  line = read_line_in_time(edit connection)
  ["hello", name, token] = (try line.utf8()).words().list() else return none
  :valid(owner) = auth_throttle.verify_token_text(connection.socket, token, tokens) else return none
  if owner == name { site.find_client(name) } else { none }
}

// Whether `read_hello` could be sent this name and token.
pub fn fits_in_hello(name: Str, token: Str) -> Bool {
  line = "hello {name} {token}"
  line.size <= max_line_size and line.words().list() == ["hello", name, token]
}

pub fn send_goodbye(socket: net.Conn, reason: listener.EndReason) {
  goodbye = goodbye_for(reason)
  if not goodbye.is_empty() { _ = Net.write(socket, goodbye) }
}

table goodbye_for(reason: listener.EndReason) -> Str {
  :full                              => "bye full\n"
  :idle                              => "bye silent\n"
  :draining                          => "bye shutdown\n"
  :too_long                          => "bye bad-line\n"
  :stopped(_) or :closed or :aborted => ""
}
