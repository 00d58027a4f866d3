// Handles one connection, from its `hello` to its `bye`.
import net
import tasks
import server/auth_throttle
import server/config
import server/listener { Connection }
import ./hub { Session, SessionError }
import ./protocol { ParseError }
import ./site { Client, Site }

const max_line_size = 1024  // The longest status that a site can call for is under 800 bytes.

pub fn options(silence_limit: Duration) -> listener.Options {
  listener.Options {
    idle_timeout: silence_limit,
    request_read_timeout: silence_limit,
    write_timeout: silence_limit,
    shutdown_timeout: 4s,
    files_per_connection: 0,
    limits: tasks.Limits { cpu: :per_slice(10s), memory: 32 << 20 },
  }
}

// Even if its task panics, the client counts as lost.
unique type SignedIn { session: Session } cleanup hub.sign_out(session)

// Reading and writing have a task each, so that a stop is still read while the desk that sent it is
// too backed up to be written to.
pub fn handle_connection(edit connection: Connection, site: Site, tokens: config.Tokens) {
  client = read_hello(edit connection, site, tokens) else return connection.send("bye denied\n")
  session = hub.sign_in(client)
  _signed_in = SignedIn { session }
  output = Output { socket: connection.socket, timeout: connection.idle_timeout }

  reason = tasks.cancel_when(
    () => read_messages(edit connection, site, session),
    () => write_updates(output, session),
  ) catch e {
    unsent = hub.sign_out(session) else return output.write_last("bye replaced\n")
    output.write_last(unsent)
    fail e
  }

  output.write_last("{hub.sign_out(session) else ""}bye {reason}\n")
}

// Returns the reason for the `bye`, if it's the relay that hangs up.
fn read_messages(edit connection: Connection, site: Site, session: Session) -> Text {
  loop {
    connection.mark_idle()
    line = connection.read_line(max_line_size)
    answer(site, session, line) catch e {
      return match e {
        SessionError(:replaced) => "replaced"
        SessionError(:too_far_behind) => "too-far-behind"
        BadStatus(_) => "bad-status"
      }
    }
  }
}

data BadStatus {}

fn answer(site: Site, session: Session, line: [u8]) {
  message = protocol.parse(site, session.client, line) catch e { return refuse(session, e.label) }
  match hub.handle(session, message) {
    :done => hub.queue_reply(session, "ok")
    :noted => hub.queue_reply(session, "ok noted")
    :undelivered => hub.queue_reply(session, "ok offline")
    :refused(refusal) => refuse(session, refusal.label)
  }
}

// A desk's mistake is only refused, since hanging up would stop its machines. But if a machine
// makes no sense, the relay no longer knows what it's doing.
fn refuse(session: Session, reason: Str) {
  if session.client is :machine(_) { fail BadStatus {} }
  hub.queue_reply(session, "no {reason}")
}

// The view goes ahead of the replies, so a desk that has its `ok` has also seen the result.
fn write_updates(output: Output, session: Session) {
  var seen_version = 0, shown = Set<Text>()
  loop {
    update = hub.next_update(session, seen_version) else return
    seen_version = update.version
    var text = ""
    if update.view is some(lines) {
      for line in lines {
        if not shown.has(line) { text.add("{line}\n") }
      }

      shown = Set.of(lines)
    }

    if not output.write(text + update.replies) { break }
  }

  // Returning cancels the reader, which may have yet to reach a stop that was sent before the
  // connection broke.
  _ = tasks.sleep(1s)
}

data Output { socket: net.ConnId, timeout: Duration }

fn Output.write(self, text: Str) -> Bool {
  text.is_empty() or tasks.idle_write_timeout(@timeout, () => Net.write(@socket, text)) is :sent
}

// The connection is ending, whether or not this arrives.
fn Output.write_last(self, text: Str) { _ = @write(text) }

// Returns who has dialed in, or none unless the first line has a name and that name's own token.
fn read_hello(edit connection: Connection, site: Site, tokens: config.Tokens) -> Client? {
  connection.mark_idle()
  line = connection.read_line(max_line_size)
  ["hello", name, token] = (try line.utf8()).words().list() else return none
  :valid(owner) = auth_throttle.verify_token_text(connection.socket, token, tokens) else return none
  if owner == name { site.find_client(name) } else { none }
}

pub fn send_goodbye(socket: net.Conn, reason: listener.EndReason) {
  word = match reason {
    :full => "full"
    :idle => "silent"
    :draining => "shutdown"
    :too_long => "bad-line"
    :stopped(_) | :closed | :aborted => return
  }

  _ = Net.write(socket, "bye {word}\n")
}
