// Handles one connection, from its `hello` to its `bye`.
import net
import tasks
import server/auth_throttle
import server/config
import server/listener { Connection }
import ./board { Board }
import ./hub { Session, SessionError }
import ./pacer { Pacer }
import ./plant { Plant }
import ./protocol
import ./site { Client, Desk, MachineId, Site }

part talk/desk
part talk/machine

const max_line_size = 1024  // The longest status that a site can call for is under 800 bytes.

pub fn options(silence_limit: Duration) -> listener.Options {
  listener.Options {
    idle_timeout: silence_limit,
    write_timeout: silence_limit,
    shutdown_timeout: 4s,
    files_per_connection: 0,
    limits: tasks.Limits { cpu: :per_slice(10s), memory: 32 << 20 },
  }
}

// Even if its task panics, the client counts as lost.
unique type SignedIn { session: Session } cleanup hub.sign_out(session)

// Reading and writing have a task each, so that a stop is still read while the desk that sent it is
// too backed up to be written to.
pub fn handle_connection(edit connection: Connection, site: Site, tokens: config.Tokens) {
  client = read_hello(edit connection, site, tokens) else return connection.send("bye denied\n")
  session = hub.sign_in(client)
  _signed_in = SignedIn { session }
  output = Output { socket: connection.socket, timeout: connection.idle_timeout }
  match client {
    :desk(desk) => serve_desk(edit connection, output, site, session, desk)
    :machine(id) => serve_machine(edit connection, output, site, session, id)
  }
}

// Returns the `bye` for a connection whose reader has failed. A shutdown cancels this task, so then
// it only ends the session and writes what's left, and the listener has to send the `bye`.
fn goodbye_after(reason: listener.EndReason, output: Output, end_session: fn() -> Text?) -> Text {
  if listener.is_draining() {
    output.write_last(end_session() else "")
    fail reason
  }

  // Otherwise `:draining` only means that the writer has ended, and canceled the reader.
  if reason is :draining { "" } else { goodbye_for(reason) }
}

// `unsent` is none if another connection has ended the session already.
fn last_lines(unsent: Text?, goodbye: Str) -> Text {
  unsent.map(lines => lines + goodbye) else "bye replaced\n"
}

// The listener's own timeout doesn't run while the client's system is accepting our output, which
// it goes on doing when the client's program has frozen.
fn read_line_in_time(edit connection: Connection) -> List<u8> {
  connection.mark_idle()
  tasks.limit_waits(connection.idle_timeout, () => connection.read_line(max_line_size))
}

// Writes until there are no more lines, or the connection breaks.
fn keep_writing(output: Output, next_lines: fn() -> Text?) {
  loop {
    text = next_lines() else return
    if not output.write(text) { break }
  }

  // Returning ends the session, and the reader may have yet to reach a command that was sent before
  // the connection broke.
  _ = tasks.sleep(1s)
}

data Output { socket: net.ConnId, timeout: Duration }

fn Output.write(self, text: Str) -> Bool {
  text.is_empty() or tasks.idle_write_timeout(@timeout, () => Net.write(@socket, text)) is :sent
}

// The connection is ending, whether or not this arrives.
fn Output.write_last(self, text: Str) { _ = @write(text) }

// Returns who has dialed in, or none unless the first line has a name and that name's own token.
fn read_hello(edit connection: Connection, site: Site, tokens: config.Tokens) -> Client? {
  line = read_line_in_time(edit connection)
  ["hello", name, token] = (try line.utf8()).words().list() else return none
  :valid(owner) = auth_throttle.verify_token_text(connection.socket, token, tokens) else return none
  if owner == name { site.find_client(name) } else { none }
}

// Whether `read_hello` could be sent this name and token.
pub fn fits_in_hello(name: Str, token: Str) -> Bool {
  line = "hello {name} {token}"
  line.size <= max_line_size and line.words().list() == ["hello", name, token]
}

pub fn send_goodbye(socket: net.Conn, reason: listener.EndReason) {
  goodbye = goodbye_for(reason)
  if not goodbye.is_empty() { _ = Net.write(socket, goodbye) }
}

table goodbye_for(reason: listener.EndReason) -> Str {
  :full                              => "bye full\n"
  :idle                              => "bye silent\n"
  :draining                          => "bye shutdown\n"
  :too_long                          => "bye bad-line\n"
  :stopped(_) or :closed or :aborted => ""
}
