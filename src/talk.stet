// Handles one connection, from its `hello` to its `bye`.
import net
import tasks
import server/auth_throttle
import server/config
import server/listener { Connection }
import ./site { Client, Site }

const max_line_size = 1024  // The longest status that a site can call for is under 800 bytes.

pub fn options(silence_limit: Duration) -> listener.Options {
  listener.Options {
    idle_timeout: silence_limit,
    request_read_timeout: silence_limit,
    write_timeout: silence_limit,
    shutdown_timeout: 4s,
    files_per_connection: 0,
    limits: tasks.Limits { cpu: :per_slice(10s), memory: 32 << 20 },
  }
}

pub fn handle_connection(edit connection: Connection, site: Site, tokens: config.Tokens) {
  client = read_hello(edit connection, site, tokens) else return connection.send("bye denied\n")
  Log.line("{site.client_name(client)} signed in")
  connection.send("ok\n")
  loop {
    connection.mark_idle()
    line = connection.read_line(max_line_size)
    connection.send(if line == "ping" { "ok\n" } else { "no bad-line\n" })
  }
}

// Returns who has dialed in, or none unless the first line has a name and that name's own token.
fn read_hello(edit connection: Connection, site: Site, tokens: config.Tokens) -> Client? {
  connection.mark_idle()
  line = connection.read_line(max_line_size)
  ["hello", name, token] = (try line.utf8()).words().list() else return none
  :valid(owner) = auth_throttle.verify_token_text(connection.socket, token, tokens) else return none
  if owner == name { site.find_client(name) } else { none }
}

pub fn send_goodbye(socket: net.Conn, reason: listener.EndReason) {
  word = match reason {
    :full => "full"
    :idle => "silent"
    :draining => "shutdown"
    :too_long => "bad-line"
    :stopped(_) | :closed | :aborted => return
  }

  _ = Net.write(socket, "bye {word}\n")
}
