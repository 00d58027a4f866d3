// The state that all connections share: the relay, and which connection speaks for each client.
import shared_state { SharedState, Table, Tx, Visitor }
import tasks
import ./protocol { Message }
import ./relay { Relay, Reply }
import ./site { Client, Site }

// These three limits apply in turn as a desk falls behind.
//
// A line that the system has taken can't be skipped any more, so a desk's news and replies wait
// here while more than this is on its way. At 9600 baud, it's half a second's worth.
const max_unacked_size = 512

// Replies are never skipped. Once more than this is waiting, they go to the system anyway, since a
// desk mustn't be dropped for replies that the system would have taken. So this has to stay well
// under the next limit.
const max_held_size = 16 << 10

// If more than this is waiting, the client isn't reading its replies as fast as it asks for them.
// It's dropped as `too-far-behind`, so that they don't fill the relay's memory.
const max_unsent_size = 64 << 10

const news = tasks.Notify.new()

pub shared port Shared = SharedState<Hub>

// One connection of a client. Only the newest is obeyed, except in a stop from the barge.
pub data Session { client: Client, id: Int }

pub table SessionError | label: Str {
  replaced             | "replaced"
  too_far_behind       | "too-far-behind"
}

data Seat { session_id: Int, unsent_replies: Text = "" }

pub type Hub {
  relay: Frozen<Relay>,  // so that a change that only queues or sends lines needn't copy it
  version: Int = 1,      // goes up whenever the relay changes
  seats: Table<Client, Seat> = Table(),
  last_session_id: Int = 0,
}

fn Hub.visit_tables(edit self, edit visitor: Visitor) { @seats.visit(edit visitor) }

pub fn new(take site: Site) -> SharedState<Hub> {
  shared_state.new(Hub { relay: Frozen.of(Relay(site)) }, Hub.visit_tables)
}

fn Hub.is_seated(self, session: Session) -> Bool {
  @seats.get(session.client)?.session_id == session.id
}

// Most messages are heartbeats, which change nothing and so wake nobody.
fn Hub.change_relay<R: Owned, E>(
  edit self,
  edit tx: Tx,
  change: nonblocking fn(edit Relay) -> R fails E,
) -> R {
  before = copy @relay
  result = @relay.edit_value(change)
  if @relay != before {
    @version += 1
    @seats.each((_, seat) => tx.wake_all(news.derive(seat.session_id)))
  }

  result
}

// Ends the client's session, if it has one, and returns the replies that it wasn't sent.
fn Hub.unseat(edit self, edit tx: Tx, client: Client) -> Text? {
  seat = copy (try @seats.get(client))
  @seats.remove(client)
  @change_relay(edit tx, (edit relay) => relay.lose(client, Clock.monotonic()))
  tx.wake_all(news.derive(seat.session_id))
  tx.log_after_commit("lost {@relay.plant.site.client_name(client)}")
  seat.unsent_replies
}

// A client that dials in again displaces its old connection, which may be dead without the relay
// knowing yet. Otherwise the barge would have to wait for that to time out before it could stop
// anything.
pub fn sign_in(client: Client) -> Session {
  shared_state.change(Shared, (hub, tx) => {
    _ = hub.unseat(edit tx, client)
    hub.last_session_id += 1
    hub.seats.put(client, Seat { session_id: hub.last_session_id, unsent_replies: "ok\n" })
    tx.log_after_commit("{hub.relay.plant.site.client_name(client)} signed in")
    Session { client, id: hub.last_session_id }
  })
}

// Returns the replies that weren't sent, or none if the session had already ended.
pub fn sign_out(session: Session) -> Text? {
  shared_state.change(Shared, (hub, tx) => {
    if hub.is_seated(session) { hub.unseat(edit tx, session.client) } else { none }
  })
}

pub fn handle(session: Session, message: Message) -> Reply {
  shared_state.change(Shared, (hub, tx) => {
    is_barge_stop = message is :command(:barge, :stop(_) | :stop_all)
    if not (hub.is_seated(session) or is_barge_stop) { fail SessionError.replaced }
    hub.change_relay(edit tx, (edit relay) => relay.handle(message, Clock.monotonic()))
  })
}

// Keeps ordered stops and purges moving when nobody sends anything.
pub fn keep_time() {
  while tasks.sleep(100ms) is :woke {
    shared_state.change(Shared, (hub, tx) => {
      if hub.relay.plant.is_waiting_on_time() {
        hub.change_relay(edit tx, (edit relay) => relay.advance(Clock.monotonic()))
      }
    })
  }
}

pub fn queue_reply(session: Session, line: Str) {
  shared_state.change(Shared, (hub, tx) => {
    if not hub.is_seated(session) { fail SessionError.replaced }
    edit seat = hub.seats.at_to_edit(session.client)
    if seat.unsent_replies.size > max_unsent_size { fail SessionError.too_far_behind }
    seat.unsent_replies.add("{line}\n")
    tx.wake_all(news.derive(session.id))
  })
}

// Waits until the session's link has room, or too many replies are being held back. Nothing
// announces an acknowledgment, so this looks every 10 ms.
pub fn wait_for_room(session: Session, unacked_size: nonblocking fn() -> Int) {
  loop {
    may_write = news.derive(session.id).wait_until(10ms, () => {
      unacked_size() <= max_unacked_size or shared_state.read(Shared, hub => {
        not hub.is_seated(session)
          or hub.seats.at(session.client).unsent_replies.size > max_held_size
      })
    })

    if may_write or tasks.is_canceled() { return }
  }
}

pub fn latest_relay() -> Frozen<Relay> { shared_state.read(Shared, hub => hub.relay) }

// Waits until there's a reply to send, the relay has changed since `seen_version`, or it's
// `due_at`. Returns the lines that `news_of` makes of the relay, and then the replies, so a desk
// that has its `ok` has also seen the result. Returns none once the session has ended, or the task
// is canceled.
pub fn next_lines(
  session: Session,
  edit seen_version: Int,
  due_at: MonotonicTime?,
  news_of: nonblocking fn(Relay) -> Text,
) -> Text? {
  timeout = due_at.map(time => time - Clock.monotonic()) else forever
  _ = news.derive(session.id).wait_until(timeout, () => {
    shared_state.read(Shared, hub => {
      not hub.is_seated(session)
        or hub.version != seen_version
        or hub.seats.at(session.client).unsent_replies != ""
    })
  })

  if tasks.is_canceled() { return none }

  (version, relay, replies) = try shared_state.change(Shared, (hub, _) => {
    if not hub.is_seated(session) { return none }
    unsent = replace(edit hub.seats.at_to_edit(session.client).unsent_replies, "")
    (hub.version, hub.relay, unsent)
  })

  if version == seen_version and due_at is none { return replies }
  seen_version = version
  news_of(relay) + replies
}
