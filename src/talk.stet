// Handles one connection: it lets the client in, and then runs its commands.
import net
import shared_state
import tasks
import server/listener { Connection }
import ./comment { Message }
import ./feed { Feed }
import ./name { Name }
import ./protocol { Command, Refusal }
import ./room { Webcast }

const max_line_size = 1024
const anyone_spoke = tasks.Notify.new()
const nothing = tasks.Notify.new()

pub const options: listener.Options = listener.Options {
  shutdown_timeout: 4s,
  read_timeout: 60s,
  files_per_connection: 0,
  limits: tasks.Limits { cpu: :per_slice(10s), memory: 4 << 20 },
}

// Holds a name for as long as its connection lasts, however that ends.
unique type Seat { name: Name } cleanup leave(name)

fn leave(name: Name) { shared_state.change(Webcast, (room, _) => room.leave(name)) }

type Session { seat: Seat, feed: Feed }

pub fn handle_connection(edit connection: Connection) {
  connection.mark_idle()
  var session = admit(connection.read_line(max_line_size)) catch Refusal(refusal) {
    // This closes the connection, since the client may be speaking some other protocol.
    return connection.send(protocol.refusal_line(refusal))
  }

  connection.send("ok joined as {session.seat.name}\n")
  loop {
    now = Clock.monotonic()
    (news, latest_id) =
      shared_state.read(Webcast, room => { (session.feed.read_news(room, now), room.latest_id) })
    lines = session.feed.advance(news, now)
    if not lines.is_empty() { connection.send(lines.map(protocol.line_text).join("")) }

    line = wait_for_line(edit connection, session.feed.time_to_turn(now), latest_id) else continue
    response = session.run(protocol.parse_command(line)) catch Refusal(refusal) {
      protocol.refusal_line(refusal)
    }

    connection.send(response else return connection.send("bye quit\n"))
  }
}

fn admit(greeting: [u8]) -> Session {
  :join(name, pace) = protocol.parse_greeting(greeting)
  feed = shared_state.change(Webcast, (room, _) => {
    if not room.join(name) { fail Refusal.name_taken }
    Feed.new(name, pace, room)
  })

  Session { seat: Seat { name }, feed }
}

// Returns the client's next line, or none once the feed may have more to show. Between a viewer's
// turns, the crowd doesn't wake their task.
fn wait_for_line(edit connection: Connection, time_to_turn: Duration, latest_id: Int) -> List<u8>? {
  connection.mark_idle()
  _ = tasks.yield_now()  // A client that keeps sending mustn't hold up the others.
  if listener.is_draining() { fail listener.EndReason.draining }
  event = if time_to_turn > 0s {
    connection.wait_for_more_input_or(nothing, time_to_turn, () => false)
  } else {
    connection.wait_for_more_input_or(anyone_spoke, forever, () => {
      shared_state.read(Webcast, room => room.latest_id != latest_id)
    })
  }

  if event is not :input { return none }
  if not connection.buffered().has('\n') and connection.buffered_size() <= max_line_size + 1 {
    return none
  }

  connection.read_line(max_line_size)
}

// Returns the response, or none if the viewer is leaving.
fn Session.run(edit self, command: Command) -> Text? {
  match command {
    :say(text) => return @post(text)
    :pace(pace) => @feed.set_pace(pace)
    :quit => return none
  }

  "ok\n"
}

fn Session.post(edit self, text: Message) -> Text {
  comment = shared_state.change(Webcast, (room, tx) => {
    tx.wake_all(anyone_spoke)
    room.post(@seat.name, text, Clock.monotonic())
  })

  @feed.add_own(comment)
  "ok #{comment.id}\n"
}

// The listener calls this whenever a connection ends, unless handle_connection returned normally.
pub fn send_goodbye(socket: net.Conn, reason: listener.EndReason) {
  match reason {
    :full => _ = Net.write(socket, "bye full\n")
    :draining => _ = Net.write(socket, "bye shutdown\n")
    :too_long => _ = Net.write(socket, "bye line_too_long\n")
    :idle | :stopped(_) | :closed | :aborted => {}
  }
}
