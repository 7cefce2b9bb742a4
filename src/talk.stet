// Handles one connection: it lets the client in, and then runs its commands.
import net
import shared_state
import tasks
import server/listener { Connection }
import ./name { Name }
import ./protocol { Refusal }
import ./room { Webcast }

const max_line_size = 1024

pub const options: listener.Options = listener.Options {
  shutdown_timeout: 4s,
  read_timeout: 60s,
  files_per_connection: 0,
  limits: tasks.Limits { cpu: :per_slice(10s), memory: 4 << 20 },
}

// Holds a name for as long as its connection lasts, however that ends.
unique type Seat { name: Name } cleanup leave(name)

fn leave(name: Name) { shared_state.change(Webcast, (room, _) => room.leave(name)) }

pub fn handle_connection(edit connection: Connection) {
  connection.mark_idle()
  seat = admit(connection.read_line(max_line_size)) catch Refusal(refusal) {
    // This closes the connection, since the client may be speaking some other protocol.
    return connection.send(protocol.refusal_line(refusal))
  }

  connection.send("ok joined as {seat.name}\n")
  connection.idle_timeout = forever  // Most viewers only read.
  loop {
    connection.mark_idle()
    command = protocol.parse_command(connection.read_line(max_line_size)) catch Refusal(refusal) {
      connection.send(protocol.refusal_line(refusal))
      continue
    }

    match command {
      :quit => return connection.send("bye quit\n")
    }
  }
}

fn admit(greeting: [u8]) -> Seat {
  :join(name, _) = protocol.parse_greeting(greeting)
  if not shared_state.change(Webcast, (room, _) => room.join(name)) { fail Refusal.name_taken }
  Seat { name }
}

// The listener calls this whenever a connection ends, unless handle_connection returned normally.
pub fn send_goodbye(socket: net.Conn, reason: listener.EndReason) {
  match reason {
    :full => _ = Net.write(socket, "bye full\n")
    :draining => _ = Net.write(socket, "bye shutdown\n")
    :too_long => _ = Net.write(socket, "bye line_too_long\n")
    :idle | :stopped(_) | :closed | :aborted => {}
  }
}
