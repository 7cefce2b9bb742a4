// HOST_TOKENS=NAME:TOKEN webcast-chat --listen HOST:PORT
//
// A chat server that gives each viewer a readable selection of a crowd's comments.

import cli
import net
import tasks
import server/listener
import ./comment { Comment }
import ./hosts { host_name, read_tokens }
import ./room { Room, Webcast }
import ./talk

// There's no way around the claims on these functions.
claim never uses Comment.new except [Room.post]
claim never uses Room.join except [talk.handle_connection]
claim never uses Room.leave except [talk.handle_connection]
claim never uses Room.post except [talk.handle_connection]
claim never uses Room.cheer except [talk.handle_connection]
claim never uses Room.moderate except [talk.handle_connection]

data Options is cli.Cli {
  listen: net.Address,  // where viewers connect
}

fn main() {
  Options { listen: address } = cli.read<Options>("webcast-chat")
  host_tokens = read_tokens()
  names = host_tokens.names().map(name => host_name(name))
  with Webcast = room.new(names, places: talk.options.effective_max_connections()) {
    has_listened = listener.serve(
      address.host,
      address.port,
      talk.options,
      port => Console.line("listening on {address.line_with_port(port)}"),
      connection => talk.handle_connection(edit connection, host_tokens),
      talk.send_goodbye,
      background: talk.announce_orders,
    )
    if not has_listened { tasks.quit(1) }
  }
}
