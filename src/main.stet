// webcast-chat --listen HOST:PORT
//
// A chat server that gives each viewer a readable selection of a crowd's comments.

import cli
import net
import tasks
import server/listener
import ./room { Webcast }
import ./talk

data Options is cli.Cli {
  listen: net.Address,  // where viewers connect
}

fn main() {
  Options { listen: address } = cli.read<Options>("webcast-chat")
  with Webcast = room.new() {
    has_listened = listener.serve(
      address.host,
      address.port,
      talk.options,
      port => Console.line("listening on {address.line_with_port(port)}"),
      connection => talk.handle_connection(edit connection),
      talk.send_goodbye,
    )
    if not has_listened { tasks.quit(1) }
  }
}
