// spice-balance --listen HOST:PORT
//
// Serves The Spice Merchants' Balance to players who connect with a line-by-line client.

import cli
import net
import tasks
import server/listener
import ./market { Shared }
import ./talk

data Options is cli.Cli {
  listen: net.Address,  // where players connect
}

fn main() {
  Options { listen: address } = cli.read<Options>("spice-balance")
  with Shared = market.new() {
    has_listened = listener.serve(
      address.host,
      address.port,
      talk.options,
      port => Console.line("listening on {address.line_with_port(port)}"),
      connection => talk.handle_connection(edit connection),
      talk.send_goodbye,
    )
    if not has_listened { tasks.quit(1) }
  }
}
