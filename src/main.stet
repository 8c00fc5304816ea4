// tape-and-twist --listen HOST:PORT
//
// Serves games of Tape and Twist to plain line-by-line clients.

import cli
import net
import tasks
import server/listener
import ./lobby { Shared }
import ./talk
import ./thinking

data Options is cli.Cli {
  listen: net.Address,  // where players connect
}

// The exit code is 2 for a bad option, and 1 for any other failure.
fn main() {
  Options { listen: address } = cli.read<Options>("tape-and-twist")
  with Shared = lobby.new() {
    has_listened = listener.serve(
      address.host,
      address.port,
      talk.options,
      port => Console.line("listening on {address.line_with_port(port)}"),
      connection => talk.handle_connection(edit connection),
      talk.send_goodbye,
      background: thinking.run_bots,
    )
    if not has_listened { tasks.quit(1) }
  }
}
