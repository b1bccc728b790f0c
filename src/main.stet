// rocket-notebook --listen HOST:PORT
//
// A server where each caller stacks a spaceship and flies it. README.md has the commands.

import cli
import net
import tasks
import server/listener
import ./farewell
import ./talk

data Options is cli.Cli {
  listen: net.Address,  // where designers connect
}

// The exit code is 2 for a bad option, and 1 for any other failure.
fn main() {
  Options { listen: address } = cli.read<Options>("rocket-notebook")
  has_listened = listener.serve(
    address.host,
    address.port,
    talk.options,
    port => Console.line("listening on {address.line_with_port(port)}"),
    connection => talk.handle_connection(edit connection),
    farewell.send_goodbye,
  )
  if not has_listened { tasks.quit(1) }
}
