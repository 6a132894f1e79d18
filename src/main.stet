// bench --listen HOST:PORT [--speed N] [--seed N]
//
// A simulated bench for calibrating electricity meters. README.md lists the commands.

import cli
import net
import tasks
import server/listener
import ./clock { Speed }
import ./state { Shared }
import ./talk

data Options is cli.Cli {
  listen: net.Address,  // where callers connect
  speed: Speed = 1,     // bench seconds for each real second, or 0 to move only by SKIP
  seed: Int?,           // decides the meters' hidden errors (random by default)
}

// The exit code is 2 for a bad option, and 1 for any other failure.
fn main() {
  Options { listen: address, speed, seed } = cli.read<Options>("bench")
  with Shared = state.new(seed else Random.below(Int.max_value()), speed) {
    has_listened = listener.serve(
      address.host,
      address.port,
      talk.options,
      port => Console.line("listening on {address.line_with_port(port)}"),
      connection => talk.handle_connection(edit connection),
      talk.send_goodbye,
    )
    if not has_listened { tasks.quit(1) }
  }
}
