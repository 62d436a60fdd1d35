// thieves --listen HOST:PORT [--bargain-time 3m] [--move-time 90s]
//
// Serves Five Thieves, Seven Jewels to any client that sends and shows lines of text.

import cli
import net
import tasks
import server/listener
import ./gang { Pace }
import ./session
import ./state { Shared }

type TimeLimit = Duration where 1s <= it <= 24h

data Options is cli.Cli {
  listen: net.Address,           // where players connect
  bargain_time: TimeLimit = 3m,  // how long each round's bargaining may take
  move_time: TimeLimit = 90s,    // how long a proposal or a vote may take
}

// The exit code is 2 for a bad option, and 1 for any other failure.
fn main() {
  Options { listen: address, bargain_time, move_time } = cli.read<Options>("thieves")
  with Shared = state.new(Pace { bargain_time, move_time }) {
    has_listened = listener.serve(
      address.host,
      address.port,
      session.options,
      port => Console.line("listening on {address.line_with_port(port)}"),
      connection => session.handle_connection(edit connection),
      session.send_goodbye,
      background: state.keep_time,
    )
    if not has_listened { tasks.quit(1) }
  }
}
