// fib --listen HOST:PORT
//
// Serves Follow Suit or Fib to players who connect with a line-by-line client.

import cli
import net
import tasks
import server/listener
import ./club { Shared }
import ./game
import ./talk
import ./timer

// Every move is one that a player typed, or has met the rule in `act_for`.
claim never uses game.Game.carry_out except [game.Game.act, game.Game.act_for]

data Options is cli.Cli {
  listen: net.Address,  // where players connect
}

// The exit code is 2 for a bad option, and 1 for any other failure.
fn main() {
  with Shared = club.new() { serve() }
}

fn serve() {
  Options { listen: address } = cli.read<Options>("fib")
  has_listened = listener.serve(
    address.host,
    address.port,
    talk.options,
    port => Console.line("listening on {address.line_with_port(port)}"),
    connection => talk.handle_connection(edit connection),
    talk.send_goodbye,
    background: timer.run,
  )
  if not has_listened { tasks.quit(1) }
}
