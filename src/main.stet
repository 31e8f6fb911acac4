// gallery --listen HOST:PORT [--ballot-time 30s] [--move-time 2m]
//
// One champion races a whole room, whose members vote for moves or lend their votes to each other.

import cli
import net
import tasks
import server/listener
import ./countdown { Pace, TurnTime }
import ./hub { Hub }
import ./judge
import ./room { Room }
import ./talk

// Nobody gets a hint, since moves are only judged by the call that ends their race.
claim never uses judge.is_right except [Room.end_race]

data Options is cli.Cli {
  listen: net.Address,          // where players connect
  ballot_time: TurnTime = 30s,  // how long a ballot stays open
  move_time: TurnTime = 2m,     // how long the champion has for a move
}

// The exit code is 2 for a bad option, and 1 for any other failure.
fn main() {
  Options { listen: address, ballot_time, move_time } = cli.read<Options>("gallery")
  with Hub = hub.new(Pace { champion: move_time, ballot: ballot_time }) {
    has_listened = listener.serve(
      address.host,
      address.port,
      talk.options,
      port => Console.line("listening on {address.line_with_port(port)}"),
      connection => talk.handle_connection(edit connection),
      talk.send_goodbye,
      background: hub.keep_time,
    )
    if not has_listened { tasks.quit(1) }
  }
}
