// chimes --listen HOST:PORT [--seed NUMBER]
//
// Serves Names Made of Chimes to players who connect with a line-by-line client, such as nc.

import cli
import net
import tasks
import server/listener
import ./game { Game }
import ./outbox { Outboxes }
import ./state { Shared, State }
import ./talk
import ./timekeeper

// Cards are only read, and members only told of a game, in the steps that proofs/privacy.stet
// covers. Give a new step its proof there before you list it here. talk.reply can't see a game.
claim never uses Game.cards_of except [
  State.computer_move,
  State.remove_from_game,
  State.put_in_play,
  State.look,
  State.challenge,
  State.register,
]

// A verdict's advice tells of cards too.
claim never uses Game.challenge except [State.challenge]

claim never uses Outboxes.tell except [
  State.add_person,
  State.invite,
  State.dismiss,
  State.remove_from_town,
  State.remove_from_game,
  State.put_in_play,
  State.look,
  State.challenge,
  State.register,
  State.warn,
  talk.reply,
]

data Options is cli.Cli {
  listen: net.Address,  // where players connect
  seed: Int?,           // deal every game from this seed, to repeat one
}

// The exit code is 2 for a bad option, and 1 for any other failure.
fn main() {
  Options { listen: address, seed } = cli.read<Options>("chimes")
  with Shared = state.new(seed) {
    has_listened = listener.serve(
      address.host,
      address.port,
      talk.options,
      port => Console.line("listening on {address.line_with_port(port)}"),
      connection => talk.handle_connection(edit connection),
      talk.send_goodbye,
      background: timekeeper.run,
    )
    if not has_listened { tasks.quit(1) }
  }
}
