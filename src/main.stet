// LAB_TOKENS=NAME:TOKEN relay --listen HOST:PORT --data DIR [--booked-only]
//
// Pairs guides with walkers whose maps are turned. README.md describes the protocol.
import cli
import net
import system
import tasks
import server/auth_throttle
import server/config
import server/listener
import server/saved_state
import ./failed_joins { FailedJoins, JoinLog }
import ./heard_routes
import ./lab
import ./privacy
import ./state { database }
import ./talk
import ./volunteer

// **Results.** A query is answered only on a connection that has given one of the lab's tokens.
claim before lab.answer(_, _) inside talk.handle_connection {
  auth_throttle.verify_token_text returned :valid(_)
}

data Options is cli.Cli {
  listen: net.Address,        // where callers connect
  data: cli.File,             // the folder that holds the experiment's records
  booked_only: Bool = false,  // turn away volunteers who have no code
}

fn serve(address: net.Address, tokens: config.Tokens, is_booked_only: Bool) {
  has_listened = listener.serve(
    address.host,
    address.port,
    talk.options,
    port => Console.line("listening on {address.line_with_port(port)}"),
    connection => talk.handle_connection(edit connection, tokens, is_booked_only),
    talk.send_goodbye,
    background: volunteer.watch_absences,
  )
  if not has_listened { tasks.quit(1) }
}

fn main() {
  system.private_file_modes()  // so that this machine's other users can't read what it saves
  options = cli.read<Options>("relay")
  tokens = config.tokens_from_env("LAB_TOKENS")
  with saved_state.Store = database.open_in(options.data.path(), saved_state.Options {}),
      JoinLog = FailedJoins() {
    volunteer.clear_seats()
    database.upkeep().run(() => serve(options.listen, tokens, options.booked_only))
  }
}
