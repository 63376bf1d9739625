// oneway --inside HOST:PORT [--data FOLDER]
//
// Receives files across a one-way link. README.md has the protocols.

import cli
import net
import system
import tasks
import server/config
import server/listener
import server/saved_state
import ./operator
import ./state { database }

data Options is cli.Cli {
  inside: net.Address,  // where operators connect, by TCP
  data: cli.File?,      // the folder for everything that's saved (data by default)
}

// The exit code is 2 for a bad setting, 3 if the data is in use, 4 if it's damaged, and 1 for any
// other failure.
fn main() {
  system.private_file_modes()
  options = cli.read<Options>("oneway")
  tokens = config.tokens_from_env("TOKENS")
  data: Path = options.data?.path() else "data"
  with saved_state.Store = database.open_in("{data}/store") {
    database.upkeep().run(() => serve(options.inside, tokens))
  }
}

fn serve(inside: net.Address, tokens: config.Tokens) {
  has_listened = listener.serve(
    inside.host,
    inside.port,
    operator.options,
    port => Console.line("listening on {inside.line_with_port(port)}"),
    connection => operator.handle_connection(edit connection, tokens),
    operator.send_goodbye,
  )
  if not has_listened { tasks.quit(1) }
}
