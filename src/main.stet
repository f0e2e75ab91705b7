// Starts the server. README.md describes its options and its protocol.
import cli
import net
import system
import tasks
import server/config
import server/listener
import server/saved_state
import ./journal { database }
import ./talk

// Makes a folder match the one that a caller lists. TOKENS holds the callers' name:token pairs.
data Options is cli.Cli {
  listen: net.Address,  // where callers connect
  folder: cli.File,     // the folder to change
}

fn main() {
  options = cli.read<Options>("mirror")
  tokens = config.tokens_from_env("TOKENS")
  folder = options.folder.path()

  // A listing is saved in one change, and its own quota bounds that.
  store_options = saved_state.Options { max_change_bytes: system.no_limit }
  with saved_state.Store = database.open_in("{folder}/.mirror/journal", store_options) {
    database.upkeep().run(() => serve(options.listen, tokens))
  }
}

fn serve(address: net.Address, tokens: config.Tokens) {
  has_listened = listener.serve(
    address.host,
    address.port,
    talk.options,
    port => Console.line("listening on {address.line_with_port(port)}"),
    connection => talk.handle_connection(edit connection, tokens),
    talk.send_goodbye,
  )
  if not has_listened { tasks.quit(1) }
}
