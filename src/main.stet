// Starts the server. README.md describes its options and its protocol.
import cli
import io
import net
import system
import tasks
import server/config
import server/listener
import server/saved_state
import /share/layout
import /share/paths
import /share/protection { Protection }
import /share/wire { PieceSize }
import ./journal { database }
import ./runs { Mirror }
import ./talk

// Makes a folder match the one that a caller lists. TOKENS holds the callers' name:token pairs.
data Options is cli.Cli {
  listen: net.Address,  // where callers connect
  folder: cli.File,     // the folder to change
  // a path inside that folder to leave alone, with all that's below it
  protect: List<ProtectedPath>,
  piece_size: PieceSize = 1_048_576,  // the most bytes to ask for in one piece
}

type ProtectedPath = Text
  where can_protect(it.trim_suffix("/")), "has to be a path inside the folder, such as docs/private"

fn can_protect(path: Str) -> Bool {
  paths.is_valid(system.raw_name_bytes(path)) and not layout.is_own(path)
}

fn main() {
  options = cli.read<Options>("mirror")
  tokens = config.tokens_from_env("TOKENS")
  folder = options.folder.path()
  mirror = Mirror {
    root: io.Folder.open_or_create(folder),
    protection: Protection { tops: options.protect.map(path => Text(path.trim_suffix("/"))) },
    piece_size: options.piece_size,
  }

  mirror.root.make_folders(layout.own, mode: 0o700)
  for path in [layout.held, layout.incoming] { mirror.root.make_folders(path) }

  // A listing is saved in one change, and its own quota bounds that.
  store_options = saved_state.Options { max_change_bytes: system.no_limit }
  with saved_state.Store = database.open_in("{folder}/.mirror/journal", store_options) {
    database.upkeep().run(() => serve(options.listen, tokens, mirror))
  }
}

fn serve(address: net.Address, tokens: config.Tokens, mirror: Mirror) {
  has_listened = listener.serve(
    address.host,
    address.port,
    talk.options,
    port => Console.line("listening on {address.line_with_port(port)}"),
    connection => talk.handle_connection(edit connection, tokens, mirror),
    talk.send_goodbye,
    background: () => tasks.isolated(() => runs.finish_interrupted(mirror)) catch e {
      Log.line("can't finish an interrupted run: {e}")
    },
  )
  if not has_listened { tasks.quit(1) }
}
