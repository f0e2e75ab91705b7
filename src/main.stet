// Starts the server. README.md describes its options and its protocol.
import cli
import file_details
import io
import net
import system
import tasks
import server/config
import server/listener
import server/saved_state
import /share/hashing
import /share/layout
import /share/paths
import /share/protection { Protection }
import /share/wire { PieceSize }
import ./executor
import ./inbox
import ./journal { database }
import ./losses
import ./mirrors { Mirror }
import ./previews
import ./runs
import ./talk
import ./tokens as caller_tokens
import ./transfer

// Makes a folder match the one that a caller lists. TOKENS holds the callers' name:token pairs.
data Options is cli.Cli {
  listen: net.Address,  // where callers connect
  folder: cli.File,     // the folder to change
  // a path inside that folder to leave alone, with all that's below it
  protect: List<ProtectedPath>,
  piece_size: PieceSize = 1_048_576,  // the most bytes to ask for in one piece
  max_loss: losses.Limit?,            // the most files that a run may lose without approval
}

type ProtectedPath = Text
  where can_protect(it.trim_suffix("/")), "has to be a path inside the folder, such as docs/private"

fn can_protect(path: Str) -> Bool {
  paths.is_valid(system.raw_name_bytes(path)) and not layout.is_own(path)
}

// **Taking turns.** A run or a preview only goes on during a turn.
claim before previews.make(_, _) inside runs.take_turn { true }
claim before runs.Run.advance(_) inside runs.take_turn { true }
claim before transfer.fetch(_, _, _, _) inside runs.take_turn { true }
claim before saved_state.Database.change inside runs.take_turn { true }

// Each of these has one caller, whose claims say what has to be checked first.
claim never uses executor.apply except [runs.Run.play_round]
claim never uses inbox.append except [transfer.receive]

pub fn main() {
  // The server is given every path that the operator protects.
  claim before serve(_, _, mirror) {
    any cli.read<Options>(_, _, _, _, _) returned options {
      every path in options.protect { mirror.protection.covers(path.trim_suffix("/")) }
    }
  }

  // **One folder.** Apart from the journal, files are only reached through the folder that's opened
  // here, and an io.Folder refuses a path or a link that leads out of it.
  claim io.Folder.open_or_create.calls.size <= 1
  claim never uses files except [
    io.Folder.open_or_create,
    make_own_folders,
    saved_state.Database.open_in,
    saved_state.Database.attend,
    saved_state.Store,
    serve,
  ]

  options = cli.read<Options>("mirror")
  tokens = caller_tokens.from_env()
  folder = options.folder.path()
  mirror = Mirror {
    root: io.Folder.open_or_create(folder),
    protection: Protection { tops: options.protect.map(path => Text(path.trim_suffix("/"))) },
    piece_size: options.piece_size,
    max_loss: options.max_loss,
  }

  make_own_folders(mirror.root)

  // A listing is saved in one change, and its own quota bounds that.
  store_options = saved_state.Options { max_change_bytes: system.no_limit }
  with saved_state.Store = database.open_in(layout.journal_in(folder), store_options) {
    database.upkeep().run(() => serve(options.listen, tokens, mirror))
  }
}

fn make_own_folders(root: io.Folder) {
  claim before io.Folder.make_folders(_, path, _, _) { layout.is_own(path) }
  claim never uses files except [io.Folder.make_folders]

  root.make_folders(layout.own, mode: 0o700)
  for path in [layout.held, layout.incoming] { root.make_folders(path) }
}

fn serve(address: net.Address, tokens: config.Tokens, mirror: Mirror) {
  // **Protected paths.** No call that opens, creates, moves or removes names one.
  claim before io.Folder.open(_, path) { not mirror.protection.covers(path) }
  claim before io.Folder.open_to_write(_, path, _, _, _) { layout.is_own(path) }
  claim before io.Folder.create_new(_, path, _, _, _) { layout.is_own(path) }
  claim before io.Folder.make_folders(_, path, _, _) { not mirror.protection.covers(path) }
  claim before io.Folder.remove(_, path, _) { not mirror.protection.covers(path) }
  claim before io.Folder.remove_tree(_, path, _) { layout.is_own(path) }
  claim before io.Folder.rename(_, from, to, _, _) {
    not mirror.protection.covers(from) and not mirror.protection.covers(to)
  }

  claim before io.Folder.rename_new(_, from, to, _, _) {
    not mirror.protection.covers(from) and not mirror.protection.covers(to)
  }

  // Nor is a path above one renamed, whatever the scan found there. It may be a folder by now.
  claim before io.Folder.rename(_, from, _, _, _) { not mirror.protection.has_any_below(from) }
  claim before io.Folder.rename_new(_, from, _, _, _) { not mirror.protection.has_any_below(from) }

  // A mode is only set on one of the server's own files.
  claim before file_details.set_metadata(_, path, _, _, _, _, _) { layout.is_own(path) }

  // It has no other way to a file. Walking, listing and metadata don't reach a file's content.
  claim never uses files except [
    io.Folder.open,
    io.Folder.open_to_write,
    io.Folder.create_new,
    io.Folder.make_folders,
    io.Folder.remove,
    io.Folder.remove_tree,
    io.Folder.rename,
    io.Folder.rename_new,
    io.Folder.walk,
    io.Folder.list,
    io.Folder.sync_all,
    io.File.add,
    io.File.write_at,
    io.File.resize,
    io.File.close,
    io.File.stat,
    file_details.metadata_in,
    file_details.metadata_of,
    file_details.set_metadata,
    hashing.read_through,
    saved_state.Store,
  ]

  // Only a caller's conversation, or the end of a run that the journal has, gets that far.
  claim never uses files except [talk.handle_connection, runs.finish_interrupted]

  has_listened = listener.serve(
    address.host,
    address.port,
    talk.options,
    port => Console.line("listening on {address.line_with_port(port)}"),
    connection => talk.handle_connection(edit connection, tokens, mirror),
    talk.send_goodbye,
    background: () => tasks.isolated(() => runs.finish_interrupted(mirror)) catch e {
      Log.line("can't finish an interrupted run: {e}")
    },
  )
  if not has_listened { tasks.quit(1) }
}
