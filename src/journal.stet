// What the server remembers of a run, so that it can carry on after an interruption.
import server/rules
import server/saved_state
import server/store
import /share/trees { Node, Tree }

// How much of an incoming file is safely on disk. The file may be longer, and the rest is junk.
data Progress { received: Size }

pub type Journal {
  listing: store.Table<Text, Node> = store.Table(),
  progress: store.Table<Text, Progress> = store.Table(),  // by the incoming file's name
}

pub Journal is store.Tables

pub Journal is saved_state.Stored {
  fn rules(_before: Journal, _after: Journal, edit _tx: saved_state.Tx) {}
}

pub const database = saved_state.Database<Journal>.new()

pub fn record(listing: Tree) {
  database.change(rules.no_caller(), (journal, _) => {
    journal.listing.clear()
    for path, node in listing { journal.listing.insert(path, node) }
  })
}

// The bytes received of each file that has only partly arrived.
pub fn progress() -> Map<Text, Size> {
  Map.of(database.state().progress.all().to_list(), ((name, row)) => (name, row.received))
}

// Replaces all that `progress` returns.
pub fn set_progress(received: Map<Text, Size>) {
  if received == progress() { return }
  database.change(rules.no_caller(), (journal, _) => {
    journal.progress.clear()
    for name, size in received { journal.progress.insert(name, Progress { received: size }) }
  })
}
