// What the server remembers of a run, so that it can carry on after an interruption.
//
// It has the goal, and not a position in the steps. A resumed run plans again from what's on disk,
// so it doesn't matter which of the last steps a power failure undid, or what others did meanwhile.
import server/rules
import server/saved_state
import server/store
import /share/trees { Node, Tree }
import ./changes { Change }

// How much of an incoming file is safely on disk. The file may be longer, and the rest is junk.
data Progress { received: Size }

pub type Journal {
  // A run is recorded before its first step, and kept until its caller has the list of changes.
  listing: store.Table<Text, Node> = store.Table(),
  changes: store.Table<Int, Change> = store.Table(),  // by position in the list
  is_unfinished: Bool = false,

  progress: store.Table<Text, Progress> = store.Table(),  // by the incoming file's name
}

pub Journal is store.Tables

pub Journal is saved_state.Stored {
  fn rules(_before: Journal, _after: Journal, edit _tx: saved_state.Tx) {}
}

pub const database = saved_state.Database<Journal>.new()

// ## The run

// Returns the changes of an earlier try at this listing. A run with any other listing is forgotten.
pub fn resume(listing: Tree) -> List<Change> {
  if not database.state().has_listing(listing) { forget() }
  database.state().changes.all().values()
}

fn Journal.has_listing(self, listing: Tree) -> Bool {
  @listing.size() == listing.size and listing.all((path, node) => @listing.get(path) == node)
}

// The listing of a run that stopped among its steps.
pub fn unfinished_listing() -> Tree? {
  journal = database.state()
  if journal.is_unfinished { journal.listing.all().to_map() } else { none }
}

pub fn record(listing: Tree, changes: [Change]) {
  database.change(rules.no_caller(), (journal, _) => {
    journal.listing.clear()
    for path, node in listing { journal.listing.insert(path, node) }
    journal.changes.clear()
    for position, change in changes { journal.changes.insert(position, change) }
    journal.is_unfinished = true
  })
}

pub fn mark_finished() {
  database.change(rules.no_caller(), (journal, _) => { journal.is_unfinished = false })
}

pub fn forget() {
  database.change(rules.no_caller(), (journal, _) => {
    journal.listing.clear()
    journal.changes.clear()
    journal.is_unfinished = false
  })
}

// ## Incoming files

// The bytes received of each file that has only partly arrived.
pub fn progress() -> Map<Text, Size> {
  Map.of(database.state().progress.all().to_list(), ((name, row)) => (name, row.received))
}

// Replaces all that `progress` returns.
pub fn set_progress(received: Map<Text, Size>) {
  if received == progress() { return }
  database.change(rules.no_caller(), (journal, _) => {
    journal.progress.clear()
    for name, size in received { journal.progress.insert(name, Progress { received: size }) }
  })
}
