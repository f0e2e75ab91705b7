// What the server remembers of a run, so that it can carry on after an interruption.
//
// It has the goal, and not a position in the steps. A resumed run plans again from what's on disk,
// so it doesn't matter which of the last steps a power failure undid, or what others did meanwhile.
import tasks
import server/rules
import server/saved_state
import server/store
import /share/trees { Node, Tree }
import ./changes { Change, Report }

// How much of an incoming file is safely on disk. The file may be longer, and the rest is junk.
data Progress { received: Size }

// A run can have millions of paths, which the store saves far faster in pages than in a row each.
const page_size = 1000
data ListingPage { entries: List<(Text, Node)> }
data ChangePage { changes: List<Change> }

pub type Journal {
  // A run is recorded before its first step, and kept until its caller has the list of changes.
  listing: store.Table<Int, ListingPage> = store.Table(),
  changes: store.Table<Int, ChangePage> = store.Table(),
  is_unfinished: Bool = false,
  settled: Size = 0,  // how many of the changes had been carried out before the latest steps began

  progress: store.Table<Text, Progress> = store.Table(),  // by the incoming file's name
}

pub Journal is store.Tables

pub Journal is saved_state.Stored {
  fn rules(_before: Journal, _after: Journal, edit _tx: saved_state.Tx) {}
}

pub const database = saved_state.Database<Journal>.new()

// ## The run

// Returns the changes of an earlier try at this listing, if that's the remembered run.
pub fn recall(listing: Tree) -> Report? {
  journal = database.state()
  if not journal.has_run() or journal.listed_tree() != listing { return none }
  changes = journal.changes.all().values().flat_map(page => page.changes)
  Report { settled: if journal.is_unfinished { journal.settled } else { changes.size }, changes }
}

// The listing of a run that stopped among its steps.
pub fn unfinished_listing() -> Tree? {
  journal = database.state()
  if journal.is_unfinished { journal.listed_tree() } else { none }
}

// A run with an empty listing is only recorded if it has something to remove.
fn Journal.has_run(self) -> Bool { @listing.size() > 0 or @changes.size() > 0 }

fn Journal.listed_tree(self) -> Tree {
  Map.of_pairs(@listing.all().values().flat_map(page => page.entries))
}

pub fn record(listing: Tree, report: Report) {
  entries = listing.map((path, node) => (Text(path), node))
  database.change(rules.no_caller(), (journal, _) => {
    journal.listing.clear()
    for page in entries.chunks(page_size) {
      journal.listing.insert(journal.listing.size(), ListingPage { entries: page })
    }

    journal.changes.clear()
    for page in report.changes.chunks(page_size) {
      journal.changes.insert(journal.changes.size(), ChangePage { changes: page })
    }

    journal.settled = report.settled
    journal.is_unfinished = true
  })
}

// Notes that the steps for all of the recorded changes have been carried out, and are on the disk.
pub fn mark_finished() {
  if not database.state().is_unfinished { return }

  // A shutdown can't stop the last sync of the steps, so it mustn't stop this either.
  tasks.uncanceled(forever, () => {
    database.change(rules.no_caller(), (journal, _) => { journal.is_unfinished = false })
  })
}

pub fn forget() {
  database.change(rules.no_caller(), (journal, _) => {
    journal.listing.clear()
    journal.changes.clear()
    journal.settled = 0
    journal.is_unfinished = false
  })
}

// ## Incoming files

// The bytes received of each file that has only partly arrived.
pub fn progress() -> Map<Text, Size> {
  Map.of(database.state().progress.all().to_list(), ((name, row)) => (name, row.received))
}

// Replaces all that `progress` returns.
pub fn set_progress(received: Map<Text, Size>) {
  if received == progress() { return }
  database.change(rules.no_caller(), (journal, _) => {
    journal.progress.clear()
    for name, size in received { journal.progress.insert(name, Progress { received: size }) }
  })
}
