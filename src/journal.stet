// What the server remembers of a run, so that it can carry on after an interruption.
//
// It has the goal, and not a position in the steps. A resumed run plans again from what's on disk,
// so it doesn't matter which of the last steps a power failure undid, or what others did meanwhile.
import tasks
import server/rules
import server/saved_state
import server/store
import /share/protection { Protection }
import /share/trees { Node, Tree }
import /share/wire { Mark }
import ./changes { Change, Report }
import ./losses { Approval }
import ./modes { Mode }
import ./origins { Origins }
import ./targets

// How much of an incoming file is safely on disk. The file may be longer, and the rest is junk.
data Progress { received: Size }

// A run can have millions of paths, which the store saves far faster in pages than in a row each.
const page_size = 1000
data ListingPage { entries: List<(Text, Node)> }
data ChangePage { changes: List<Change> }
data ModePage { modes: List<(Text, Mode)> }
data OriginPage { origins: List<(Text, Text)> }

pub type Journal {
  // A run is recorded before its first step, and kept until its caller has the list of changes.
  listing: store.Table<Int, ListingPage> = store.Table(),
  changes: store.Table<Int, ChangePage> = store.Table(),
  is_unfinished: Bool = false,
  settled: Size = 0,  // how many of the changes had been carried out before the latest steps began
  approved_mark: Mark? = none,
  approved_losses: store.Table<Int, ListingPage> = store.Table(),
  promised_modes: store.Table<Int, ModePage> = store.Table(),  // only while it's unfinished
  origins: store.Table<Int, OriginPage> = store.Table(),       // likewise

  progress: store.Table<Text, Progress> = store.Table(),  // by the incoming file's name
}

pub Journal is store.Tables

pub Journal is saved_state.Stored {
  fn rules(_before: Journal, _after: Journal, edit _tx: saved_state.Tx) {}
}

pub const database = saved_state.Database<Journal>.new()

// ## The run

pub data EarlierTry { report: Report = Report {}, approval: Approval? = none }

// Returns none unless the remembered run has this listing, apart from what the server ignores.
pub fn recall(listing: Tree, protection: Protection) -> EarlierTry? {
  journal = database.state()
  if not journal.has_run() { return none }
  if not targets.is_same_listing(tree_in(journal.listing), listing, protection) { return none }
  changes = journal.changes.all().values().flat_map(page => page.changes)
  settled = if journal.is_unfinished { journal.settled } else { changes.size }
  EarlierTry {
    report: Report { changes, settled },
    approval: journal.approved_mark.map(mark => Approval {
      mark,
      lost: tree_in(journal.approved_losses),
    }),
  }
}

// The listing of a run that stopped among its steps.
pub fn unfinished_listing() -> Tree? {
  journal = database.state()
  if journal.is_unfinished { tree_in(journal.listing) } else { none }
}

// The modes that the remembered run's unfinished steps were going to end with.
pub fn promised_modes() -> Map<Text, Mode> {
  Map.of_pairs(database.state().promised_modes.all().values().flat_map(page => page.modes))
}

// Where the files that those steps set aside came from.
pub fn held_origins() -> Origins {
  Map.of_pairs(database.state().origins.all().values().flat_map(page => page.origins))
}

// A run with an empty listing is only recorded if it has something to remove.
fn Journal.has_run(self) -> Bool { @listing.size() > 0 or @changes.size() > 0 }

fn tree_in(pages: store.Table<Int, ListingPage>) -> Tree {
  Map.of_pairs(pages.all().values().flat_map(page => page.entries))
}

fn put_tree(edit pages: store.Table<Int, ListingPage>, tree: Tree) {
  pages.clear()
  entries = tree.map((path, node) => (Text(path), node))
  for page in entries.chunks(page_size) {
    pages.insert(pages.size(), ListingPage { entries: page })
  }
}

fn Journal.put_approval(edit self, approval: Approval?) {
  @approved_mark = approval?.mark
  if approval is some(approved) {
    put_tree(edit @approved_losses, approved.lost)
  } else {
    @approved_losses.clear()
  }
}

fn Journal.put_modes(edit self, final_modes: Map<Text, Mode>) {
  @promised_modes.clear()
  entries = final_modes.map((path, mode) => (Text(path), mode))
  for page in entries.chunks(page_size) {
    @promised_modes.insert(@promised_modes.size(), ModePage { modes: page })
  }
}

fn Journal.put_origins(edit self, set_aside: Origins) {
  @origins.clear()
  entries = set_aside.map((name, origin) => (Text(name), Text(origin)))
  for page in entries.chunks(page_size) {
    @origins.insert(@origins.size(), OriginPage { origins: page })
  }
}

pub fn record(
  listing: Tree,
  report: Report,
  approval: Approval?,
  final_modes: Map<Text, Mode>,
  set_aside: Origins,
) {
  database.change(rules.no_caller(), (journal, _) => {
    put_tree(edit journal.listing, listing)
    journal.put_approval(approval)
    journal.put_modes(final_modes)
    journal.put_origins(set_aside)
    journal.changes.clear()
    for page in report.changes.chunks(page_size) {
      journal.changes.insert(journal.changes.size(), ChangePage { changes: page })
    }

    journal.settled = report.settled
    journal.is_unfinished = true
  })
}

// Gives the remembered run this approval, and keeps the rest of it.
pub fn replace_approval(approval: Approval?) {
  if database.state().approved_mark == approval?.mark { return }
  database.change(rules.no_caller(), (journal, _) => journal.put_approval(approval))
}

// Notes that the steps for all of the recorded changes have been carried out, and are on the disk.
pub fn mark_finished() {
  if not database.state().is_unfinished { return }

  // A shutdown can't stop the last sync of the steps, so it mustn't stop this either.
  tasks.uncanceled(forever, () => {
    database.change(rules.no_caller(), (journal, _) => {
      journal.promised_modes.clear()
      journal.origins.clear()
      journal.is_unfinished = false
    })
  })
}

pub fn forget() {
  database.change(rules.no_caller(), (journal, _) => {
    journal.listing.clear()
    journal.changes.clear()
    journal.put_approval(none)
    journal.promised_modes.clear()
    journal.origins.clear()
    journal.settled = 0
    journal.is_unfinished = false
  })
}

// ## Incoming files

// The bytes received of each file that has only partly arrived.
pub fn progress() -> Map<Text, Size> {
  Map.of(database.state().progress.all().to_list(), ((name, row)) => (name, row.received))
}

// Replaces all that `progress` returns.
pub fn set_progress(received: Map<Text, Size>) {
  if received == progress() { return }
  database.change(rules.no_caller(), (journal, _) => {
    journal.progress.clear()
    for name, size in received { journal.progress.insert(name, Progress { received: size }) }
  })
}
