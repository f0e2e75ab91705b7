// What the server remembers of a run, so that it can carry on after an interruption.
//
// It has the goal, and not a position in the steps. A resumed run plans again from what's on disk,
// so it doesn't matter which of the last steps a power failure undid, or what others did meanwhile.
import tasks
import server/rules
import server/saved_state
import server/store
import /share/protection { Protection }
import /share/trees { Node, Tree }
import /share/wire { Mark }
import ./changes { Change, Report }
import ./losses { Approval }
import ./modes { Mode }
import ./origins { Origins }
import ./targets

// How much of an incoming file is safely on disk. The file may be longer, and the rest is junk.
data Progress { received: Size }

// A run can have millions of paths, which the store saves far faster in pages than in a row each.
// Each kind of page has its own type, since its field's name is saved with it.
const page_size = 1000
data TreePage { entries: List<(Text, Node)> }
data ChangePage { changes: List<Change> }
data ModePage { modes: List<(Text, Mode)> }
data OriginPage { origins: List<(Text, Text)> }

pub type Journal {
  // A run is recorded before its first step, and kept until its caller has the list of changes.
  listing: store.Table<Int, TreePage> = store.Table(),
  changes: store.Table<Int, ChangePage> = store.Table(),
  is_unfinished: Bool = false,
  settled: Size = 0,  // how many of the changes had been carried out before the latest steps began
  approved_mark: Mark? = none,
  approved_losses: store.Table<Int, TreePage> = store.Table(),
  promised_modes: store.Table<Int, ModePage> = store.Table(),  // only while it's unfinished
  origins: store.Table<Int, OriginPage> = store.Table(),       // likewise

  progress: store.Table<Text, Progress> = store.Table(),  // by the incoming file's name
}

pub Journal is store.Tables

pub Journal is saved_state.Stored {
  fn rules(_before: Journal, _after: Journal, edit _tx: saved_state.Tx) {}
}

pub const database = saved_state.Database<Journal>.new()

// ## The run

// All that's remembered of a run.
pub data RunRecord {
  listing: Tree = Map(),
  report: Report = Report {},
  approval: Approval? = none,
  unfinished: UnfinishedSteps? = none,
}

// What a new plan needs to know about steps that may be partly done.
pub data UnfinishedSteps {
  promised_modes: Frozen<Map<Text, Mode>> = Frozen.of(Map()),  // that they were going to end with
  set_aside: Origins = Map(),
}

// Returns none unless the remembered run has this listing, apart from what the server ignores.
pub fn recall(listing: Tree, protection: Protection) -> RunRecord? {
  journal = database.state()
  if not journal.has_run() { return none }
  remembered = tree_in(journal.listing)
  if not targets.is_same_listing(remembered, listing, protection) { return none }
  journal.run_with(remembered)
}

// The run that stopped among its steps, if there is one.
pub fn unfinished_run() -> RunRecord? {
  journal = database.state()
  if journal.is_unfinished { journal.run_with(tree_in(journal.listing)) } else { none }
}

pub fn record(run: RunRecord) {
  database.change(rules.no_caller(), (journal, _) => journal.put_run(run))
}

pub fn forget() {
  database.change(rules.no_caller(), (journal, _) => journal.put_run(RunRecord {}))
}

// Gives the remembered run this approval, and keeps the rest of it.
pub fn replace_approval(approval: Approval?) {
  if database.state().approved_mark == approval?.mark { return }
  database.change(rules.no_caller(), (journal, _) => journal.put_approval(approval))
}

// Notes that the steps for all of the recorded changes have been carried out, and are on the disk.
pub fn mark_finished() {
  if not database.state().is_unfinished { return }

  // A shutdown can't stop the last sync of the steps, so it mustn't stop this either.
  tasks.uncanceled(forever, () => {
    database.change(rules.no_caller(), (journal, _) => journal.put_unfinished(none))
  })
}

// ## The run's tables

// A run with an empty listing is only recorded if it has something to remove.
fn Journal.has_run(self) -> Bool { @listing.size() > 0 or @changes.size() > 0 }

// Reads the rest of the run, once its listing has been read.
fn Journal.run_with(self, take listing: Tree) -> RunRecord {
  changes = items_in(@changes, page => page.changes)
  settled = if @is_unfinished { @settled } else { changes.size }
  approval = @approved_mark.map(mark => Approval { mark, lost: tree_in(@approved_losses) })
  var run = RunRecord { listing, report: Report { changes, settled }, approval }
  if @is_unfinished {
    run.unfinished = UnfinishedSteps {
      promised_modes: Frozen.of(Map.of_pairs(items_in(@promised_modes, page => page.modes))),
      set_aside: Map.of_pairs(items_in(@origins, page => page.origins)),
    }
  }

  run
}

fn Journal.put_run(edit self, run: RunRecord) {
  put_pages(edit @listing, pairs_in(run.listing), entries => TreePage { entries })
  put_pages(edit @changes, run.report.changes, changes => ChangePage { changes })
  @settled = run.report.settled
  @put_approval(run.approval)
  @put_unfinished(run.unfinished)
}

fn Journal.put_approval(edit self, approval: Approval?) {
  @approved_mark = approval?.mark
  lost = approval.map(approved => pairs_in(approved.lost)) else []
  put_pages(edit @approved_losses, lost, entries => TreePage { entries })
}

fn Journal.put_unfinished(edit self, unfinished: UnfinishedSteps?) {
  @is_unfinished = unfinished is not none
  promised = unfinished.map(steps => pairs_in(steps.promised_modes)) else []
  put_pages(edit @promised_modes, promised, modes => ModePage { modes })
  set_aside = unfinished.map(steps => pairs_in(steps.set_aside)) else []
  put_pages(edit @origins, set_aside, origins => OriginPage { origins })
}

// ## Pages

// Replaces all that the table holds. The items are moved, since there can be millions.
fn put_pages<Item, Page: Copy + Owned>(
  edit pages: store.Table<Int, Page>,
  take items: List<Item>,
  page_of: fn(take List<Item>) -> Page,
) {
  pages.clear()
  var page = List<Item>()
  for item in take items {
    page.push(item)
    if page.size == page_size { pages.insert(pages.size(), page_of(replace(edit page, []))) }
  }

  if not page.is_empty() { pages.insert(pages.size(), page_of(page)) }
}

fn items_in<Item: Owned, Page: Copy + Owned>(
  pages: store.Table<Int, Page>,
  items_of: fn(Page) -> List<Item>,
) -> List<Item> {
  pages.all().values().flat_map(items_of)
}

fn tree_in(pages: store.Table<Int, TreePage>) -> Tree {
  Map.of_pairs(items_in(pages, page => page.entries))
}

fn pairs_in<Value: Copy>(by_path: Map<Text, Value>) -> List<(Text, Value)> {
  by_path.map((path, value) => (Text(path), value))
}

// ## Incoming files

// The bytes received of each file that has only partly arrived.
pub fn progress() -> Map<Text, Size> {
  Map.of(database.state().progress.all().to_list(), ((name, row)) => (name, row.received))
}

// Replaces all that `progress` returns.
pub fn set_progress(received: Map<Text, Size>) {
  if received == progress() { return }
  database.change(rules.no_caller(), (journal, _) => {
    journal.progress.clear()
    for name, size in received { journal.progress.insert(name, Progress { received: size }) }
  })
}
