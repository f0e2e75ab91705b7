// A run makes the folder match a listing. Each round starts from a scan of what's really on disk.
import file_details
import io
import server/listener
import server/saved_state
import server/slots
import /share/hashing { Checksums }
import /share/layout
import /share/paths
import /share/protection { Protection }
import /share/survey
import /share/trees { Tree }
import /share/wire { Mark }
import ./changes { Change, Report }
import ./downloads { Download }
import ./executor
import ./inbox
import ./journal { RunRecord, UnfinishedSteps }
import ./losses { Approval }
import ./mirrors { Mirror }
import ./modes { Details, Modes }
import ./moves
import ./origins { Origins }
import ./plans { Plan }
import ./refusal { Refusal, compute_or_stop, stale }
import ./targets

// A run takes a round to fetch, one to apply and one to confirm. It takes more only if another
// program changes the folder meanwhile.
const max_rounds = 7

// Calls `work` once no other run is going on.
pub fn take_turn<E>(timeout: Duration, work: fn() fails E) {
  slots.run_when_free("run", () => if listener.is_draining() { none } else { 1 }, timeout, work)
    else fail Refusal { reason: :busy, detail: "another run is going on" }
}

// Whether the latest scan found a mirror of `listing`, and no plan has been carried out since.
pub spec fn is_confirmed(listing: Tree, protection: Protection) -> Bool {
  last survey.scan(_, skipped, _) returned scan
    and skipped == protection
    and targets.is_mirror(scan.tree, listing, protection, scan.protected)
    and after executor.apply returned _ { survey.scan called }
}

pub type Run {
  mirror: read Mirror,
  record: RunRecord,
  mark: Mark?,  // that the listing came with
  has_caller: Bool,
  pub checksums: Checksums = Checksums(),
  is_resumed: Bool,  // whether the journal had this listing when the run was made
  rounds: Int = 0,
}

pub type Outcome = needs(List<Download>) | done(List<Change>)

// Starts a caller's run, or continues the journal's if that has the same listing.
pub fn Run.new(mirror: Mirror, take listing: Tree, take mark: Mark?) -> Run {
  earlier = journal.recall(listing, mirror.protection)
  is_resumed = earlier is not none
  var record = earlier else RunRecord {}
  record.listing = listing  // It may differ in the folders above a protected path.
  Run { mirror, record, mark, has_caller: true, is_resumed }
}

// Goes on until the run needs content from the caller, or a scan finds the wanted tree.
pub fn Run.advance(edit self) -> Outcome {
  // The proofs of the same rules for the whole server, in main.stet, need them repeated here.
  claim before io.Folder.create_new(_, path, _, _, _) { layout.is_own(path) }
  claim before file_details.set_metadata(_, path, _, _, _, _, _) { layout.is_own(path) }
  claim before io.Folder.make_folders(_, path, _, _) {
    not (old self).mirror.protection.covers(path)
  }

  while @rounds < max_rounds {
    @rounds += 1
    if @play_round() is some(outcome) { return outcome }
  }

  fail Refusal { reason: :unstable, detail: "the folder keeps changing" }
}

// Finishes steps that were cut off, so that the folder isn't left half reorganized until the caller
// comes back.
pub fn finish_interrupted(mirror: Mirror) {
  // There's no caller here, so the only run that it may act on is the journal's.
  claim never uses files except [Run.advance, saved_state.Store]
  claim before Run.advance(run) {
    last journal.unfinished_run returned some(record)
      and identical(run.record, record)
      and not run.has_caller
  }

  take_turn(forever, () => {
    record = journal.unfinished_run() else return
    var run = Run { mirror, record, mark: none, has_caller: false, is_resumed: true }
    outcome = run.advance() catch Refusal(refusal) {
      Log.line("an interrupted run is waiting, after {refusal.line().trim_end()}")
      return
    }

    match outcome {
      :done(_) => Log.line("finished an interrupted run")
      :needs(_) => Log.line("an interrupted run is waiting for its caller's content")
    }
  })
}

// ## A round

// Compares the folder with the listing, checks that the run may go on, and only then acts. Returns
// none if it has carried out a plan, which the next round has to confirm.
fn Run.play_round(edit self) -> Outcome? {
  // **Exact match.** A run is only done if a scan has found the wanted tree.
  claim if succeeds and result is some(:done(_)) {
    is_confirmed(@record.listing, @mirror.protection)
  }

  // **Renames are free.** Content is only needed if the latest scan didn't find it under any name.
  claim if succeeds and result is some(:needs(needed)) {
    last survey.scan returned scan
      and every download in needed { not trees.holds(scan.tree, download.file.content) }
  }

  // **The checks come first.** Only `act_on` changes a file or the journal, or gives an outcome.
  claim never uses files except [files.read, Run.act_on, saved_state.Store]
  claim never uses saved_state.Database.change except [Run.act_on]
  claim if succeeds { Run.act_on returned _ }

  // It acts on the latest scan, and not if that found a link above a protected path.
  claim before Run.act_on(run, found, wanted) {
    mirrors.is_latest_comparison(found, wanted, run.record.listing, (old self).mirror.protection)
      and identical(run.record.listing, (old self).record.listing)
      and not targets.has_link_above(found, (old self).mirror.protection)
  }

  // **Losses.** That scan's have passed the run's approval, or else the operator's limit.
  claim before Run.act_on(run, found, wanted) {
    any losses.check(from, to, approval, limit) returned _ {
      identical((from, to, approval), (found, wanted, run.record.approval))
        and limit == (old self).mirror.max_loss
    }
  }

  // **Approval.** A run only gets a new one from its caller's mark.
  claim before losses.check(found, wanted, approval, _) {
    identical(approval, (old self).record.approval) or is_fresh(approval, old self, found, wanted)
  }

  // **No new lines without a caller.** The list then names each path that has to change already,
  // and it stays as it is, in the journal and for the next round.
  claim before Run.act_on(_, found, wanted) {
    (old self).has_caller or changes.accounts_for((old self).record.report, found, wanted)
  }

  claim before journal.record(saved) {
    (old self).has_caller or saved.report == (old self).record.report
  }

  claim @has_caller == old @has_caller
  claim @has_caller or @record.report.changes == old @record.report.changes

  (found, wanted) = @mirror.compare(@record.listing, edit @checksums)
  @accept_mark(found, wanted)
  compute_or_stop(() => losses.check(found, wanted, @record.approval, @mirror.max_loss))
  if not @has_caller { refuse_new_lines(@record.report, found, wanted) }
  @act_on(found, wanted)
}

// ## Its checks

// Whether `approval` is what a preview of these trees would offer, and has the caller's mark.
spec fn is_fresh(approval: Approval?, run: Run, found: Tree, wanted: Tree) -> Bool {
  any Approval.new(from, listed, to, skipped) returned offer {
    identical((from, to), (found, wanted))
      and identical((listed, skipped), (run.record.listing, run.mirror.protection))
      and identical(approval, some(offer))
      and run.mark == offer.mark
  }
}

// A mark is only compared with the trees once, since the run's own steps change the folder.
fn Run.accept_mark(edit self, found: Tree, wanted: Tree) {
  if @mark is some(mark) and @record.approval?.mark != mark {
    offer = compute_or_stop(() => Approval(found, @record.listing, wanted, @mirror.protection))
    if offer.mark != mark { fail stale() }
    @record.approval = offer
  }
}

// Nobody may ever be told of a line that's added with no caller there.
fn refuse_new_lines(report: Report, found: Tree, wanted: Tree) {
  claim if succeeds { changes.accounts_for(report, found, wanted) }

  if compute_or_stop(() => report.unlisted_path(found, wanted)) is some(path) {
    fail Refusal { reason: :unlisted, detail: "{paths.to_wire(path)} would be added to its list" }
  }
}

// ## What it does once they've passed

// Asks for the content that's missing, or else carries out a plan if there's anything left to do.
fn Run.act_on(edit self, found: Tree, wanted: Tree) -> Outcome? {
  proved require every path, node in wanted { node is :folder or not layout.is_own(path) }

  claim if succeeds and result is some(:done(_)) { found == wanted and Run.carry_out never called }
  claim if succeeds and result is some(:needs(needed)) {
    every download in needed { not trees.holds(found, download.file.content) }
  }

  claim if changes.accounts_for(old @record.report, found, wanted) {
    @record.report.changes == old @record.report.changes
  }

  // Steps are only taken for the run and the trees that were checked.
  claim survey.scan never called
  claim before Run.carry_out(run, from, _, to, _) {
    identical((run.record, from, to), ((old self).record, found, wanted))
  }

  claim never uses executor.apply except [Run.carry_out]
  claim never uses files except [
    files.read,
    executor.apply,
    inbox.keep_held,
    inbox.start_downloads,
    inbox.sample_new_file,
    io.Folder.sync_all,
    saved_state.Store,
  ]

  var details = modes.read_details(@mirror.root, found, wanted)
  stock = if @rounds == 1 {
    @take_over(found, wanted, edit details)
  } else {
    @gather_stock(found, wanted, edit details)
  }

  needed = start_missing(@mirror.root, stock, wanted)
  prove every download in needed { not trees.holds(found, download.file.content) } by {
    prove every path, node in found { stock.get(path) == node }
  }

  if not needed.is_empty() { return :needs(needed) }
  if stock == wanted {
    // No wanted file is in .mirror, so nothing is held, and the folder itself is the wanted tree.
    prove every path: Text { found.get(path) == wanted.get(path) }

    journal.mark_finished()  // An earlier try may have stopped just after its last step.
    return :done(@record.report.changes)
  }

  @carry_out(found, stock, wanted, details)
  none
}

// Whether `stock` has all that was found, and otherwise only files of the server's own.
spec fn is_stock_for(stock: Tree, found: Tree) -> Bool {
  every path: Text {
    stock.get(path) == found.get(path)
      or (not found.has(path) and layout.is_own(path) and stock.get(path) is some(:file(_)))
  }
}

// Gathers the first round's stock, and deals with what earlier tries left. Until then nothing has
// been changed, so a listing that's refused leaves the remembered run alone.
fn Run.take_over(edit self, found: Tree, wanted: Tree, edit details: Map<Text, Details>) -> Tree {
  claim if succeeds { is_stock_for(result, found) }

  if @is_resumed { journal.replace_approval(@record.approval) } else { journal.forget() }
  stock = @gather_stock(found, wanted, edit details)

  // The last steps of a run that was killed can be visible without being on the disk yet.
  // They can have changed a folder, or the mode of a held file.
  changed = stock.keys().filter(path => stock[path] is :folder or layout.is_own(path))
  @mirror.root.sync_all(changed + ["", layout.held])
  stock
}

// Adds the held files that are wanted to what was found, and their details to the others'.
fn Run.gather_stock(
  edit self,
  found: Tree,
  wanted: Tree,
  edit details: Map<Text, Details>,
) -> Tree {
  claim if succeeds { is_stock_for(result, found) }

  var stock = inbox.keep_held(@mirror.root, wanted, edit @checksums)
  for path, file in modes.read_details(@mirror.root, stock, wanted) { details[path] = file }
  spec held = stock
  for path, node in found { stock[path] = node }
  prove every path: Text { stock.get(path) == (found.get(path) else held.get(path)) }

  stock
}

fn start_missing(root: io.Folder, stock: Tree, wanted: Tree) -> List<Download> {
  claim if succeeds {
    every download in result { not trees.holds(stock, download.file.content) }
  }

  inbox.start_downloads(root, compute_or_stop(() => downloads.missing_files(stock, wanted)))
}

// Brings the list up to date, plans, and takes the steps.
fn Run.carry_out(
  edit self,
  found: Tree,
  take stock: Tree,
  wanted: Tree,
  take details: Map<Text, Details>,
) {
  claim if changes.accounts_for(old @record.report, found, wanted) {
    @record.report.changes == old @record.report.changes
  }

  // No steps are taken until a plan has been rehearsed, and that's for the wanted tree.
  claim before executor.apply(_, _, _) { plans.make returned _ }
  claim before plans.make(_, goal, _, _, _) { identical(goal, wanted) }

  // **The journal comes first.** Before any step, it has the listing, the approval, and the modes
  // that the steps end with.
  claim before executor.apply(_, plan, _) {
    last journal.record(saved) returned _
      and identical(saved.listing, (old self).record.listing)
      and identical(saved.approval, (old self).record.approval)
      and saved.unfinished is some(steps)
      and identical(steps.promised_modes, plan.final_modes)
  }

  // **Finished steps.** The journal is told as soon as they're all carried out, so that a later
  // edit can't pass for a half-done step.
  claim after executor.apply returned _ { journal.mark_finished called }

  Mirror { root, protection, .. } = @mirror
  UnfinishedSteps { promised_modes, set_aside: earlier } =
    (@record.unfinished.take() else UnfinishedSteps {})
  known_modes = Modes {
    files: details,
    new_file: inbox.sample_new_file(root),
    promised: promised_modes.into_owned(),
  }

  @record.report = compute_or_stop(() => @record.report.updated(copy found, copy wanted))

  (plan, set_aside) = make_plan(stock, wanted, protection, known_modes, @record.report, earlier)
  @record.unfinished = UnfinishedSteps { promised_modes: plan.final_modes, set_aside }
  journal.record(@record)

  executor.apply(root, plan, edit @checksums)
  journal.mark_finished()
  @record.unfinished = none
  @record.report.settle()
}

// This is a function of its own to keep a plan's other claims out of a round's proofs. What it
// takes is freed before the run is recorded, which is when the server needs the most memory.
fn make_plan(
  take stock: Tree,
  wanted: Tree,
  protection: Protection,
  take known_modes: Modes,
  report: Report,
  take earlier: Origins,
) -> (Plan, Origins) {
  claim if succeeds { identical(result.0.protection, protection) }

  plan = compute_or_stop(() => {
    files = moves.choose(stock, wanted, protection, known_modes, report, earlier)
    plans.make(stock, wanted, protection, known_modes, files)
  })

  set_aside = compute_or_stop(() => origins.extended(earlier, stock, plan.steps))
  (plan, set_aside)
}
