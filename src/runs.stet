// A run makes the folder match a listing. Each round starts from a scan of what's really on disk.
import io
import server/listener
import server/saved_state
import server/slots
import /share/hashing { Checksums }
import /share/layout
import /share/paths
import /share/protection { Protection }
import /share/survey
import /share/trees { Tree }
import /share/wire { Mark }
import ./changes { Change, Report }
import ./downloads { Download }
import ./executor
import ./inbox
import ./journal { RunRecord, UnfinishedSteps }
import ./losses { Approval }
import ./mirrors { Mirror }
import ./modes { Modes }
import ./moves
import ./origins { Origins }
import ./plans { Plan }
import ./refusal { Refusal, compute_or_stop, stale }
import ./targets

// A run takes a round to fetch, one to apply and one to confirm. It takes more only if another
// program changes the folder meanwhile.
const max_rounds = 7

// Calls `work` once no other run is going on.
pub fn take_turn<E>(timeout: Duration, work: fn() fails E) {
  slots.run_when_free("run", () => if listener.is_draining() { none } else { 1 }, timeout, work)
    else fail Refusal { reason: :busy, detail: "another run is going on" }
}

// Whether the latest scan found a mirror of `listing`, and no plan has been carried out since.
pub spec fn is_confirmed(listing: Tree, protection: Protection) -> Bool {
  last survey.scan(_, skipped, _) returned scan
    and skipped == protection
    and targets.is_mirror(scan.tree, listing, protection, scan.protected)
    and after executor.apply returned _ { survey.scan called }
}

pub type Run {
  mirror: read Mirror,
  record: RunRecord,
  mark: Mark?,  // that the listing came with
  has_caller: Bool,
  pub checksums: Checksums = Checksums(),
  is_resumed: Bool,  // whether the journal had this listing when the run was made
  rounds: Int = 0,
}

pub type Outcome = needs(List<Download>) | done(List<Change>)

// Starts a caller's run, or continues the journal's if that has the same listing.
pub fn Run.new(mirror: Mirror, take listing: Tree, take mark: Mark?) -> Run {
  earlier = journal.recall(listing, mirror.protection)
  is_resumed = earlier is not none
  var record = earlier else RunRecord {}
  record.listing = listing  // It may differ in the folders above a protected path.
  Run { mirror, record, mark, has_caller: true, is_resumed }
}

// Goes on until the run needs content from the caller, or a scan finds the wanted tree.
pub fn Run.advance(edit self) -> Outcome {
  // The proof of the same rule for the whole server, in main.stet, needs it repeated here.
  claim before io.Folder.make_folders(_, path, _, _) {
    not (old self).mirror.protection.covers(path)
  }

  while @rounds < max_rounds {
    @rounds += 1
    if @play_round() is some(outcome) { return outcome }
  }

  fail Refusal { reason: :unstable, detail: "the folder keeps changing" }
}

// Whether the latest scan's losses have passed the operator's limit, or an approval.
spec fn has_checked_losses(run: Run) -> Bool {
  last survey.scan returned scan
    and last targets.wanted_tree returned wanted
    and any losses.check(from, to, _, limit) returned _ {
      identical(from, scan.tree) and identical(to, wanted) and limit == run.mirror.max_loss
    }
}

// Whether the run has a caller to tell, or its list already has all that the latest scan found to
// do.
spec fn may_go_on(run: Run) -> Bool {
  run.has_caller
    or (last survey.scan returned scan
      and last targets.wanted_tree returned wanted
      and changes.accounts_for(run.record.report, scan.tree, wanted))
}

// Whether `approval` is what a preview of these trees would offer, and has the caller's mark.
spec fn is_fresh(approval: Approval?, run: Run, found: Tree, wanted: Tree) -> Bool {
  any Approval.new(from, listed, to, skipped) returned offer {
    identical(
      (from, listed, to, skipped),
      (found, run.record.listing, wanted, run.mirror.protection),
    )
      and identical(approval, some(offer))
      and run.mark == offer.mark
  }
}

fn Run.play_round(edit self) -> Outcome? {
  claim if succeeds and result is some(:done(_)) {
    is_confirmed(@record.listing, @mirror.protection)
  }

  // **Renames are free.** Content is only needed if the latest scan didn't find it under any name.
  claim if succeeds and result is some(:needs(needed)) {
    last survey.scan returned scan
      and every download in needed { not trees.holds(scan.tree, download.file.content) }
  }

  // **Links above protected paths.** No plan is carried out on a tree that has one.
  claim before executor.apply(_, _, _) {
    last survey.scan returned scan
      and not targets.has_link_above(scan.tree, (old self).mirror.protection)
  }

  // No steps are taken until a plan has been rehearsed, and that's for the wanted tree.
  claim before executor.apply(_, _, _) { plans.make returned _ }
  claim before plans.make(_, goal, _, _, _) {
    any targets.wanted_tree returned tree { identical(goal, tree) }
  }

  // **The journal comes first.** It has the listing before any step is taken.
  claim before executor.apply(_, _, _) {
    last journal.record(saved) returned _ and identical(saved.listing, (old self).record.listing)
  }

  // **Losses are checked first.** Until then, a round changes neither a file nor the journal.
  claim before executor.apply(_, _, _) { has_checked_losses(old self) }
  claim before inbox.keep_held(_, _, _) { has_checked_losses(old self) }
  claim before inbox.start_downloads(_, _) { has_checked_losses(old self) }
  claim before inbox.sample_new_file(_) { has_checked_losses(old self) }
  claim before saved_state.Database.change { has_checked_losses(old self) }
  claim if succeeds { has_checked_losses(old self) }
  claim never uses files except [
    files.read,
    executor.apply,
    inbox.keep_held,
    inbox.start_downloads,
    inbox.sample_new_file,
    io.Folder.sync_all,
    saved_state.Store,
  ]

  // **No new lines without a caller.** A round then changes nothing unless its list names each path
  // that has to change, and the list stays as it is.
  claim before executor.apply(_, _, _) { may_go_on(old self) }
  claim before inbox.keep_held(_, _, _) { may_go_on(old self) }
  claim before inbox.start_downloads(_, _) { may_go_on(old self) }
  claim before inbox.sample_new_file(_) { may_go_on(old self) }
  claim before saved_state.Database.change { may_go_on(old self) }
  claim before journal.record(saved) {
    (old self).has_caller or saved.report == (old self).record.report
  }

  // That goes for the next round too.
  claim @has_caller == old @has_caller
  claim @has_caller or @record.report.changes == old @record.report.changes

  // **Approval.** A run only gets a new one from its caller's mark.
  claim before losses.check(found, wanted, approval, _) {
    identical(approval, (old self).record.approval) or is_fresh(approval, old self, found, wanted)
  }

  // The journal has that approval before any step is taken.
  claim before executor.apply(_, _, _) {
    last journal.record(saved) returned _
      and any losses.check(_, _, approval, _) returned _ { identical(saved.approval, approval) }
  }

  // It also has the modes that those steps end with.
  claim before executor.apply(_, plan, _) {
    last journal.record(saved) returned _
      and saved.unfinished is some(steps)
      and identical(steps.promised_modes, plan.final_modes)
  }

  // **Finished steps.** The journal is told as soon as they're all carried out, so that a later
  // edit can't pass for a half-done step.
  claim after executor.apply returned _ { journal.mark_finished called }

  Mirror { root, protection, .. } = @mirror
  (found, wanted) = @mirror.compare(@record.listing, edit @checksums)

  // A mark is only compared with the trees once, since the run's own steps change the folder.
  if @mark is some(mark) and @record.approval?.mark != mark {
    offer = compute_or_stop(() => Approval(found, @record.listing, wanted, protection))
    if offer.mark != mark { fail stale() }
    @record.approval = offer
  }

  compute_or_stop(() => losses.check(found, wanted, @record.approval, @mirror.max_loss))

  if not @has_caller { refuse_new_lines(@record.report, found, wanted) }

  var details = modes.read_details(root, found, wanted)

  // Nothing has been changed so far, so a listing that's refused leaves the remembered run alone.
  if @rounds == 1 {
    if @is_resumed { journal.replace_approval(@record.approval) } else { journal.forget() }
  }

  var stock = inbox.keep_held(root, wanted, edit @checksums)
  for path, held_file in modes.read_details(root, stock, wanted) { details[path] = held_file }
  spec held = stock
  for path, node in found { stock[path] = node }
  prove every path: Text { stock.get(path) == (found.get(path) else held.get(path)) }

  if @rounds == 1 { sync_earlier_steps(root, stock) }

  needed = start_missing(root, stock, wanted)
  prove every download in needed { not trees.holds(found, download.file.content) } by {
    prove every path, node in found { stock.get(path) == node }
  }

  if not needed.is_empty() { return :needs(needed) }
  if stock == wanted {
    // No wanted file is in .mirror, so nothing is held, and the folder itself is the wanted tree.
    prove every path: Text { found.get(path) == wanted.get(path) }

    journal.mark_finished()  // An earlier try may have stopped just after its last step.
    return :done(@record.report.changes)
  }

  UnfinishedSteps { promised_modes, set_aside: earlier } =
    (@record.unfinished.take() else UnfinishedSteps {})
  known_modes = Modes {
    files: details,
    new_file: inbox.sample_new_file(root),
    promised: promised_modes,
  }

  if @has_caller {
    @record.report = compute_or_stop(() => @record.report.updated(copy found, copy wanted))
  }

  (plan, set_aside) = make_plan(stock, wanted, protection, known_modes, @record.report, earlier)
  @record.unfinished = UnfinishedSteps { promised_modes: plan.final_modes, set_aside }
  journal.record(@record)
  executor.apply(root, plan, edit @checksums)
  journal.mark_finished()
  @record.report.settle()
  @record.unfinished = none
  none
}

// Nobody may ever be told of a line that's added with no caller there.
fn refuse_new_lines(report: Report, found: Tree, wanted: Tree) {
  claim if succeeds { changes.accounts_for(report, found, wanted) }

  unlisted = compute_or_stop(() => report.unlisted_path(found, wanted))
  if unlisted is some(path) {
    fail Refusal { reason: :unlisted, detail: "{paths.to_wire(path)} would be added to its list" }
  }
}

fn start_missing(root: io.Folder, stock: Tree, wanted: Tree) -> List<Download> {
  claim if succeeds {
    every download in result { not trees.holds(stock, download.file.content) }
  }

  missing = compute_or_stop(() => downloads.missing_files(stock, wanted))
  inbox.start_downloads(root, missing)
}

// This is a function of its own to keep a plan's other claims out of a round's proofs.
fn make_plan(
  stock: Tree,
  wanted: Tree,
  protection: Protection,
  known_modes: Modes,
  report: Report,
  earlier: Origins,
) -> (Plan, Origins) {
  claim if succeeds { identical(result.0.protection, protection) }

  plan = compute_or_stop(() => {
    files = moves.choose(stock, wanted, protection, known_modes, report, earlier)
    plans.make(stock, wanted, protection, known_modes, files)
  })

  set_aside = compute_or_stop(() => origins.extended(earlier, stock, plan.steps))
  (plan, set_aside)
}

// The last steps of a run that was killed can be visible without being on the disk yet.
// They can have changed a folder, or the mode of a held file.
fn sync_earlier_steps(root: io.Folder, stock: Tree) {
  changed = stock.keys().filter(path => stock[path] is :folder or layout.is_own(path))
  root.sync_all(changed + ["", layout.held])
}

// Finishes steps that were cut off, so that the folder isn't left half reorganized until the caller
// comes back.
pub fn finish_interrupted(mirror: Mirror) {
  // There's no caller here, so the only run that it may act on is the journal's.
  claim never uses files except [Run.advance, saved_state.Store]
  claim before Run.advance(run) {
    last journal.unfinished_run returned some(record)
      and identical(run.record, record)
      and not run.has_caller
  }

  take_turn(forever, () => {
    record = journal.unfinished_run() else return
    var run = Run { mirror, record, mark: none, has_caller: false, is_resumed: true }
    outcome = run.advance() catch Refusal(refusal) {
      Log.line("an interrupted run is waiting, after {refusal.line().trim_end()}")
      return
    }

    match outcome {
      :done(_) => Log.line("finished an interrupted run")
      :needs(_) => Log.line("an interrupted run is waiting for its caller's content")
    }
  })
}
