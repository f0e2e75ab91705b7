// Crashes, power failures and shutdowns, and what the server does at its next start.
import tasks
import server/scenarios {
  becomes_true, checkpoint, close, kill, power_loss, remove_file, send_sigterm, set_disk_fault,
  start, stored_rows, wait, write_file,
}
import ./support/callers {
  Caller, approving, files_of, piece, previewed_changes, send, spelled, stale,
}
import ./support/disk { edit_on_server, folder_now, make_locked_folder, set_modes, work_files }
import ./support/examples { DrawnFile, unprotected_files }
import ./support/server { Crash, Syncs, arguments, cut_off, with_limit, with_server }

with scenarios

// ## Finished runs

test "a run of just one kind of step outlasts a power failure" {
  after = each("d/ d/a=1 d/empty/", "d/", "d/ d/b=1", "a=1 d/", "d/ d/a=2", "b=1 d/ d/a=1")
  with_server("d/a=1", () => {
    var ann = Caller { tree: after }
    expect ann.push().starts_with("DONE 1 ")
    power_loss()
    start([])
    expect folder_now() == after
  })
}

test "a run that's reported done outlasts a power failure" {
  with_server("a=1 b=2 old/c=3", () => {
    var ann = Caller { tree: "a=2 b=1 d=1 new/ new/c=3 new/e=4" }
    expect ann.push().starts_with("DONE ")
    power_loss()
    start([])
    expect folder_now() == ann.tree
  })
}

test "a run that has finished isn't carried out again at a restart" {
  with_server("a=1", () => {
    var ann = Caller { tree: "b=1" }
    expect ann.push_without_thanks().starts_with("DONE ")
    write_file("copy/later", "2")
    kill()
    start([])
    wait(1s)
    expect folder_now() == "b=1 later=2"
  })
}

// ## Steps that are cut off

// `simulate` runs these many times, with a crash, a power loss, a full disk or a failed sync at
// each write in turn.
test "whatever fails, a reorganization ends with the right tree and list, and costs no bytes" {
  set_time_limit(120s)
  (before, after, list) = each(
    ("a=1 b=2 keep/k=0", "a=2 b=1 keep/ keep/k=0", "DONE 2 0\nmoved b a\nmoved a b\n"),
    ("a=1 b=2 c=3", "b=1 c=2 d=2", "DONE 4 0\nremoved c\nmoved a b\nmoved b c\ncopied b d\n"),
    ("a=1 d/e=2", "a/ a/a=1 d=2", "DONE 4 0\nremoved d/\nadded a/\nmoved a a/a\nmoved d/e d\n"),
    ("docs=1", "docs/ docs/a=1", "DONE 2 0\nadded docs/\nmoved docs docs/a\n"),
  )
  with_server(before, () => {
    var ann = Caller { tree: after }
    reply = simulate(() => ann.push_without_thanks())
    if reply.starts_with("DONE ") { expect reply == list and folder_now() == after }
    close("ann")

    ann.name = "again"
    expect ann.push() == list
    power_loss()
    start([])
    expect folder_now() == after and ann.asked.is_empty()
  })
}

test "after a crash, the server finishes the steps without its caller" {
  with_server("a=1 b=2 c=3", () => {
    var ann = Caller { tree: "a=2 b=3 c=1" }
    _ = simulate(only: [:crash, :power_loss], () => ann.push_without_thanks())
    wait(1s)
    expect folder_now() is "a=1 b=2 c=3" | "a=2 b=3 c=1"
    expect work_files().is_empty()
  })
}

test "a shutdown stops a slow run between steps, and the next start finishes it" {
  with_server("a=1 b=2 c=3 d=4 e=5 f=6 g=7 h=8", () => {
    var ann = Caller { tree: "a=2 b=3 c=4 d=5 e=6 f=7 g=8 h=1" }
    set_disk_fault(:slow(3s))  // The steps then outlast the time that a shutdown allows.
    _ = tasks.all(
      () => ann.begin(),
      () => {
        expect becomes_true(1m, () => not work_files().is_empty())
        send_sigterm()
      },
    )
    expect not work_files().is_empty()

    set_disk_fault(:ok)
    start([])
    expect becomes_true(1s, () => folder_now() == ann.tree)
    ann.name = "again"
    expect ann.push().starts_with("DONE 8 0\n")
  })
}

test "steps that end during a shutdown count as carried out" {
  with_server("a=1", () => {
    var ann = Caller { tree: "x=1" }
    set_disk_fault(:slow(each(3s, 12s)))  // A shutdown cancels the run after 10 s.
    _ = tasks.all(
      () => ann.begin(),
      () => {
        expect becomes_true(5m, () => folder_now() == "x=1")
        send_sigterm()
      },
    )

    set_disk_fault(:ok)
    write_file("copy/a", "other")
    start([])
    ann.name = "again"
    expect ann.push() == "DONE 2 0\nmoved a x\nremoved a\n"
  })
}

// ## When a run waits for its caller

test "at its start, the server finishes a run that got ERR disk, unless someone has added work" {
  with_server("", piece_size: 3, () => {
    make_locked_folder()
    var ann = Caller { tree: "z/n=new" }
    expect ann.push().starts_with("ERR disk denied ")
    close("ann")
    set_modes("z=755")

    has_work = each(true, false)
    if has_work { write_file("copy/week/work", "mine") }
    since = checkpoint()
    start([])
    wait(1s)
    if has_work {
      expect folder_now() == "week/ week/work=mine z/"
      expect since.was_logged("an interrupted run is waiting") and since.was_logged("week")
      expect ann.push() == "DONE 3 0\nadded z/n\nremoved week/\nremoved week/work\n"
    } else {
      expect folder_now() == "z/ z/n=new" and since.was_logged("finished an interrupted run")
      expect ann.push() == "DONE 1 0\nadded z/n\n"
    }
  })
}

test "at its start, the server leaves a killed swap waiting if someone has added work" {
  with_server("a=one b=two", () => {
    var ann = Caller { tree: "a=two b=one" }
    cut_off(edit ann, :set_aside)
    write_file("copy/week/work", "mine")
    half_done = (folder_now(), work_files())
    since = checkpoint()
    start([])
    wait(1s)
    expect (folder_now(), work_files()) == half_done
    expect since.was_logged("an interrupted run is waiting")
    expect ann.push() == "DONE 4 0\nmoved b a\nmoved a b\nremoved week/\nremoved week/work\n"
  })
}

test "at its start, the server leaves a killed swap waiting if it lacks some content" {
  with_server("a=one b=two", piece_size: 3, () => {
    var ann = Caller { tree: "a=two b=one" }
    cut_off(edit ann, :set_aside)
    expect folder_now() == "a=one"
    remove_file("copy/a")
    since = checkpoint()
    start([])
    wait(1s)
    expect since.was_logged("an interrupted run is waiting for its caller's content")
    expect folder_now() == ""

    expect ann.begin() == "NEED 1\nb 0 3\n"
    expect send("ann", piece("one")) == "DONE 2 3\nmoved b a\nmoved a b\n"
    expect folder_now() == ann.tree
  })
}

test "at its start, the server leaves a killed swap waiting if a path is no longer protected" {
  with_server("a=one b=two local=mine", options: "--protect local", () => {
    var ann = Caller { tree: "a=two b=one" }
    cut_off(edit ann, :set_aside)
    half_done = (folder_now(), work_files())
    since = checkpoint()
    start(["--listen", "0.0.0.0:8090", "--folder", "copy"])
    wait(1s)
    expect (folder_now(), work_files()) == half_done
    expect since.was_logged(
      `an interrupted run is waiting, after "ERR unlisted local would be added to its list"`
    )

    start(arguments("--protect local"))
    expect becomes_true(1s, () => since.was_logged("finished an interrupted run"))
    expect ann.push() == "DONE 2 0\nmoved b a\nmoved a b\n"
    expect folder_now() == "a=two b=one local=mine"
  })
}

test "work that's added while the server finishes a run at its start is left for a caller" {
  with_server("a=one b=two", () => {
    var ann = Caller { tree: "a=two b=one" }
    cut_off(edit ann, :set_aside)
    set_disk_fault(:stalled("copy/.mirror/held/1"))
    _ = tasks.all(
      () => start([]),
      () => {
        wait(2s)
        write_file("copy/work", "mine")
        set_disk_fault(:ok)
      },
    )

    wait(1s)
    expect folder_now() == "a=two b=one work=mine"
    expect ann.push() == "DONE 3 0\nmoved b a\nmoved a b\nremoved work\n"
  })
}

// The paths that these lines move from, write or remove.
fn paths_named(lines: [Text]) -> List<Text> {
  lines.flat_map(line => {
    words = line.words().map(word => Text(word.trim_suffix("/")))
    copy words[if words[0] == "copied" { 2 } else { 1 }..]
  })
}

fn entries_apart_from(named: [Text], tree: Str) -> List<Text> {
  tree.words()
    .map(word => Text(word))
    .filter(word => not named.has(word.cut('=').0.trim_suffix("/")))
}

test "whatever is edited after a run is cut off, a start changes only what its list already names" (
  before: [DrawnFile],
  after: [DrawnFile],
  edits: [(DrawnFile, Bool)],
  syncs: Syncs,
  crash: Crash,
  is_approved: Bool,
) {
  set_time_limit(120s)
  with_server(spelled(unprotected_files(before)), piece_size: 5, () => {
    tree = spelled(unprotected_files(after))
    named = paths_named(previewed_changes(tree))
    unnamed = entries_apart_from(named, folder_now())
    var ann = if is_approved { approving(tree) } else { Caller { tree } }
    cut_off(edit ann, :synced(syncs), crash)
    for (file, is_removal) in edits {
      for (path, bytes) in unprotected_files([file]) {
        edit_on_server(path, if is_removal { none } else { bytes })
      }
    }

    (edited, waiting, list) = (folder_now(), work_files(), stored_rows("changes"))
    start([])
    wait(1s)
    expect entries_apart_from(named, folder_now()) == entries_apart_from(named, edited)
    expect stored_rows("changes") == list

    // A power failure can come before the journal has synced the run, and so before any step.
    if list.is_empty() or entries_apart_from(named, edited) != unnamed {
      expect folder_now() == edited and work_files() == waiting
    } else if edits.is_empty() {
      expect files_of(folder_now()).sorted() == unprotected_files(after).sorted()
    }
  })
}

// ## The limit and approvals at a start

test "at its start, the server leaves a run waiting if it's over the limit, and goes on serving" {
  with_limit(1, "a=1 b=2 c=3", () => {
    var ann = Caller { tree: "a=2 b=1" }
    cut_off(edit ann, :set_aside)
    (half_done, since) = (folder_now(), checkpoint())
    start(arguments("--max-loss 0"))
    expect becomes_true(1s, () => since.was_logged("ERR loss 1 0"))
    expect ann.begin() == "ERR loss 1 0\n" and folder_now() == half_done

    start(arguments("--max-loss 1"))
    expect becomes_true(1s, () => folder_now() == ann.tree)
    ann.name = "again"
    expect ann.push() == "DONE 3 0\nremoved c\nmoved b a\nmoved a b\n"
  })
}

test "at its start, the server finishes an approved run, whatever the limit" {
  with_limit(1, "a=1 b=2 c=3 d=4", () => {
    var ann = approving("a=2 b=1")
    cut_off(edit ann, :set_aside)
    start(arguments("--max-loss 0"))
    expect becomes_true(1s, () => folder_now() == ann.tree)
    expect ann.push() == "DONE 4 0\nremoved c\nremoved d\nmoved b a\nmoved a b\n"
  })
}

test "at its start, the server leaves an approved run waiting if there's more to lose" {
  with_server("a=1 b=2 c=3", () => {
    var ann = approving("a=2 b=1")
    cut_off(edit ann, :set_aside)
    write_file("copy/c", "edited")
    (half_done, since) = (folder_now(), checkpoint())
    start([])
    expect becomes_true(1s, () => since.was_logged("ERR stale preview again"))
    expect ann.begin() == stale and Caller { name: "bo", tree: ann.tree }.begin() == stale
    expect folder_now() == half_done

    var again = Caller { ..approving(ann.tree), name: "again" }
    expect again.push() == "DONE 3 0\nremoved c\nmoved b a\nmoved a b\n"
  })
}
