// What others do to the server's folder during a run.
import file_details
import io
import system
import server/scenarios { close, read_file, remove_file, write_file }
import ./support/callers { Caller, piece, send }
import ./support/disk { folder_now, on_server, with_folder, work_files }
import ./support/server { begin_with_meddling, with_limit, with_server }

with scenarios

// ## Between rounds

test "what someone else edits during a run is put right, and is listed" {
  with_server("a=1 b=2", () => {
    var ann = Caller { tree: "b=2 c=1 d=3" }
    need = ann.begin()
    write_file("copy/a", "edited")
    write_file("copy/stray", "4")
    expect ann.answer(need) == "NEED 1\nc 0 1\n"
    expect send("ann", piece("1")) == "DONE 4 2\nremoved a\nremoved stray\nadded c\nadded d\n"
    expect folder_now() == ann.tree
  })
}

test "a run that someone keeps undoing is never reported as done" {
  with_server("a=1 b=2 c=3 d=4 e=5 f=6", () => {
    var ann = Caller { tree: "a=1 b=2 c=3 d=4 e=5 f=6 new=7" }
    var reply = ann.begin()

    // Each edit costs the run a round, and it has four to spare.
    edited = each("a b c d", "a b c d e", "a b c d e f")
    for path in edited.words() {
      write_file("copy/{path}", "edited")
      reply = ann.answer(reply)
      expect reply == "NEED 1\n{path} 0 1\n"
    }

    reply = ann.answer(reply)
    if edited == "a b c d" {
      expect reply == "DONE 5 5\nchanged a\nchanged b\nchanged c\nchanged d\nadded new\n"
      expect folder_now() == ann.tree
    } else {
      expect reply == "ERR unstable the folder keeps changing\n"
    }
  })
}

// ## Between a scan and its steps

test "a copy whose source is edited after the scan never reaches the folder" {
  with_server("a=1", () => {
    var ann = Caller { tree: "a=1 b=1" }
    edited = each("2", "12", "")
    expect begin_with_meddling(ann, () => write_file("copy/a", edited)) == "ERR disk changed a\n"
    expect folder_now() == "a={edited}"

    ann.name = "again"
    expect ann.push().starts_with("DONE 2 1\n")
    expect folder_now() == ann.tree and work_files().is_empty()
  })
}

test "a moved file that's edited after the scan is fetched and listed before the run is done" {
  with_server("a=1", () => {
    var ann = Caller { tree: "b=1" }
    need = begin_with_meddling(ann, () => write_file("copy/a", "2"))
    expect need == "NEED 1\nb 0 1\n"
    expect ann.answer(need) == "DONE 2 1\nmoved a b\nchanged b\n"
    expect folder_now() == ann.tree
  })
}

test "a move doesn't overwrite a file that has appeared since the scan" {
  with_server("a=1", () => {
    reply = begin_with_meddling(Caller { tree: "b=1" }, () => write_file("copy/b", "2"))
    expect reply == "ERR disk exists b\n"
    expect folder_now() == "a=1 b=2"
  })
}

test "a folder that was set aside in place of a file doesn't stop later runs" {
  with_server("a=1", () => {
    var ann = Caller { tree: "a/ b=1" }
    reply = begin_with_meddling(ann, () => {
      remove_file("copy/a")
      write_file("copy/a/inner", "2")
      write_file("copy/b", "3")
    })

    expect reply == "ERR disk exists b\n"

    ann.name = "again"
    expect ann.push().starts_with("DONE ")
    expect folder_now() == ann.tree and work_files().is_empty()
  })
}

type Intruder = nothing | file | folder | link | pipe

// Puts the intruder in place of whatever is at `path`.
fn swap_in(intruder: Intruder, path: Path) {
  io.remove(path)
  match intruder {
    :nothing => {}
    :file => io.save(path, "intruder")
    :folder => {
      io.make_folders(path)
      io.save("{path}/private", "intruder")
    }
    :link => file_details.make_symlink("../elsewhere", path)
    :pipe => file_details.make_pipe(path, 0o600)
  }
}

test "whatever is swapped in after a scan, nothing outside is harmed and the next run succeeds" (
  intruders: [Intruder?; 3],
) {
  // Between them, these have a file that's set aside, a chain, a ring, a copy and a removal.
  after = each("a/ b=1 c/ c/c=2", "a=2 b=1", "a=2 b/ c=1", "a=1 b=1")
  with_server("a=1 c=2", () => {
    write_file("elsewhere/private", "secret")
    var ann = Caller { tree: after }
    _ = begin_with_meddling(ann, () => on_server(() => {
      for i, name in ["a", "b", "c"] { swap_in(intruders[i] else continue, "copy/{name}") }
    }))

    close("ann")

    ann.name = "again"
    expect ann.push().starts_with("DONE ")
    expect folder_now() == after and work_files().is_empty()
    expect read_file("elsewhere/private") == "secret"
  })
}

// ## Files that look alike

// Writes a file in place, and gives it the time that an archive would.
fn restore(root: io.Folder, path: Str, bytes: Str) {
  root.open_to_write(path).write_at(0, bytes)
  file_details.set_metadata(root, path, modified: system.FileTime.from_seconds(1_577_836_800))
}

// The simulated disk doesn't reuse inode numbers. To a scan, this is just like deleting `from` and
// restoring a file at `to` that gets its number.
fn reuse_inode(root: io.Folder, from: Str, to: Str, bytes: Str) {
  root.rename_new(from, to)
  restore(root, to, bytes)
}

test "files that are restored with each other's inode numbers during a run are left alone" {
  with_limit(0, "", () => {
    with_folder(root => {
      restore(root, "a", "one")
      restore(root, "b", "two")
    })

    var ann = Caller { tree: "a=one b=two n=new" }
    need = ann.begin()
    with_folder(root => {
      root.rename_new("a", "gone")
      reuse_inode(root, "b", "a", "one")
      reuse_inode(root, "gone", "b", "two")
    })

    expect ann.answer(need) == "DONE 1 3\nadded n\n"
    expect folder_now() == ann.tree
  })
}

test "a new file with a deleted one's inode number, size and time counts as a loss" {
  with_limit(0, "", () => {
    with_folder(root => restore(root, "a", "one"))
    var ann = Caller { tree: "n=new x=one" }
    need = ann.begin()
    with_folder(root => reuse_inode(root, "a", "mine", "MY!"))
    expect ann.answer(need) == "ERR loss 1 0\n"
    expect folder_now() == "mine=MY!"
  })
}
