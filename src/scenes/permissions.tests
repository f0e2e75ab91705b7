// The permissions that a run leaves at each path.
import file_details
import io
import system
import server/scenarios {
  becomes_true, close, kill, main_host, power_loss, remove_file, start, stored_rows, write_file,
}
import ./support/callers { Caller, approving, files_of, piece, send }
import ./support/disk {
  folder_now, make_hard_link, make_link, metadata_now, mode_now, modes_now, on_server, set_modes,
  with_folder, work_files,
}
import ./support/server { arguments, begin_with_meddling, cut_off, with_modes }

with scenarios

// ## Which permissions a path gets

const three_files = "run.sh=one secret=two team=six"
const three_modes = "run.sh=755 secret=600 team=666"
const three_changes = "changed run.sh\nchanged secret\nchanged team\n"

test "a path keeps its permissions when new content is sent, whatever the umask" {
  with_modes(three_files, three_modes, () => {
    (umask, default) = each((0o022, "644"), (0o077, "600"), (0, "666"))
    main_host().edit_disk(disk => { disk.default_umask = umask })
    start([])

    var ann = Caller { tree: "run.sh=ONE secret=TWO team=SIX" }
    expect ann.push() == "DONE 3 9\n{three_changes}"
    expect modes_now() == three_modes

    var bo = Caller { name: "bo", tree: "{ann.tree} u=new" }
    expect bo.push() == "DONE 1 3\nadded u\n"
    expect modes_now() == "{three_modes} u={default}"
  })
}

test "in a swap each path keeps its own permissions, and the files are still just renamed" {
  with_modes("a=one b=two", "a=600 b=755", () => {
    (a, b) = (metadata_now("a"), metadata_now("b"))
    expect Caller { tree: "a=two b=one" }.begin() == "DONE 2 0\nmoved b a\nmoved a b\n"
    expect modes_now() == "a=600 b=755"
    expect metadata_now("a")?.inode == b?.inode and metadata_now("b")?.modified == a?.modified
  })
}

test "a rotated log and the new one both have the old one's permissions" {
  with_modes("log=one", "log=640", () => {
    var ann = Caller { tree: "log.1=one log=two" }
    expect ann.push() == "DONE 2 3\nmoved log log.1\nadded log\n"
    expect modes_now() == "log=640 log.1=640"
  })
}

test "a copy has its path's permissions or the defaults, and never its source's" {
  with_modes("a=one b=two", "a=700 b=444", () => {
    expect Caller { tree: "a=one b=one c=one" }.begin()
      == "DONE 3 0\nremoved b\ncopied a b\ncopied a c\n"
    expect modes_now() == "a=700 b=444 c=644"
  })
}

test "new content doesn't get a set-user-ID bit, or a link's permissions" {
  with_modes("a=one b=two", "a=600 b=4755", () => {
    make_link("copy/c", "a")
    var ann = Caller { tree: "a=new b=new c=new" }
    expect ann.push() == "DONE 4 3\nremoved c\nchanged a\nchanged b\nadded c\n"
    expect modes_now() == "a=600 b=755 c=644"
  })
}

test "a moved file keeps its special bits just where no file was" {
  with_modes("a=one b=two c=six d=ten", "a=7755 b=7755 c=7755 d=7755", () => {
    expect Caller { tree: "b=one c=six e=ten" }.begin().starts_with("DONE 3 0\n")
    expect modes_now() == "b=755 c=7755 e=7755"
  })
}

test "permissions don't affect a mark, and those at the last scan count" {
  with_modes("a=one", "a=644", options: "--max-loss 0", () => {
    ann = approving("a=two")
    set_modes("a=640")
    expect ann.begin() == "NEED 1\na 0 3\n"
    set_modes("a=600")
    expect send("ann", piece("two")) == "DONE 1 3\nchanged a\n"
    expect modes_now() == "a=600"
  })
}

test "a later edit is put right with the permissions at the scan that found it" {
  with_modes(three_files, three_modes, () => {
    var ann = Caller { tree: "run.sh=ONE secret=TWO team=SIX" }
    expect ann.push_without_thanks() == "DONE 3 9\n{three_changes}"
    close("ann")

    if each(true, false) {
      write_file("copy/secret", "mine")
      set_modes("secret=640")
      expect ann.push() == "DONE 4 3\n{three_changes}changed secret\n"
      expect modes_now() == "run.sh=755 secret=640 team=666"
    } else {
      remove_file("copy/secret")
      expect ann.push() == "DONE 4 3\n{three_changes}added secret\n"
      expect modes_now() == "run.sh=755 secret=644 team=666"
    }

    expect folder_now() == ann.tree
  })
}

// ## Files that can't be given others

test "a moving file's other hard links keep their permissions" {
  with_modes("a=one b=two keep/k=0", "a=600 b=755", () => {
    write_file("elsewhere/e", "0")
    (twin_path, listed) =
      each(("copy/keep/twin", ""), ("elsewhere/twin", ""), ("copy/twin", "twin=one"))
    other = system.any_path(twin_path)
    make_hard_link("copy/a", other)
    expect Caller { tree: "a=two b=one {listed}" }.begin() == "DONE 2 0\nmoved b a\nmoved a b\n"
    expect modes_now().starts_with("a=600 b=755 ")

    twin = on_server(() => file_details.metadata(other, false))
    expect twin?.mode == 0o600 and work_files().is_empty()
  })
}

test "a hard link that's made after the scan stops the run, and keeps its permissions" {
  with_modes("a=one b=two keep/k=0", "a=600 b=755", () => {
    var ann = Caller { tree: "b=one" }
    reply = begin_with_meddling(ann, () => make_hard_link("copy/a", "copy/keep/twin"))
    expect reply.starts_with("ERR disk changed .mirror/held/")

    ann.name = "again"
    expect ann.push() == "DONE 2 0\nremoved b\nmoved a b\n"
    expect modes_now() == "b=755 keep/k=644 keep/twin=600"
  })
}

// Gives the server's folder to the user that it runs as, apart from the files a and b.
fn hand_over(root: io.Folder, user: Int) {
  file_details.set_metadata(root, user: user)
  for entry in root.walk(enter: _ => true) {
    file_details.set_metadata(
      root,
      entry.name,
      user: if entry.name is "a" | "b" { 7 } else { user },
    )
  }
}

test "someone else's file is only copied if the server can't give it its permissions" {
  with_modes("a=one b=two c=six", "a=664 b=755 c=644", () => {
    (user, owner_after) = each((0, 7), (1000, 1000))
    kill()
    with_folder(root => hand_over(root, user))
    main_host().edit_disk(disk => { disk.user = user })
    start([])

    expect Caller { tree: "c=one d=two" }.begin() == "DONE 3 0\nremoved c\nmoved a c\nmoved b d\n"
    expect modes_now() == "c=644 d=755"
    expect metadata_now("c")?.user == owner_after and metadata_now("d")?.user == 7
  })
}

// ## Interruptions

test "a swap that's killed among its steps ends with each path's own permissions" {
  with_modes("a=one b=two", "a=600 b=755", () => {
    var ann = Caller { tree: "a=two b=one" }
    cut_off(edit ann, :set_aside)
    start([])
    expect becomes_true(1s, () => folder_now() == ann.tree)
    expect ann.push() == "DONE 2 0\nmoved b a\nmoved a b\n"
    expect modes_now() == "a=600 b=755" and stored_rows("promised_modes").is_empty()
  })
}

// Each file that's in the folder has the mode from before the run or after it, as its content says.
fn expect_no_other_modes(before: (Str, Str), after: (Str, Str)) {
  for file in files_of(folder_now()) {
    modes = if files_of(after.0).has(file) { after.1 } else { before.1 }
    expect files_of(modes).has((file.0, mode_now(file.0) else "gone"))
  }
}

test "whatever fails, a run ends with the same modes, and no path shows another on the way" {
  set_time_limit(240s)
  (before, after) = each(
    (("a=one b=two", "a=600 b=755"), ("a=two b=one", "a=600 b=755")),
    (("log=one", "log=640"), ("log=two log.1=one new=two", "log=640 log.1=640 new=644")),
    (("a=one b=two", "a=700 b=444"), ("a=one b=one c=one", "a=700 b=444 c=644")),
    // Once z has been set aside, its name no longer says that it's the one to move to e/z.
    (("z=one", "z=4700"), ("b=one e/z=one z/", "b=644 e/z=4700")),
    (("z=one", "z=700"), ("b=one e/z=one z/", "b=644 e/z=700")),
  )
  with_modes(before.0, before.1, () => {
    var ann = Caller { tree: after.0 }
    _ = simulate(() => ann.push_without_thanks())
    close("ann")
    expect_no_other_modes(before, after)

    ann.name = "again"
    expect ann.push().starts_with("DONE ")
    power_loss()
    start([])
    expect modes_now() == after.1
  })
}

test "a mode that a killed run had set but not synced outlasts a power failure" {
  with_modes("a=one", "a=600", () => {
    var ann = Caller { tree: "a=two" }
    cut_off(edit ann, :modes_set(["600"]))
    start([])
    expect becomes_true(1s, () => folder_now() == "a=two")
    power_loss()
    start([])
    expect modes_now() == "a=600"
  })
}

test "after cut-off steps, a path that has a file goes by the new scan" {
  with_modes("a=one b=two", "a=600 b=755", () => {
    var ann = Caller { tree: "a=two b=one" }
    cut_off(edit ann, :set_aside)
    write_file("copy/a", "mine")
    set_modes("a=640")
    start([])
    expect ann.push().starts_with("DONE ")
    expect folder_now() == ann.tree and modes_now() == "a=640 b=755"
  })
}

test "a different listing doesn't get the modes that cut-off steps had set or promised" {
  with_modes("a=one b=two c=six", "a=600 b=755 c=666", () => {
    var ann = Caller { tree: "b=one c=new d=six" }
    cut_off(edit ann, :modes_set(["666", "755"]))
    start(arguments("--max-loss 0"))  // The run waits, since it would lose b.

    var bo = Caller { name: "bo", tree: "b=two c=six d=new e=one" }
    expect bo.push() == "DONE 2 0\nadded d\nadded e\n"
    expect modes_now() == "b=755 c=666 d=644 e=600"
  })
}
