// Protected paths, on the server and at the caller.
import io
import server/scenarios { close, read_file, remove_file, start, write_file }
import ./support/callers {
  Caller, approving, changes_in, listing_of, previewed_changes, send, spelled, token,
}
import ./support/disk {
  folder_now, make_link, make_locked_folder, mode_now, modes_now, on_server, set_modes,
}
import ./support/examples { DrawnFile, unprotected_files }
import ./support/server {
  Crash, Syncs, begin_with_meddling, cut_off, start_without_finishing, with_limit, with_modes,
  with_server,
}

with scenarios

// ## On the server

test "a protected file's content can't be had by listing its checksum" {
  with_server("keep/secret=pw", () => {
    expect Caller { tree: "stolen=pw" }.begin() == "NEED 1\nstolen 0 2\n"
  })
}

test "no reply depends on what's in a protected folder" {
  hidden = each("keep/secret=pw", "keep/secret=no", "keep/secret=longer", "keep/a=pw keep/b/c=1")
  with_server("a=1 {hidden}", () => {
    var ann = Caller { tree: "b=1 guess=pw keep/secret=pw" }
    expect ann.push() == "DONE 2 2\nmoved a b\nadded guess\n"
    expect ann.asked == ["guess 0 2"]
  })
}

test "a file can't take the place of a folder that holds a protected path" {
  with_server("docs/private=1", () => {
    expect send("ann", "MIRROR {token}\n") == "OK\n"
    expect send("ann", listing_of("docs=2")) == "ERR protected docs holds a protected path\n"
  })
}

test "a link above a protected path stops a run, even if it appears halfway" {
  with_server("a=1", () => {
    write_file("elsewhere/private", "secret")
    var ann = Caller { tree: "b=2" }
    reply = if each(true, false) {
      make_link("copy/docs", "../elsewhere")
      ann.begin()
    } else {
      need = ann.begin()
      make_link("copy/docs", "../elsewhere")
      ann.answer(need)
    }

    expect reply == "ERR protected docs is a link above a protected path\n"
    expect on_server(() => io.read_text("copy/docs/private")) == "secret"
    expect read_file("copy/a") == "1"
  })
}

test "a protected file stays if its folder takes a moving file's place after the scan" {
  with_server("docs=1", () => {
    var ann = Caller { tree: "notes=1" }
    var reply = begin_with_meddling(ann, () => {
      remove_file("copy/docs")
      write_file("copy/docs/private", "secret")
    })

    while reply.starts_with("NEED ") { reply = ann.answer(reply) }
    expect folder_now() == "docs/ docs/private=secret"
    expect reply == "ERR disk is_folder docs\n"

    ann.name = "again"
    expect ann.push().starts_with("DONE ")
    expect folder_now() == "docs/ docs/private=secret notes=1"
  })
}

// ## At the caller

test "a retry keeps its list and permissions, though the caller's protected file has grown" {
  with_modes("secret=one", "secret=600", () => {
    make_locked_folder()
    var ann = Caller { tree: "secret.old=one secret=two z/n=new keep/log=1" }
    expect ann.push().starts_with("ERR disk denied ")
    close("ann")
    set_modes("z=755")

    ann.tree += "2"
    expect ann.push() == "DONE 3 0\nmoved secret secret.old\nadded secret\nadded z/n\n"
    expect modes_now() == "secret=600 secret.old=600 z/n=644"
  })
}

test "a retry keeps its approval, though the caller's protected file has changed or gone" {
  with_limit(0, "a=one b=two junk=junk", () => {
    var ann = approving("a=two b=one keep/log=1")
    if each(true, false) {
      cut_off(edit ann, :set_aside)
      start([])
    } else {
      expect ann.push_without_thanks().starts_with("DONE ")
      close("ann")
    }

    ann.tree = each("a=two b=one keep/log=2", "a=two b=one")
    expect ann.push() == "DONE 3 0\nremoved junk\nmoved b a\nmoved a b\n"
  })
}

// What a caller may have that the server ignores.
table Extra  | listed: Str {
  log        | "keep/log=one"
  grown_log  | "keep/log=longer"
  deep       | "keep/a/b=two keep/c/"
  as_file    | "keep=one"
  as_folder  | "keep/"
  nested     | "docs/private=one"
  nested_log | "docs/private/log=two"
  own        | ".mirror/held/1=one"
}

// The folder above docs/private isn't protected itself, so these always have it.
fn files_beside_docs(drawn: [DrawnFile]) -> List<(Text, Text)> {
  unprotected_files(drawn).filter(file => file.0 != "docs") + [("docs/kept", "0")]
}

test "whatever the caller has at protected paths, a retry has the run's list, modes and approval" (
  before: [DrawnFile],
  after: [DrawnFile],
  extras: [Extra?; 2],
  syncs: Syncs,
  crash: Crash,
) {
  set_time_limit(120s)
  (old_files, listed) = (files_beside_docs(before), files_beside_docs(after))
  trees = extras.map(extra => "{spelled(listed)} {extra?.listed else ""}")
  with_limit(0, spelled(old_files), () => {
    set_modes(spelled(old_files.map(file => (file.0, Text("600")))))
    list = previewed_changes(spelled(listed))
    var ann = approving(trees[0])
    cut_off(edit ann, :synced(syncs), crash)
    if each(true, false) { start([]) } else { start_without_finishing() }

    ann.tree = trees[1]
    expect changes_in(ann.push()) == list
    for (path, _) in listed {
      if old_files.any(file => file.0 == path) { expect mode_now(path) == "600" }
    }
  })
}
