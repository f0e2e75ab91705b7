// Runs that nothing disturbs.
import server/scenarios { set_disk_fault }
import ./support/callers { Caller, files_of, listing_of, send, spelled, token }
import ./support/disk { folder_now, work_files }
import ./support/examples { DrawnFile, drawn_files, is_protected }
import ./support/server { with_server }

with scenarios

test "files are moved, swapped, copied and removed, and protected ones are left alone" {
  with_server("a=1 b=2 c=3 old/d=4 keep/k=5 docs/private=6 docs/e=7", () => {
    expect send("ann", "MIRROR {token}\n") == "OK\n"
    expect send("ann", listing_of("a=2 b=1 new/d=4 old=4 empty/ keep/k=8 keep/new=9")) == """
      DONE 9 0
      removed c
      removed docs/e
      removed old/
      added empty/
      added new/
      moved b a
      moved a b
      moved old/d new/d
      copied old/d old

      """
    expect folder_now() == "a=2 b=1 docs/ docs/private=6 empty/ keep/ keep/k=5 new/ new/d=4 old=4"
    expect work_files().is_empty()
  })
}

test "a path is the same however it's escaped, and is listed in one spelling" {
  with_server("", () => {
    expect Caller { tree: "%61%20b/ a%20b/ %c3%a9/" }.begin()
      == "DONE 2 0\nadded a%20b/\nadded %C3%A9/\n"
  })
}

test "any run leaves the caller's files and the protected ones, and asks only for what's new" (
  before: [DrawnFile],
  after: [DrawnFile],
) {
  (old_files, listed) = (drawn_files(before), drawn_files(after))
  wanted = listed.filter(file => not is_protected(file.0))
  with_server(spelled(old_files), () => {
    var ann = Caller { tree: spelled(listed) }
    reply = ann.push()
    files_now = files_of(folder_now()).sorted()
    if listed.any(file => file.0 == "docs") and old_files.any(file => file.0 == "docs/private") {
      expect reply.starts_with("ERR protected ") and files_now == old_files.sorted()
      return
    }

    expect files_now == (wanted + old_files.filter(file => is_protected(file.0))).sorted()
    reusable = old_files.filter(file => not is_protected(file.0)).map(file => file.1)
    new_contents = Set.of(wanted.map(file => file.1)).difference(Set.of(reusable))
    expect reply.lines()[0].ends_with(" {new_contents.keys().sum(bytes => bytes.size)}")
  })
}

test "renumbering many files takes seconds on an ordinary disk" {
  with_server(List.filled_by(1500, i => "{i}={i}").join(" "), () => {
    set_disk_fault(:slow(10ms))
    ann = Caller { tree: List.filled_by(1500, i => "{i + 1}={i}").join(" ") }
    expect ann.begin().starts_with("DONE 1500 0\n")  // A caller here waits 10 s for a reply.
  })
}
