// The list of changes, when a caller sends the same listing again.
import server/scenarios { close, kill, power_loss, remove_file, start, wait, write_file }
import ./support/callers { Caller, changes_in, files_of, move_without_thanks, piece, send, spelled }
import ./support/disk { folder_now, replace_folder }
import ./support/examples { DrawnFile, unprotected_files }
import ./support/server { Interruption, interrupt, with_server }

with scenarios

test "the list of changes is kept until the caller has thanked the server for it" {
  with_server("a=1", () => {
    var ann = Caller { tree: "b=1" }
    expect ann.push_without_thanks() == "DONE 1 0\nmoved a b\n"
    power_loss()
    start([])

    ann.name = "second"
    expect ann.push() == "DONE 1 0\nmoved a b\n"
    ann.name = "third"
    expect ann.push() == "DONE 0 0\n"
  })
}

test "nothing but THANKS makes the server forget the list" {
  with_server("a=1", () => {
    var ann = Caller { tree: "b=1" }
    expect ann.push_without_thanks() == "DONE 1 0\nmoved a b\n"
    expect send("ann", each("END\n", "THANK\n")) == "ERR bad expected THANKS\n"

    ann.name = "again"
    expect ann.push() == "DONE 1 0\nmoved a b\n"
  })
}

test "a repeat lists an edit that it overwrites, at a path that it has already named" {
  with_server("a=one", piece_size: 3, () => {
    var ann = move_without_thanks()
    write_file("copy/x", "edited")
    expect ann.begin() == "NEED 1\nx 0 3\n"
    expect send("ann", piece("one")) == "DONE 2 3\nmoved a x\nchanged x\n"
    expect folder_now() == "x=one"
  })
}

test "a repeat lists a new file that it removes from where a move began" {
  with_server("a=one", () => {
    ann = move_without_thanks()
    write_file("copy/a", "other")
    expect ann.begin() == "DONE 2 0\nmoved a x\nremoved a\n"
  })
}

test "a repeat lists a file that it moves back as a move" {
  with_server("a=one", () => {
    ann = move_without_thanks()
    remove_file("copy/x")
    write_file("copy/c", "one")
    expect ann.begin() == "DONE 2 0\nmoved a x\nmoved c x\n"
  })
}

test "an edit after a restart is listed once, however often the list is repeated" {
  with_server("a=one", () => {
    var ann = move_without_thanks()
    kill()
    start([])
    write_file("copy/a", "other")
    expect ann.begin() == "DONE 2 0\nmoved a x\nremoved a\n"
    close("ann")

    expect ann.push() == "DONE 2 0\nmoved a x\nremoved a\n"
    ann.name = "fourth"
    expect ann.push() == "DONE 0 0\n"
  })
}

test "a file that has to be added twice is listed twice" {
  with_server("", piece_size: 3, () => {
    var ann = Caller { tree: "b=one" }
    expect ann.push_without_thanks() == "DONE 1 3\nadded b\n"
    close("ann")

    remove_file("copy/b")
    expect ann.begin() == "NEED 1\nb 0 3\n"
    expect send("ann", piece("one")) == "DONE 2 3\nadded b\nadded b\n"
  })
}

test "whatever fails while an edit is put right, no step is listed twice and no edit is missed" {
  set_time_limit(120s)
  with_server("a=1 b=2 c=3", () => {
    var ann = Caller { tree: "b=2 c=3 x=1" }
    expect ann.push_without_thanks() == "DONE 1 0\nmoved a x\n"
    close("ann")

    replace_folder(files_of("b=3 c=2 x=1"))
    _ = simulate(() => ann.push_without_thanks())
    close("ann")
    wait(1s)

    // Only the first steps named x, so it can't be half done, even if the swap is.
    list = "moved a x\nmoved c b\nmoved b c\n"
    ann.name = "again"
    if each(true, false) {
      write_file("copy/x", "edited")
      expect ann.push() == "DONE 4 1\n{list}changed x\n"
    } else {
      expect ann.push() == "DONE 3 0\n{list}"
    }

    expect folder_now() == ann.tree
  })
}

// What happens between two tries at a listing. If `edited` is none, the folder is left alone.
data Gap { interruption: Interruption, edited: List<DrawnFile>? }

test "each repeat keeps the earlier lines, and adds those that a fresh run would give" (
  before: [DrawnFile],
  after: [DrawnFile],
  gaps: [Gap; 3],
) {
  set_time_limit(120s)
  with_server(spelled(unprotected_files(before)), () => {
    var ann = Caller { tree: spelled(unprotected_files(after)) }
    var expected = changes_in(ann.push_without_thanks()), repeats = List<List<Text>>()
    for gap in gaps {
      interrupt(gap.interruption)
      if gap.edited is some(edited) { replace_folder(unprotected_files(edited)) }
      if gap.interruption is not :hang_up {
        close("ann")
        start([])
      }

      repeats.push(changes_in(ann.push_without_thanks()))
    }

    expect send("ann", "THANKS\n") == "BYE\n"

    // The same edits again, each now put right by a run of its own.
    for i, gap in gaps {
      close("ann")
      if gap.edited is some(edited) { replace_folder(unprotected_files(edited)) }
      expected += changes_in(ann.push())
      expect repeats[i] == expected
    }
  })
}
