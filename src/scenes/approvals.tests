// Running what a preview showed, by its mark.
import tasks
import server/scenarios { close, kill, power_loss, remove_file, start, stored_rows, write_file }
import ./support/callers {
  Caller, approving, changes_in, files_of, piece, preview, send, spelled, stale,
}
import ./support/disk { folder_now, replace_folder }
import ./support/examples {
  DrawnFile, five_changes, five_files, lost_between, two_files, unprotected_files,
}
import ./support/server { with_limit, with_server }

with scenarios

// ## What a mark approves

test "a preview's mark approves its run, whatever the limit" {
  with_limit(each(0, 1), five_files, () => {
    expect approving(two_files).begin() == "NEED 1\nb 0 4\n"
    expect send("ann", piece("four")) == "DONE 5 4\n{five_changes}"
    expect folder_now() == two_files
  })
}

test "a mark is stale once either tree has changed, even without a limit" {
  with_server(five_files, options: each("--max-loss 1", ""), () => {
    plan = preview(two_files)
    ending = "END {plan.mark}"
    expect Caller { name: "bo", tree: "b=five x=one", ending }.begin() == stale

    write_file("copy/c", "other")
    expect Caller { tree: two_files, ending }.begin() == stale
    expect folder_now() == "a=one b=two c=other d=one e="

    fresh = preview(two_files)
    expect fresh.reply == plan.reply and fresh.mark != plan.mark
  })
}

test "an approved run stops at a new file to lose, and keeps the content that it was sent" {
  with_limit(1, five_files, () => {
    var ann = approving(two_files)
    need = ann.begin()
    write_file("copy/n", "mine")
    expect ann.answer(need) == stale
    expect folder_now() == "{five_files} n=mine"

    plan = preview(two_files)
    expect plan.reply.starts_with("PLAN 6 0 3 M\n")
    expect plan.reply.ends_with("\nlost b\nlost c\nlost n\n")
    again = Caller { name: "again", tree: two_files, ending: "END {plan.mark}" }
    expect again.begin().starts_with("DONE 6 0\n")
  })
}

test "an approval is for each lost file's path and content together, even within the limit" {
  with_limit(9, five_files, () => {
    var ann = approving(two_files)
    need = ann.begin()
    (path, bytes) = each(("c", "other"), ("c", "two"), ("n", "three"))
    write_file("copy/{path}", bytes)
    edited = folder_now()
    expect ann.answer(need) == stale and folder_now() == edited
  })
}

test "an approved run goes on past edits that lose nothing more" {
  with_limit(0, five_files, () => {
    var ann = approving(two_files)
    need = ann.begin()
    remove_file("copy/c")
    write_file("copy/e", "one")
    write_file("copy/n", "")
    expect ann.answer(need) == "DONE 5 4\nremoved d\nremoved e\nremoved n\nmoved a x\nchanged b\n"
  })
}

test "a protected copy doesn't keep a file from being lost, and editing it leaves the mark good" {
  with_limit(0, "a=one keep/k=one", () => {
    plan = preview("keep/k=one")
    expect plan.reply == "PLAN 1 0 1 M\nremoved a\nlost a\n"
    write_file("copy/keep/k", "edited")
    expect Caller { tree: "keep/k=one", ending: "END {plan.mark}" }.begin()
      == "DONE 1 0\nremoved a\n"
  })
}

test "of two approvals that come at once, the later one is stale" {
  with_limit(0, "a=1 b=2", () => {
    rivals = [approving("a=1"), Caller { ..approving("b=2"), name: "bo" }]
    replies = simulate(only: [], () => tasks.map(rivals, rival => {
      var caller = copy rival
      caller.push()
    }))

    if folder_now() == "a=1" {
      expect replies == ["DONE 1 0\nremoved b\n", stale]
    } else {
      expect replies == [stale, "DONE 1 0\nremoved a\n"] and folder_now() == "b=2"
    }
  })
}

test "whatever is edited, a run loses only what its preview showed or the limit allows" (
  before: List<DrawnFile>,
  after: [DrawnFile],
  edits: List<DrawnFile>,
  is_approved: Bool,
  is_repeat: Bool,
) {
  set_time_limit(120s)
  (old_files, edited) = (unprotected_files(before), unprotected_files(edits + before))
  listed = unprotected_files(after) + [("new", "4")]
  with_limit(1, spelled(old_files), () => {
    var ann = if is_approved {
      approving(spelled(listed))
    } else {
      Caller { tree: spelled(listed) }
    }

    (shown, lost) = (lost_between(old_files, listed), lost_between(edited, listed))
    var reply = if is_repeat { ann.push_without_thanks() } else { ann.begin() }
    if not is_approved and shown.size > 1 {
      expect reply == "ERR loss {shown.size} 1\n"
      return
    }

    replace_folder(edited)
    if is_repeat {
      close("ann")
      reply = ann.begin()
    }

    while reply.starts_with("NEED ") { reply = ann.answer(reply) }
    files_now = files_of(folder_now()).sorted()
    is_allowed = if is_approved { lost.all(file => shown.has(file)) } else { lost.size <= 1 }
    if is_allowed {
      expect reply.starts_with("DONE ") and files_now == listed.sorted()
    } else {
      expect reply == if is_approved { stale } else { "ERR loss {lost.size} 1\n" }
      expect files_now == edited.sorted()
    }
  })
}

// ## How long an approval lasts

test "an approval is remembered with its run until THANKS, whatever is previewed or refused" {
  with_limit(1, five_files, () => {
    var ann = approving(two_files)
    expect ann.push_without_thanks() == "DONE 5 4\n{five_changes}"
    close("ann")
    kill()
    start([])

    expect preview("").reply.starts_with("PLAN 2 0 2 M\n")
    expect Caller { name: "bo", tree: "" }.begin() == "ERR loss 2 1\n"
    expect Caller { ..ann, name: "cy", tree: "" }.begin() == stale
    expect Caller { ..ann, name: "di", ending: "END guess" }.begin() == stale
    expect ann.begin() == "DONE 5 0\n{five_changes}"
    close("ann")

    var unmarked = Caller { name: "unmarked", tree: two_files }
    expect unmarked.push() == "DONE 5 0\n{five_changes}"
    expect ann.begin() == stale and stored_rows("approved_losses").is_empty()
  })
}

test "a fresh mark replaces a remembered approval at once, and keeps the list" {
  with_limit(0, "a=1 b=2", () => {
    first = Caller { ..approving("b=2"), name: "first" }
    expect first.begin() == "DONE 1 0\nremoved a\n"
    close("first")

    write_file("copy/b", "edited")
    expect approving("b=2").begin() == "NEED 1\nb 0 1\n"
    power_loss()
    start([])
    expect first.begin() == stale

    var unmarked = Caller { name: "unmarked", tree: "b=2" }
    expect unmarked.push() == "DONE 2 1\nremoved a\nchanged b\n"
  })
}

test "an approval isn't remembered before its steps begin, and its mark is still good" {
  with_limit(1, five_files, () => {
    var ann = approving(two_files)
    expect ann.begin() == "NEED 1\nb 0 4\n"
    close("ann")
    expect Caller { name: "bo", tree: two_files }.begin() == "ERR loss 2 1\n"
    expect ann.push() == "DONE 5 4\n{five_changes}"
  })
}

test "an empty listing's approval is remembered just if it had steps" {
  (before, reply) = each(("a=1", "DONE 2 0\nremoved a\nremoved a\n"), ("", "ERR loss 1 0\n"))
  with_limit(0, before, () => {
    expect approving("").begin().starts_with("DONE ")
    close("ann")
    write_file("copy/a", "1")
    expect Caller { tree: "" }.begin() == reply
  })
}

test "whatever fails, an approved run never has to be approved again" {
  set_time_limit(120s)
  with_limit(0, five_files, () => {
    var ann = approving(two_files)
    _ = simulate(() => ann.push_without_thanks())
    close("ann")

    if folder_now() != five_files and each(true, false) { ann.ending = "END" }
    expect changes_in(ann.push()).join("\n") == five_changes.trim_end()
    expect folder_now() == two_files
  })
}
