// The operator's limit on the files that a run may lose.
import server/scenarios { remove_file, write_file }
import ./support/callers { Caller, move_without_thanks, piece, send }
import ./support/disk { folder_now }
import ./support/examples { five_changes, five_files, two_files }
import ./support/server { begin_with_meddling, with_limit, with_server }

with scenarios

test "a run that would lose more files than the limit is refused before it's asked for anything" {
  with_limit(1, five_files, () => {
    expect Caller { tree: two_files }.begin() == "ERR loss 2 1\n"
    expect Caller { name: "bo", tree: "" }.begin() == "ERR loss 4 1\n"
    expect folder_now() == five_files
  })
}

test "a run may lose as many files as the limit, or any number without one" {
  with_server(five_files, piece_size: 4, options: each("--max-loss 2", ""), () => {
    expect Caller { tree: two_files }.begin() == "NEED 1\nb 0 4\n"
    expect send("ann", piece("four")) == "DONE 5 4\n{five_changes}"
  })
}

test "losses are counted again once content has arrived, which then stays" {
  with_limit(2, five_files, () => {
    var ann = Caller { tree: two_files }
    need = ann.begin()
    write_file("copy/n", "mine")
    expect ann.answer(need) == "ERR loss 3 2\n"
    expect folder_now() == "{five_files} n=mine"
    expect Caller { name: "bo", tree: "" }.begin() == "ERR loss 5 2\n"

    remove_file("copy/n")
    ann.name = "again"
    expect ann.push() == "DONE 5 0\n{five_changes}"
  })
}

test "edits are only put right within the limit, and each scan is counted afresh" {
  with_limit(1, "a=1", () => {
    var ann = Caller { tree: "" }
    reply = begin_with_meddling(ann, () => {
      for name in ["m", "n"] { write_file("copy/{name}", "mine") }
    })

    expect reply == "ERR loss 2 1\n" and folder_now() == "m=mine n=mine"

    remove_file("copy/m")
    ann.name = "again"
    expect ann.push() == "DONE 2 0\nremoved a\nremoved n\n"
  })
}

test "a listing that's refused at once doesn't replace the remembered run" {
  with_limit(0, "a=one docs/private=1", () => {
    ann = move_without_thanks()
    (tree, reply) =
      each(("", "ERR loss 1 0\n"), ("docs=one", "ERR protected docs holds a protected path\n"))
    expect Caller { name: "bo", tree }.begin() == reply
    expect ann.begin() == "DONE 1 0\nmoved a x\n"
  })
}
