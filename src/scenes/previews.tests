// What a preview shows, and that it changes nothing.
import server/scenarios { close, start, stored_rows, write_file }
import ./support/callers {
  Caller, changes_in, checksum_of, files_of, preview, send, spelled, token,
}
import ./support/disk { folder_now, make_link, replace_folder, work_files }
import ./support/examples {
  DrawnFile, drawn_files, five_changes, five_files, lost_between, two_files,
}
import ./support/server { arguments, cut_off, with_limit, with_server }

with scenarios

test "a preview shows a run's changes and losses, in any order of listing and after a restart" {
  with_limit(1, five_files, () => {
    plan = preview(two_files)
    expect plan.reply == "PLAN 5 4 2 M\n{five_changes}lost b\nlost c\n"
    expect folder_now() == five_files

    start([])
    expect preview("x=one b=four") == plan
  })
}

test "lost lines are in ASCII order as they're written" {
  with_server("a/b=1 a-b=2 B=3 é=4", () => {
    expect preview("").reply.ends_with("\nlost %C3%A9\nlost B\nlost a-b\nlost a/b\n")
  })
}

test "a preview needs a token, takes a turn, and is refused as a run's listing is" {
  with_server("docs/private=1", () => {
    expect send("a", "MIRROR guess\nPREVIEW\n") == "ERR denied wrong token\n"
    expect send("b", "PREVIEW\n") == "ERR bad expected MIRROR token\n"
    expect Caller { name: "c", tree: "a=1 a/", ending: "PREVIEW" }.begin()
      == "ERR conflict a is listed as two things\n"
    expect Caller { name: "d", tree: "docs=1", ending: "PREVIEW" }.begin()
      == "ERR protected docs holds a protected path\n"

    expect Caller { tree: "a=1" }.begin() == "NEED 1\na 0 1\n"
    expect Caller { name: "e", tree: "", ending: "PREVIEW" }.begin()
      == "ERR busy another run is going on\n"
    close("ann")

    replace_folder([])
    make_link("copy/docs", "../elsewhere")
    expect Caller { name: "f", tree: "", ending: "PREVIEW" }.begin()
      == "ERR protected docs is a link above a protected path\n"
  })
}

test "a preview leaves out confirmed pieces, and neither it nor a refusal drops them" {
  with_limit(0, "a=one", () => {
    var ann = Caller { tree: "a=one big={"0123456789".repeat(4)}" }
    expect ann.answer(ann.begin()) == "NEED 2\nbig 32 4\nbig 36 4\n"
    close("ann")

    expect preview("").reply == "PLAN 1 0 1 M\nremoved a\nlost a\n"
    expect Caller { name: "bo", tree: "" }.begin() == "ERR loss 1 0\n"
    expect preview(ann.tree).reply == "PLAN 1 8 0 M\nadded big\n"
    expect ann.push() == "DONE 1 8\nadded big\n"
  })
}

test "a preview leaves out set-aside content, and leaves a waiting run alone" {
  with_limit(1, "a=1 b=2 c=3", () => {
    var ann = Caller { tree: "a=2 b=1" }
    cut_off(edit ann, :set_aside)
    start(arguments("--max-loss 0"))
    state = (folder_now(), work_files(), stored_rows())
    expect preview("").reply.starts_with("PLAN 2 0 2 M\n")
    expect preview("a=2 b=1").reply == "PLAN 3 0 1 M\nremoved c\nmoved a b\nadded a\nlost c\n"
    expect (folder_now(), work_files(), stored_rows()) == state
  })
}

test "a preview adds up the largest sizes exactly" {
  with_server("", () => {
    lines = List.filled_by(256, i => "FILE {i} {1 << 56} {checksum_of("{i}")}\n")
    expect send("ann", "MIRROR {token}\n") == "OK\n"
    expect send("ann", "{lines.join("")}PREVIEW\n").starts_with("PLAN 256 18446744073709551616 0 ")
  })
}

test "a mark doesn't depend on whether a protected path exists" {
  with_server("docs/a=1", () => {
    mark = preview("").mark
    write_file(each("copy/docs/private", "copy/keep/k"), "secret")
    expect preview("").mark == mark
  })
}

// Leaves out a file that could be in the way of a protected path.
fn acceptable_files(drawn: [DrawnFile]) -> List<(Text, Text)> {
  drawn_files(drawn).filter(file => file.0 != "docs")
}

test "any preview changes nothing, and a run then gives its list, its bytes and its losses" (
  before: [DrawnFile],
  after: [DrawnFile],
) {
  with_server(spelled(drawn_files(before)), () => {
    var ann = Caller { tree: spelled(acceptable_files(after)) }
    state = (folder_now(), stored_rows())
    plan = preview(ann.tree)
    expect (folder_now(), stored_rows()) == state

    done = ann.push()
    lost = lost_between(drawn_files(before), files_of(folder_now()))
    totals = "{done.lines()[0].replace("DONE", "PLAN")} {lost.size} M"
    lines = [totals] + changes_in(done) + lost.map(file => "lost {file.0}")
    expect plan.reply == "{lines.join("\n")}\n"
  })
}
