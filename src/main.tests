// These tests run the real main on a simulated network, disk and clock.
import file_details
import io
import json
import system
import tasks
import server/scenarios {
  becomes_true, close, kill, main_host, power_loss, remove_file, run_command, start, start_command,
  stored_rows, wait, write_file,
}
import /src/main as mirror
import ./scenes/support/callers {
  Caller, approving, changes_in, checksum_of, files_of, move_without_thanks, piece, preview, send,
  spelled, stale, token,
}
import ./scenes/support/disk {
  edit_on_server, folder_now, make_hard_link, make_link, metadata_now, mode_now, modes_now,
  on_server, replace_folder, set_modes, with_folder, work_files,
}
import ./scenes/support/examples {
  DrawnFile, drawn_files, five_changes, five_files, long_text, lost_between, two_files,
  unprotected_files,
}
import ./scenes/support/server {
  Crash, Syncs, arguments, begin_with_meddling, cut_off, start_without_finishing, with_limit,
  with_modes, with_server,
}

with scenarios

test "a protected path that could never match stops the server from starting" {
  scenarios.run(mirror.main, autostart: false, () => {
    path = each("/copy/keep", "./keep", "a//b", ".mirror/held")
    expect run_command(
      "TOKENS=ann:{token} --listen 127.0.0.1:8090 --folder copy --protect {path}"
    ).exit_code == 2
  })
}

test "a token that could never sign in stops the server before it creates anything" {
  good = "a-long-random-token"
  bad = each("correct horse battery staple", "x".repeat(1018))
  scenarios.run(mirror.main, autostart: false, settings: ["TOKENS=ann:{good},bob:{bad}"], () => {
    server = start_command("--listen 0.0.0.0:8090 --folder copy")
    wait(1s)
    expect server.exit_code() == 2
    expect not on_server(() => io.exists("copy"))

    printed = server.stdout() + server.stderr()
    expect printed.contains("at most 1,017 bytes") and printed.contains("no spaces")
    expect not printed.contains(good) and not printed.contains(bad)
  })
}

test "the longest token signs in" {
  longest = "x".repeat(1017)
  settings: [Str] = ["TOKENS=ann:{longest}", "--listen", "0.0.0.0:8090", "--folder", "copy"]
  scenarios.run(mirror.main, settings: settings, () => {
    expect send("ann", "MIRROR {longest}\n") == "OK\n"
  })
}

// A token is drawn around the largest size, with one awkward character, in either form of TOKENS.
type TokenSize = Int where 1014 <= it <= 1020
data TokenSketch { size: TokenSize?, awkward: u8 }

fn drawn_token(owner: Str, sketch: TokenSketch) -> Text {
  characters = " :\{}'\\%é\u{a0}-".char_list()
  start = "{owner}{characters[Int(sketch.awkward) % characters.size]}"
  start + "x".repeat((sketch.size else 20) - start.size)
}

test "the server starts just when each of its tokens can sign in" (
  sketches: [TokenSketch; 2],
  is_json: Bool,
) {
  (first, second) = (drawn_token("a", sketches[0]), drawn_token("b", sketches[1]))
  given = if is_json {
    json.encode(Map.of_pairs([(first, "ann lee"), (second, "bob")]))
  } else {
    "ann lee:{first},bob:{second}"
  }

  scenarios.run(mirror.main, autostart: false, settings: ["TOKENS={given}"], () => {
    server = start_command("--listen 0.0.0.0:8090 --folder copy")
    if server.wait_for_exit(1s) is some(code) {
      expect code == 2 and [first, second].any(drawn => drawn.has(' ') or drawn.size > 1017)
      return
    }

    for drawn in [first, second] {
      expect send("caller", "MIRROR {drawn}\n") == "OK\n"
      close("caller")
    }
  })
}

test "a second server can't share the folder" {
  with_server("", () => {
    second = run_command("TOKENS=bo:{token} --listen 127.0.0.1:8091 --folder copy")
    expect second.exit_code == 3 and second.stderr.contains("another process is using the journal")
  })
}

test "a run that would lose more files than the limit is refused before it's asked for anything" {
  with_limit(1, five_files, () => {
    expect Caller { tree: two_files }.begin() == "ERR loss 2 1\n"
    expect Caller { name: "bo", tree: "" }.begin() == "ERR loss 4 1\n"
    expect folder_now() == five_files
  })
}

test "a run may lose as many files as the limit, or any number without one" {
  with_server(five_files, piece_size: 4, options: each("--max-loss 2", ""), () => {
    expect Caller { tree: two_files }.begin() == "NEED 1\nb 0 4\n"
    expect send("ann", piece("four")) == "DONE 5 4\n{five_changes}"
  })
}

test "a limit that isn't a whole number from 0 stops the server from starting" {
  scenarios.run(mirror.main, autostart: false, () => {
    limit = each("-1", "1.5", "many")
    expect run_command(
      "TOKENS=ann:{token} --listen 127.0.0.1:8090 --folder copy --max-loss {limit}"
    ).exit_code == 2
  })
}

test "losses are counted again once content has arrived, which then stays" {
  with_limit(2, five_files, () => {
    var ann = Caller { tree: two_files }
    need = ann.begin()
    write_file("copy/n", "mine")
    expect ann.answer(need) == "ERR loss 3 2\n"
    expect folder_now() == "{five_files} n=mine"
    expect Caller { name: "bo", tree: "" }.begin() == "ERR loss 5 2\n"

    remove_file("copy/n")
    ann.name = "again"
    expect ann.push() == "DONE 5 0\n{five_changes}"
  })
}

test "edits are only put right within the limit, and each scan is counted afresh" {
  with_limit(1, "a=1", () => {
    var ann = Caller { tree: "" }
    reply = begin_with_meddling(ann, () => {
      for name in ["m", "n"] { write_file("copy/{name}", "mine") }
    })

    expect reply == "ERR loss 2 1\n" and folder_now() == "m=mine n=mine"

    remove_file("copy/m")
    ann.name = "again"
    expect ann.push() == "DONE 2 0\nremoved a\nremoved n\n"
  })
}

test "a listing that's refused at once doesn't replace the remembered run" {
  with_limit(0, "a=one docs/private=1", () => {
    ann = move_without_thanks()
    (tree, reply) =
      each(("", "ERR loss 1 0\n"), ("docs=one", "ERR protected docs holds a protected path\n"))
    expect Caller { name: "bo", tree }.begin() == reply
    expect ann.begin() == "DONE 1 0\nmoved a x\n"
  })
}

test "a preview shows a run's changes and losses, in any order of listing and after a restart" {
  with_limit(1, five_files, () => {
    plan = preview(two_files)
    expect plan.reply == "PLAN 5 4 2 M\n{five_changes}lost b\nlost c\n"
    expect folder_now() == five_files

    start([])
    expect preview("x=one b=four") == plan
  })
}

test "lost lines are in ASCII order as they're written" {
  with_server("a/b=1 a-b=2 B=3 é=4", () => {
    expect preview("").reply.ends_with("\nlost %C3%A9\nlost B\nlost a-b\nlost a/b\n")
  })
}

test "a preview needs a token, takes a turn, and is refused as a run's listing is" {
  with_server("docs/private=1", () => {
    expect send("a", "MIRROR guess\nPREVIEW\n") == "ERR denied wrong token\n"
    expect send("b", "PREVIEW\n") == "ERR bad expected MIRROR token\n"
    expect Caller { name: "c", tree: "a=1 a/", ending: "PREVIEW" }.begin()
      == "ERR conflict a is listed as two things\n"
    expect Caller { name: "d", tree: "docs=1", ending: "PREVIEW" }.begin()
      == "ERR protected docs holds a protected path\n"

    expect Caller { tree: "a=1" }.begin() == "NEED 1\na 0 1\n"
    expect Caller { name: "e", tree: "", ending: "PREVIEW" }.begin()
      == "ERR busy another run is going on\n"
    close("ann")

    replace_folder([])
    make_link("copy/docs", "../elsewhere")
    expect Caller { name: "f", tree: "", ending: "PREVIEW" }.begin()
      == "ERR protected docs is a link above a protected path\n"
  })
}

test "a preview leaves out confirmed pieces, and neither it nor a refusal drops them" {
  with_limit(0, "a=one", () => {
    var ann = Caller { tree: "a=one big={"0123456789".repeat(4)}" }
    expect ann.answer(ann.begin()) == "NEED 2\nbig 32 4\nbig 36 4\n"
    close("ann")

    expect preview("").reply == "PLAN 1 0 1 M\nremoved a\nlost a\n"
    expect Caller { name: "bo", tree: "" }.begin() == "ERR loss 1 0\n"
    expect preview(ann.tree).reply == "PLAN 1 8 0 M\nadded big\n"
    expect ann.push() == "DONE 1 8\nadded big\n"
  })
}

test "a preview leaves out set-aside content, and leaves a waiting run alone" {
  with_limit(1, "a=1 b=2 c=3", () => {
    var ann = Caller { tree: "a=2 b=1" }
    cut_off(edit ann, :set_aside)
    start(arguments("--max-loss 0"))
    state = (folder_now(), work_files(), stored_rows())
    expect preview("").reply.starts_with("PLAN 2 0 2 M\n")
    expect preview("a=2 b=1").reply == "PLAN 3 0 1 M\nremoved c\nmoved a b\nadded a\nlost c\n"
    expect (folder_now(), work_files(), stored_rows()) == state
  })
}

test "a preview adds up the largest sizes exactly" {
  with_server("", () => {
    lines = List.filled_by(256, i => "FILE {i} {1 << 56} {checksum_of("{i}")}\n")
    expect send("ann", "MIRROR {token}\n") == "OK\n"
    expect send("ann", "{lines.join("")}PREVIEW\n").starts_with("PLAN 256 18446744073709551616 0 ")
  })
}

test "a mark doesn't depend on whether a protected path exists" {
  with_server("docs/a=1", () => {
    mark = preview("").mark
    write_file(each("copy/docs/private", "copy/keep/k"), "secret")
    expect preview("").mark == mark
  })
}

// Leaves out a file that could be in the way of a protected path.
fn acceptable_files(drawn: [DrawnFile]) -> List<(Text, Text)> {
  drawn_files(drawn).filter(file => file.0 != "docs")
}

test "any preview changes nothing, and a run then gives its list, its bytes and its losses" (
  before: [DrawnFile],
  after: [DrawnFile],
) {
  with_server(spelled(drawn_files(before)), () => {
    var ann = Caller { tree: spelled(acceptable_files(after)) }
    state = (folder_now(), stored_rows())
    plan = preview(ann.tree)
    expect (folder_now(), stored_rows()) == state

    done = ann.push()
    lost = lost_between(drawn_files(before), files_of(folder_now()))
    totals = "{done.lines()[0].replace("DONE", "PLAN")} {lost.size} M"
    lines = [totals] + changes_in(done) + lost.map(file => "lost {file.0}")
    expect plan.reply == "{lines.join("\n")}\n"
  })
}

test "a preview's mark approves its run, whatever the limit" {
  with_limit(each(0, 1), five_files, () => {
    expect approving(two_files).begin() == "NEED 1\nb 0 4\n"
    expect send("ann", piece("four")) == "DONE 5 4\n{five_changes}"
    expect folder_now() == two_files
  })
}

test "a mark is stale once either tree has changed, even without a limit" {
  with_server(five_files, options: each("--max-loss 1", ""), () => {
    plan = preview(two_files)
    ending = "END {plan.mark}"
    expect Caller { name: "bo", tree: "b=five x=one", ending }.begin() == stale

    write_file("copy/c", "other")
    expect Caller { tree: two_files, ending }.begin() == stale
    expect folder_now() == "a=one b=two c=other d=one e="

    fresh = preview(two_files)
    expect fresh.reply == plan.reply and fresh.mark != plan.mark
  })
}

test "an approved run stops at a new file to lose, and keeps the content that it was sent" {
  with_limit(1, five_files, () => {
    var ann = approving(two_files)
    need = ann.begin()
    write_file("copy/n", "mine")
    expect ann.answer(need) == stale
    expect folder_now() == "{five_files} n=mine"

    plan = preview(two_files)
    expect plan.reply.starts_with("PLAN 6 0 3 M\n")
    expect plan.reply.ends_with("\nlost b\nlost c\nlost n\n")
    again = Caller { name: "again", tree: two_files, ending: "END {plan.mark}" }
    expect again.begin().starts_with("DONE 6 0\n")
  })
}

test "an approval is for each lost file's path and content together, even within the limit" {
  with_limit(9, five_files, () => {
    var ann = approving(two_files)
    need = ann.begin()
    (path, bytes) = each(("c", "other"), ("c", "two"), ("n", "three"))
    write_file("copy/{path}", bytes)
    edited = folder_now()
    expect ann.answer(need) == stale and folder_now() == edited
  })
}

test "an approved run goes on past edits that lose nothing more" {
  with_limit(0, five_files, () => {
    var ann = approving(two_files)
    need = ann.begin()
    remove_file("copy/c")
    write_file("copy/e", "one")
    write_file("copy/n", "")
    expect ann.answer(need) == "DONE 5 4\nremoved d\nremoved e\nremoved n\nmoved a x\nchanged b\n"
  })
}

test "a protected copy doesn't keep a file from being lost, and editing it leaves the mark good" {
  with_limit(0, "a=one keep/k=one", () => {
    plan = preview("keep/k=one")
    expect plan.reply == "PLAN 1 0 1 M\nremoved a\nlost a\n"
    write_file("copy/keep/k", "edited")
    expect Caller { tree: "keep/k=one", ending: "END {plan.mark}" }.begin()
      == "DONE 1 0\nremoved a\n"
  })
}

test "of two approvals that come at once, the later one is stale" {
  with_limit(0, "a=1 b=2", () => {
    rivals = [approving("a=1"), Caller { ..approving("b=2"), name: "bo" }]
    replies = simulate(only: [], () => tasks.map(rivals, rival => {
      var caller = copy rival
      caller.push()
    }))

    if folder_now() == "a=1" {
      expect replies == ["DONE 1 0\nremoved b\n", stale]
    } else {
      expect replies == [stale, "DONE 1 0\nremoved a\n"] and folder_now() == "b=2"
    }
  })
}

test "an approval is remembered with its run until THANKS, whatever is previewed or refused" {
  with_limit(1, five_files, () => {
    var ann = approving(two_files)
    expect ann.push_without_thanks() == "DONE 5 4\n{five_changes}"
    close("ann")
    kill()
    start([])

    expect preview("").reply.starts_with("PLAN 2 0 2 M\n")
    expect Caller { name: "bo", tree: "" }.begin() == "ERR loss 2 1\n"
    expect Caller { ..ann, name: "cy", tree: "" }.begin() == stale
    expect Caller { ..ann, name: "di", ending: "END guess" }.begin() == stale
    expect ann.begin() == "DONE 5 0\n{five_changes}"
    close("ann")

    var unmarked = Caller { name: "unmarked", tree: two_files }
    expect unmarked.push() == "DONE 5 0\n{five_changes}"
    expect ann.begin() == stale and stored_rows("approved_losses").is_empty()
  })
}

test "a fresh mark replaces a remembered approval at once, and keeps the list" {
  with_limit(0, "a=1 b=2", () => {
    first = Caller { ..approving("b=2"), name: "first" }
    expect first.begin() == "DONE 1 0\nremoved a\n"
    close("first")

    write_file("copy/b", "edited")
    expect approving("b=2").begin() == "NEED 1\nb 0 1\n"
    power_loss()
    start([])
    expect first.begin() == stale

    var unmarked = Caller { name: "unmarked", tree: "b=2" }
    expect unmarked.push() == "DONE 2 1\nremoved a\nchanged b\n"
  })
}

test "an approval isn't remembered before its steps begin, and its mark is still good" {
  with_limit(1, five_files, () => {
    var ann = approving(two_files)
    expect ann.begin() == "NEED 1\nb 0 4\n"
    close("ann")
    expect Caller { name: "bo", tree: two_files }.begin() == "ERR loss 2 1\n"
    expect ann.push() == "DONE 5 4\n{five_changes}"
  })
}

test "an empty listing's approval is remembered just if it had steps" {
  (before, reply) = each(("a=1", "DONE 2 0\nremoved a\nremoved a\n"), ("", "ERR loss 1 0\n"))
  with_limit(0, before, () => {
    expect approving("").begin().starts_with("DONE ")
    close("ann")
    write_file("copy/a", "1")
    expect Caller { tree: "" }.begin() == reply
  })
}

test "whatever fails, an approved run never has to be approved again" {
  set_time_limit(120s)
  with_limit(0, five_files, () => {
    var ann = approving(two_files)
    _ = simulate(() => ann.push_without_thanks())
    close("ann")

    if folder_now() != five_files and each(true, false) { ann.ending = "END" }
    expect changes_in(ann.push()).join("\n") == five_changes.trim_end()
    expect folder_now() == two_files
  })
}

test "whatever is edited, a run loses only what its preview showed or the limit allows" (
  before: List<DrawnFile>,
  after: [DrawnFile],
  edits: List<DrawnFile>,
  is_approved: Bool,
  is_repeat: Bool,
) {
  set_time_limit(120s)
  (old_files, edited) = (unprotected_files(before), unprotected_files(edits + before))
  listed = unprotected_files(after) + [("new", "4")]
  with_limit(1, spelled(old_files), () => {
    var ann = if is_approved {
      approving(spelled(listed))
    } else {
      Caller { tree: spelled(listed) }
    }

    (shown, lost) = (lost_between(old_files, listed), lost_between(edited, listed))
    var reply = if is_repeat { ann.push_without_thanks() } else { ann.begin() }
    if not is_approved and shown.size > 1 {
      expect reply == "ERR loss {shown.size} 1\n"
      return
    }

    replace_folder(edited)
    if is_repeat {
      close("ann")
      reply = ann.begin()
    }

    while reply.starts_with("NEED ") { reply = ann.answer(reply) }
    files_now = files_of(folder_now()).sorted()
    is_allowed = if is_approved { lost.all(file => shown.has(file)) } else { lost.size <= 1 }
    if is_allowed {
      expect reply.starts_with("DONE ") and files_now == listed.sorted()
    } else {
      expect reply == if is_approved { stale } else { "ERR loss {lost.size} 1\n" }
      expect files_now == edited.sorted()
    }
  })
}

const three_files = "run.sh=one secret=two team=six"
const three_modes = "run.sh=755 secret=600 team=666"
const three_changes = "changed run.sh\nchanged secret\nchanged team\n"

test "a path keeps its permissions when new content is sent, whatever the umask" {
  with_modes(three_files, three_modes, () => {
    (umask, default) = each((0o022, "644"), (0o077, "600"), (0, "666"))
    main_host().edit_disk(disk => { disk.default_umask = umask })
    start([])

    var ann = Caller { tree: "run.sh=ONE secret=TWO team=SIX" }
    expect ann.push() == "DONE 3 9\n{three_changes}"
    expect modes_now() == three_modes

    var bo = Caller { name: "bo", tree: "{ann.tree} u=new" }
    expect bo.push() == "DONE 1 3\nadded u\n"
    expect modes_now() == "{three_modes} u={default}"
  })
}

test "in a swap each path keeps its own permissions, and the files are still just renamed" {
  with_modes("a=one b=two", "a=600 b=755", () => {
    (a, b) = (metadata_now("a"), metadata_now("b"))
    expect Caller { tree: "a=two b=one" }.begin() == "DONE 2 0\nmoved b a\nmoved a b\n"
    expect modes_now() == "a=600 b=755"
    expect metadata_now("a")?.inode == b?.inode and metadata_now("b")?.modified == a?.modified
  })
}

test "a rotated log and the new one both have the old one's permissions" {
  with_modes("log=one", "log=640", () => {
    var ann = Caller { tree: "log.1=one log=two" }
    expect ann.push() == "DONE 2 3\nmoved log log.1\nadded log\n"
    expect modes_now() == "log=640 log.1=640"
  })
}

test "a copy has its path's permissions or the defaults, and never its source's" {
  with_modes("a=one b=two", "a=700 b=444", () => {
    expect Caller { tree: "a=one b=one c=one" }.begin()
      == "DONE 3 0\nremoved b\ncopied a b\ncopied a c\n"
    expect modes_now() == "a=700 b=444 c=644"
  })
}

test "new content doesn't get a set-user-ID bit, or a link's permissions" {
  with_modes("a=one b=two", "a=600 b=4755", () => {
    make_link("copy/c", "a")
    var ann = Caller { tree: "a=new b=new c=new" }
    expect ann.push() == "DONE 4 3\nremoved c\nchanged a\nchanged b\nadded c\n"
    expect modes_now() == "a=600 b=755 c=644"
  })
}

test "a moved file keeps its special bits just where no file was" {
  with_modes("a=one b=two c=six d=ten", "a=7755 b=7755 c=7755 d=7755", () => {
    expect Caller { tree: "b=one c=six e=ten" }.begin().starts_with("DONE 3 0\n")
    expect modes_now() == "b=755 c=7755 e=7755"
  })
}

test "permissions don't affect a mark, and those at the last scan count" {
  with_modes("a=one", "a=644", options: "--max-loss 0", () => {
    ann = approving("a=two")
    set_modes("a=640")
    expect ann.begin() == "NEED 1\na 0 3\n"
    set_modes("a=600")
    expect send("ann", piece("two")) == "DONE 1 3\nchanged a\n"
    expect modes_now() == "a=600"
  })
}

test "a later edit is put right with the permissions at the scan that found it" {
  with_modes(three_files, three_modes, () => {
    var ann = Caller { tree: "run.sh=ONE secret=TWO team=SIX" }
    expect ann.push_without_thanks() == "DONE 3 9\n{three_changes}"
    close("ann")

    if each(true, false) {
      write_file("copy/secret", "mine")
      set_modes("secret=640")
      expect ann.push() == "DONE 4 3\n{three_changes}changed secret\n"
      expect modes_now() == "run.sh=755 secret=640 team=666"
    } else {
      remove_file("copy/secret")
      expect ann.push() == "DONE 4 3\n{three_changes}added secret\n"
      expect modes_now() == "run.sh=755 secret=644 team=666"
    }

    expect folder_now() == ann.tree
  })
}

test "a moving file's other hard links keep their permissions" {
  with_modes("a=one b=two keep/k=0", "a=600 b=755", () => {
    write_file("elsewhere/e", "0")
    (twin_path, listed) =
      each(("copy/keep/twin", ""), ("elsewhere/twin", ""), ("copy/twin", "twin=one"))
    other = system.any_path(twin_path)
    make_hard_link("copy/a", other)
    expect Caller { tree: "a=two b=one {listed}" }.begin() == "DONE 2 0\nmoved b a\nmoved a b\n"
    expect modes_now().starts_with("a=600 b=755 ")

    twin = on_server(() => file_details.metadata(other, false))
    expect twin?.mode == 0o600 and work_files().is_empty()
  })
}

test "a hard link that's made after the scan stops the run, and keeps its permissions" {
  with_modes("a=one b=two keep/k=0", "a=600 b=755", () => {
    var ann = Caller { tree: "b=one" }
    reply = begin_with_meddling(ann, () => make_hard_link("copy/a", "copy/keep/twin"))
    expect reply.starts_with("ERR disk changed .mirror/held/")

    ann.name = "again"
    expect ann.push() == "DONE 2 0\nremoved b\nmoved a b\n"
    expect modes_now() == "b=755 keep/k=644 keep/twin=600"
  })
}

// Gives the server's folder to the user that it runs as, apart from the files a and b.
fn hand_over(root: io.Folder, user: Int) {
  file_details.set_metadata(root, user: user)
  for entry in root.walk(enter: _ => true) {
    file_details.set_metadata(
      root,
      entry.name,
      user: if entry.name is "a" | "b" { 7 } else { user },
    )
  }
}

test "someone else's file is only copied if the server can't give it its permissions" {
  with_modes("a=one b=two c=six", "a=664 b=755 c=644", () => {
    (user, owner_after) = each((0, 7), (1000, 1000))
    kill()
    with_folder(root => hand_over(root, user))
    main_host().edit_disk(disk => { disk.user = user })
    start([])

    expect Caller { tree: "c=one d=two" }.begin() == "DONE 3 0\nremoved c\nmoved a c\nmoved b d\n"
    expect modes_now() == "c=644 d=755"
    expect metadata_now("c")?.user == owner_after and metadata_now("d")?.user == 7
  })
}

test "a swap that's killed among its steps ends with each path's own permissions" {
  with_modes("a=one b=two", "a=600 b=755", () => {
    var ann = Caller { tree: "a=two b=one" }
    cut_off(edit ann, :set_aside)
    start([])
    expect becomes_true(1s, () => folder_now() == ann.tree)
    expect ann.push() == "DONE 2 0\nmoved b a\nmoved a b\n"
    expect modes_now() == "a=600 b=755" and stored_rows("promised_modes").is_empty()
  })
}

// Each file that's in the folder has the mode from before the run or after it, as its content says.
fn expect_no_other_modes(before: (Str, Str), after: (Str, Str)) {
  for file in files_of(folder_now()) {
    modes = if files_of(after.0).has(file) { after.1 } else { before.1 }
    expect files_of(modes).has((file.0, mode_now(file.0) else "gone"))
  }
}

test "whatever fails, a run ends with the same modes, and no path shows another on the way" {
  set_time_limit(240s)
  (before, after) = each(
    (("a=one b=two", "a=600 b=755"), ("a=two b=one", "a=600 b=755")),
    (("log=one", "log=640"), ("log=two log.1=one new=two", "log=640 log.1=640 new=644")),
    (("a=one b=two", "a=700 b=444"), ("a=one b=one c=one", "a=700 b=444 c=644")),
    // Once z has been set aside, its name no longer says that it's the one to move to e/z.
    (("z=one", "z=4700"), ("b=one e/z=one z/", "b=644 e/z=4700")),
    (("z=one", "z=700"), ("b=one e/z=one z/", "b=644 e/z=700")),
  )
  with_modes(before.0, before.1, () => {
    var ann = Caller { tree: after.0 }
    _ = simulate(() => ann.push_without_thanks())
    close("ann")
    expect_no_other_modes(before, after)

    ann.name = "again"
    expect ann.push().starts_with("DONE ")
    power_loss()
    start([])
    expect modes_now() == after.1
  })
}

test "a mode that a killed run had set but not synced outlasts a power failure" {
  with_modes("a=one", "a=600", () => {
    var ann = Caller { tree: "a=two" }
    cut_off(edit ann, :modes_set(["600"]))
    start([])
    expect becomes_true(1s, () => folder_now() == "a=two")
    power_loss()
    start([])
    expect modes_now() == "a=600"
  })
}

test "after cut-off steps, a path that has a file goes by the new scan" {
  with_modes("a=one b=two", "a=600 b=755", () => {
    var ann = Caller { tree: "a=two b=one" }
    cut_off(edit ann, :set_aside)
    write_file("copy/a", "mine")
    set_modes("a=640")
    start([])
    expect ann.push().starts_with("DONE ")
    expect folder_now() == ann.tree and modes_now() == "a=640 b=755"
  })
}

test "a different listing doesn't get the modes that cut-off steps had set or promised" {
  with_modes("a=one b=two c=six", "a=600 b=755 c=666", () => {
    var ann = Caller { tree: "b=one c=new d=six" }
    cut_off(edit ann, :modes_set(["666", "755"]))
    start(arguments("--max-loss 0"))  // The run waits, since it would lose b.

    var bo = Caller { name: "bo", tree: "b=two c=six d=new e=one" }
    expect bo.push() == "DONE 2 0\nadded d\nadded e\n"
    expect modes_now() == "b=755 c=666 d=644 e=600"
  })
}

fn access_now(path: Str) -> (Int, Int)? { metadata_now(path).map(file => (file.user, file.mode)) }

test "a renamed file keeps its mode and owner, though an abandoned run fetched its content" {
  with_server("", () => {
    var ann = Caller { tree: "a=secret z={long_text}" }
    expect ann.answer(ann.begin()).starts_with("NEED ")
    close("ann")
    write_file("copy/a", "secret")
    set_modes("a=600", owner: 1001)

    expect Caller { tree: "b=secret" }.begin() == "DONE 1 0\nmoved a b\n"
    expect access_now("b") == (1001, 0o600) and work_files().is_empty()
  })
}

test "a renamed file keeps its mode, though cut-off steps left a copy of it waiting" {
  with_modes("key=one z/b=two", "key=600 z=555", () => {
    make_hard_link("copy/key", "twin")
    expect Caller { tree: "z/b=one" }.begin().starts_with("ERR disk denied ")
    expect Caller { name: "bo", tree: "key2=one z/b=two" }.begin() == "DONE 1 0\nmoved key key2\n"
    expect mode_now("key2") == "600"
  })
}

test "files with the same content keep their own owners, though one was set aside before a kill" {
  with_server("a=one b=one", () => {
    set_modes("a=600", owner: 1001)
    set_modes("b=600", owner: 1002)
    var ann = Caller { tree: "a2=one b/c=one" }
    cut_off(edit ann, :set_aside)
    start([])
    expect ann.push() == "DONE 3 0\nadded b/\nmoved a a2\nmoved b b/c\n"
    expect access_now("a2") == (1001, 0o600) and access_now("b/c") == (1002, 0o600)
  })
}

// What each of four names is. With just two contents, there's often a choice of files to move.
type Slot = nothing | one | two | one_inside | two_inside
type Layout = [Slot; 4]

fn laid_out(layout: Layout) -> List<(Text, Text)> {
  List.filled_by(4, i => i).filter_map(i => match layout[i] {
    :nothing => none
    :one | :two => ("{i}", Text(layout[i].name))
    :one_inside | :two_inside => ("{i}/f", Text(layout[i].name.trim_suffix("_inside")))
  })
}

// Gives each of the server's files its own owner, and returns what it gave.
fn give_each_away(first_user: Int) -> Map<Text, (Int, Int)> {
  var given = Map<Text, (Int, Int)>()
  for i, (path, _) in files_of(folder_now()) {
    (user, mode) = (first_user + i, [0o600, 0o600, 0o4750][i % 3])
    set_modes("{path}={mode.to_radix(8, 3)}", owner: user)
    given[path] = (user, mode)
  }

  given
}

test "whatever earlier tries left waiting, a file that's listed as moved keeps its mode and owner" (
  before: Layout,
  first: Layout,
  replacement: (Layout, Layout)?,
  cuts: [Syncs; 2],
  crash: Crash,
) {
  set_time_limit(120s)
  with_server(spelled(laid_out(before)), piece_size: 3, () => {
    var given = give_each_away(1000), ann = Caller { tree: spelled(laid_out(first)) }
    cut_off(edit ann, :synced(cuts[0]), crash)
    start_without_finishing()
    if replacement is some((written, second)) {
      for (path, bytes) in laid_out(written) { edit_on_server(path, bytes) }
      given = give_each_away(2000)
      ann.tree = "{spelled(laid_out(second))} other/"
    }

    cut_off(edit ann, :synced(cuts[1]), crash)
    if replacement is none { start([]) } else { start_without_finishing() }
    for line in changes_in(ann.push()) {
      ["moved", from, to] = line.words().list() else continue
      if not given.has(to) { expect access_now(to) == given[from] }
    }
  })
}
