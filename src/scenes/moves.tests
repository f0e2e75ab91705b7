// Which file moves, among several with the same content. Its owner and mode tell.
import server/scenarios { close, start, write_file }
import ./support/callers { Caller, changes_in, files_of, spelled }
import ./support/disk {
  edit_on_server, folder_now, make_hard_link, metadata_now, mode_now, set_modes, work_files,
}
import ./support/examples { long_text }
import ./support/server { Crash, Syncs, cut_off, start_without_finishing, with_modes, with_server }

with scenarios

fn access_now(path: Str) -> (Int, Int)? { metadata_now(path).map(file => (file.user, file.mode)) }

test "a renamed file keeps its mode and owner, though an abandoned run fetched its content" {
  with_server("", () => {
    var ann = Caller { tree: "a=secret z={long_text}" }
    expect ann.answer(ann.begin()).starts_with("NEED ")
    close("ann")
    write_file("copy/a", "secret")
    set_modes("a=600", owner: 1001)

    expect Caller { tree: "b=secret" }.begin() == "DONE 1 0\nmoved a b\n"
    expect access_now("b") == (1001, 0o600) and work_files().is_empty()
  })
}

test "a renamed file keeps its mode, though cut-off steps left a copy of it waiting" {
  with_modes("key=one z/b=two", "key=600 z=555", () => {
    make_hard_link("copy/key", "twin")
    expect Caller { tree: "z/b=one" }.begin().starts_with("ERR disk denied ")
    expect Caller { name: "bo", tree: "key2=one z/b=two" }.begin() == "DONE 1 0\nmoved key key2\n"
    expect mode_now("key2") == "600"
  })
}

test "files with the same content keep their own owners, though one was set aside before a kill" {
  with_server("a=one b=one", () => {
    set_modes("a=600", owner: 1001)
    set_modes("b=600", owner: 1002)
    var ann = Caller { tree: "a2=one b/c=one" }
    cut_off(edit ann, :set_aside)
    start([])
    expect ann.push() == "DONE 3 0\nadded b/\nmoved a a2\nmoved b b/c\n"
    expect access_now("a2") == (1001, 0o600) and access_now("b/c") == (1002, 0o600)
  })
}

// What each of four names is. With just two contents, there's often a choice of files to move.
type Slot = nothing | one | two | one_inside | two_inside
type Slots = [Slot; 4]

fn laid_out(slots: Slots) -> List<(Text, Text)> {
  List.filled_by(4, i => i).filter_map(i => match slots[i] {
    :nothing => none
    :one | :two => ("{i}", Text(slots[i].name))
    :one_inside | :two_inside => ("{i}/f", Text(slots[i].name.trim_suffix("_inside")))
  })
}

// Gives each of the server's files its own owner, and returns what it gave.
fn give_each_away(first_user: Int) -> Map<Text, (Int, Int)> {
  var given = Map<Text, (Int, Int)>()
  for i, (path, _) in files_of(folder_now()) {
    (user, mode) = (first_user + i, [0o600, 0o600, 0o4750][i % 3])
    set_modes("{path}={mode.to_radix(8, 3)}", owner: user)
    given[path] = (user, mode)
  }

  given
}

test "whatever earlier tries left waiting, a file that's listed as moved keeps its mode and owner" (
  before: Slots,
  first: Slots,
  replacement: (Slots, Slots)?,
  cuts: [Syncs; 2],
  crash: Crash,
) {
  set_time_limit(120s)
  with_server(spelled(laid_out(before)), piece_size: 3, () => {
    var given = give_each_away(1000), ann = Caller { tree: spelled(laid_out(first)) }
    cut_off(edit ann, :synced(cuts[0]), crash)
    start_without_finishing()
    if replacement is some((written, second)) {
      for (path, bytes) in laid_out(written) { edit_on_server(path, bytes) }
      given = give_each_away(2000)
      ann.tree = "{spelled(laid_out(second))} other/"
    }

    cut_off(edit ann, :synced(cuts[1]), crash)
    if replacement is none { start([]) } else { start_without_finishing() }
    for line in changes_in(ann.push()) {
      ["moved", from, to] = line.words().list() else continue
      if not given.has(to) { expect access_now(to) == given[from] }
    }
  })
}
