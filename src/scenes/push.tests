// The real push, on a machine of its own that's called the desk.
import file_details
import io
import server/scenarios { CommandResult, host, set_disk_fault, wait }
import ./support/callers { files_of, preview, spelled, token }
import ./support/disk { folder_now }
import ./support/examples { five_changes, five_files, long_text, two_files }
import ./support/server { with_limit, with_server }

with scenarios

// Adds the files of `tree` to the desk's folder, and runs push on it.
fn run_push(tree: Str, options: Str = "", given_token: Str = token) -> CommandResult {
  write_on_desk(tree)
  finish_push(start_push(options, given_token))
}

fn write_on_desk(tree: Str) {
  for (path, bytes) in files_of(tree) { host("desk").write_file("work/{path}", bytes) }
}

fn start_push(options: Str = "", given_token: Str = token) -> scenarios.HostProcess {
  command = "TOKEN={given_token} --server server:8090 --folder work {options}"
  host("desk").start_command(command, program: "push")
}

// Lifts any stall first.
fn finish_push(process: scenarios.HostProcess) -> CommandResult {
  _ = stall_desk_at(none)
  exit_code = process.wait_for_exit(1m) else panic("push is stuck")
  CommandResult { exit_code, stdout: process.stdout(), stderr: process.stderr() }
}

// Lets push go on until it next touches `path`. Returns false if there's nothing there.
fn stall_desk_at(path: Text?) -> Bool {
  is_there = host("desk").edit_disk(disk => disk.stall(path))
  wait(1s)
  is_there
}

// ## Runs and previews

test "push mirrors a folder and prints the changes" {
  with_server("old=1", () => {
    expect run_push("100%/é={long_text} new=1") == CommandResult {
      stdout: "added 100%25/\nmoved old new\nadded 100%25/%C3%A9\n3 changes, 19 bytes of content sent\n",
    }

    expect folder_now() == "100%/ 100%/é={long_text} new=1"
    expect run_push("").stdout == "0 changes, 0 bytes of content sent\n"
  })
}

test "push skips a link, so a folder that one has replaced is removed from the server" {
  with_server("d/a=one", () => {
    host("desk").run_function(() => {
      io.make_folders("work")
      file_details.make_symlink("../elsewhere", "work/d")
    })

    result = run_push("")
    expect result.exit_code == 0
    expect result.stdout == "removed d/\nremoved d/a\n2 changes, 0 bytes of content sent\n"
    expect result.stderr.contains("skipped d, which isn't a file or a folder")
  })
}

test "push changes nothing without a token, or without its folder" {
  with_server("a=one", () => {
    unsigned = host("desk").run_command("--server server:8090 --folder work", program: "push")
    expect unsigned.exit_code == 2 and unsigned.stdout == ""
    expect unsigned.stderr.contains("TOKEN isn't set")

    folderless = run_push("")
    expect folderless.exit_code == 1 and folderless.stdout == ""
    expect folder_now() == "a=one"
  })
}

test "push says why it was refused" {
  with_server("old=1", () => {
    result = run_push("new=1", given_token: "guess")
    expect result.exit_code == 1 and result.stderr.contains("ERR denied wrong token")
    expect not result.stderr.contains("--preview")
  })
}

test "push previews a run, suggests that when it's refused, and runs it with the mark" {
  with_limit(1, five_files, () => {
    mark = preview(two_files).mark
    expect run_push(two_files, "--preview") == CommandResult {
      stdout: """
        {five_changes}lost b
        lost c
        5 changes, 4 bytes of content to send, 2 files to lose
        to run this, use --approve {mark}

        """,
    }

    for (options, refusal) in [("", "ERR loss 2 1"), ("--approve guess", "ERR stale")] {
      result = run_push(two_files, options)
      expect result.exit_code == 1 and result.stdout == ""
      expect result.stderr.contains(refusal) and result.stderr.contains("--preview")
    }

    expect folder_now() == five_files
    expect run_push(two_files, "--approve {mark}")
      == CommandResult { stdout: "{five_changes}5 changes, 4 bytes of content sent\n" }
  })
}

test "push writes a preview's counts as it writes a run's" {
  (before, totals) = each(
    (Text("new=old"), "1 change, 1 byte of content to send, 1 file to lose"),
    (
      List.filled_by(1000, i => "{i}=old").join(" "),
      "1,001 changes, 1 byte of content to send, 1,000 files to lose",
    ),
  )
  with_server(before, () => {
    expect run_push("new=1", "--preview").stdout.contains("\n{totals}\n")
  })
}

test "push exits with 2 for a malformed mark, or a mark with --preview" {
  with_server("a=1", () => {
    options = each("--preview --approve {preview("b=2").mark}", "--approve no-mark")
    expect run_push("b=2", options).exit_code == 2 and folder_now() == "a=1"
  })
}

// ## Renames during a push

// While push waits at a path of its folder, the caller makes these renames.
data Pause { at: Text, renames: List<(Text, Text)> = [] }

// Does nothing if an earlier rename has made this one impossible.
fn rename_on_desk(from: Str, to: Str) {
  host("desk").run_function(() => io.Folder.open_to_edit("work").rename_new(from, to) catch _ {})
}

// Runs the real caller on a folder that holds `tree`. Also returns each set of files that it held.
fn push_with_pauses(tree: Str, pauses: [Pause], options: Str = "") -> (CommandResult, List<Text>) {
  write_on_desk(tree)
  var states: List<Text> = [callers_files()]
  expect stall_desk_at("work")
  process = start_push(options)
  for pause in pauses {
    if not stall_desk_at("work/{pause.at}") { continue }

    // No time passes until the next pause, so push stays where it is.
    _ = host("desk").edit_disk(disk => disk.stall(none))
    for (from, to) in pause.renames {
      rename_on_desk(from, to)
      states.push_unique(callers_files())
    }
  }

  (finish_push(process), states)
}

fn callers_files() -> Text {
  host("desk").edit_disk(disk => {
    spelled(
      disk.files
        .filter_map((path, bytes) => { (Text(try path.strip_prefix("work/")), bytes.utf8_lossy()) })
        .sorted()
    )
  })
}

fn says_folder_changed(result: CommandResult) -> Bool {
  result.exit_code == 1 and result.stdout == "" and result.stderr.contains("the folder changed")
}

test "push changes nothing if a folder is renamed just after it has started" {
  with_server("a/1=1 a/2=2 m/3=3", () => {
    pause = Pause { at: "m", renames: [("a", "z")] }
    (result, _) = push_with_pauses("a/1=1 a/2=2 m/3=3", [pause], each("", "--preview"))
    expect folder_now() == "a/ a/1=1 a/2=2 m/ m/3=3"
    expect says_folder_changed(result)
    expect run_push("").stdout
      == "removed a/\nadded z/\nmoved a/1 z/1\nmoved a/2 z/2\n4 changes, 0 bytes of content sent\n"
  })
}

const desk_files = "a/x=1 a/y=2 f=3 m/x=4 z/x=5"
const desk_paths: List<Text> = ["a", "a/x", "a/y", "f", "m", "m/x", "z", "z/x"]
type DeskPath = Int where 0 <= it < 8

// Each of these leaves every file under some name. A rotation gives `from` to another file.
type Shuffle = nothing | rename | move_into | swap | rotate
data PauseSketch { at: DeskPath, shuffle: Shuffle, from: DeskPath, other: DeskPath }

fn drawn_pause(sketch: PauseSketch) -> Pause {
  (from, other) = (desk_paths[sketch.from], desk_paths[sketch.other])
  Pause {
    at: desk_paths[sketch.at],
    renames: match sketch.shuffle {
      :nothing => []
      :rename => [(from, "{from}2")]
      :move_into => [(from, "{other}/new")]
      :swap => [(from, "spare"), (other, from), ("spare", other)]
      :rotate => [(from, "{from}2"), (other, from)]
    },
  }
}

test "whatever is renamed during a push, it lists a tree that the caller had, or changes nothing" (
  sketches: [PauseSketch],
) {
  set_time_limit(120s)
  with_server(desk_files, () => {
    before = folder_now()

    // Going back to a path takes push to its next pass over the folder.
    passes = List.filled_by(each(0, 2, 4), i => Pause { at: if i % 2 == 0 { "a" } else { "z" } })
    (result, states) = push_with_pauses(desk_files, passes + sketches.map(drawn_pause))
    if result.exit_code == 0 {
      expect states.has(spelled(files_of(folder_now()).sorted()))
    } else {
      expect says_folder_changed(result) and folder_now() == before
      expect states.size > 1
    }
  })
}

test "push isn't refused for a file that grows before it's read" {
  with_server("a/log=1 z/x=2", () => {
    write_on_desk("a/log=2 z/x=2")
    expect stall_desk_at("work")
    process = start_push()
    for path in ["a", "z", "a", "z", "a"][..each(1..=5)] { expect stall_desk_at("work/{path}") }

    host("desk").run_function(() => io.Folder.open_to_edit("work").open_to_write("a/log").add("3"))
    expect finish_push(process).exit_code == 0
    expect folder_now() == "a/ a/log=23 z/ z/x=2"
  })
}

test "push says that the folder changed if a file is renamed before its content is sent" {
  with_server("old=1", () => {
    set_disk_fault(:stalled("copy/.mirror/held"))
    write_on_desk("a=2")
    expect stall_desk_at("work")
    process = start_push()
    _ = stall_desk_at(none)
    rename_on_desk("a", "b")
    set_disk_fault(:ok)
    expect says_folder_changed(finish_push(process)) and folder_now() == "old=1"
  })
}
