// Starts, stalls and stops the real server, on a simulated network, disk and clock.
import tasks
import server/scenarios {
  becomes_true, close, kill, power_loss, remove_file, send_sigterm, set_disk_fault, start,
  stored_rows, wait, write_file,
}
import /src/main as mirror
import /src/push/main as push
import ./callers { Caller, files_of, token }
import ./disk { held_modes, set_modes, work_files }

// ## Starting

pub fn arguments(options: Str) -> List<Text> {
  line = "--listen 0.0.0.0:8090 --folder copy --protect keep --protect docs/private/ {options}"
  line.words().map(word => Text(word))
}

// Starts the server on a folder that holds `tree`, written as in "a=1 b/c=2".
pub fn with_server(tree: Str, piece_size: Int = 2, options: Str = "", scene: fn()) {
  settings = arguments("--piece-size {piece_size} {options} TOKENS=ann:{token}")
  files = files_of(tree).map(((path, bytes)) => ("copy/{path}", bytes))
  scenarios.run(
    mirror.main,
    settings: settings.map(word => word[..]),
    other_programs: _ => push.main(),
    files: files.map(file => (file.0[..], file.1.bytes)),
    scene,
  )
}

pub fn with_limit(limit: Int, tree: Str, scene: fn()) {
  with_server(tree, piece_size: 4, options: "--max-loss {limit}", scene)
}

pub fn with_modes(tree: Str, modes: Str, options: Str = "", scene: fn()) {
  with_server(tree, piece_size: 3, options: options, () => {
    set_modes(modes)
    scene()
  })
}

// A file that the list doesn't name keeps a run waiting for its caller.
pub fn start_without_finishing() {
  write_file("copy/stray", "")
  start([])
  wait(1s)
  remove_file("copy/stray")
}

// ## Interrupting

// Begins a run, and calls `meddle` between its first scan and its first step.
pub fn begin_with_meddling(caller: Caller, meddle: fn()) -> Text {
  set_disk_fault(:stalled("copy/.mirror/held"))  // A run looks there just after its scan.
  (reply, _) = tasks.all(
    () => caller.begin(),
    () => {
      wait(2s)
      meddle()
      set_disk_fault(:ok)
    },
  )
  reply
}

pub type Interruption = hang_up | shutdown | kill | power_loss

pub fn interrupt(interruption: Interruption) {
  match interruption {
    :hang_up => close("ann")
    :shutdown => send_sigterm()
    :kill => kill()
    :power_loss => power_loss()
  }
}

pub type Crash = Interruption where it is :kill | :power_loss

// How far a run gets before it's cut off.
pub type Point =
  | set_aside              // It has fetched nothing, and has just set a file aside.
  | modes_set(List<Text>)  // Its held files have these modes, which it hasn't synced.
  | synced(Syncs)          // The journal has its steps, if any, and they've had this many syncs.

pub type Syncs = Int where 0 <= it <= 5

// Stops the server among a run's steps, and leaves it stopped.
pub fn cut_off(edit caller: Caller, point: Point, crash: Crash = :kill) {
  set_disk_fault(:slow(1s), optional: point is :synced(_))
  _ = tasks.all(
    () => caller.push_without_thanks(),
    () => {
      wait_until(point)
      interrupt(crash)
    },
  )
  set_disk_fault(:ok)
  close(caller.name)
  if point is :set_aside { expect caller.asked.is_empty() }
}

fn wait_until(point: Point) {
  match point {
    :set_aside => expect becomes_true(1m, () => not work_files().is_empty())
    :modes_set(modes) => expect becomes_true(1m, () => held_modes() == modes)
    :synced(syncs) => {
      _ = becomes_true(20s, () => not stored_rows("changes").is_empty())
      wait(1s * syncs)
    }
  }
}
