// Reads and edits the server's disk from a scene. A failure there fails the test.
import file_details
import io
import unix
import server/scenarios { main_host }
import ./callers { files_of, spelled }

pub fn on_server<R>(act: fn() -> R fails io.Error) -> R {
  main_host().run_function(() => act() catch e { panic("{e}") })
}

pub fn with_folder<R: Owned>(act: fn(io.Folder) -> R fails io.Error) -> R {
  on_server(() => act(io.Folder.open_to_edit("copy")))
}

// ## Files

// The server's folder, written as in "a=1 b/ b/c=2".
pub fn folder_now() -> Text {
  entries_below("copy").filter(entry => not entry.starts_with(".mirror/")).join(" ")
}

pub fn work_files() -> List<Text> {
  entries_below("copy/.mirror/held") + entries_below("copy/.mirror/incoming")
}

fn entries_below(top: Path) -> List<Text> {
  on_server(() => io.walk(top, enter: path => path != ".mirror").map(entry => {
    if entry.stat.kind is :folder {
      "{entry.name}/"
    } else {
      "{entry.name}={io.read(entry.path).utf8_lossy()}"
    }
  }))
}

// Puts these files in place of all that the server's folder holds, apart from its own.
pub fn replace_folder(files: [(Text, Text)]) {
  with_folder(root => {
    for name in root.list_names() {
      if name != ".mirror" { root.remove_tree(name) }
    }

    for (path, bytes) in files { put_file(root, path, bytes) }
  })
}

// Writes or removes a file, unless something is in the way.
pub fn edit_on_server(path: Str, bytes: Text?) {
  with_folder(root => {
    { put_file(root, path, bytes else return root.remove(path)) } catch _ {}
  })
}

fn put_file(root: io.Folder, path: Str, bytes: Str) {
  if path.cut('/') is (above, some(_)) { root.make_folders(above) }
  root.save(path, bytes)
}

pub fn make_link(path: Path, target: Path) {
  on_server(() => file_details.make_symlink(target, path))
}

pub fn make_hard_link(from: Path, at: Path) {
  on_server(() => file_details.make_hard_link(from, at))
}

// Gives the server an empty folder z that it may not write, so that adding z/n cuts a run off.
pub fn make_locked_folder() {
  with_folder(root => root.make_folders("z"))
  set_modes("z=555")
}

// ## Modes and owners

// Sets modes that are written as in "a=600 b/c=4755", and makes them outlast a power failure.
pub fn set_modes(modes: Str, owner: Int? = none) {
  with_folder(root => {
    for (path, digits) in files_of(modes) {
      mode = digits.parse_digits(8) else panic("not a mode")
      file_details.set_metadata(root, path, mode: some(mode), user: owner)
      root.sync(path)
    }
  })
}

pub fn metadata_now(path: Str) -> unix.Metadata? {
  with_folder(root => file_details.metadata_in(root, path))
}

pub fn mode_now(path: Str) -> Text? { metadata_now(path).map(file => file.mode.to_radix(8, 3)) }

// The mode of each file in the server's folder, written as `set_modes` takes them.
pub fn modes_now() -> Text {
  spelled(files_of(folder_now()).map(((path, _)) => (path, mode_now(path) else "gone")))
}

pub fn held_modes() -> List<Text> {
  names = on_server(() => io.list_names("copy/.mirror/held"))
  names.filter_map(name => mode_now(".mirror/held/{name}")).sorted()
}
