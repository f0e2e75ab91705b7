// Decides which mode a file has to have before a step puts it in its place.
import file_details
import io
import tasks
import unix
import /share/layout
import /share/paths
import /share/protection { Protection }
import /share/trees { Tree }
import ./matching { Route }

pub type Mode = Int where 0 <= it <= 0o7777

// A mode without its set-user-ID, set-group-ID and sticky bits.
pub type Permissions = Int where 0 <= it <= 0o777

pub fn permissions_in(mode: Mode) -> Permissions { mode % 0o1000 }

const root_user = 0

pub data Details { mode: Mode, owner: Int, hard_links: Int }

pub fn details_of(metadata: unix.Metadata) -> Details {
  Details { mode: metadata.mode, owner: metadata.user, hard_links: metadata.links }
}

// Completes a scan, for the files of `tree` that aren't wanted where they are. It leaves out one
// that has gone meanwhile.
pub fn read_details(root: io.Folder, tree: Tree, wanted: Tree) -> Map<Text, Details> {
  var details = Map<Text, Details>()
  for path, node in tree {
    if node is not :file(_) or wanted.get(path) == node { continue }
    if not tasks.yield_now() { fail root.error(path, :canceled) }
    if file_details.metadata_in(root, path) is some(metadata) and metadata.kind is :file {
      details[path] = details_of(metadata)
    }
  }

  details
}

pub data Modes {
  files: Map<Text, Details>,  // of the files that may be moved or overwritten, held ones included
  new_file: Details,

  // What cut-off steps were going to end with. They may have emptied a path, or changed the mode of
  // a held file that a new plan sends elsewhere.
  promised: Map<Text, Mode> = Map(),
}

// The mode that any file has to have at this path, if there is one.
pub fn Modes.required_at(self, path: Str) -> Mode? {
  if @files.get(path) is some(file) { permissions_in(file.mode) } else { @promised.get(path) }
}

// No step grants a special bit, since the file that got it might have a different owner.
pub fn Modes.allows(self, path: Str, mode: Mode?) -> Bool {
  required = @required_at(path) else return true
  mode == required or mode == permissions_in(required)
}

// Matches each path that was promised a special bit with a file that has it already, apart from
// those that `listed` has matched. One above a protected path won't do, since it moves by a copy.
pub fn Modes.reserved_moves(
  self,
  stock: Tree,
  wanted: Tree,
  protection: Protection,
  listed: [Route],
) -> List<Route> {
  var arriving = Map<Mode, Tree>(), leaving = Map<Mode, Tree>()
  for path, mode in @promised {
    if mode == permissions_in(mode) or stock.get(path) is some(:file(_)) { continue }
    if wanted.get(path) is some(node) { arriving.get_or_insert(mode, Tree())[path] = node }
  }

  for path, file in @files {
    if not arriving.has(file.mode) or protection.has_any_below(path) { continue }
    leaving.get_or_insert(file.mode, Tree())[path] = stock[path]
  }

  for route in listed {
    if @promised.get(route.to) is some(mode) and edit arriving.get(mode) is some(files) {
      files.swap_remove(route.to)
    }

    if @files.get(route.from) is some(file) and edit leaving.get(file.mode) is some(files) {
      files.swap_remove(route.from)
    }
  }

  leaving.keys().flat_map(mode => matching.match_files(leaving[mode], arriving[mode]).moves)
}

// The permissions to give a file that's renamed, or none if it's right as it is.
pub fn Modes.change_for_rename(self, route: Route) -> Permissions? {
  change(@files.get(route.from)?.mode, try (@required_at(route.to) else noted_mode(route.from)))
}

// Whether a file needs other permissions, and can't be given them. Any other name for it would show
// them too, and only root may change a file that's someone else's.
pub fn Modes.forbids_rename(self, route: Route) -> Bool {
  file = @files.get(route.from) else return false
  may_change =
    file.hard_links <= 1 and (@new_file.owner == root_user or @new_file.owner == file.owner)
  not may_change and @change_for_rename(route) is not none
}

pub fn Modes.change_for_copy(self, route: Route) -> Permissions? {
  change(@new_file.mode, try @required_at(route.to))
}

// Ends the name that a file is held under while its mode is changed. If the steps are cut off, and
// a different listing moves it to a new path, it can then have its own permissions back.
pub fn Modes.note_for(self, path: Str) -> Text {
  ".{(@files.get(path) else @new_file).mode.to_radix(8, 3)}"
}

pub fn noted_mode(path: Str) -> Mode? {
  if paths.parent(path) != layout.held { return none }
  (_, note) = paths.name(path).cut('.')
  Mode.of(try (try note).parse_digits(8))
}

fn change(mode: Mode?, goal: Mode) -> Permissions? {
  if mode == goal { none } else { permissions_in(goal) }
}
