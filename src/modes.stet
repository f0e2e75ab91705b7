// Decides which mode a file has to have before a step puts it in its place.
import file_details
import io
import tasks
import unix
import /share/trees { Tree }
import ./matching { Route }
import ./origins { noted_mode }

pub type Mode = Int where 0 <= it <= 0o7777

// A mode without its set-user-ID, set-group-ID and sticky bits.
pub type Permissions = Int where 0 <= it <= 0o777

pub fn permissions_in(mode: Mode) -> Permissions { mode % 0o1000 }

pub fn has_special_bit(mode: Mode) -> Bool { mode != permissions_in(mode) }

const root_user = 0

pub data Details { mode: Mode, owner: Int, hard_links: Int }

pub fn details_of(metadata: unix.Metadata) -> Details {
  Details { mode: metadata.mode, owner: metadata.user, hard_links: metadata.links }
}

// Completes a scan, for the files of `tree` that aren't wanted where they are. It leaves out one
// that has gone meanwhile.
pub fn read_details(root: io.Folder, tree: Tree, wanted: Tree) -> Map<Text, Details> {
  var details = Map<Text, Details>()
  for path, node in tree {
    if node is not :file(_) or wanted.get(path) == node { continue }
    if not tasks.yield_now() { fail root.error(path, :canceled) }
    if file_details.metadata_in(root, path) is some(metadata) and metadata.kind is :file {
      details[path] = details_of(metadata)
    }
  }

  details
}

pub data Modes {
  files: Map<Text, Details>,  // of the files that may be moved or overwritten, held ones included
  new_file: Details,

  // What cut-off steps were going to end with. They may have emptied a path, or changed the mode of
  // a held file that a new plan sends elsewhere.
  promised: Map<Text, Mode> = Map(),
}

// A file that has no details is a copy that the steps make.
pub fn Modes.mode_of(self, path: Str) -> Mode { (@files.get(path) else @new_file).mode }

// The mode that any file has to have at this path, if there is one.
pub fn Modes.required_at(self, path: Str) -> Mode? {
  if @files.get(path) is some(file) { permissions_in(file.mode) } else { @promised.get(path) }
}

// No step grants a special bit, since the file that got it might have a different owner.
pub fn Modes.allows(self, path: Str, mode: Mode?) -> Bool {
  required = @required_at(path) else return true
  mode == required or mode == permissions_in(required)
}

// The permissions to give a file that's renamed, or none if it's right as it is.
pub fn Modes.change_for_rename(self, route: Route) -> Permissions? {
  change(@files.get(route.from)?.mode, try (@required_at(route.to) else noted_mode(route.from)))
}

// Whether a file needs other permissions, and can't be given them. Any other name for it would show
// them too, and only root may change a file that's someone else's.
pub fn Modes.forbids_rename(self, route: Route) -> Bool {
  file = @files.get(route.from) else return false
  may_change =
    file.hard_links <= 1 and (@new_file.owner == root_user or @new_file.owner == file.owner)
  not may_change and @change_for_rename(route) is not none
}

pub fn Modes.change_for_copy(self, route: Route) -> Permissions? {
  change(@new_file.mode, try @required_at(route.to))
}

fn change(mode: Mode?, goal: Mode) -> Permissions? {
  if mode == goal { none } else { permissions_in(goal) }
}
