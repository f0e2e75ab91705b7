// Reads the caller's folder as it stood at one moment. The server removes whatever isn't listed, so
// a file mustn't slip through by being renamed meanwhile.
import io
import system { FileTime }
import /share/hashing { Checksums }
import /share/layout
import /share/trees { Tree }

pub data FolderChanged {}

FolderChanged is Shown {
  fn text(self) -> LogLine { "the folder changed while it was being read, so try again" }
}

pub fn read(root: io.Folder) -> Tree {
  // A walk takes time, so it only shows one moment if the next walk agrees with it.
  outline = Outline(root)
  outline.confirm(root)

  var checksums = Checksums(), tree = Tree(), is_in_doubt = false
  for entry in outline.entries {
    tree[entry.name] = checksums.node_of(root, entry) catch e { fail_to_read(e) }
    if entry.stat.kind is :file and not checksums.knows(entry.name, entry.stat) {
      is_in_doubt = true
    }
  }

  // Another file may have taken a name since. But it may just have been edited, and some disks
  // renumber files that nobody has touched.
  if is_in_doubt { outline.confirm(root) }
  tree
}

// Fails for a path that a walk has found.
pub fn fail_to_read(failure: io.Error) -> never {
  if failure.reason is :missing | :not_folder | :is_folder | :not_file | :link {
    fail FolderChanged {}
  }

  fail failure
}

data Outline { modified: FileTime?, entries: List<io.Entry> }

fn Outline.new(root: io.Folder) -> Outline {
  modified = root.stat()?.modified
  var entries = root.walk(enter: path => not layout.is_own(path)) catch e { fail_to_read(e) }
  entries.retain(entry => not layout.is_own(entry.name))
  Outline { modified, entries }
}

fn Outline.confirm(self, root: io.Folder) {
  now = Outline(root)
  if now.modified != @modified or now.entries.size != @entries.size { fail FolderChanged {} }
  for i, entry in @entries {
    if not is_in_place(entry, now.entries[i]) { fail FolderChanged {} }
  }
}

// A rename changes the times of the folders that it leaves and enters, even if it's then undone.
// An edit to a file isn't a rename.
fn is_in_place(before: io.Entry, now: io.Entry) -> Bool {
  if before.name != now.name or before.stat.kind != now.stat.kind { return false }
  has_same_time = before.stat.modified == now.stat.modified
  if before.stat.kind is :folder { return has_same_time }
  before.stat.is_same_file(now.stat) or (has_same_time and before.stat.size == now.stat.size)
}
