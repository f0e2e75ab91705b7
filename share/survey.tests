import file_details
import sha256
import system { FakeDisk, FileTime }
import ./trees { Content, Node }

with Fs, Disk, FileInfo, FileControl = FakeDisk.new()

fn file_of(bytes: Str) -> Node {
  :file(Content { size: bytes.size, checksum: sha256.sha256(bytes) })
}

test "a scan doesn't follow links, or open what's protected" {
  for path in ["top/d/a", "top/keep/b", "top/.mirror/c", "outside/e"] {
    Fs.files[path] = copy "1".bytes
  }

  file_details.make_symlink("../outside", "top/link")
  file_details.chmod("top/keep", 0)

  var checksums = Checksums()
  survey =
    scan(io.Folder.open_to_read("top"), Protection { tops: ["keep", "absent"] }, edit checksums)
  expect survey.tree
    == Map.of_pairs([("d", Node.folder), ("d/a", file_of("1")), ("link", Node.special)])
  expect survey.protected == ["keep"]
}

test "a second scan reads only the files that have changed" {
  Fs.files["top/a"] = copy "1".bytes
  Fs.files["top/b"] = copy "2".bytes
  root = io.Folder.open_to_edit("top")
  var checksums = Checksums()
  _ = scan(root, Protection {}, edit checksums)

  root.rename("a", "moved")
  checksums.follow("a", "moved")
  root.open_to_write("b").add("2")
  file_details.chmod("top/moved", 0)
  expect scan(root, Protection {}, edit checksums).tree
    == Map.of_pairs([("moved", file_of("1")), ("b", file_of("22"))])
}

test "a second scan sees an edit that keeps the size, however soon it comes" {
  Fs.files["top/a"] = copy "1".bytes
  root = io.Folder.open_to_edit("top")
  var checksums = Checksums()
  _ = scan(root, Protection {}, edit checksums)

  Fs.time += 1
  root.open_to_write("a").write_at(0, "2")
  expect scan(root, Protection {}, edit checksums).tree == Map.of_pairs([("a", file_of("2"))])
}

type Name = a | b | c | d
type Filling = one | two | six  // all of one size

// To a scan, `reuse` is like deleting a file and restoring another that gets its inode number.
type Edit = restore(Name, Filling) | reuse(Name, Name, Filling) | link(Name, Name) | remove(Name)

fn Edit.make(self, root: io.Folder) {
  match self {
    :restore(name, filling) => {
      root.remove(name.name)
      write_with_old_time(root, name, filling)
    }
    :reuse(from, to, filling) => {
      metadata = file_details.metadata_in(root, from.name) else return
      root.rename(from.name, to.name)
      if metadata.links == 1 { write_with_old_time(root, to, filling) }
    }
    :link(from, to) => if root.exists(from.name) and not root.exists(to.name) {
      file_details.make_hard_link("top/{from.name}", "top/{to.name}")
    }
    :remove(name) => root.remove(name.name)
  }
}

fn write_with_old_time(root: io.Folder, name: Name, filling: Filling) {
  root.open_to_write(name.name).write_at(0, filling.name)
  file_details.set_metadata(root, name.name, modified: FileTime.from_seconds(0))
}

test "however alike files look, a scan is right at each path that doesn't look as it did" (
  rounds: [[Edit; 4]; 4],
) {
  root = io.Folder.open_or_create("top")
  for name in Name.all { write_with_old_time(root, name, :one) }
  var checksums = Checksums(), earlier = List<io.Entry>()
  for edits in rounds {
    for change in edits { change.make(root) }
    tree = scan(root, Protection {}, edit checksums).tree
    entries = root.list()
    for entry in entries {
      if earlier.has(entry) { continue }  // An edit that keeps the size and time can be missed.
      expect tree[entry.name] == file_of(root.read_text(entry.name))
    }

    earlier = entries
  }
}
