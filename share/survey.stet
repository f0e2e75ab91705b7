// Reads a folder on disk into a Tree.
import io
import sha256 { Sha256 }
import system { FileTime }
import tasks
import ./layout
import ./protection { Protection }
import ./trees { Content, Node, Tree }

pub data Survey {
  tree: Tree = Map(),
  protected: List<Text> = [],  // the protected paths that exist, which aren't in the tree
}

// Doesn't follow links, open anything that's protected, or look at the server's own files.
pub fn scan(root: io.Folder, protection: Protection, edit checksums: Checksums) -> Survey {
  // Nothing that the walk meets is left out, apart from the server's own files.
  claim if succeeds {
    last io.Folder.walk returned entries and every entry in entries {
      if protection.covers(entry.name) {
        result.protected.has(entry.name)
      } else {
        layout.is_own(entry.name) or result.tree.has(entry.name)
      }
    }
  }

  // Each path is on the right side of the protection.
  claim if succeeds {
    every path, _ in result.tree { not protection.covers(path) and not layout.is_own(path) }
  }

  claim if succeeds {
    every path in result.protected { protection.covers(path) }
  }

  var survey = Survey {}
  for entry in root.walk(enter: path => not layout.is_own(path) and not protection.covers(path)) {
    if layout.is_own(entry.name) { continue }
    if protection.covers(entry.name) {
      survey.protected.push(entry.name)
      continue
    }

    survey.tree[entry.name] = checksums.node_of(root, entry)
  }

  survey
}

// The contents of the files that have been read. A run scans the folder several times, and this
// lets it read each file once, even if it's renamed. It isn't kept for the next run, since an edit
// can leave a file's size and time as they were.
pub type Checksums { known: Map<Version, Content> = Map() }

data Version { device: Int, inode: Int, size: Int, modified: FileTime }

fn version_of(stat: io.Stat) -> Version {
  Version { device: stat.device, inode: stat.inode, size: stat.size, modified: stat.modified }
}

pub fn Checksums.new() -> Checksums { Checksums {} }

pub fn Checksums.knows(self, stat: io.Stat) -> Bool { @known.has(version_of(stat)) }

// `entry` is from a walk of `root`.
pub fn Checksums.node_of(edit self, root: io.Folder, entry: io.Entry) -> Node {
  match entry.stat.kind {
    :file => :file(@content_of(root, entry.name, entry.stat))
    :folder => :folder
    :link | :pipe | :socket | :char_device | :block_device | :unknown => :special
  }
}

pub fn Checksums.content_of(edit self, root: io.Folder, path: Str, stat: io.Stat) -> Content {
  if @known.get(version_of(stat)) is some(content) { return content }
  @measure(root.open(path))
}

// Reads the file, even if it seems to be known.
pub fn Checksums.measure(edit self, file: io.File) -> Content {
  version = version_of(file.stat())
  content = read_through(file, _ => {})
  @known[version] = content
  content
}

// Notes what has just been written to a file.
pub fn Checksums.remember(edit self, file: io.File, content: Content) {
  @known[version_of(file.stat())] = content
}

// Passes the file to `use` in chunks, and returns what it held.
pub fn read_through(file: io.File, use: fn([u8]) fails io.Error) -> Content {
  claim never uses files except [io.File.read_with, io.File.fail_if_changed, use]

  var hash = Sha256.new(), size: Size = 0
  file.fail_if_changed(() => file.read_with(chunk => {
    if not tasks.yield_now() { fail file.error(:canceled) }
    hash.add(chunk)
    size += chunk.size
    use(chunk)
  }))

  Content { size, checksum: hash.digest() }
}
