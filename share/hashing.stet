// Reads files to find their contents, and remembers what it has read.
import file_details
import io
import sha256 { Sha256 }
import system { FileTime }
import tasks
import unix
import ./layout
import ./trees { Content, File, Node, Tree }

// The contents of the files that have been read. A run scans the folder several times, and this
// lets it read each file once. It isn't kept for the next run, since an edit can leave a file's
// size and time as they were.
pub type Checksums {
  // By the path where each was read or put. Anywhere else, the same version may be a new file that
  // got a deleted one's inode number.
  known: Map<Text, Reading> = Map(),

  // Where the latest scan read each file that has several names.
  linked: Map<Version, File> = Map(),
}

data Version { device: Int, inode: Int, size: Int, modified: FileTime }
data Reading { version: Version, content: Content }

fn version_of(stat: io.Stat) -> Version {
  Version { device: stat.device, inode: stat.inode, size: stat.size, modified: stat.modified }
}

fn version_in(metadata: unix.Metadata) -> Version {
  unix.Metadata { device, inode, size, modified, .. } = metadata
  Version { device, inode, size, modified }
}

pub fn Checksums.new() -> Checksums { Checksums {} }

pub fn Checksums.begin_scan(edit self) { @linked.clear() }

// A file that turns up later where this scan found none isn't the one that was read there.
pub fn Checksums.end_scan(edit self, found: Tree) {
  @known.retain((path, _) => found.get(path) is some(:file(_)) or layout.is_own(path))
}

pub fn Checksums.knows(self, path: Str, stat: io.Stat) -> Bool {
  @known.get(path)?.version == version_of(stat)
}

// `entry` is from a walk of `root`.
pub fn Checksums.node_of(edit self, root: io.Folder, entry: io.Entry) -> Node {
  match entry.stat.kind {
    :file => :file(@content_of(root, entry.name, entry.stat))
    :folder => :folder
    :link | :pipe | :socket | :char_device | :block_device | :unknown => :special
  }
}

pub fn Checksums.content_of(edit self, root: io.Folder, path: Str, stat: io.Stat) -> Content {
  if @known.get(path) is some(reading) and reading.version == version_of(stat) {
    return reading.content
  }

  file = root.open(path)
  metadata = file_details.metadata_of(file)
  version = version_in(metadata)
  content = @content_of_twin(root, version) else read_through(file, _ => {})
  if metadata.links > 1 { @linked[version] = File { path, content } }
  @known[path] = Reading { version, content }
  content
}

// What this scan read under another name of an open file. No other file can get an open one's inode
// number, so one that has it now is the same file.
fn Checksums.content_of_twin(self, root: io.Folder, version: Version) -> Content? {
  twin = try @linked.get(version)
  metadata = try file_details.metadata_in(root, twin.path)
  if version_in(metadata) == version { twin.content } else { none }
}

// Reads the file that's open at `path`, even if it seems to be known.
pub fn Checksums.measure(edit self, path: Str, file: io.File) -> Content {
  version = version_of(file.stat())
  content = read_through(file, _ => {})
  @known[path] = Reading { version, content }
  content
}

// Notes what has just been written to the file that's open at `path`.
pub fn Checksums.remember(edit self, path: Str, file: io.File, content: Content) {
  @known[path] = Reading { version: version_of(file.stat()), content }
}

// Notes that the run itself has renamed a file.
pub fn Checksums.follow(edit self, from: Str, to: Str) {
  if @known.swap_remove(from) is some(reading) { @known[to] = reading } else { @forget(to) }
}

pub fn Checksums.forget(edit self, path: Str) { @known.swap_remove(path) }

// Passes the file to `use` in chunks, and returns what it held.
pub fn read_through(file: io.File, use: fn([u8]) fails io.Error) -> Content {
  claim never uses files except [io.File.read_with, io.File.fail_if_changed, use]

  var hash = Sha256.new(), size: Size = 0
  file.fail_if_changed(() => file.read_with(chunk => {
    if not tasks.yield_now() { fail file.error(:canceled) }
    hash.add(chunk)
    size += chunk.size
    use(chunk)
  }))

  Content { size, checksum: hash.digest() }
}
