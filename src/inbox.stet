// Keeps new content among the server's own files until a plan moves it into the tree.
import codec
import file_details
import io
import /share/hashing { Checksums }
import /share/layout
import /share/paths
import /share/trees { Content, File, Tree }
import ./downloads { Download }
import ./journal
import ./modes { Details }
import ./refusal { Refusal }

fn name_of(content: Content) -> Text { "{codec.hex(content.checksum)}-{content.size}" }

// Returns the held files that are wanted. It removes the others, which an abandoned run left, so
// that they can't fill the disk.
pub fn keep_held(root: io.Folder, wanted: Tree, edit checksums: Checksums) -> Tree {
  claim if succeeds {
    every path, node in result { layout.is_own(path) and node is :file(_) }
  }

  // **Held content is kept.** A file is only removed once it's known to have no wanted content.
  claim before io.Folder.remove(_, path, _) {
    last Checksums.content_of(_, _, examined, _) returned content
      and examined == path
      and not trees.holds(wanted, content)
  }

  claim before io.Folder.remove_tree(_, path, _) {
    last io.Folder.list returned entries and any entry in entries {
      path == "{layout.held}/{entry.name}" and entry.stat.kind is not :file
    }
  }

  useful = trees.contents(wanted)
  var held = Tree()
  for entry in root.list(layout.held) {
    path = "{layout.held}/{entry.name}"

    // A step sets aside whatever has taken a file's place since the scan.
    if entry.stat.kind is not :file {
      root.remove_tree(path, durable: false)
      continue
    }

    content = checksums.content_of(root, path, entry.stat)
    if useful.has(content) {
      held[path] = :file(content)
    } else {
      root.remove(path, durable: false)
    }
  }

  held
}

// The contents that `keep_held` would choose from.
pub fn held_contents(root: io.Folder, edit checksums: Checksums) -> Set<Content> {
  var contents = Set<Content>()
  for entry in root.list(layout.held) {
    if entry.stat.kind is not :file { continue }
    contents.add(checksums.content_of(root, "{layout.held}/{entry.name}", entry.stat))
  }

  contents
}

// Returns a download for each missing file, which starts where the journal says that it left off.
pub fn find_downloads(root: io.Folder, missing: [File]) -> List<Download> {
  claim if succeeds { result.map(download => download.file) == missing }

  recorded = journal.progress()
  sizes = Map.of(root.list(layout.incoming), entry => (entry.name, entry.stat.size))
  missing.map(file => {
    name = name_of(file.content)
    if recorded.get(name) is some(received) and sizes.get(name) is some(size) and received <= size {
      Download { file, received }
    } else {
      Download { file }
    }
  })
}

// Finds the downloads, and removes whatever else earlier runs were writing.
pub fn start_downloads(root: io.Folder, missing: [File]) -> List<Download> {
  claim if succeeds { result.map(download => download.file) == missing }

  started = find_downloads(root, missing)
  resumed = Map.of(
    started.filter(download => download.received > 0),
    download => (name_of(download.file.content), download.received),
  )

  // This comes first, or the journal could vouch for a new file with an old one's name.
  journal.set_progress(resumed)
  for entry in root.list(layout.incoming) {
    path = "{layout.incoming}/{entry.name}"
    if resumed.get(entry.name) is some(received) {
      root.open_to_write(path, create: false).resize(received)
    } else {
      root.remove(path, durable: false)
    }
  }

  started
}

pub fn append(root: io.Folder, edit download: Download, bytes: [u8]) {
  file = root.open_to_write("{layout.incoming}/{name_of(download.file.content)}", durable: false)
  file.write_at(download.received, bytes)
  file.close()
  download.received += bytes.size
}

// Makes a batch safe from a power failure. Each complete file is checked against the listing, and
// then held. If one fails that check, the others are still kept.
pub fn confirm(root: io.Folder, batch: [Download], edit checksums: Checksums) {
  // **New files are checked.** A file is only held once it has been read back, and found to have
  // the content that it's named for.
  claim before io.Folder.rename(_, from, to, _, _) {
    any read_back(_, path, _) returned content {
      path == from and to == "{layout.held}/{name_of(content)}"
    }
  }

  var verified = List<Text>(), mismatch: Text? = none
  for download in batch.filter(download => download.is_complete()) {
    invariant every checked in verified {
      any read_back(_, path, _) returned content {
        path == "{layout.incoming}/{checked}" and checked == name_of(content)
      }
    }

    name = name_of(download.file.content)
    if read_back(root, "{layout.incoming}/{name}", edit checksums) == download.file.content {
      verified.push(name)
    } else {
      root.remove("{layout.incoming}/{name}", durable: false)
      mismatch = download.file.path
    }
  }

  root.sync_all(
    batch.map(download => "{layout.incoming}/{name_of(download.file.content)}") + [layout.incoming]
  )
  for name in verified {
    root.rename("{layout.incoming}/{name}", "{layout.held}/{name}", durable: false)
    checksums.follow("{layout.incoming}/{name}", "{layout.held}/{name}")
  }

  if not verified.is_empty() { root.sync_all([layout.held, layout.incoming]) }

  record_progress(batch)
  if mismatch is some(path) {
    fail Refusal { reason: :mismatch, detail: "{paths.to_wire(path)} isn't what was listed" }
  }
}

// This also creates an empty file, which has had no piece.
fn read_back(root: io.Folder, path: Str, edit checksums: Checksums) -> Content {
  claim if succeeds {
    last hashing.read_through returned content and content == result
  }

  checksums.measure(path, root.open_to_write(path, durable: false))
}

fn record_progress(batch: [Download]) {
  var progress = journal.progress()
  for download in batch {
    name = name_of(download.file.content)
    if download.is_complete() {
      progress.swap_remove(name)
    } else if download.received > 0 {
      progress[name] = download.received
    }
  }

  journal.set_progress(progress)
}

// What a file gets when the server creates it. A default ACL can override the umask, so this tries.
pub fn sample_new_file(root: io.Folder) -> Details {
  root.remove(layout.sample, durable: false)
  metadata = file_details.metadata_of(root.create_new(layout.sample, none))
  root.remove(layout.sample, durable: false)
  modes.details_of(metadata)
}
