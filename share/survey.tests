import file_details
import system { FakeDisk }
import ./trees { Node }

with Fs, Disk, FileInfo, FileControl = FakeDisk.new()

fn file_of(bytes: Str) -> Node {
  :file(Content { size: bytes.size, checksum: sha256.sha256(bytes) })
}

test "a scan doesn't follow links, or open what's protected" {
  for path in ["top/d/a", "top/keep/b", "top/.mirror/c", "outside/e"] {
    Fs.files[path] = copy "1".bytes
  }

  file_details.make_symlink("../outside", "top/link")
  file_details.chmod("top/keep", 0)

  var checksums = Checksums()
  survey =
    scan(io.Folder.open_to_read("top"), Protection { tops: ["keep", "absent"] }, edit checksums)
  expect survey.tree
    == Map.of_pairs([("d", Node.folder), ("d/a", file_of("1")), ("link", Node.special)])
  expect survey.protected == ["keep"]
}

test "a second scan reads only the files that have changed" {
  Fs.files["top/a"] = copy "1".bytes
  Fs.files["top/b"] = copy "2".bytes
  root = io.Folder.open_to_edit("top")
  var checksums = Checksums()
  _ = scan(root, Protection {}, edit checksums)

  root.rename("a", "moved")
  root.open_to_write("b").add("2")
  file_details.chmod("top/moved", 0)
  expect scan(root, Protection {}, edit checksums).tree
    == Map.of_pairs([("moved", file_of("1")), ("b", file_of("22"))])
}

test "a second scan sees an edit that keeps the size, however soon it comes" {
  Fs.files["top/a"] = copy "1".bytes
  root = io.Folder.open_to_edit("top")
  var checksums = Checksums()
  _ = scan(root, Protection {}, edit checksums)

  Fs.time += 1
  root.open_to_write("a").write_at(0, "2")
  expect scan(root, Protection {}, edit checksums).tree == Map.of_pairs([("a", file_of("2"))])
}

test "a file that's edited while it's read has no checksum" {
  Fs.files["top/a"] = copy "1".bytes
  root = io.Folder.open_to_edit("top")
  expect read_through(root.open("a"), _ => root.open_to_write("a").add("2")) fails io.Error {
    reason: :changed,
    ..,
  }
}
