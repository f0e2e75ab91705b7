import system { FakeDisk }

with Fs, Disk, FileInfo, FileControl = FakeDisk.new()

test "a file that's edited while it's read has no checksum" {
  Fs.files["top/a"] = copy "1".bytes
  root = io.Folder.open_to_edit("top")
  expect read_through(root.open("a"), _ => root.open_to_write("a").add("2")) fails io.Error {
    reason: :changed,
    ..,
  }
}
