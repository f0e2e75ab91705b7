import system { FakeDisk }

with Fs, Disk, FileInfo, FileControl = FakeDisk.new()

test "a failure at the folder itself is given as a dot" {
  folder: Path = each("srv/copy", "srv/copy/", ".")
  root = io.Folder.open_or_create(folder)
  expect path_from_top(root, root.error("", :other).path) == "."
  expect path_from_top(root, root.error("srv/copy/x", :other).path) == "srv/copy/x"
}
