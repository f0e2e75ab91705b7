import /share/trees { Content }

fn file(size: Size) -> Node { :file(Content { size, checksum: [0; 32] }) }

test "the folders above a path needn't be listed, and may be" {
  var listing = Listing()
  listing.add("a/b/c", file(1))
  listing.add("a", :folder)
  expect listing.tree.keys().sorted() == ["a", "a/b", "a/b/c"]
  expect listing.tree.get("a/b") == :folder
}

test "a path can't be two things" {
  var listing = Listing()
  listing.add("a/b", file(1))
  expect listing.add(each("a", "a/b", "a/b/c/d"), file(2)) fails Refusal { reason: :conflict, .. }
}

test "folders count toward the quota" {
  var listing = Listing(each(Quota { paths: 3 }, Quota { path_bytes: 9 }))
  listing.add("a/b/c", file(1))
  expect listing.add("d", :folder) fails Refusal { reason: :large, .. }
}
