// A mark stands for a pair of trees, so that a caller can approve just the run that they previewed.
import codec
import sha256 { Sha256 }
import /share/protection { Protection }
import /share/trees { Checksum, Tree }
import /share/wire { Mark }

// This takes the listing and not the wanted tree, which depends on the protected paths that exist.
pub fn of(found: Tree, listing: Tree, protection: Protection) -> Mark {
  codec.hex(sha256.sha256(concat([digest(found, protection), digest(listing, protection)])))
}

fn digest(tree: Tree, protection: Protection) -> Checksum {
  var hash = Sha256.new()
  for path in tree.keys().sorted() {
    if protection.ignores(path) { continue }

    // The size keeps a path from passing for several entries.
    hash.add("{path.size} {path} ")
    match tree[path] {
      :file(content) => hash.add("file {content.size} {codec.hex(content.checksum)}\n")
      :folder => hash.add("folder\n")
      :special => hash.add("special\n")
    }
  }

  hash.digest()
}
