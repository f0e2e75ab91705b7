// Builds the tree that a caller lists, one line at a time.
import /share/paths
import /share/trees { Node, Tree }
import ./refusal { Refusal }

// These bound the memory that one caller can take. The folders above a listed path count too.
pub data Quota { paths: Size = 1_000_000, path_bytes: Size = 128 << 20 }

pub type Listing { pub readonly tree: Tree = Map(), quota: Quota, path_bytes: Size = 0 }

pub fn Listing.new(quota: Quota = Quota {}) -> Listing { Listing { quota } }

// Adds a path and the folders above it. A repeat is harmless, unless it says something else.
pub fn Listing.add(edit self, path: Str, node: Node) {
  claim if succeeds { @tree.get(path) == node }

  // What was listed earlier stays as it is, and only the folders above the path are added with it.
  claim every other: Text {
    if (old @tree).has(other) { @tree.get(other) == (old @tree).get(other) }
  }

  claim every other, added in @tree {
    (old @tree).has(other) or other == path or (added is :folder and paths.is_within(path, other))
  }

  var place = path, is_new = @add_one(path, node)
  while is_new and place.has('/') {
    invariant paths.is_within(path, place)

    place = paths.parent(place)
    is_new = @add_one(place, :folder)
  }
}

// Returns whether the path is new.
fn Listing.add_one(edit self, path: Str, node: Node) -> Bool {
  if @tree.get(path) is some(listed) {
    if listed == node { return false }
    fail Refusal { reason: :conflict, detail: "{paths.to_wire(path)} is listed as two things" }
  }

  if @tree.size >= @quota.paths or path.size > @quota.path_bytes - @path_bytes {
    detail = "the limit is {@quota.paths} paths, of {@quota.path_bytes} bytes in all"
    fail Refusal { reason: :large, detail }
  }

  @path_bytes += path.size
  @tree[path] = node
  true
}
