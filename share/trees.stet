// What a folder holds, as a plain value.

pub type Checksum = [u8; 32]  // SHA-256

// Two files with the same Content are taken to have the same bytes.
pub data Content { size: Size, checksum: Checksum }

// `special` is a link, a pipe or a device, which a caller can't list.
pub type Node = file(Content) | folder | special

// Everything below a folder, by its path. The folders above each path are in it too.
//
// The server names three of them. `found` is what a scan found, and `wanted` is what a run aims
// for.
// The `stock` is what it has to work with: all that was found, and the files that are held.
pub type Tree = Map<Text, Node>

pub data File { path: Text, content: Content }

// The paths of `tree` at which `other` has something else, or nothing. They're sorted, so a folder
// comes before what's in it.
pub fn differing_paths(tree: Tree, other: Tree) -> List<Text> {
  claim every path, node in tree { other.get(path) == node or result.has(path) }

  var differing = List<Text>()
  for path, node in tree {
    if other.get(path) != node { differing.push(path) }
  }

  differing.sort()
  differing
}

pub spec fn holds(tree: Tree, content: Content) -> Bool {
  any _, node in tree { node == :file(content) }
}

pub fn contents(tree: Tree) -> Set<Content> {
  claim every _, node in tree {
    if node is :file(content) { result.has(content) }
  }

  claim every content in result {
    any _, node in tree { node == :file(content) }
  }

  var distinct = Set<Content>()
  for _, node in tree {
    if node is :file(content) { distinct.add(content) }
  }

  distinct
}
