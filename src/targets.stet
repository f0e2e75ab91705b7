// Decides what the folder should hold, given a caller's listing and the protected paths.
import /share/layout
import /share/paths
import /share/protection { Protection }
import /share/trees { Tree }
import ./refusal { Refusal }

// Whether `tree` has what a mirror of `listing` should, and nothing else. `present` has the
// protected paths that exist.
pub spec fn is_mirror(tree: Tree, listing: Tree, protection: Protection, present: [Text]) -> Bool {
  opaque
  every path: Text {
    if listing.has(path) and is_mirrored(path, protection) {
      tree.get(path) == listing.get(path)
    } else if leads_to_any(path, present) {
      tree.get(path) == some(:folder)
    } else {
      not tree.has(path)
    }
  }
}

// This doesn't call `Protection.ignores`, so that the claims check it.
spec fn is_mirrored(path: Text, protection: Protection) -> Bool {
  not protection.covers(path) and not layout.is_own(path)
}

pub spec fn leads_to_any(folder: Text, others: [Text]) -> Bool {
  any other in others { leads_to(folder, other) }
}

// Whether `folder` is one of the folders above `path`.
spec fn leads_to(folder: [u8], path: [u8]) -> Bool {
  0 < folder.size < path.size and path[..folder.size] == folder and path[folder.size] == '/'
}

// `present` has the protected paths that exist. The folders above them stay, listed or not.
pub fn wanted_tree(listing: Tree, protection: Protection, present: [Text]) -> Tree {
  // **The tree that a run aims for.**
  claim if succeeds { is_mirror(result, listing, protection, present) }

  // No listing gets a file into a protected path, or in among the server's own.
  claim if succeeds {
    every path, node in result { node is :folder or is_mirrored(path, protection) }
  }

  // A listing is refused just when it has something else in place of a folder that has to stay.
  claim fails == any path, node in listing {
    node is not :folder and is_mirrored(path, protection) and leads_to_any(path, present)
  }

  var wanted = copy listing
  wanted.retain((path, _) => not protection.ignores(path))
  kept = present.flat_map(path => folders_above(path))
  prove every path: Text { kept.has(path) == leads_to_any(path, present) }
  for at, folder in kept {
    invariant every path: Text {
      if listing.has(path) and is_mirrored(path, protection) {
        wanted.get(path) == listing.get(path)
          and (not kept[..at].has(path) or listing.get(path) == some(:folder))
      } else if kept[..at].has(path) {
        wanted.get(path) == some(:folder)
      } else {
        not wanted.has(path)
      }
    }

    if wanted.get(folder) is some(node) and node is not :folder {
      fail Refusal { reason: :protected, detail: "{paths.to_wire(folder)} holds a protected path" }
    }

    wanted[folder] = :folder
  }

  wanted
}

// Whether two listings are for the same run.
pub fn is_same_listing(first: Tree, second: Tree, protection: Protection) -> Bool {
  // **What's ignored makes no difference.**
  claim result or any path: Text {
    is_mirrored(path, protection) and first.get(path) != second.get(path)
  }

  // Anything else does, apart from whether there's a folder above a protected path.
  claim if result {
    every path: Text {
      first.get(path) == second.get(path)
        or not is_mirrored(path, protection)
        or (first.has(path) != second.has(path) and protection.has_any_below(path))
    }
  }

  adds_nothing_to(first, second, protection) and adds_nothing_to(second, first, protection)
}

// Naming a protected path brings the folders above it into a listing, so those don't count either.
fn adds_nothing_to(listing: Tree, other: Tree, protection: Protection) -> Bool {
  named = protection.tops.filter(top => listing.has(top))
  listing.all((path, node) => {
    other.get(path) == node
      or protection.ignores(path)
      or (not other.has(path) and named.any(top => paths.is_above(path, top)))
  })
}

pub spec fn has_link_above(found: Tree, protection: Protection) -> Bool {
  any path, node in found { node is :special and leads_to_any(path, protection.tops) }
}

// Links aren't followed, so a protected path that's reached through one would vanish with the link.
pub fn refuse_links_above(found: Tree, protection: Protection) {
  claim fails == has_link_above(found, protection)

  for above in protection.tops.flat_map(path => folders_above(path)) {
    if found.get(above) == :special {
      fail Refusal {
        reason: :protected,
        detail: "{paths.to_wire(above)} is a link above a protected path",
      }
    }
  }
}

fn folders_above(path: Str) -> List<Text> {
  claim every folder: Text { result.has(folder) == leads_to(folder, path) }

  var folders = List<Text>(), above = paths.parent(path)
  while not above.is_empty() {
    invariant above.is_empty() or leads_to(above, path)
    invariant every folder: Text {
      folders.has(folder) == (leads_to(folder, path) and folder.size > above.size)
    }

    folders.push(above)
    above = paths.parent(above)
  }

  folders
}
