// Decides what the folder should hold, given a caller's listing and the protected paths.
import /share/layout
import /share/paths
import /share/protection { Protection }
import /share/trees { Tree }
import ./refusal { Refusal }

// `present` has the protected paths that exist. The folders above them stay, listed or not.
pub fn wanted_tree(listing: Tree, protection: Protection, present: [Text]) -> Tree {
  // All that's listed is wanted, unless it's protected or the server's own.
  claim if succeeds {
    every path, node in listing {
      protection.covers(path) or layout.is_own(path) or result.get(path) == node
    }
  }

  // Nothing else is wanted, except for folders.
  claim if succeeds {
    every path, node in result { node is :folder or listing.get(path) == node }
  }

  var wanted = copy listing
  wanted.retain((path, _) => not protection.covers(path) and not layout.is_own(path))
  for folder in present.flat_map(path => folders_above(path)) {
    if wanted.get(folder) is some(node) and node is not :folder {
      fail Refusal { reason: :protected, detail: "{paths.to_wire(folder)} holds a protected path" }
    }

    wanted[folder] = :folder
  }

  wanted
}

// Links aren't followed, so a protected path that's reached through one would vanish with the link.
pub fn refuse_links_above(found: Tree, protection: Protection) {
  for above in protection.tops.flat_map(path => folders_above(path)) {
    if found.get(above) == :special {
      fail Refusal {
        reason: :protected,
        detail: "{paths.to_wire(above)} is a link above a protected path",
      }
    }
  }
}

fn folders_above(path: Str) -> List<Text> {
  var folders = List<Text>(), above = paths.parent(path)
  while not above.is_empty() {
    folders.push(above)
    above = paths.parent(above)
  }

  folders
}
