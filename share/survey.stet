// Reads a folder on disk into a Tree.
import file_details
import io
import sha256
import system { FileTime }
import ./hashing { Checksums }
import ./layout
import ./protection { Protection }
import ./trees { Content, Node, Tree }

pub data Survey {
  tree: Tree = Map(),
  protected: List<Text> = [],  // the protected paths that exist, which aren't in the tree
}

// Doesn't follow links, open anything that's protected, or look at the server's own files.
pub fn scan(root: io.Folder, protection: Protection, edit checksums: Checksums) -> Survey {
  // Nothing that the walk meets is left out, apart from the server's own files.
  claim if succeeds {
    last io.Folder.walk returned entries and every entry in entries {
      if protection.covers(entry.name) {
        result.protected.has(entry.name)
      } else {
        layout.is_own(entry.name) or result.tree.has(entry.name)
      }
    }
  }

  // Each path is on the right side of the protection.
  claim if succeeds {
    every path, _ in result.tree { not protection.covers(path) and not layout.is_own(path) }
  }

  claim if succeeds {
    every path in result.protected { protection.covers(path) }
  }

  checksums.begin_scan()
  var survey = Survey {}
  for entry in root.walk(enter: path => not protection.ignores(path)) {
    if not protection.ignores(entry.name) {
      survey.tree[entry.name] = checksums.node_of(root, entry)
    } else if protection.covers(entry.name) {
      survey.protected.push(entry.name)
    }
  }

  checksums.end_scan(survey.tree)
  survey
}
