// Small trees for tests.
import sha256
import /share/layout
import /share/protection { Protection }
import /share/trees { Content, Node, Tree }
import ./changes { Report }
import ./listing { Listing }
import ./modes { Details, Mode, Modes }
import ./moves
import ./origins { Origins }
import ./plans { Plan }

pub fn content_of(bytes: [u8]) -> Content {
  Content { size: bytes.size, checksum: sha256.sha256(bytes) }
}

// Reads a tree such as "a=1 b/c=2 empty/", where each file's bytes follow its path.
pub fn tree_of(text: Str) -> Tree {
  var listing = Listing()
  for word in text.words() {
    (path, bytes) = word.cut('=')
    node: Node = if bytes is some(given) { :file(content_of(given)) } else { :folder }
    listing.add(path.trim_suffix("/"), node) catch e { panic("{e.detail}") }
  }

  listing.tree
}

// Generated trees have few names and few contents, so that two of them overlap in many ways.
pub type Name = a | b | c
pub type Kind = one | two | three | four | folder | special
pub data Sketch { top: Name, middle: Name?, bottom: Name?, kind: Kind }

// Leaves out each sketch that contradicts an earlier one.
pub fn drawn_tree(sketches: [Sketch]) -> Tree {
  var listing = Listing()
  for sketch in sketches {
    var path: Text = sketch.top.name
    if sketch.middle is some(middle) {
      path.add("/{middle.name}")
      if sketch.bottom is some(bottom) { path.add("/{bottom.name}") }
    }

    node: Node = match sketch.kind {
      :folder => :folder
      :special => :special
      else => :file(content_of(sketch.kind.name))
    }

    var extended = copy listing
    extended.add(path, node) catch _ { continue }
    listing = extended
  }

  listing.tree
}

// The same, without what a caller can't list.
pub fn drawn_listing(sketches: [Sketch]) -> Tree {
  drawn_tree(sketches.filter(sketch => sketch.kind is not :special))
}

// No drawn tree has these protected paths, but it may have a file above one.
pub fn each_protection() -> Protection {
  each(Protection {}, Protection { tops: ["a/keep", "b/c/keep"] })
}

// The tree as it is once the content that it lacks has been fetched.
pub fn with_new_content_held(take tree: Tree, wanted: Tree) -> Tree {
  for i, node in wanted.values() {
    if node is :file(_) and not tree.values().has(node) { tree["{layout.held}/{i}"] = node }
  }

  tree
}

const new_file = Details { mode: 0o644, owner: 1000, hard_links: 1 }

// Each file of the stock is like a new one, apart from the modes that are given.
pub fn modes_of(stock: Tree, wanted: Tree, given: [(Text, Mode)] = []) -> Modes {
  chosen = Map.of_pairs(given)
  var details = Map<Text, Details>()
  for path, node in stock {
    if node is :file(_) and wanted.get(path) != node {
      details[path] = Details { ..new_file, mode: chosen.get(path) else new_file.mode }
    }
  }

  Modes { files: details, new_file }
}

pub table Access | mode: Mode | owner: Int | hard_links: Int {
  usual          | 0o644      | 1000       | 1
  secret         | 0o600      | 1000       | 1
  script         | 0o755      | 1000       | 1
  set_user       | 0o4755     | 1000       | 1
  linked         | 0o640      | 1000       | 2
  foreign        | 0o664      | 1001       | 1
}

// Gives the stock's files these details in turn.
pub fn drawn_modes(stock: Tree, wanted: Tree, accesses: [Access; 8]) -> Modes {
  var drawn = modes_of(stock, wanted)
  for i, path in drawn.files.keys() {
    access = accesses[i % 8]
    drawn.files[path] = Details {
      mode: access.mode,
      owner: access.owner,
      hard_links: access.hard_links,
    }
  }

  drawn
}

// The list that a fresh run has. It's from the tree that was found, without the held files.
pub fn report_of(stock: Tree, wanted: Tree) -> Report {
  var found = copy stock
  found.retain((path, _) => not layout.is_own(path))
  Report { changes: changes.between(found, wanted) }
}

// A resumed run's list may also name none of the moves that are left, if others have made edits.
pub fn each_report(stock: Tree, wanted: Tree) -> Report {
  each(report_of(stock, wanted), Report {})
}

// Plans as the server does.
pub fn plan_for(
  stock: Tree,
  wanted: Tree,
  protection: Protection,
  known: Modes,
  report: Report,
  set_aside: Origins = Origins(),
) -> Plan {
  files = moves.choose(stock, wanted, protection, known, report, set_aside)
  plans.make(stock, wanted, protection, known, files)
}
