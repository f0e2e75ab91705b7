// Works out where each wanted file can come from, by comparing contents.
import /share/paths
import /share/trees { Content, File, Tree }

pub data Route { from: Text, to: Text, content: Content }

// Each wanted file that isn't in place yet is in one of these lists.
pub data Matching {
  moves: List<Route>,   // from a file that isn't wanted where it is, which moves at most once
  copies: List<Route>,  // from a file that stays, or that moves somewhere else
  new: List<File>,      // No file has this content.
}

// What a list of changes says. A plan has more to go by, so it asks `moves.choose`.
pub fn match_files(found: Tree, wanted: Tree) -> Matching {
  var pool = Pool(found, wanted)
  pool.pair_by_content()
  pool.into_matching(found)
}

// The moves that have been chosen so far, and the files that they leave, in order of path.
pub data Pool {
  moves: List<Route> = [],
  leaving: List<File> = [],   // These aren't wanted where they are.
  arriving: List<File> = [],  // These are wanted, and aren't in place.
}

pub fn Pool.new(tree: Tree, wanted: Tree) -> Pool {
  Pool { leaving: differing_files(tree, wanted), arriving: differing_files(wanted, tree) }
}

pub fn Pool.add_moves(edit self, take chosen: List<Route>) {
  if chosen.is_empty() { return }
  drop_paths(edit @leaving, chosen.map(route => route.from))
  drop_paths(edit @arriving, chosen.map(route => route.to))
  @moves.append(chosen)
}

// Among files with the same content, one that keeps its name is likeliest to be the one that moved.
pub fn Pool.pair_by_content(edit self) {
  @moves.append(pair_up(edit @leaving, edit @arriving, paths.name))
  @moves.append(pair_up(edit @leaving, edit @arriving, _ => ""))
}

// A file that no move brings is a copy, if `tree` has its content.
pub fn Pool.into_matching(take self, tree: Tree) -> Matching {
  var matching = Matching { moves: take @moves, copies: [], new: [] }
  sources = first_paths(tree)
  for file in take @arriving {
    if sources.get(file.content) is some(from) {
      matching.copies.push(Route { from, to: file.path, content: file.content })
    } else {
      matching.new.push(file)
    }
  }

  matching
}

fn differing_files(tree: Tree, other: Tree) -> List<File> {
  trees.differing_paths(tree, other).filter_map(path => {
    :file(content) = tree[path] else return none
    File { path, content }
  })
}

fn drop_paths(edit files: List<File>, taken: [Text]) {
  dropped = Set.of(taken)
  files.retain(file => not dropped.has(file.path))
}

// Pairs files that have the same content and label, in order, and takes them out of both lists.
fn pair_up(
  edit leaving: List<File>,
  edit arriving: List<File>,
  label: fn(Str) -> Text,
) -> List<Route> {
  var waiting = Map<(Content, Text), List<Text>>()
  for _, file in reverse leaving {
    waiting.get_or_insert((file.content, label(file.path)), []).push(file.path)
  }

  var routes = List<Route>(), unpaired = List<File>(), paired = Set<Text>()
  for file in arriving {
    if edit waiting.get((file.content, label(file.path))) is some(queue)
        and queue.pop() is some(from) {
      paired.add(from)
      routes.push(Route { from, to: file.path, content: file.content })
    } else {
      unpaired.push(file)
    }
  }

  arriving = unpaired
  leaving.retain(file => not paired.has(file.path))
  routes
}

// The first path, in sorted order, that has each content.
fn first_paths(tree: Tree) -> Map<Content, Text> {
  var first = Map<Content, Text>()
  for path, node in tree {
    :file(content) = node else continue
    edit earliest = first.get_or_insert(content, path)
    if path < earliest { earliest = path }
  }

  first
}
