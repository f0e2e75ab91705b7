// The list of changes that a run ends with. Each part of it compares two trees, so it never shows
// the steps or the temporary names between them.
import /share/paths { to_wire }
import /share/trees { Tree }
import ./matching

// `from` is always a path of the tree that was found, so one part's changes are simultaneous.
pub type Change =
  | removed(path: Text)
  | removed_folder(path: Text)
  | added_folder(path: Text)
  | moved(from: Text, to: Text)
  | copied(from: Text, to: Text)
  | changed(path: Text)
  | added(path: Text)

pub fn between(found: Tree, wanted: Tree) -> List<Change> {
  files = matching.match_files(found, wanted)
  moved_away = Set.of(files.moves.map(route => route.from))
  rewritten = Set.of(
    files.new
      .map(file => file.path)
      .filter(path => found.get(path) is some(:file(_)) and not moved_away.has(path))
  )

  var list = List<Change>()
  for path in trees.differing_paths(found, wanted) {
    if moved_away.has(path) or rewritten.has(path) { continue }
    list.push(if found[path] is :folder { :removed_folder(path) } else { :removed(path) })
  }

  for path in trees.differing_paths(wanted, found) {
    if wanted[path] is :folder { list.push(:added_folder(path)) }
  }

  for route in files.moves.sorted_by(route => route.to[..]) {
    list.push(:moved(route.from, route.to))
  }

  for route in files.copies { list.push(:copied(route.from, route.to)) }
  for file in files.new {
    list.push(if rewritten.has(file.path) { :changed(file.path) } else { :added(file.path) })
  }

  list
}

// A run's list so far. The steps for the first `settled` changes have all been carried out, and
// those for the others may be partly done.
pub data Report { changes: List<Change> = [], settled: Size = 0 } where settled <= changes.size

// Adds what it takes to turn `found` into `wanted`. A path whose step may be half done stays as
// it's listed. A difference anywhere else is someone else's edit, which the run has to undo too.
pub fn Report.updated(self, take found: Tree, take wanted: Tree) -> Report {
  claim if accounts_for(self, old found, old wanted) { result == self }

  listed = @unsettled_paths()
  for at, path in listed {
    invariant every other: Text {
      if listed[..at].has(other) {
        not found.has(other) and not wanted.has(other)
      } else {
        found.get(other) == (old found).get(other) and wanted.get(other) == (old wanted).get(other)
      }
    }

    found.swap_remove(path)
    wanted.swap_remove(path)
  }

  if found == wanted { return self }
  Report { changes: @changes + between(found, wanted), settled: @settled }
}

// Whether the trees differ only where a step may be half done.
pub spec fn accounts_for(report: Report, found: Tree, wanted: Tree) -> Bool {
  every path: Text {
    found.get(path) == wanted.get(path) or report.unsettled_paths().has(path)
  }
}

// A path that `updated` would add a line for.
pub fn Report.unlisted_path(self, found: Tree, wanted: Tree) -> Text? {
  claim if result is none { accounts_for(self, found, wanted) }

  listed = Set.of(@unsettled_paths())
  for path in trees.differing_paths(found, wanted) + trees.differing_paths(wanted, found) {
    if not listed.has(path) { return path }
  }

  none
}

fn Report.unsettled_paths(self) -> List<Text> {
  @changes[@settled..].flat_map(change => change.altered_paths())
}

pub fn Report.settle(edit self) { @settled = @changes.size }

fn Change.altered_paths(self) -> List<Text> {
  match self {
    :moved(from, to) => [from, to]
    :removed(path)
      | :removed_folder(path)
      | :added_folder(path)
      | :copied(_, path)
      | :changed(path)
      | :added(path) => [path]
  }
}

pub fn Change.line(self) -> Text {
  match self {
    :removed(path) => "removed {to_wire(path)}\n"
    :removed_folder(path) => "removed {to_wire(path)}/\n"
    :added_folder(path) => "added {to_wire(path)}/\n"
    :moved(from, to) => "moved {to_wire(from)} {to_wire(to)}\n"
    :copied(from, to) => "copied {to_wire(from)} {to_wire(to)}\n"
    :changed(path) => "changed {to_wire(path)}\n"
    :added(path) => "added {to_wire(path)}\n"
  }
}
