import ./samples { Sketch, drawn_listing, drawn_tree, tree_of }

fn report(found: Str, wanted: Str) -> Text {
  between(tree_of(found), tree_of(wanted)).map(change => Text(change.line().trim_end())).join(", ")
}

expect report("a=1 d/", "a=1 d/") == ""
expect report("a=1 b=2", "a=3 c=4") == "removed b, changed a, added c"
expect report("a=1 b=2", "a=2 b=1") == "moved b a, moved a b"
expect report("a=1", "a=1 b=1") == "copied a b"
expect report("a=1", "b=1 c=1") == "moved a b, copied a c"
expect report("a=1", "a=2 b=1") == "moved a b, added a"
expect report("a=1", "a/a=1") == "added a/, moved a a/a"
expect report("a/b=1", "a=1") == "removed a/, moved a/b a"

test "a file that a move overwrites is reported as removed" {
  expect report("a=1 b=2", "b=1") == "removed b, moved a b"
}

test "among equal files, a move keeps its name" {
  expect report("x/a=1 x/b=1 y/", "x/ y/b=1") == "removed x/a, moved x/b y/b"
}

test "the list says how to turn the old tree into the new" (before: [Sketch], after: [Sketch]) {
  (found, wanted) = (drawn_tree(before), drawn_listing(after))
  list = between(found, wanted)
  var tree = copy found
  for change in list {
    if change is :removed(path) | :removed_folder(path) | :moved(path, _) | :changed(path) {
      expect tree.swap_remove(path) is not none
    }
  }

  for change in list {
    match change {
      :removed(_) | :removed_folder(_) => {}
      :added_folder(path) => expect tree.put(path, :folder) is none
      :moved(from, to) | :copied(from, to) => expect tree.put(to, found[from]) is none
      :added(path) | :changed(path) => {
        expect not found.values().has(wanted[path])
        expect tree.put(path, wanted[path]) is none
      }
    }
  }

  expect tree == wanted
}

test "a resumed run keeps its list, and adds what others have changed since" {
  wanted = tree_of("a=2 b=1 c=3")
  earlier = between(tree_of("a=1 b=2 c=3"), wanted)
  cut_off = Report { changes: earlier }
  expect cut_off.updated(tree_of("b=1 c=3"), wanted).changes == earlier
  expect cut_off.updated(tree_of("b=1 c=4 d=5"), wanted).changes
    == earlier + [:removed("d"), :changed("c")]
}

test "a path is unlisted just when a resumed run would add a line" (
  before: [Sketch],
  now: [Sketch],
  after: [Sketch],
  is_settled: Bool,
) {
  wanted = drawn_listing(after)
  var earlier = Report { changes: between(drawn_tree(before), wanted) }
  if is_settled { earlier.settle() }
  found = each(drawn_tree(before), drawn_tree(now), wanted)
  expect (earlier.unlisted_path(found, wanted) is none)
    == (earlier.updated(found, wanted) == earlier)
}
