import ./samples { Sketch, drawn_listing, drawn_tree, tree_of }

fn mark(found: Str, listing: Str) -> Mark {
  of(tree_of(found), tree_of(listing), Protection { tops: ["keep"] })
}

test "no two pairs of trees share a mark" {
  trees = ["", "a=1", "a=2", "b=1", "a=", "a/", "a/b=1", "a=1 b=2", "a=2 b=1"]
  var seen = Set<Text>()
  for found in trees {
    for listing in trees { expect seen.add(mark(found, listing)) }
  }
}

test "what a listing has in protected paths or in .mirror doesn't affect its mark" {
  expect mark("a=1", each("b=1 keep/k=2", "b=1 keep=3", "b=1 .mirror/a=1")) == mark("a=1", "b=1")
}

fn backwards(tree: Tree) -> Tree { Map.of(tree.keys().reversed(), path => (path, tree[path])) }

test "a mark changes just when a tree does, in whatever order" (
  before: List<Sketch>,
  after: List<Sketch>,
  extra: Sketch,
) {
  (found, listing) = (drawn_tree(before), drawn_listing(after))
  (found_now, listing_now) =
    each((drawn_tree([extra] + before), listing), (found, drawn_listing([extra] + after)))
  is_same = of(backwards(found_now), backwards(listing_now), Protection {})
    == of(found, listing, Protection {})
  expect is_same == (found_now == found and listing_now == listing)
}
