import ./samples { tree_of }

fn wanted(listing: Str, present: [Text]) -> Tree {
  wanted_tree(tree_of(listing), Protection { tops: ["a/b/keep"] }, present)
}

expect wanted("a/b/keep/x=1 a/b/keeper=2 .mirror/held/1=3", []) == tree_of("a/b/keeper=2")

test "the folders above a protected path stay only if it exists" {
  expect wanted("c=1", ["a/b/keep"]) == tree_of("a/b/ c=1")
  expect wanted("a=1", []) == tree_of("a=1")
  expect wanted(each("a=1", "a/b=1"), ["a/b/keep"]) fails Refusal { reason: :protected, .. }
}

test "a link above a protected path stops the run" {
  var found = tree_of("a/")
  found["a/b"] = :special
  refuse_links_above(found, Protection { tops: ["a/keep"] })
  expect refuse_links_above(found, Protection { tops: ["a/b/keep"] }) fails Refusal {
    reason: :protected,
    ..,
  }
}

fn is_same(first: Str, second: Str) -> Bool {
  is_same_listing(tree_of(first), tree_of(second), Protection { tops: ["a/b/keep"] })
}

test "a folder above a protected path only tells listings apart if it's listed for its own sake" {
  expect is_same("c=1 a/b/keep/x=1", each("c=1", "c=1 a/", "c=1 a/b/", "c=1 a/b/keep=2"))
  expect not is_same("c=1 a/b/keep/x=1", each("c=2", "c=1 a=1", "c=1 a/b=1", "c=1 a/b/keeper/"))
  expect not is_same("c=1 a/b/", "c=1")
}
