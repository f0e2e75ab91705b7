import ./samples { tree_of }

fn wanted(listing: Str, present: [Text]) -> Tree {
  wanted_tree(tree_of(listing), Protection { tops: ["a/b/keep"] }, present)
}

expect wanted("a/b/keep/x=1 a/b/keeper=2 .mirror/held/1=3", []) == tree_of("a/b/keeper=2")

test "the folders above a protected path stay only if it exists" {
  expect wanted("c=1", ["a/b/keep"]) == tree_of("a/b/ c=1")
  expect wanted("a=1", []) == tree_of("a=1")
  expect wanted(each("a=1", "a/b=1"), ["a/b/keep"]) fails Refusal { reason: :protected, .. }
}

test "a link above a protected path stops the run" {
  var found = tree_of("a/")
  found["a/b"] = :special
  refuse_links_above(found, Protection { tops: ["a/keep"] })
  expect refuse_links_above(found, Protection { tops: ["a/b/keep"] }) fails Refusal {
    reason: :protected,
    ..,
  }
}
