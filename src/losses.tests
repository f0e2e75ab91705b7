import ./samples { tree_of }

fn lost_paths(found: Str, wanted: Str) -> Text {
  lost_files(tree_of(found), tree_of(wanted)).keys().join(" ")
}

test lost_paths {
  "a=1 b=2", "b=3"     => "a b"
  "a=1 b=2", "b=1"     => "b"
  "a=1 b=1", ""        => "a b"
  "a=1 b=1", "c/d=1"   => ""
  "a=1 b=2", "a=2 b=1" => ""
  "a=1", "a/"          => "a"
  "empty= d/", ""      => ""
}

test "a link, a pipe or a device is never lost" {
  expect lost_files(Map.of_pairs([("link", Node.special)]), Tree()).is_empty()
}
