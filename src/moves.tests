import ./samples { modes_of, tree_of }

// Every file here has the same content, and a file at x is all that's wanted.
fn source_of_x(
  files: Str,
  listed_from: Str,
  set_aside: [(Text, Text)] = [],
  promised: Mode = 0o644,
) -> Text {
  (stock, wanted) = (tree_of(files), tree_of("x=1"))
  known = Modes {
    ..modes_of(stock, wanted, [("special", 0o4755)]),
    promised: Map.of_pairs([("x", promised)]),
  }

  report = Report { changes: [:moved(listed_from, "x")] }
  [route] = choose(stock, wanted, Protection {}, known, report, Map.of_pairs(set_aside)).moves
    else panic("x needs just one file")
  route.from
}

test "the file that's listed as moved comes first, even once it's set aside" {
  expect source_of_x("a=1 b=1 d/x=1 special=1", "b", promised: each(0o644, 0o4755)) == "b"
  expect source_of_x(".mirror/held/1=1 .mirror/held/2=1", "b", [(".mirror/held/2", "b")])
    == ".mirror/held/2"
}

test "if that has gone, a path that was promised a special bit gets a file that has it" {
  expect source_of_x("a=1 d/x=1 special=1", "b", promised: 0o4755) == "special"
}

test "otherwise a file that keeps its name moves, or else the first" {
  expect source_of_x("a=1 d/x=1 special=1", "b") == "d/x"
  expect source_of_x("a=1 special=1", "b") == "a"
}
