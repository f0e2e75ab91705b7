import ./matching { Route }
import ./samples {
  Access, Sketch, drawn_modes, content_of, drawn_listing, drawn_tree, each_protection, each_report,
  plan_for, tree_of, with_new_content_held,
}

fn route(from: Str, to: Str, bytes: Str) -> Route { Route { from, to, content: content_of(bytes) } }

test "a swap passes its rehearsal only with a temporary name" {
  (stock, wanted) = (tree_of("a=1 b=2"), tree_of("a=2 b=1"))
  careful: List<Step> = [
    :move(route("a", "t", "1")),
    :move(route("b", "a", "2")),
    :move(route("t", "b", "1")),
  ]
  expect rehearse(stock, careful, wanted)
  expect not rehearse(stock, careful[..2], wanted)
  expect not rehearse(stock, [:replace(route("a", "b", "1")), :move(route("b", "a", "2"))], wanted)
}

test "a copy can't come after its source has gone" {
  late: List<Step> = [:move(route("a", "b", "1")), :duplicate(route("a", "c", "1"))]
  expect not rehearse(tree_of("a=1"), late, tree_of("b=1 c=1"))
  expect rehearse(tree_of("a=1"), late.reversed(), tree_of("b=1 c=1"))
}

test "a step avoids protected paths at both ends" {
  protection = Protection { tops: ["keep"] }
  expect not Step.duplicate(route("keep/a", "b", "1")).avoids(protection)
  expect not Step.move(route("b", "keep/a", "1")).avoids(protection)
  expect not Step.remove("keep").avoids(protection)
  expect not Step.set_mode("keep/a", 0o600).avoids(protection)
  expect Step.remove("keeper").avoids(protection)
}

test "a path above a protected one may be copied or removed, but not renamed" {
  protection = Protection { tops: ["a/b/keep"] }
  above = route(each("a", "a/b"), "c", "1")
  expect not each(Step.move(above), Step.replace(above)).avoids(protection)
  expect each(Step.duplicate(above), Step.remove(above.from)).avoids(protection)
  expect Step.move(route(each("a/c", "a/b/k"), "c", "1")).avoids(protection)
}

test "the planner's steps pass their rehearsal" (
  before: [Sketch],
  after: [Sketch],
  accesses: [Access; 8],
) {
  wanted = drawn_listing(after)
  stock = with_new_content_held(drawn_tree(before), wanted)
  known = drawn_modes(stock, wanted, accesses)
  plan = plan_for(stock, wanted, each_protection(), known, each_report(stock, wanted))
  expect plan.steps.is_empty() == (stock == wanted)
}

test "a file passes its rehearsal only if it has its mode before it arrives" {
  known = samples.modes_of(tree_of("a=1 b=2"), tree_of("b=1"), [("a", 0o4600), ("b", 0o600)])
  (aside, arrive) = (Step.move(route("a", "t", "1")), Step.replace(route("t", "b", "1")))
  expect rehearse_modes(known, [aside, :set_mode("t", 0o600), arrive])?.get("b") == 0o600
  expect rehearse_modes(known, [aside, arrive, :set_mode("b", 0o600)]) is none
  expect rehearse_modes(known, [aside, :set_mode("t", 0o640), arrive]) is none
  expect rehearse_modes(known, [:duplicate(route("a", "t", "1")), arrive]) is none
}
