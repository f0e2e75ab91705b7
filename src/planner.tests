import /share/trees { Node }
import ./changes
import ./modes { Mode }
import ./origins { Origins }
import ./plans
import ./samples {
  Access, Sketch, drawn_listing, drawn_modes, drawn_tree, each_protection, each_report, modes_of,
  plan_for, report_of, tree_of, with_new_content_held,
}

fn describe(step: Step) -> Text {
  match step {
    :duplicate(route) => "copy {route.from} {route.to}"
    :move(route) => "move {route.from} {route.to}"
    :replace(route) => "replace {route.from} {route.to}"
    :remove(path) => "remove {path}"
    :make_folder(path) => "make {path}"
    :set_mode(path, permissions) => "set {path} {permissions.to_radix(8, 3)}"
    :sync => "|"
  }
}

// A bar stands for a sync.
fn steps_between(
  before: Str,
  after: Str,
  protection: Protection = Protection {},
  given: [(Text, Mode)] = [],
) -> Text {
  (stock, wanted) = (tree_of(before), tree_of(after))
  known = modes_of(stock, wanted, given)
  plan = plan_for(stock, wanted, protection, known, each_report(stock, wanted))
  plan.steps.map(describe).join(" ").replace(".mirror/", "")
}

expect steps_between("a=1 d/", "a=1 d/") == ""
expect steps_between("a=1 b=2", "b=1") == "replace a b |"
expect steps_between("old/a=1", "new/a=1") == "make new | move old/a new/a | remove old |"

test "a short chain starts at its free end, and needs no temporary name" {
  expect steps_between("a=1 b=2", "b=1 c=2") == "move b c | move a b |"
}

test "a swap or a longer ring takes one temporary name" {
  expect steps_between("a=1 b=2", "a=2 b=1") == "move b held/1 | move a b | move held/1 a |"
  expect steps_between("a=1 b=2 c=3", "a=3 b=1 c=2")
    == "move c held/1 | move b c | move a b | move held/1 a |"
}

test "a copy is made before its source moves" {
  expect steps_between("a=1", "b=1 c=1") == "copy a incoming/1 | move incoming/1 c move a b |"
}

test "a file can move into a folder of its own name, and back" {
  expect steps_between("a=1", "a/a=1") == "move a held/1 | make a | move held/1 a/a |"
  expect steps_between("a/a=1", "a=1") == "move a/a held/1 | remove a | move held/1 a |"
}

test "a file above a protected path isn't renamed, and stays until its copy is held" {
  expect steps_between("a=1", "b=1", Protection { tops: ["a/keep"] })
    == "copy a incoming/1 | move incoming/1 held/2 | move held/2 b | remove a |"
}

test "a temporary name that an interrupted run left isn't used again" {
  stock = tree_of("a=1 b=2 .mirror/held/1=3")
  wanted = tree_of("a=2 b=1 c=3 .mirror/held/")
  plan = plan_for(stock, wanted, Protection {}, modes_of(stock, wanted), each_report(stock, wanted))
  expect describe(plan.steps[1]) == "move b .mirror/held/2"
}

test "a mode is set while its file is out of the tree, and synced before it's in place" {
  expect steps_between("a=1 b=2", "b=1", given: [("b", 0o600)])
    == "move a held/1.644 | set held/1.644 600 | replace held/1.644 b |"
  expect steps_between("a=1 b=2", "a=1 b=1", given: [("b", 0o600)])
    == "copy a incoming/1 | set incoming/1 600 | replace incoming/1 b |"
}

test "a file whose mode is right takes no more steps" {
  expect steps_between("a=1 b=2", "b=1", given: [("a", 0o600), ("b", 0o4600)]) == "replace a b |"
  expect steps_between("a=1", "b=1", given: [("a", 0o4755)]) == "move a b |"
}

// A disk that refuses what a real one would.
type ModelDisk { tree: Tree }

fn ModelDisk.create(edit self, path: Str, node: Node) {
  above = paths.parent(path)
  expect above == ""
    or above == layout.held
    or above == layout.incoming
    or @tree.get(above) == :folder
  expect @tree.put(path, node) is none
}

fn ModelDisk.delete(edit self, path: Str) -> Node {
  expect not @tree.keys().any(other => paths.parent(other) == path)
  @tree.swap_remove(path) else panic("{path} is missing")
}

fn ModelDisk.perform(edit self, step: Step) {
  match step {
    :duplicate(route) => @create(route.to, copy @tree[route.from])
    :move(route) => @create(route.to, @delete(route.from))
    :replace(route) => {
      expect @delete(route.to) is not :folder
      @create(route.to, @delete(route.from))
    }
    :remove(path) => _ = @delete(path)
    :make_folder(path) => @create(path, :folder)
    :set_mode(path, _) => expect @tree.get(path) is some(:file(_))
    :sync => {}
  }
}

test "any tree can be reached, and no wanted content is lost on the way" (
  before: [Sketch],
  after: [Sketch],
  accesses: [Access; 8],
) {
  wanted = drawn_listing(after)
  stock = with_new_content_held(drawn_tree(before), wanted)
  known = drawn_modes(stock, wanted, accesses)
  var disk = ModelDisk { tree: stock }
  for step in plan_for(stock, wanted, each_protection(), known, each_report(stock, wanted)).steps {
    disk.perform(step)
    expect wanted.values().all(node => node is :folder or disk.tree.values().has(node))
  }

  expect disk.tree == wanted
}

// A restart clears out the incoming files, so a content that's only there is lost.
fn keeps_wanted_content(tree: Tree, wanted: Tree) -> Bool {
  wanted.values().all(node => {
    node is :folder
      or tree.any((path, kept) => kept == node and paths.parent(path) != layout.incoming)
  })
}

// A power failure can keep a step without the one before it, so nothing is refused here.
fn force(edit tree: Tree, step: Step) {
  match step {
    :duplicate(route) => tree[route.to] = :file(route.content)
    :move(route) | :replace(route) => {
      tree.swap_remove(route.from)
      tree[route.to] = :file(route.content)
    }
    :remove(path) => tree.swap_remove(path)
    :make_folder(path) => tree[path] = :folder
    :set_mode(_, _) | :sync => {}
  }
}

test "whichever unsynced steps a power failure keeps, a new plan needs no content and no new list" (
  before: [Sketch],
  after: [Sketch],
  accesses: [Access; 8],
  is_kept: [Bool; 8],
) {
  (old_tree, wanted) = (drawn_tree(before), drawn_listing(after))
  stock = with_new_content_held(old_tree, wanted)
  list = changes.between(old_tree, wanted)
  known = drawn_modes(stock, wanted, accesses)
  plan = plan_for(stock, wanted, each_protection(), known, each_report(stock, wanted))
  var latest = copy stock, surviving = copy stock
  for i, step in plan.steps {
    force(edit latest, step)
    if step is :sync {
      surviving = copy latest
    } else if is_kept[i % 8] {
      force(edit surviving, step)
    }

    expect keeps_wanted_content(surviving, wanted)

    var scanned = copy surviving
    scanned.retain((path, _) => not layout.is_own(path))
    expect changes.Report { changes: list }.updated(scanned, wanted).changes == list
  }

  expect surviving == wanted
}

type ChainSize = Int where 1 <= it <= 300
data Chain { size: ChainSize, is_ring: Bool }

test "however long its chains, a plan has few syncs, and a path has one step between them" (
  chains: [Chain; 3],
  accesses: [Access; 8],
) {
  var before = "", after = ""
  for c, chain in chains {
    for i in 0..chain.size {
      next = if chain.is_ring { (i + 1) % chain.size } else { i + 1 }
      before.add("{c}/{i}={c}-{i} ")
      after.add("{c}/{next}={c}-{i} ")
    }
  }

  (stock, wanted) = (tree_of(before), tree_of(after))
  known = each(modes_of(stock, wanted), drawn_modes(stock, wanted, accesses))
  steps = plan_for(stock, wanted, Protection {}, known, each_report(stock, wanted)).steps
  expect steps.count(step => step is :sync) <= 100

  // So a power failure can keep any of the unsynced moves without the others.
  var named = Set<Text>()
  for step in steps {
    if step is :sync { named.clear() }
    if step is :move(route) | :replace(route) {
      expect named.add(route.from) and named.add(route.to)
    }
  }
}

// What a scan would find of the modes once a step has been taken.
fn follow(edit known: Modes, step: Step) {
  match step {
    :duplicate(route) => known.files[route.to] = known.new_file
    :move(route) | :replace(route) =>
      known.files[route.to] = known.files.swap_remove(route.from) else panic("no such file")
    :remove(path) => known.files.swap_remove(path)
    :set_mode(path, permissions) => {
      expect known.files[path].hard_links == 1 and known.files[path].owner == known.new_file.owner
      known.files[path].mode = permissions
    }
    :make_folder(_) | :sync => {}
  }
}

// Takes the first `count` steps, and returns what the next round would start from.
fn state_after(
  tree: Tree,
  wanted: Tree,
  known: Modes,
  plan: plans.Plan,
  count: Int,
) -> (Tree, Modes) {
  var left = copy tree, scanned = Modes { ..known, promised: plan.final_modes }
  for step in plan.steps[..count] {
    force(edit left, step)
    follow(edit scanned, step)
  }

  left.retain((path, _) => paths.parent(path) != layout.incoming)
  scanned.files.retain((path, _) => left.has(path) and left.get(path) != wanted.get(path))
  (left, scanned)
}

test "each path keeps its permissions, and wherever a plan is cut off, the next gives the same modes" (
  before: [Sketch],
  after: [Sketch],
  accesses: [Access; 8],
) {
  set_time_limit(120s)
  (wanted, protection) = (drawn_listing(after), each_protection())
  stock = with_new_content_held(drawn_tree(before), wanted)
  known = drawn_modes(stock, wanted, accesses)
  report = each_report(stock, wanted)
  plan = plan_for(stock, wanted, protection, known, report)
  set_aside = origins.extended(Origins(), stock, plan.steps)

  var finished = copy known
  for step in plan.steps { follow(edit finished, step) }
  for path, file in known.files {
    if wanted.get(path) is some(:file(_)) { expect finished.files[path].mode == file.mode & 0o777 }
  }

  for count in 0..plan.steps.size {
    (left, scanned) = state_after(stock, wanted, known, plan, count)
    var resumed = copy scanned
    next = plan_for(left, wanted, protection, scanned, report, set_aside)
    for step in next.steps { follow(edit resumed, step) }
    for path, file in resumed.files { expect file.mode == finished.files[path].mode }
  }
}

test "a special bit that was promised comes from a file that can be renamed" {
  (stock, wanted) = (tree_of("a=1 c=1"), tree_of("x=1 y=1"))
  known = modes_of(stock, wanted, [("a", 0o4755), ("c", 0o4755)])
  protection = Protection { tops: ["a/keep"] }
  report = each_report(stock, wanted)
  promised = plan_for(stock, wanted, protection, known, report).final_modes.value
  expect promised == Map.of_pairs([("x", 0o644), ("y", 0o4755)])
  resumed = plan_for(stock, wanted, protection, Modes { ..known, promised }, report)
  expect resumed.final_modes.value == promised
}

// Notes where each of the tree's first files is once a step has been taken.
fn track(edit first_paths: Map<Text, Text>, step: Step) {
  match step {
    :move(route) | :replace(route) => if first_paths.swap_remove(route.from) is some(first) {
      first_paths[route.to] = first
    } else {
      first_paths.swap_remove(route.to)
    }
    :remove(path) => first_paths.swap_remove(path)
    :duplicate(_) | :make_folder(_) | :set_mode(_, _) | :sync => {}
  }
}

test "whatever is held, and wherever plans are cut off, each listed move is made with its own file" (
  before: [Sketch],
  after: [Sketch],
  waiting: [Sketch],
  accesses: [Access; 8],
  cuts: [u8; 3],
) {
  (old_tree, wanted, protection) = (drawn_tree(before), drawn_listing(after), each_protection())
  report = report_of(old_tree, wanted)
  var stock = with_new_content_held(old_tree, wanted)
  for i, node in drawn_listing(waiting).values() {
    if node is :file(_) { stock["{layout.held}/left-{i}"] = node }
  }

  var known = drawn_modes(stock, wanted, accesses), set_aside = Origins()
  var first_paths = Map.of(old_tree.keys(), path => (path, path)), promised = Map<Text, Mode>()
  for round in 0..=cuts.size {
    plan = plan_for(stock, wanted, protection, known, report, set_aside)
    if round == 0 { promised = copy plan.final_modes }
    for path, mode in plan.final_modes { expect mode == promised[path] }

    set_aside = origins.extended(set_aside, stock, plan.steps)
    count = if cuts.get(round) is some(cut) {
      Int(cut) % (plan.steps.size + 1)
    } else {
      plan.steps.size
    }

    for step in plan.steps[..count] { track(edit first_paths, step) }
    (stock, known) = state_after(stock, wanted, known, plan, count)
  }

  expect stock == wanted
  for change in report.changes {
    :moved(from, to) = change else continue
    if old_tree.get(to) is some(:file(_)) or protection.has_any_below(from) { continue }
    expect first_paths.get(to) == from
  }
}
