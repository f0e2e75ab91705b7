// A plan is rehearsed in memory before it may touch the disk. The planner only proposes, so it can
// be as clever as it likes without a proof of its own.
import /share/layout
import /share/protection { Protection }
import /share/trees { Content, Tree }
import ./matching { Matching }
import ./modes { Mode, Modes }
import ./planner
import ./steps { Step, mode_after, node_after, survives }

pub type Plan {
  pub readonly steps: List<Step>,
  pub readonly protection: Protection,

  // Of the files that the steps put in place. The run's record shares it, since it can be large.
  pub readonly final_modes: Frozen<Map<Text, Mode>>,
}
  // **Protected paths.** No step of a plan names a protected path, or renames a path above one.
  claim every step in @steps { step.avoids(@protection) }
  claim every step in @steps { not step.writes_in_tree() }

// `stock` has to hold every content that's wanted, and neither tree may have a protected path.
pub fn make(
  stock: Tree,
  wanted: Tree,
  protection: Protection,
  modes: Modes,
  take files: Matching,
) -> Plan {
  claim result.protection == protection

  // **Exact match.** The steps end at the wanted tree, with no temporary name left over.
  claim every path: Text {
    node_after(stock, result.steps, result.steps.size, path) == wanted.get(path)
  }

  // **Nothing needed is overwritten.** Each copy and move finds the content that it was planned
  // for.
  claim every i in 0..result.steps.size { finds_its_content(stock, result.steps, i) }

  // Wherever the steps are cut off, every content that the caller wants is still on the disk.
  claim every count in 0..=result.steps.size {
    every path: Text {
      if wanted.get(path) is some(:file(content)) { survives(stock, result.steps, count, content) }
    }
  }

  // **Permissions are kept.** That holds wherever the steps are cut off, and at their end.
  claim every count in 0..=result.steps.size {
    every path: Text { keeps_permissions(stock, modes, result.steps, count, path) }
  }

  // The plan knows the modes that it ends with, and keeps an earlier plan's promises.
  claim every path: Text {
    result.final_modes.get(path) == mode_after(modes, result.steps, result.steps.size, path)
  }

  claim every i in 0..result.steps.size { brings_its_mode(modes, result.steps, i) }

  proposal = planner.propose(stock, wanted, protection, modes, files)
  if not proposal.all(step => step.avoids(protection)) {
    panic("a step could reach a protected path")
  }

  if proposal.any(step => step.writes_in_tree()) { panic("a file is written in the tree") }
  if not rehearse(stock, proposal, wanted) { panic("the steps don't lead to the wanted tree") }
  final_modes = rehearse_modes(modes, proposal) else panic("a file arrives with the wrong mode")

  prove every count in 0..=proposal.size {
    every path: Text {
      if wanted.get(path) is some(:file(content)) { survives(stock, proposal, count, content) }
    }
  } by {
    if wanted.get(path) is some(:file(content)) {
      steps.survives_earlier(stock, proposal, count, proposal.size, path, content)
    }
  }

  prove every count in 0..=proposal.size {
    every path: Text { keeps_permissions(stock, modes, proposal, count, path) }
  } by {
    permissions_last(stock, modes, proposal, count, path)
  }

  Plan { steps: proposal, protection, final_modes: Frozen.of(final_modes) }
}

spec fn finds_its_content(stock: Tree, proposal: [Step], i: Int) -> Bool {
  if proposal.get(i) is some(:duplicate(route) | :move(route) | :replace(route)) {
    node_after(stock, proposal, i, route.from) == some(:file(route.content))
  } else {
    true
  }
}

// Whether a path of the tree that had a file now has none, or that file as it was, or one with the
// same nine permission bits and no others.
spec fn keeps_permissions(
  stock: Tree,
  modes: Modes,
  proposal: [Step],
  count: Int,
  path: Text,
) -> Bool {
  file = modes.files.get(path) else return true
  node = node_after(stock, proposal, count, path)
  mode = mode_after(modes, proposal, count, path)
  layout.is_own(path)
    or node is not some(:file(_))
    or (node == stock.get(path) and mode == some(file.mode))
    or (mode is some(bits) and bits == file.mode % 0o1000)
}

// Whether a file arrives with the permissions that its path had, or else those promised for it.
spec fn brings_its_mode(modes: Modes, proposal: [Step], i: Int) -> Bool {
  some(:move(route) | :replace(route)) = proposal.get(i) else return true
  mode = mode_after(modes, proposal, i, route.from)
  if modes.files.get(route.to) is some(file) {
    mode is some(bits) and bits == file.mode % 0o1000
  } else if modes.promised.get(route.to) is some(promised) {
    mode is some(bits) and bits % 0o1000 == promised % 0o1000
  } else {
    true
  }
}

proof fn permissions_last(stock: Tree, modes: Modes, proposal: [Step], count: Int, path: Text) {
  require 0 <= count <= proposal.size
  require every step in proposal { not step.writes_in_tree() }
  require every i in 0..proposal.size { brings_its_mode(modes, proposal, i) }
  claim keeps_permissions(stock, modes, proposal, count, path)
  decreases count

  if count == 0 { return }
  permissions_last(stock, modes, proposal, count - 1, path)
}

fn rehearse(stock: Tree, proposal: [Step], wanted: Tree) -> Bool {
  claim if result {
    every path: Text {
      node_after(stock, proposal, proposal.size, path) == wanted.get(path)
    }
  }

  claim if result {
    every i in 0..proposal.size { finds_its_content(stock, proposal, i) }
  }

  var tree = copy stock
  for at, step in proposal {
    invariant every path: Text { tree.get(path) == node_after(stock, proposal, at, path) }
    invariant every i in 0..at { finds_its_content(stock, proposal, i) }

    if not is_possible(tree, step) { return false }
    match step {
      :duplicate(route) => tree[route.to] = :file(route.content)
      :move(route) | :replace(route) => {
        tree.swap_remove(route.from)
        tree[route.to] = :file(route.content)
      }
      :remove(path) => tree.swap_remove(path)
      :make_folder(path) => tree[path] = :folder
      :set_mode(_, _) | :sync => {}
    }
  }

  tree == wanted
}

// This leaves it to the disk to refuse a missing parent, or the removal of a folder that isn't
// empty. Neither can lose anything.
fn is_possible(tree: Tree, step: Step) -> Bool {
  match step {
    :duplicate(route) | :move(route) =>
      tree.get(route.from) == :file(route.content) and not tree.has(route.to)
    :replace(route) => tree.get(route.from) == :file(route.content)
      and tree.get(route.to) is some(:file(_) | :special)
    :remove(path) => tree.has(path)
    :make_folder(path) => not tree.has(path)
    :set_mode(path, _) => tree.get(path) is some(:file(_))
    :sync => true
  }
}

// Returns the modes that the steps end with, or none if they move a file to a path that needs
// another mode.
fn rehearse_modes(modes: Modes, proposal: [Step]) -> Map<Text, Mode>? {
  claim if result is some(final_modes) {
    every path: Text {
      final_modes.get(path) == mode_after(modes, proposal, proposal.size, path)
    }
  }

  claim if result is not none {
    every i in 0..proposal.size { brings_its_mode(modes, proposal, i) }
  }

  var current = Map<Text, Mode>()
  for path, file in modes.files { current[path] = file.mode }
  for at, step in proposal {
    invariant every path: Text { current.get(path) == mode_after(modes, proposal, at, path) }
    invariant every i in 0..at { brings_its_mode(modes, proposal, i) }

    match step {
      :duplicate(route) => current[route.to] = modes.new_file.mode
      :move(route) | :replace(route) => {
        moving = current.swap_remove(route.from)
        if not modes.allows(route.to, moving) { return none }
        if moving is some(mode) { current[route.to] = mode } else { current.swap_remove(route.to) }
      }
      :remove(path) => current.swap_remove(path)
      :set_mode(path, permissions) => current[path] = permissions
      :make_folder(_) | :sync => {}
    }
  }

  current
}
