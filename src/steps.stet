// The steps that a plan is made of, and what each one means.
import /share/layout
import /share/protection { Protection }
import /share/trees { Content, Node, Tree }
import ./matching { Route }
import ./modes { Mode, Modes, Permissions }

pub type Step =
  | duplicate(Route)    // to a free name
  | move(Route)         // to a free name
  | replace(Route)      // moves a file over another, so that the name is never missing
  | remove(path: Text)  // anything but a folder that still holds something
  | make_folder(path: Text)
  | set_mode(path: Text, permissions: Permissions)
  | sync  // The steps before it reach the disk before any later one begins.

// Whether the step neither reads nor changes a protected path, whatever is on the disk by then.
pub fn Step.avoids(self, protection: Protection) -> Bool {
  match self {
    :duplicate(route) => not protection.covers(route.from) and not protection.covers(route.to)
    :move(route) | :replace(route) => not protection.covers(route.from)
      and not protection.covers(route.to)
      and not protection.has_any_below(route.from)
    :remove(path) | :make_folder(path) | :set_mode(path, _) => not protection.covers(path)
    :sync => true
  }
}

// Whether the step would show a file in the tree before it's whole and checked, or change the
// permissions that a path in the tree shows.
pub fn Step.writes_in_tree(self) -> Bool {
  match self {
    :duplicate(route) => not layout.is_own(route.to)
    :set_mode(path, _) => not layout.is_own(path)
    :move(_) | :replace(_) | :remove(_) | :make_folder(_) | :sync => false
  }
}

// What a disk has at `path` after the first `count` steps, if it starts with `stock`.
pub spec fn node_after(stock: Tree, steps: [Step], count: Int, path: Text) -> Node? {
  if count <= 0 or count > steps.size { return stock.get(path) }
  unchanged = node_after(stock, steps, count - 1, path)
  match steps[count - 1] {
    :duplicate(route) => if path == route.to {
      node_after(stock, steps, count - 1, route.from)
    } else {
      unchanged
    }
    :move(route) | :replace(route) => if path == route.to {
      node_after(stock, steps, count - 1, route.from)
    } else if path == route.from {
      none
    } else {
      unchanged
    }
    :remove(removed) => if path == removed { none } else { unchanged }
    :make_folder(made) => if path == made { :folder } else { unchanged }
    :set_mode(_, _) | :sync => unchanged
  }
}

// The mode of the file at `path` after the first `count` steps, if `modes` tells.
pub spec fn mode_after(modes: Modes, steps: [Step], count: Int, path: Text) -> Mode? {
  if count <= 0 or count > steps.size { return modes.files.get(path)?.mode }
  unchanged = mode_after(modes, steps, count - 1, path)
  match steps[count - 1] {
    :duplicate(route) => if path == route.to { modes.new_file.mode } else { unchanged }
    :move(route) | :replace(route) => if path == route.to {
      mode_after(modes, steps, count - 1, route.from)
    } else if path == route.from {
      none
    } else {
      unchanged
    }
    :remove(removed) => if path == removed { none } else { unchanged }
    :set_mode(changed, permissions) => if path == changed { permissions } else { unchanged }
    :make_folder(_) | :sync => unchanged
  }
}

// Whether some file has this content after the first `count` steps.
pub spec fn survives(stock: Tree, steps: [Step], count: Int, content: Content) -> Bool {
  any path: Text {
    node_after(stock, steps, count, path) == some(:file(content))
  }
}

// No step creates content. So what's there at the end was never lost on the way.
pub proof fn survives_earlier(
  stock: Tree,
  steps: [Step],
  earlier: Int,
  count: Int,
  path: Text,
  content: Content,
) {
  require 0 <= earlier <= count <= steps.size
  require node_after(stock, steps, count, path) == some(:file(content))
  claim survives(stock, steps, earlier, content)
  decreases count

  if earlier == count { return }
  if steps[count - 1] is :duplicate(route) | :move(route) | :replace(route) and path == route.to {
    survives_earlier(stock, steps, earlier, count - 1, route.from, content)
  } else {
    survives_earlier(stock, steps, earlier, count - 1, path, content)
  }
}
