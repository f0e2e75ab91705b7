// Which files a run would destroy, and whether it may.
import /share/trees { Tree }
import ./refusal { Refusal }

pub type Limit = Int where it >= 0

// The files whose content would be gone. Neither tree has protected paths or the server's own.
pub fn lost_files(found: Tree, wanted: Tree) -> Tree {
  kept = trees.contents(wanted)
  var lost = Tree()
  for path, node in found {
    if node is :file(content) and content.size > 0 and not kept.has(content) { lost[path] = node }
  }

  lost
}

pub fn check(found: Tree, wanted: Tree, max_loss: Limit?) {
  limit = max_loss else return
  count = lost_files(found, wanted).size
  if count > limit { fail Refusal { reason: :loss, detail: "{count} {limit}" } }
}
