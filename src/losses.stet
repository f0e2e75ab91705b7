// Which files a run would destroy, and whether it may.
import /share/trees { Tree }
import /share/wire { Mark }
import ./refusal { Refusal, stale }

pub type Limit = Int where it >= 0

// A preview's mark, and the files that it showed as lost.
pub data Approval { mark: Mark, lost: Tree }

// The files whose content would be gone. Neither tree has protected paths or the server's own.
pub fn lost_files(found: Tree, wanted: Tree) -> Tree {
  kept = trees.contents(wanted)
  var lost = Tree()
  for path, node in found {
    if node is :file(content) and content.size > 0 and not kept.has(content) { lost[path] = node }
  }

  lost
}

// An approval takes the limit's place.
pub fn check(found: Tree, wanted: Tree, approval: Approval?, max_loss: Limit?) {
  if approval is some(approved) {
    for path, node in lost_files(found, wanted) {
      if approved.lost.get(path) != node { fail stale() }
    }
  } else if max_loss is some(limit) {
    count = lost_files(found, wanted).size
    if count > limit { fail Refusal { reason: :loss, detail: "{count} {limit}" } }
  }
}
