// Which files a run would destroy, and whether it may.
import /share/protection { Protection }
import /share/trees { Node, Tree }
import /share/wire { Mark }
import ./marks
import ./refusal { Refusal, stale }

pub type Limit = Int where it >= 0

// A preview's mark, and the files that it showed as lost.
pub data Approval { mark: Mark, lost: Tree }

// What a preview of these trees offers.
pub fn Approval.new(found: Tree, listing: Tree, wanted: Tree, protection: Protection) -> Approval {
  claim result.mark == marks.of(found, listing, protection)
  claim result.lost == lost_files(found, wanted)

  Approval { mark: marks.of(found, listing, protection), lost: lost_files(found, wanted) }
}

spec fn is_lost(node: Node, wanted: Tree) -> Bool {
  node is :file(content) and content.size > 0 and not trees.holds(wanted, content)
}

// The files whose content would be gone. Neither tree has protected paths or the server's own.
pub fn lost_files(found: Tree, wanted: Tree) -> Tree {
  claim every path, node in result { found.get(path) == node and is_lost(node, wanted) }
  claim result.size == found.values().count(node => is_lost(node, wanted))

  // Any other file is empty, or its content is still somewhere after the run.
  claim every path, node in found {
    if node is :file(content) and not result.has(path) {
      content.size == 0 or any _, after in wanted { after == node }
    }
  }

  kept = trees.contents(wanted)
  var lost = copy found
  lost.retain((_, node) => node is :file(content) and content.size > 0 and not kept.has(content))
  lost
}

// An approval takes the limit's place.
spec fn is_allowed(found: Tree, wanted: Tree, approval: Approval?, max_loss: Limit?) -> Bool {
  if approval is some(approved) {
    every path, node in found {
      if is_lost(node, wanted) { approved.lost.get(path) == node }
    }
  } else if max_loss is some(limit) {
    found.values().count(node => is_lost(node, wanted)) <= limit
  } else {
    true
  }
}

pub fn check(found: Tree, wanted: Tree, approval: Approval?, max_loss: Limit?) {
  claim succeeds == is_allowed(found, wanted, approval, max_loss)

  if approval is some(approved) {
    for path, node in lost_files(found, wanted) {
      if approved.lost.get(path) != node { fail stale() }
    }
  } else if max_loss is some(limit) {
    count = lost_files(found, wanted).size
    if count > limit { fail Refusal { reason: :loss, detail: "{count} {limit}" } }
  }
}
