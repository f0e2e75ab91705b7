// A run makes the folder match a listing.
import io
import /share/protection { Protection }
import /share/survey { Checksums }
import /share/trees { Tree }
import ./changes { Change }
import ./executor
import ./journal
import ./matching
import ./plans
import ./refusal { Refusal }
import ./targets

// One plan is enough, unless another program changes the folder meanwhile.
const max_plans = 3

pub data Mirror { root: io.Folder, protection: Protection }

// Only a scan that finds the wanted tree on the disk ends a run.
pub fn carry_out(mirror: Mirror, listing: Tree) -> List<Change> {
  var checksums = Checksums(), list = List<Change>()
  journal.record(listing)
  for _ in 0..=max_plans {
    found = survey.scan(mirror.root, mirror.protection, edit checksums)
    wanted = targets.wanted_tree(listing, mirror.protection, found.protected)
    if found.tree == wanted { return list }
    if not matching.match_files(found.tree, wanted).new.is_empty() {
      fail Refusal { reason: :missing, detail: "new content can't be fetched yet" }
    }

    list.append(changes.between(found.tree, wanted))
    executor.apply(mirror.root, plans.make(found.tree, wanted, mirror.protection), edit checksums)
  }

  fail Refusal { reason: :unstable, detail: "the folder keeps changing" }
}
