// A run compares a listing with the folder.
import io
import /share/protection { Protection }
import /share/survey { Checksums }
import /share/trees { Tree }
import ./changes { Change }
import ./journal
import ./targets

pub data Mirror { root: io.Folder, protection: Protection }

pub fn compare(mirror: Mirror, listing: Tree) -> List<Change> {
  var checksums = Checksums()
  found = survey.scan(mirror.root, mirror.protection, edit checksums)
  wanted = targets.wanted_tree(listing, mirror.protection, found.protected)
  journal.record(listing)
  changes.between(found.tree, wanted)
}
