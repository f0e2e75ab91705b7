// The folder that the server keeps, and how it compares with a listing.
import io
import /share/hashing { Checksums }
import /share/protection { Protection }
import /share/survey
import /share/trees { Tree }
import /share/wire { PieceSize }
import ./losses
import ./targets

pub data Mirror {
  root: io.Folder,
  protection: Protection,
  piece_size: PieceSize,
  max_loss: losses.Limit?,
}

// Whether `found` is from the latest scan, and `wanted` is the mirror of `listing` that goes with
// it.
pub spec fn is_latest_comparison(
  found: Tree,
  wanted: Tree,
  listing: Tree,
  protection: Protection,
) -> Bool {
  last survey.scan(_, skipped, _) returned scan
    and identical((found, skipped), (scan.tree, protection))
    and targets.is_mirror(wanted, listing, protection, scan.protected)
}

// Scans the folder, and returns the tree that it found and the one that's wanted. A preview and
// each of a run's rounds begin with this.
pub fn Mirror.compare(self, listing: Tree, edit checksums: Checksums) -> (Tree, Tree) {
  scan = survey.scan(@root, @protection, edit checksums)
  targets.refuse_links_above(scan.tree, @protection)
  wanted = targets.wanted_tree(listing, @protection, scan.protected)
  (scan.tree, wanted)
}
