// Works out what a fresh run would do, without doing any of it.
import server/saved_state
import /share/hashing { Checksums }
import /share/paths
import /share/trees { Tree }
import ./changes { Change }
import ./downloads
import ./inbox
import ./losses { Approval }
import ./mirrors { Mirror }
import ./refusal { compute_or_stop }

// A listing's sizes can add up to more than an Int holds.
pub data Preview { changes: List<Change>, bytes: i128, offer: Approval }

pub fn make(mirror: Mirror, listing: Tree) -> Preview {
  // **A preview changes nothing,** in the folder or in the journal.
  claim never uses files except [files.read]
  claim saved_state.Database.change never called

  // Its losses and its mark come from one scan.
  claim before Approval.new(found, listed, wanted, skipped) {
    identical((listed, skipped), (listing, mirror.protection))
      and mirrors.is_latest_comparison(found, wanted, listing, mirror.protection)
  }

  Mirror { root, protection, .. } = mirror
  var checksums = Checksums()
  (found, wanted) = mirror.compare(listing, edit checksums)

  held = inbox.held_contents(root, edit checksums)
  var missing = compute_or_stop(() => downloads.missing_files(found, wanted))
  missing.retain(file => not held.has(file.content))
  var bytes: i128 = 0
  for download in inbox.find_downloads(root, missing) {
    bytes += download.file.content.size - download.received
  }

  list = compute_or_stop(() => changes.between(found, wanted))
  offer = compute_or_stop(() => Approval(found, listing, wanted, protection))
  Preview { changes: list, bytes, offer }
}

pub fn Preview.lines(self) -> Text {
  claim result.starts_with("PLAN ")

  Approval { mark, lost } = @offer
  var text = "PLAN {@changes.size} {@bytes} {lost.size} {mark}\n"
  for change in @changes { text.add(change.line()) }
  for path in lost.map((path, _) => paths.to_wire(path)).sorted() { text.add("lost {path}\n") }
  text
}
