// Works out what a fresh run would do, without doing any of it.
import cores
import server/saved_state
import /share/hashing { Checksums }
import /share/paths
import /share/survey
import /share/trees { Tree }
import ./changes { Change }
import ./downloads
import ./inbox
import ./losses { Approval }
import ./refusal { stopping }
import ./runs { Mirror }
import ./targets

// A listing's sizes can add up to more than an Int holds.
pub data Preview { changes: List<Change>, bytes: i128, offer: Approval }

pub fn make(mirror: Mirror, listing: Tree) -> Preview {
  // **A preview changes nothing,** in the folder or in the journal.
  claim never uses files except [files.read]
  claim saved_state.Database.change never called

  // Its losses and its mark come from one scan.
  claim before Approval.new(from, listed, wanted, skipped) {
    last survey.scan returned scan
      and identical((from, listed, skipped), (scan.tree, listing, mirror.protection))
      and targets.is_mirror(wanted, listing, mirror.protection, scan.protected)
  }

  Mirror { root, protection, .. } = mirror
  var checksums = Checksums()
  scan = survey.scan(root, protection, edit checksums)
  targets.refuse_links_above(scan.tree, protection)
  wanted = targets.wanted_tree(listing, protection, scan.protected)

  held = inbox.held_contents(root, edit checksums)
  var missing = cores.compute(() => downloads.missing_files(scan.tree, wanted)) else fail stopping()
  missing.retain(file => not held.has(file.content))
  var bytes: i128 = 0
  for download in inbox.find_downloads(root, missing) {
    bytes += download.file.content.size - download.received
  }

  list = cores.compute(() => changes.between(scan.tree, wanted)) else fail stopping()
  offer = cores.compute(() => Approval(scan.tree, listing, wanted, protection)) else fail stopping()
  Preview { changes: list, bytes, offer }
}

pub fn Preview.lines(self) -> Text {
  claim result.starts_with("PLAN ")

  Approval { mark, lost } = @offer
  var text = "PLAN {@changes.size} {@bytes} {lost.size} {mark}\n"
  for change in @changes { text.add(change.line()) }
  for path in lost.map((path, _) => paths.to_wire(path)).sorted() { text.add("lost {path}\n") }
  text
}
