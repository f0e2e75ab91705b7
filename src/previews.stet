// Works out what a fresh run would do, without doing any of it.
import cores
import /share/paths
import /share/survey { Checksums }
import /share/trees { Tree }
import /share/wire { Mark }
import ./changes { Change }
import ./downloads
import ./inbox
import ./losses
import ./marks
import ./refusal { stopping }
import ./runs { Mirror }
import ./targets

// A listing's sizes can add up to more than an Int holds.
pub data Preview { changes: List<Change>, bytes: i128, lost: Tree, mark: Mark }

pub fn make(mirror: Mirror, listing: Tree) -> Preview {
  Mirror { root, protection, .. } = mirror
  var checksums = Checksums()
  found = survey.scan(root, protection, edit checksums)
  targets.refuse_links_above(found.tree, protection)
  wanted = targets.wanted_tree(listing, protection, found.protected)

  held = inbox.held_contents(root, edit checksums)
  var missing =
    cores.compute(() => downloads.missing_files(found.tree, wanted)) else fail stopping()
  missing.retain(file => not held.has(file.content))
  var bytes: i128 = 0
  for download in inbox.find_downloads(root, missing) {
    bytes += download.file.content.size - download.received
  }

  cores.compute(() => Preview {
    changes: changes.between(found.tree, wanted),
    bytes,
    lost: losses.lost_files(found.tree, wanted),
    mark: marks.of(found.tree, listing, protection),
  }) else fail stopping()
}

pub fn Preview.lines(self) -> Text {
  var text = "PLAN {@changes.size} {@bytes} {@lost.size} {@mark}\n"
  for change in @changes { text.add(change.line()) }
  for path in @lost.map((path, _) => paths.to_wire(path)).sorted() { text.add("lost {path}\n") }
  text
}
