// Where the server keeps its own files. They're inside the mirrored folder so that they're on the
// same disk, which lets a finished file take its place by a rename.
import ./paths

pub const own = ".mirror"

// What the server remembers of a run. The store opens this itself, so it needs the whole path.
pub fn journal_in(folder: Path) -> Path { "{folder}/.mirror/journal" }

// Whole files that wait for their place: new content, and files under a temporary name. All of
// them are safely on disk, so a run that was interrupted can use whatever it finds here.
pub const held = ".mirror/held"

// Files that are being written. After an interruption, only what the journal vouches for is used.
pub const incoming = ".mirror/incoming"

// An empty file that's created for a moment, to see which mode a new file gets.
pub const sample = ".mirror/sample"

pub fn is_own(path: Str) -> Bool {
  claim result == (path == ".mirror" or path.starts_with(".mirror/"))

  paths.is_within(path, own)
}
