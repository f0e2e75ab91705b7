// The paths that the operator has put out of every caller's reach.
import ./layout
import ./paths

pub data Protection { tops: List<Text> = [] } where not tops.any(top => layout.is_own(top))

pub fn Protection.covers(self, path: Str) -> Bool {
  claim result == any top in @tops {
    path.bytes == top.bytes or path.bytes.starts_with(top.bytes + ['/'])
  }

  // So the server is free to use its own files.
  claim if layout.is_own(path) { not result }

  @tops.any(top => paths.is_within(path, top))
}

// Whether a run leaves this path out of both trees, because it's protected or the server's own.
pub fn Protection.ignores(self, path: Str) -> Bool { @covers(path) or layout.is_own(path) }

// Whether a protected path would go along if a folder at `path` were renamed.
pub fn Protection.has_any_below(self, path: Str) -> Bool {
  claim result == any top in @tops { top.bytes.starts_with(path.bytes + ['/']) }
  claim if layout.is_own(path) { not result }

  @tops.any(top => paths.is_above(path, top))
}
