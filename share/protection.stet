// The paths that the operator has put out of every caller's reach.
import ./paths

pub data Protection { tops: List<Text> = [] }

pub fn Protection.covers(self, path: Str) -> Bool {
  claim result == any top in @tops {
    path.bytes == top.bytes or path.bytes.starts_with(top.bytes + ['/'])
  }

  @tops.any(top => paths.is_within(path, top))
}
