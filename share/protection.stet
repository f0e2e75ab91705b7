// The paths that the operator has put out of every caller's reach.
import ./paths

pub data Protection { tops: List<Text> = [] }

pub fn Protection.covers(self, path: Str) -> Bool { @tops.any(top => paths.is_within(path, top)) }
