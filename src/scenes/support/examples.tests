// The trees that several subjects' scenes start from.

// ## Written by hand

// With pieces of 2 bytes, its first batch is 16 bytes.
pub const long_text = "0123456789abcdefXYZ"

pub const five_files = "a=one b=two c=three d=one e="
pub const two_files = "b=four x=one"  // From five_files, this loses b and c.
pub const five_changes = "removed c\nremoved d\nremoved e\nmoved a x\nchanged b\n"

// ## Generated

// Generated trees have few names, two of which lead to protected paths, and few contents.
pub type DrawnName = docs | private | keep | a
pub type DrawnBytes = one | two | three
pub data DrawnFile { top: DrawnName, below: DrawnName?, bytes: DrawnBytes }

// Leaves out each file that's in the way of an earlier one.
pub fn drawn_files(drawn: [DrawnFile]) -> List<(Text, Text)> {
  var files = List<(Text, Text)>()
  for DrawnFile { top, below, bytes } in drawn {
    path: Text = if below is some(inner) { "{top.name}/{inner.name}" } else { top.name }

    clashes = files.any(file => "{file.0}/".starts_with("{path}/") or path.starts_with("{file.0}/"))
    if not clashes { files.push((path, bytes.name)) }
  }

  files
}

pub fn is_protected(path: Str) -> Bool {
  path is "keep" | "docs/private" or path.starts_with("keep/")
}

pub fn unprotected_files(drawn: [DrawnFile]) -> List<(Text, Text)> {
  drawn_files(drawn).filter(file => not is_protected(file.0))
}

// The unprotected files whose content no unprotected file has afterward.
pub fn lost_between(before: [(Text, Text)], after: [(Text, Text)]) -> List<(Text, Text)> {
  kept = after.filter(file => not is_protected(file.0)).map(file => file.1)
  before.filter(file => not is_protected(file.0) and file.1 != "" and not kept.has(file.1)).sorted()
}
