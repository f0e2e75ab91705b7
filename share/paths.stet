// Paths inside a mirrored folder, such as docs/a.txt. They're spelled as a folder's listing spells
// them, so a name that isn't UTF-8 has exactly one spelling too.
import system

const max_name_size = 255  // The most that the usual file systems allow.
pub const max_path_size = 4096

// Whether each name in the path, as the disk is given it, leads one level down. A zero byte would
// cut a name short.
pub spec fn stays_inside(path: Str) -> Bool {
  every name in system.raw_name_bytes(path).parts('/') {
    name != "" and name != "." and name != ".." and not name.has(0)
  }
}

// Reads a path from a line of the protocol. Returns none for one that could lead out of the folder,
// or that a disk couldn't hold.
pub fn from_wire(word: [u8]) -> Text? {
  claim if result is some(path) { stays_inside(path) }

  bytes = try word.percent_decode()
  if is_valid(bytes) { system.decode_file_name(bytes) } else { none }
}

pub fn is_valid(bytes: [u8]) -> Bool {
  bytes.size <= max_path_size and bytes.split('/').all(is_name)
}

fn is_name(bytes: [u8]) -> Bool {
  1 <= bytes.size <= max_name_size and bytes != "." and bytes != ".." and not bytes.has(0)
}

const plain_bytes = ascii_set_where(c => c is '!'..='~' and c != '%')

pub fn to_wire(path: Str) -> Text { system.raw_name_bytes(path).percent_encode(plain_bytes) }

// The folder that holds `path`, which is "" at the top.
pub fn parent(path: Str) -> Str { path[..(path.find_last('/') else 0)] }

pub fn name(path: Str) -> Str {
  if path.find_last('/') is some(at) { path[at + 1..] } else { path }
}

// Whether `path` is `top`, or is anywhere below it.
pub fn is_within(path: Str, top: Str) -> Bool {
  claim result == (path.bytes == top.bytes or path.bytes.starts_with(top.bytes + ['/']))

  path.starts_with(top) and (path.size == top.size or path[top.size] == '/')
}

// Whether `path` is anywhere below `folder`.
pub fn is_above(folder: Str, path: Str) -> Bool {
  claim result == path.bytes.starts_with(folder.bytes + ['/'])

  path != folder and is_within(path, folder)
}
