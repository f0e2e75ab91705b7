test "a path can't lead out of the folder" {
  word =
    each("", "/", "/etc", "a/", "a//b", ".", "..", "a/../b", "%2E%2E/a", "a%2F..", "a%00", "a%")
  expect from_wire(word) is none
}

test "names and paths may be as long as a disk allows" {
  expect from_wire("n".repeat(255)) is not none
  expect from_wire("n".repeat(256)) is none
  expect from_wire("n/".repeat(2047) + "nn") is not none
  expect from_wire("n/".repeat(2047) + "nnn") is none
}

expect from_wire("docs/a%20b.txt") == "docs/a b.txt"
expect to_wire("docs/100% é\n") == "docs/100%25%20%C3%A9%0A"

test "any name that a disk can hold crosses the wire as one word" (bytes: List<u8>) {
  if not is_name(bytes) or bytes.has('/') { return }
  path = system.decode_file_name(bytes)
  expect to_wire(path).bytes.all(c => c is '!'..='~')
  expect from_wire(to_wire(path)) == path
}

expect parent("a/b/c") == "a/b" and parent("a") == ""
expect name("a/b/c") == "c" and name("a") == "a"
expect is_within("a", "a") and is_within("a/b/c", "a")
expect not is_within("ab", "a") and not is_within("a", "a/b") and not is_within("b/a", "a")
expect is_above("a", "a/b/c") and not is_above("a", "a") and not is_above("a", "ab")
