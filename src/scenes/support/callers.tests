// Plays a caller in a scene. It spells the protocol out, and shares no code with the server.
import codec
import sha256
import server/scenarios { close, write_bytes }

pub const token = "0123456789abcdef"
pub const stale = "ERR stale preview again\n"

// Sends text on the named connection, which stays open, and returns the reply.
pub fn send(connection: Str, text: Str) -> Text {
  write_bytes(connection, text, 10s).bytes().utf8_lossy()
}

// The paths and bytes of the files in a tree such as "a=1 b/c=2 empty/".
pub fn files_of(tree: Str) -> List<(Text, Text)> {
  tree.words().filter_map(word => {
    (path, bytes) = word.cut('=')
    (Text(path), Text(try bytes))
  })
}

pub fn spelled(files: [(Text, Text)]) -> Text { files.map(file => "{file.0}={file.1}").join(" ") }

pub fn checksum_of(bytes: Str) -> Text { codec.hex(sha256.sha256(bytes)) }

pub fn listing_of(tree: Str, ending: Str = "END") -> Text {
  var lines = ""
  for (path, bytes) in files_of(tree) {
    lines.add("FILE {path} {bytes.size} {checksum_of(bytes)}\n")
  }

  for word in tree.words() {
    if word.strip_suffix("/") is some(path) { lines.add("FOLDER {path}\n") }
  }

  "{lines}{ending}\n"
}

pub fn piece(bytes: Str) -> Text { "PIECE {checksum_of(bytes)}\n{bytes}" }

pub data Caller {
  name: Text = "ann",  // of its connection
  tree: Text,
  ending: Text = "END",    // of its listing
  asked: List<Text> = [],  // each piece that it has been asked for
}

// Signs in and sends the listing.
pub fn Caller.begin(self) -> Text {
  reply = send(@name, "MIRROR {token}\n")
  if reply == "OK\n" { send(@name, listing_of(@tree, @ending)) } else { reply }
}

// Sends the pieces that a NEED asks for.
pub fn Caller.answer(edit self, need: Str) -> Text {
  files = Map.of_pairs(files_of(@tree))
  var pieces = ""
  for line in need.lines()[1..] {
    [path, offset, size] = line.words().list() else panic("a malformed NEED")
    start = offset.to_int() else panic("a malformed offset")
    end = start + (size.to_int() else panic("a malformed size"))
    pieces.add(piece(files[path][start..end]))
    @asked.push(line)
  }

  send(@name, pieces)
}

// Takes a run as far as it goes, thanks the server for its list, and returns that or the last
// reply.
pub fn Caller.push(edit self) -> Text {
  reply = @push_without_thanks()
  if reply.starts_with("DONE ") { expect send(@name, "THANKS\n") == "BYE\n" }
  reply
}

pub fn Caller.push_without_thanks(edit self) -> Text {
  var reply = @begin()
  while reply.starts_with("NEED ") { reply = @answer(reply) }
  reply
}

// `reply` has M in place of the mark.
pub data ShownPlan { reply: Text, mark: Text }

pub fn preview(tree: Str) -> ShownPlan {
  expect send("viewer", "MIRROR {token}\n") == "OK\n"
  answer = write_bytes("viewer", listing_of(tree, "PREVIEW"), 10s)
  reply = answer.bytes().utf8_lossy()
  ["PLAN", _, _, _, mark] = reply.lines()[0].split(' ').list() else panic("no plan in {reply}")
  expect answer.is_closed()
  ShownPlan { reply: reply.replace(mark, "M"), mark }
}

// A caller who has previewed `tree`, and sends that mark.
pub fn approving(tree: Str) -> Caller { Caller { tree, ending: "END {preview(tree).mark}" } }

pub fn changes_in(reply: Str) -> List<Text> {
  expect reply.starts_with("DONE ")
  reply.lines()[1..].map(line => Text(line))
}

pub fn previewed_changes(tree: Str) -> List<Text> {
  preview(tree).reply
    .lines()[1..]
    .map(line => Text(line))
    .filter(line => not line.starts_with("lost "))
}

// Moves the server's a=one to x, and hangs up without thanks.
pub fn move_without_thanks() -> Caller {
  var ann = Caller { tree: "x=one" }
  expect ann.push_without_thanks() == "DONE 1 0\nmoved a x\n"
  close("ann")
  ann
}
