// The protocol's lines. README.md describes the conversation.
import codec
import ./paths
import ./trees { Checksum, Content }

// Of a caller's line. It leaves ample room for a path in which every byte is escaped.
pub const max_line_size = 6 * paths.max_path_size + 256

// Of the first line, which comes before the caller has signed in.
pub const max_hello_size = 1024

// What a preview gives a caller, to approve that run with.
pub type Mark = Text where is_mark(it), "has to be 1 to 64 letters and digits"

fn is_mark(word: Str) -> Bool {
  1 <= word.size <= 64 and word.bytes.all(byte => byte.is_letter() or byte.is_digit())
}

// What a listing is for, which its last line says.
pub type Ending = run(approved: Mark?) | preview

// What a caller says.
pub type Request =
  | hello(token: Text)
  | file(path: Text, content: Content)
  | folder(path: Text)
  | end(Ending)
  | piece(checksum: Checksum)  // Its bytes follow the line.
  | thanks

pub fn parse_request(line: [u8]) -> Request? {
  claim if result is some(:file(path, _) | :folder(path)) { paths.stays_inside(path) }

  match (try line.utf8()).split(' ').list() {
    ["MIRROR", token] => :hello(token)
    ["FILE", path, size, checksum] => :file(try paths.from_wire(path), Content {
      size: try parse_size(size),
      checksum: try parse_checksum(checksum),
    })
    ["FOLDER", path] => :folder(try paths.from_wire(path))
    ["END"] => :end(:run(none))
    ["END", mark] => :end(:run(try Mark.of(mark)))
    ["PREVIEW"] => :end(:preview)
    ["PIECE", checksum] => :piece(try parse_checksum(checksum))
    ["THANKS"] => :thanks
    else => none
  }
}

pub fn Request.line(self) -> Text {
  match self {
    :hello(token) => "MIRROR {token}\n"
    :file(path, content) =>
      "FILE {paths.to_wire(path)} {content.size} {codec.hex(content.checksum)}\n"
    :folder(path) => "FOLDER {paths.to_wire(path)}\n"
    :end(:run(none)) => "END\n"
    :end(:run(some(mark))) => "END {mark}\n"
    :end(:preview) => "PREVIEW\n"
    :piece(checksum) => "PIECE {codec.hex(checksum)}\n"
    :thanks => "THANKS\n"
  }
}

pub type PieceSize = Int where 1 <= it <= 16 << 20

// A part of a listed file that the server asks for.
pub data Piece { path: Text, offset: Size, size: PieceSize }

pub fn Piece.line(self) -> Text { "{paths.to_wire(@path)} {@offset} {@size}\n" }

pub fn parse_piece(line: Str) -> Piece? {
  [path, offset, size] = line.split(' ').list() else return none
  Piece {
    path: try paths.from_wire(path),
    offset: try parse_size(offset),
    size: try PieceSize.of(try parse_size(size)),
  }
}

fn parse_size(word: Str) -> Size? { Size.of(try word.parse_digits(10)) }

fn parse_checksum(word: Str) -> Checksum? {
  bytes = try codec.from_hex(word)
  if bytes.size != 32 { return none }
  var checksum: Checksum = [0; 32]
  for i, byte in bytes { checksum[i] = byte }
  checksum
}
