// Asks the caller for new content, a batch of checked pieces at a time.
import sha256
import server/listener { Connection }
import /share/survey { Checksums }
import /share/wire { Piece }
import ./downloads { Download, Turn }
import ./inbox
import ./refusal { Refusal, expected }
import ./runs { Mirror }

const max_fruitless_batches = 3

// Returns how many content bytes arrived, damaged or not.
pub fn fetch(
  edit connection: Connection,
  mirror: Mirror,
  needed: [Download],
  edit checksums: Checksums,
) -> Int {
  var queue = Deque<Download>(), bytes_received = 0, fruitless_batches = 0
  for download in needed { queue.push_back(download) }

  while not queue.is_empty() {
    batch = downloads.next_batch(edit queue, mirror.piece_size)
    ask(edit connection, batch)
    progress = batch.map(turn => receive(edit connection, mirror, turn))
    inbox.confirm(mirror.root, progress, edit checksums)
    for _, download in reverse progress {
      if not download.is_complete() { queue.push_front(download) }
    }

    bytes_received += batch.sum(turn => turn.pieces.sum(piece => piece.size))
    is_stuck = progress == batch.map(turn => turn.download)
      and not progress.any(download => download.is_complete())
    fruitless_batches = if is_stuck { fruitless_batches + 1 } else { 0 }
    if fruitless_batches == max_fruitless_batches {
      fail Refusal { reason: :damaged, detail: "pieces keep failing their checksums" }
    }
  }

  bytes_received
}

fn ask(edit connection: Connection, batch: [Turn]) {
  lines = batch.flat_map(turn => turn.pieces.map(piece => piece.line()))
  if not lines.is_empty() { connection.send("NEED {lines.size}\n{lines.join("")}") }
}

// Writes a file's pieces up to the first damaged one. The next batch asks again from there.
fn receive(edit connection: Connection, mirror: Mirror, turn: Turn) -> Download {
  var download = copy turn.download
  for piece in turn.pieces {
    bytes = read_piece(edit connection, piece) else continue
    if piece.offset == download.received { inbox.append(mirror.root, edit download, bytes) }
  }

  download
}

// Returns none for a damaged piece.
fn read_piece(edit connection: Connection, piece: Piece) -> List<u8>? {
  line = connection.read_line(wire.max_line_size)
  some(:piece(checksum)) = wire.parse_request(line) else fail expected("PIECE checksum")
  bytes = connection.read_exact(piece.size)
  if sha256.sha256(bytes) == checksum { bytes } else { none }
}
