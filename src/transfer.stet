// Asks the caller for new content, a batch of checked pieces at a time.
import sha256
import server/listener { Connection }
import /share/survey { Checksums }
import /share/wire { Piece }
import ./downloads { Download, Turn }
import ./inbox
import ./refusal { Refusal, expected }
import ./runs { Mirror }

const max_fruitless_batches = 3

spec fn continues(download: Download, needed: [Download]) -> Bool {
  any start in needed {
    start.file == download.file and start.received <= download.received
  }
}

// Returns how many content bytes arrived, damaged or not.
pub fn fetch(
  edit connection: Connection,
  mirror: Mirror,
  needed: [Download],
  edit checksums: Checksums,
) -> Int {
  // Pieces are only asked for from the files that are needed, and past what had been received.
  claim before ask(_, batch) {
    every turn in batch {
      downloads.asks_for_the_rest(turn) and continues(turn.download, needed)
    }
  }

  var queue = Deque<Download>(), bytes_received = 0, fruitless_batches = 0
  for download in needed { queue.push_back(download) }

  while not queue.is_empty() {
    batch = downloads.next_batch(edit queue, mirror.piece_size)
    ask(edit connection, batch)
    progress = batch.map(turn => receive(edit connection, mirror, turn))
    prove every download in progress { continues(download, needed) }
    inbox.confirm(mirror.root, progress, edit checksums)
    for _, download in reverse progress {
      invariant every queued in queue.items() { continues(queued, needed) }

      if not download.is_complete() { queue.push_front(download) }
    }

    bytes_received += batch.sum(turn => turn.pieces.sum(piece => piece.size))
    is_stuck = progress == batch.map(turn => turn.download)
      and not progress.any(download => download.is_complete())
    fruitless_batches = if is_stuck { fruitless_batches + 1 } else { 0 }
    if fruitless_batches == max_fruitless_batches {
      fail Refusal { reason: :damaged, detail: "pieces keep failing their checksums" }
    }
  }

  bytes_received
}

fn ask(edit connection: Connection, batch: [Turn]) {
  lines = batch.flat_map(turn => turn.pieces.map(piece => piece.line()))
  if not lines.is_empty() { connection.send("NEED {lines.size}\n{lines.join("")}") }
}

// Writes a file's pieces up to the first damaged one. The next batch asks again from there.
fn receive(edit connection: Connection, mirror: Mirror, turn: Turn) -> Download {
  claim if succeeds {
    result.file == turn.download.file and result.received >= turn.download.received
  }

  // **Damaged pieces.** A piece is only written if it has the checksum that came with it, and then
  // at the offset that it was asked for.
  claim before inbox.append(_, download, bytes) {
    last read_piece(_, piece) returned some(intact)
      and intact == bytes
      and piece.offset == download.received
  }

  var download = copy turn.download
  for piece in turn.pieces {
    bytes = read_piece(edit connection, piece) else continue
    if piece.offset == download.received { inbox.append(mirror.root, edit download, bytes) }
  }

  download
}

// Returns none for a damaged piece.
fn read_piece(edit connection: Connection, piece: Piece) -> List<u8>? {
  claim if succeeds and result is some(bytes) {
    last wire.parse_request returned some(:piece(checksum)) and sha256.sha256(bytes) == checksum
  }

  line = connection.read_line(wire.max_line_size)
  some(:piece(checksum)) = wire.parse_request(line) else fail expected("PIECE checksum")
  bytes = connection.read_exact(piece.size)
  if sha256.sha256(bytes) == checksum { bytes } else { none }
}
