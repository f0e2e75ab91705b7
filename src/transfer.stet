// Asks the caller for new content, a batch of checked pieces at a time.
import sha256
import server/listener { Connection }
import /share/hashing { Checksums }
import /share/wire { Piece }
import ./downloads { Download, Portion }
import ./inbox
import ./mirrors { Mirror }
import ./refusal { Refusal, expected }

const max_fruitless_batches = 3

spec fn continues(download: Download, needed: [Download]) -> Bool {
  any start in needed {
    start.file == download.file and start.received <= download.received
  }
}

// Returns how many content bytes arrived, damaged or not.
pub fn fetch(
  edit connection: Connection,
  mirror: Mirror,
  needed: [Download],
  edit checksums: Checksums,
) -> Int {
  // Pieces are only asked for from the files that are needed, and past what had been received.
  claim before ask(_, batch) {
    every portion in batch {
      downloads.asks_for_the_rest(portion) and continues(portion.download, needed)
    }
  }

  var queue = Deque<Download>(), bytes_received = 0, fruitless_batches = 0
  for download in needed { queue.push_back(download) }

  while not queue.is_empty() {
    batch = downloads.next_batch(edit queue, mirror.piece_size)
    ask(edit connection, batch)
    progress = batch.map(portion => receive(edit connection, mirror, portion))
    prove every download in progress { continues(download, needed) }
    inbox.confirm(mirror.root, progress, edit checksums)
    for _, download in reverse progress {
      invariant every queued in queue.items() { continues(queued, needed) }

      if not download.is_complete() { queue.push_front(download) }
    }

    bytes_received += batch.sum(portion => portion.pieces.sum(piece => piece.size))
    is_stuck = progress == batch.map(portion => portion.download)
      and not progress.any(download => download.is_complete())
    fruitless_batches = if is_stuck { fruitless_batches + 1 } else { 0 }
    if fruitless_batches == max_fruitless_batches {
      fail Refusal { reason: :damaged, detail: "pieces keep failing their checksums" }
    }
  }

  bytes_received
}

fn ask(edit connection: Connection, batch: [Portion]) {
  lines = batch.flat_map(portion => portion.pieces.map(piece => piece.line()))
  if not lines.is_empty() { connection.send("NEED {lines.size}\n{lines.join("")}") }
}

// Writes a file's pieces up to the first damaged one. The next batch asks again from there.
fn receive(edit connection: Connection, mirror: Mirror, portion: Portion) -> Download {
  claim if succeeds {
    result.file == portion.download.file and result.received >= portion.download.received
  }

  // **Damaged pieces.** A piece is only written if it has the checksum that came with it, and then
  // at the offset that it was asked for.
  claim before inbox.append(_, download, bytes) {
    last read_piece(_, piece) returned some(intact)
      and intact == bytes
      and piece.offset == download.received
  }

  var download = copy portion.download
  for piece in portion.pieces {
    bytes = read_piece(edit connection, piece) else continue
    if piece.offset == download.received { inbox.append(mirror.root, edit download, bytes) }
  }

  download
}

// Returns none for a damaged piece.
fn read_piece(edit connection: Connection, piece: Piece) -> List<u8>? {
  claim if succeeds and result is some(bytes) {
    last wire.parse_request returned some(:piece(checksum)) and sha256.sha256(bytes) == checksum
  }

  line = connection.read_line(wire.max_line_size)
  some(:piece(checksum)) = wire.parse_request(line) else fail expected("PIECE checksum")
  bytes = connection.read_exact(piece.size)
  if sha256.sha256(bytes) == checksum { bytes } else { none }
}
