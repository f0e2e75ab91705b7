// Decides which content to ask the caller for, and in what pieces.
import /share/trees { Content, File, Tree }
import /share/wire { Piece, PieceSize }

// A batch costs a round trip and a sync, and is the most that an interruption can lose.
const pieces_per_batch = 8  // counted by their bytes, so small files share one
const max_files_per_batch = 1000

// One wanted file for each content that the server lacks.
pub fn missing_files(stock: Tree, wanted: Tree) -> List<File> {
  // **Renames are free.** Content that the server has, under any name, isn't asked for.
  claim every file in result { not trees.holds(stock, file.content) }

  // Everything else that's wanted is.
  claim every _, node in wanted {
    if node is :file(content) {
      trees.holds(stock, content) or result.any(file => file.content == content)
    }
  }

  // Only what's wanted is asked for, and no content twice.
  claim every file in result { wanted.get(file.path) == :file(file.content) }
  claim every i in 0..result.size {
    every j in 0..i { result[j].content != result[i].content }
  }

  present = trees.contents(stock)
  var missing = List<File>(), asked = Set<Content>()
  paths = trees.differing_paths(wanted, stock)
  for at, path in paths {
    invariant every file in missing { asked.has(file.content) and not present.has(file.content) }
    invariant every file in missing { wanted.get(file.path) == :file(file.content) }
    invariant every i in 0..missing.size {
      every j in 0..i { missing[j].content != missing[i].content }
    }

    invariant every content in asked { missing.any(file => file.content == content) }
    invariant every done in paths[..at] {
      if wanted.get(done) is some(:file(content)) { present.has(content) or asked.has(content) }
    }

    some(:file(content)) = wanted.get(path) else continue
    if not present.has(content) and asked.add(content) { missing.push(File { path, content }) }
  }

  missing
}

// A file whose first `received` bytes have been written.
pub data Download { file: File, received: Size = 0 } where received <= file.content.size

pub fn Download.is_complete(self) -> Bool { @received == @file.content.size }

// A download's share of a batch. An empty file has no pieces.
pub data Portion { download: Download, pieces: List<Piece> }

// Whether a portion only asks for bytes of its own file that haven't been received.
pub spec fn asks_for_the_rest(portion: Portion) -> Bool {
  every piece in portion.pieces {
    piece.path == portion.download.file.path
      and portion.download.received <= piece.offset
      and piece.offset + piece.size <= portion.download.file.content.size
  }
}

// Takes downloads from the front of the queue until a batch is full.
pub fn next_batch(edit queue: Deque<Download>, piece_size: PieceSize) -> List<Portion> {
  claim result.map(portion => portion.download) + queue.items() == (old queue).items()
  claim every portion in result { asks_for_the_rest(portion) }

  var batch = List<Portion>(), room = pieces_per_batch * piece_size
  while room > 0 and batch.size < max_files_per_batch {
    download = queue.pop_front() else break
    var pieces = List<Piece>(), offset = download.received
    while room > 0 and offset < download.file.content.size {
      size = min(piece_size, download.file.content.size - offset)
      pieces.push(Piece { path: download.file.path, offset, size })
      offset += size
      room -= size
    }

    batch.push(Portion { download, pieces })
  }

  batch
}
