import ./samples { Sketch, drawn_listing, drawn_tree }

test "every content that the server lacks is asked for" (before: [Sketch], after: [Sketch]) {
  (stock, wanted) = (drawn_tree(before), drawn_listing(after))
  lacking =
    Set.of(wanted.values().filter(node => node is :file(_) and not stock.values().has(node)))
  expect Set.of(missing_files(stock, wanted).map(file => trees.Node.file(file.content))) == lacking
}

fn download(size: Size, received: Size = 0) -> Download {
  Download { file: File { path: "a", content: Content { size, checksum: [0; 32] } }, received }
}

test "a batch starts where a download left off, and stays small however large the file is" {
  var queue = Deque<Download>()
  queue.push_back(download(1 << 50, 100))
  queue.push_back(download(1))
  [portion] = next_batch(edit queue, 10) else panic("the large file fills the batch")
  expect portion.pieces.map(piece => piece.offset) == [100, 110, 120, 130, 140, 150, 160, 170]
  expect queue.size == 1
}

test "small files share a batch, up to a limit" {
  var queue = Deque<Download>()
  for _ in 0..1001 { queue.push_back(download(1)) }
  expect next_batch(edit queue, 1 << 20).size == 1000
  expect next_batch(edit queue, 1 << 20).size == 1
}
