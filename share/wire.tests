test "a request reads back as it was written" (content: Content) {
  requests: List<Request> = [
    :hello("token"),
    :file("a b/é", content),
    :folder("a\n"),
    :end(:run(none)),
    :end(:run("aZ09".repeat(16))),
    :end(:preview),
    :thanks,
    :piece(content.checksum),
  ]
  for request in requests { expect parse_request(request.line().trim_end()) == request }
}

test "a malformed line isn't a request" {
  checksum = "00".repeat(32)
  expect parse_request("FILE a 1 {checksum}") is not none
  for line in [
    "",
    "END ",
    "END now!",
    "END right now",
    "END {"a".repeat(65)}",
    "PREVIEW now",
    "FOLDER a b",
    "FILE ../a 1 {checksum}",
    "FILE a -1 {checksum}",
    "FILE a 9000000000000000000 {checksum}",
    "FILE a 1 {checksum}00",
    "FILE a 1 00",
  ] {
    expect parse_request(line) is none
  }
}

test "a piece reads back as it was written" (offset: Size, size: PieceSize) {
  piece = Piece { path: "a b/c", offset, size }
  expect parse_piece(piece.line().trim_end()) == piece
}
