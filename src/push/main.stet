// A caller for the server. It lists a folder, sends what's asked for, and prints the changes.
import cli
import io
import net
import settings
import sha256
import system
import server/listener { Connection }
import /share/trees { Tree }
import /share/wire { Ending, Mark, Piece, Request }
import ./snapshot

// Makes a server's folder match this one. TOKEN holds the token to sign in with.
data Options is cli.Cli {
  server: settings.Peer,  // the server's HOST:PORT
  folder: cli.File,       // the folder to list
  preview: Bool,          // show what a run would change and lose, and change nothing
  approve: Mark?,         // run what the preview with this mark showed, whatever the limit
}

// A line that the conversation can't go on from, which is usually an ERR.
data Unexpected { line: Text }

Unexpected is Shown {
  fn text(self) -> LogLine {
    if @line.words().list() is ["ERR", "loss" | "stale", ..] {
      "the server said {@line}; to see what would be lost, use --preview"
    } else {
      "the server said {@line}"
    }
  }
}

pub fn main() {
  options = cli.read<Options>("push")
  if options.preview and options.approve is not none {
    fail cli.invalid("push", "--preview and --approve can't be used together")
  }

  token = settings.secret("TOKEN") else fail cli.invalid("push", "TOKEN isn't set")
  root = io.Folder.open_to_read(options.folder.path())
  tree = snapshot.read(root)

  // The server is silent while it reads its own folder, however long that takes.
  socket = net.connect(options.server.host, options.server.port)
  var connection = listener.wrap_outgoing(socket.id(), forever)
  connection.send(Request.hello(copy Str(token.expose())).line())
  read_exactly(edit connection, "OK")
  send_listing(
    edit connection,
    tree,
    if options.preview { :preview } else { :run(options.approve) },
  )
  loop {
    line = read_line(edit connection)
    match line.words().list() {
      ["NEED", count] => send_pieces(edit connection, root, tree, parse_count(count, line))
      ["DONE", count, bytes] =>
        return print_changes(edit connection, parse_count(count, line), parse_count(bytes, line))
      ["PLAN", count, bytes, lost, mark] if options.preview => return print_plan(
        edit connection,
        parse_count(count, line),
        parse_count(bytes, line),
        parse_count(lost, line),
        Mark.of(mark) else fail Unexpected { line },
      )
      else => fail Unexpected { line }
    }
  }
}

fn send_listing(edit connection: Connection, tree: Tree, ending: Ending) {
  var lines = ""
  for path, node in tree {
    match node {
      :file(content) => lines.add(Request.file(path, content).line())
      :folder => lines.add(Request.folder(path).line())
      :special => Log.line("skipped {path}, which isn't a file or a folder")
    }
  }

  connection.send(lines + Request.end(ending).line())
}

fn send_pieces(edit connection: Connection, root: io.Folder, tree: Tree, count: Int) {
  // Whatever a server asks for, it only gets pieces of the files that were listed.
  claim before io.Folder.open(_, path) { tree.get(path) is some(:file(_)) }
  claim never uses files except [io.Folder.open, io.File.read_exact]

  var pieces = List<Piece>()
  for _ in 0..count {
    line = read_line(edit connection)
    piece = wire.parse_piece(line) else fail Unexpected { line }
    if tree.get(piece.path) is not some(:file(_)) { fail Unexpected { line } }
    pieces.push(piece)
  }

  for piece in pieces {
    file = root.open(piece.path) catch e { snapshot.fail_to_read(e) }
    bytes = file.read_exact(piece.offset, piece.size) else fail file.error(:changed)
    connection.send(concat([Request.piece(sha256.sha256(bytes)).line(), bytes]))
  }
}

fn print_changes(edit connection: Connection, count: Int, bytes: Int) {
  var report = read_lines(edit connection, count)
  report.add(
    "{count.with_noun("change", "changes")}, {bytes.with_noun("byte", "bytes")} of content sent\n"
  )

  // The server forgets the list once it's thanked, so the list has to be out first.
  io.write_stdout(report)
  connection.send(Request.thanks.line())
  read_exactly(edit connection, "BYE")
}

fn print_plan(edit connection: Connection, count: Int, bytes: Int, lost: Int, mark: Mark) {
  var plan = read_lines(edit connection, count)
  plan.add(read_lines(edit connection, lost))
  plan.add("{count.with_noun("change", "changes")}, ")
  plan.add("{bytes.with_noun("byte", "bytes")} of content to send, ")
  plan.add("{lost.with_noun("file", "files")} to lose\n")
  plan.add("to run this, use --approve {mark}\n")
  io.write_stdout(plan)
}

fn read_lines(edit connection: Connection, count: Int) -> Text {
  var lines = ""
  for _ in 0..count { lines.add("{read_line(edit connection)}\n") }
  lines
}

// A reply can name any path that the server had, and those have no limit.
fn read_line(edit connection: Connection) -> Text {
  connection.read_line(system.no_limit).utf8_lossy()
}

fn read_exactly(edit connection: Connection, expected: Str) {
  line = read_line(edit connection)
  if line != expected { fail Unexpected { line } }
}

fn parse_count(word: Str, line: Str) -> Int { word.parse_digits(10) else fail Unexpected { line } }
