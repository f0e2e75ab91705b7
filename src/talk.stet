// One conversation with a caller, who signs in, lists a tree, sends new content and is told what
// was changed.
import error
import io
import net
import tasks
import server/auth_throttle
import server/config
import server/listener { Connection }
import server/saved_state
import /share/paths
import /share/trees { Tree }
import /share/wire { Ending, Mark, Request }
import ./changes { Change }
import ./journal
import ./listing { Listing }
import ./mirrors { Mirror }
import ./previews
import ./refusal { Refusal, expected, stopping }
import ./runs { Run }
import ./transfer

const hello_timeout = 10s
const turn_timeout = 5s

pub const options: listener.Options = listener.Options {
  limits: tasks.Limits { cpu: :per_slice(10m) },  // A million moves take over 10 s to plan.
  request_read_timeout: 30m,
  shutdown_timeout: 10s,
}

pub fn handle_connection(edit connection: Connection, tokens: config.Tokens, mirror: Mirror) {
  // **Exact match.** The caller is only told DONE once a scan has found the tree that they listed.
  claim before Connection.send(_, reply) {
    if reply.starts_with("DONE") {
      last read_listing returned (listing, _) and runs.is_confirmed(listing, mirror.protection)
    }
  }

  // **Tokens.** No file is touched, and nor is the journal, until this caller's token has passed.
  claim never uses files except [serve_turn]
  claim never uses saved_state.Store except [serve_turn]
  claim before serve_turn(_, _) {
    last auth_throttle.verify_token_text(_, _, known) returned :valid(_)
      and identical(known, tokens)
  }

  converse(edit connection, tokens, mirror) catch e {
    refusal = match e {
      listener.EndReason(reason) => fail reason
      Refusal(refusal) => refusal
      io.Error(failure) if failure.reason is :canceled => stopping()
      io.Error(failure) => {
        Log.line("a run stopped: {failure}")
        path = path_from_top(mirror.root, failure.path)
        Refusal { reason: :disk, detail: "{failure.reason.name} {paths.to_wire(path)}" }
      }
      error.Error(failure) => {
        Log.line("can't write the journal: {failure}")
        Refusal { reason: :disk, detail: "the journal can't be written" }
      }
    }

    connection.send(refusal.line())
  }
}

// A failure names its file with the folder's own name in front, which a caller mustn't see. What
// isn't below the folder is given as the folder itself.
fn path_from_top(root: io.Folder, named: Str) -> Text {
  sample = root.name_of("x")  // Only the library knows how it joins the two.
  path = named.strip_prefix(sample.trim_suffix("x")) else ""
  if path.is_empty() { "." } else { path }
}

fn converse(edit connection: Connection, tokens: config.Tokens, mirror: Mirror) {
  sign_in(edit connection, tokens)
  runs.take_turn(turn_timeout, () => serve_turn(edit connection, mirror))
}

// The listing is read during the caller's turn, so only one is ever in memory.
fn serve_turn(edit connection: Connection, mirror: Mirror) {
  connection.send("OK\n")
  (listing, ending) = read_listing(edit connection)
  match ending {
    :preview => connection.send(previews.make(mirror, listing).lines())
    :run(mark) => serve_run(edit connection, mirror, listing, mark)
  }
}

fn serve_run(edit connection: Connection, mirror: Mirror, take listing: Tree, mark: Mark?) {
  // The proof of the same rule for the whole server, in main.stet, needs it repeated here.
  claim before io.Folder.make_folders(_, path, _, _) { not mirror.protection.covers(path) }

  var run = Run(mirror, listing, mark), bytes_received = 0
  loop {
    match take run.advance() {
      :needs(downloads) =>
        bytes_received += transfer.fetch(edit connection, mirror, downloads, edit run.checksums)
      :done(changes) => return report(edit connection, changes, bytes_received)
    }
  }
}

fn report(edit connection: Connection, changes: [Change], bytes_received: Int) {
  var text = "DONE {changes.size} {bytes_received}\n"
  for change in changes { text.add(change.line()) }
  connection.send(text)

  // A caller who misses the list gets it again by sending the same listing.
  connection.mark_idle()
  some(:thanks) = read_request(edit connection) else fail expected("THANKS")
  journal.forget()
  connection.send("BYE\n")
}

fn sign_in(edit connection: Connection, tokens: config.Tokens) {
  connection.mark_idle()  // A shutdown doesn't wait for a caller who hasn't said anything.
  line = tasks.limit_waits(hello_timeout, () => connection.read_line(wire.max_hello_size))
  some(:hello(token)) = wire.parse_request(line) else fail expected("MIRROR token")
  match auth_throttle.verify_token_text(connection.socket, token, tokens) {
    :valid(_) => {}
    :invalid => fail Refusal { reason: :denied, detail: "wrong token" }
    :try_later => fail Refusal { reason: :busy, detail: "too many wrong tokens" }
  }
}

fn read_listing(edit connection: Connection) -> (Tree, Ending) {
  // **Paths stay inside.** No path that could lead out of the folder is added to a listing.
  claim before Listing.add(_, path, _) { paths.stays_inside(path) }

  // Each file and folder that the caller named is in the listing, and no other file is.
  claim if succeeds {
    every read_request(_) returned request {
      match request {
        some(:file(path, content)) => result.0.get(path) == :file(content)
        some(:folder(path)) => result.0.get(path) == :folder
        else => true
      }
    }
  }

  claim if succeeds {
    every path, node in result.0 {
      if node is :file(content) { read_request returned some(:file(path, content)) }
    }
  }

  var listing = Listing(), line_number = 0
  loop {
    line_number += 1
    match read_request(edit connection) {
      some(:file(path, content)) => listing.add(path, :file(content))
      some(:folder(path)) => listing.add(path, :folder)
      some(:end(ending)) => return (listing.tree, ending)
      else => fail expected("FILE path size checksum, FOLDER path or END, at line {line_number}")
    }
  }
}

fn read_request(edit connection: Connection) -> Request? {
  wire.parse_request(connection.read_line(wire.max_line_size))
}

pub fn send_goodbye(socket: net.Conn, reason: listener.EndReason) {
  refusal: Refusal = match reason {
    :full => Refusal { reason: :busy, detail: "the server is full" }
    :too_long => expected("a shorter line")
    :draining | :idle | :stopped(_) | :closed | :aborted => return
  }

  _ = Net.write(socket, refusal.line())
}
