// One conversation with a caller, who signs in and lists a tree.
import error
import net
import tasks
import server/auth_throttle
import server/config
import server/listener { Connection }
import /share/trees { Tree }
import /share/wire { Request }
import ./journal
import ./listing { Listing }
import ./refusal { Refusal }

const max_hello_size = 1024
const hello_timeout = 10s

pub const options: listener.Options = listener.Options {
  request_read_timeout: 30m,
  shutdown_timeout: 10s,
}

pub fn handle_connection(edit connection: Connection, tokens: config.Tokens) {
  converse(edit connection, tokens) catch e {
    refusal = match e {
      listener.EndReason(reason) => fail reason
      Refusal(refusal) => refusal
      error.Error(failure) => {
        Log.line("can't write the journal: {failure}")
        Refusal { reason: :disk, detail: "the journal can't be written" }
      }
    }

    connection.send(refusal.line())
  }
}

fn converse(edit connection: Connection, tokens: config.Tokens) {
  sign_in(edit connection, tokens)
  connection.send("OK\n")
  listing = read_listing(edit connection)
  journal.record(listing)
  connection.send("LISTED {listing.size}\n")
}

fn sign_in(edit connection: Connection, tokens: config.Tokens) {
  connection.mark_idle()  // A shutdown doesn't wait for a caller who hasn't said anything.
  line = tasks.limit_waits(hello_timeout, () => connection.read_line(max_hello_size))
  some(:hello(token)) = wire.parse_request(line) else fail expected("MIRROR token")
  match auth_throttle.verify_token_text(connection.socket, token, tokens) {
    :valid(_) => {}
    :invalid => fail Refusal { reason: :denied, detail: "wrong token" }
    :try_later => fail Refusal { reason: :busy, detail: "too many wrong tokens" }
  }
}

fn read_listing(edit connection: Connection) -> Tree {
  var listing = Listing(), line_number = 0
  loop {
    line_number += 1
    match read_request(edit connection) {
      some(:file(path, content)) => listing.add(path, :file(content))
      some(:folder(path)) => listing.add(path, :folder)
      some(:end) => return listing.tree
      else => fail expected("FILE path size checksum, FOLDER path or END, at line {line_number}")
    }
  }
}

fn read_request(edit connection: Connection) -> Request? {
  wire.parse_request(connection.read_line(wire.max_line_size))
}

fn expected(what: Str) -> Refusal { Refusal { reason: :bad, detail: "expected {what}" } }

pub fn send_goodbye(socket: net.Conn, reason: listener.EndReason) {
  refusal: Refusal = match reason {
    :full => Refusal { reason: :busy, detail: "the server is full" }
    :too_long => expected("a shorter line")
    :draining | :idle | :stopped(_) | :closed | :aborted => return
  }

  _ = Net.write(socket, refusal.line())
}
