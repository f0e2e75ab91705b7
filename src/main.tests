// These tests run the real main on a simulated network, disk and clock.
import server/scenarios { stored_rows, write_bytes }

with scenarios

const token = "0123456789abcdef"

fn with_server(scene: fn()) {
  settings: [Str] = ["TOKENS=ann:{token}", "--listen", "127.0.0.1:8090", "--folder", "copy"]
  scenarios.run(main, settings: settings, scene)
}

// Sends text on the named connection, which stays open, and returns the reply.
fn send(connection: Str, text: Str) -> Text {
  write_bytes(connection, text, 10s).bytes().utf8_lossy()
}

test "a listing is saved in the journal" {
  with_server(() => {
    expect send("ann", "MIRROR {token}\n") == "OK\n"
    expect send("ann", "FOLDER a/b\nEND\n") == "LISTED 2\n"
    expect stored_rows("listing").size == 2
  })
}

test "a caller without the token gets no further" {
  with_server(() => {
    expect send("a", "MIRROR guess\nFOLDER a\nEND\n") == "ERR denied wrong token\n"
    expect send("b", "FOLDER a\nEND\n") == "ERR bad expected MIRROR token\n"
    expect send("c", "MIRROR {"x".repeat(2000)}\n") == "ERR bad expected a shorter line\n"
    expect stored_rows("listing").is_empty()
  })
}

test "a path that leads out of the folder is refused" {
  with_server(() => {
    expect send("ann", "MIRROR {token}\n") == "OK\n"
    reply = write_bytes("ann", "FOLDER a\nFOLDER ../b\nEND\n", 1s)
    expect reply.bytes()
      == "ERR bad expected FILE path size checksum, FOLDER path or END, at line 2\n"
    expect reply.is_closed()
  })
}
