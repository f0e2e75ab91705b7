// These tests run the real main on a simulated network, disk and clock.
import server/scenarios { run_command, stored_rows, write_bytes }
import ./callers { folder_now, listing_of, send, token, work_files }

with scenarios

// Starts the server on a folder that holds `tree`, written as in "a=1 b/c=2".
fn with_server(tree: Str, scene: fn()) {
  settings: [Str] = [
    "TOKENS=ann:{token}",
    "--listen",
    "127.0.0.1:8090",
    "--folder",
    "copy",
    "--protect",
    "keep",
    "--protect",
    "docs/private/",
  ]
  files = callers.files_of(tree).map(((path, bytes)) => ("copy/{path}", bytes))
  scenarios.run(
    main,
    settings: settings,
    files: files.map(file => (file.0[..], file.1.bytes)),
    scene,
  )
}

test "files are moved, swapped, copied and removed, and protected ones are left alone" {
  with_server("a=1 b=2 c=3 old/d=4 keep/k=5 docs/private=6 docs/e=7", () => {
    expect send("ann", "MIRROR {token}\n") == "OK\n"
    expect send("ann", listing_of("a=2 b=1 new/d=4 old=4 empty/ keep/k=8 keep/new=9")) == """
      DONE 9
      removed c
      removed docs/e
      removed old/
      added empty/
      added new/
      moved b a
      moved a b
      moved old/d new/d
      copied old/d old

      """
    expect folder_now() == "a=2 b=1 docs/ docs/private=6 empty/ keep/ keep/k=5 new/ new/d=4 old=4"
    expect work_files().is_empty()
  })
}

test "a file can't take the place of a folder that holds a protected path" {
  with_server("docs/private=1", () => {
    expect send("ann", "MIRROR {token}\n") == "OK\n"
    expect send("ann", listing_of("docs=2")) == "ERR protected docs holds a protected path\n"
  })
}

test "a protected path that could never match stops the server from starting" {
  scenarios.run(main, autostart: false, () => {
    path = each("/copy/keep", "./keep", "a//b", ".mirror/held")
    expect run_command(
      "TOKENS=ann:{token} --listen 127.0.0.1:8090 --folder copy --protect {path}"
    ).exit_code == 2
  })
}

test "a caller without the token gets no further" {
  with_server("", () => {
    expect send("a", "MIRROR guess\nFOLDER a\nEND\n") == "ERR denied wrong token\n"
    expect send("b", "FOLDER a\nEND\n") == "ERR bad expected MIRROR token\n"
    expect send("c", "MIRROR {"x".repeat(2000)}\n") == "ERR bad expected a shorter line\n"
    expect stored_rows("listing").is_empty()
  })
}

test "a path that leads out of the folder is refused" {
  with_server("", () => {
    expect send("ann", "MIRROR {token}\n") == "OK\n"
    reply = write_bytes("ann", "FOLDER a\nFOLDER ../b\nEND\n", 1s)
    expect reply.bytes()
      == "ERR bad expected FILE path size checksum, FOLDER path or END, at line 2\n"
    expect reply.is_closed()
  })
}
