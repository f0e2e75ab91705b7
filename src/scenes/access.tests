// Who gets a turn at the folder, and what a caller may learn.
import io
import tasks
import server/scenarios {
  checkpoint, close, count_writes_containing, stored_rows, wait, write_bytes,
}
import /src/main as mirror
import ./support/callers { Caller, send, token }
import ./support/disk { folder_now, on_server }
import ./support/server { with_server }

with scenarios

// ## Signing in

test "a caller without the token gets no further" {
  with_server("", () => {
    expect send("a", "MIRROR guess\nFOLDER a\nEND\n") == "ERR denied wrong token\n"
    expect send("b", "FOLDER a\nEND\n") == "ERR bad expected MIRROR token\n"
    expect send("c", "MIRROR {"x".repeat(2000)}\n") == "ERR bad expected a shorter line\n"
    expect stored_rows("listing").is_empty()
  })
}

test "a near miss at the token changes nothing, and learns nothing about the folder or its run" {
  tree = each("", "a=1")
  with_server(tree, () => {
    if each(true, false) { expect Caller { tree: "b=2" }.begin() == "NEED 1\nb 0 1\n" }
    for guess in ["", "ann", "ann:{token}", token[..15], "{token}0", token.upper_ascii()] {
      expect send("guesser", "MIRROR {guess}\nEND\n") == "ERR denied wrong token\n"
      close("guesser")
    }

    expect folder_now() == tree
  })
}

test "a token is never logged or saved" {
  with_server("", () => {
    since = checkpoint()
    expect send("typo", "MIRROR {token} \n") == "ERR bad expected MIRROR token\n"
    expect send("guesser", "MIRROR {token}0\n") == "ERR denied wrong token\n"
    var ann = Caller { tree: "landmark=1" }
    expect ann.push() == "DONE 1 1\nadded landmark\n"
    expect count_writes_containing("landmark") > 0
    expect count_writes_containing(token) == 0 and since.places_reached(token).is_empty()
  })
}

// ## Taking turns

test "a second caller is turned away until the first has gone, or fallen silent" {
  with_server("", () => {
    expect Caller { tree: "a=1" }.begin() == "NEED 1\na 0 1\n"
    expect Caller { name: "bo", tree: "b=2" }.begin() == "ERR busy another run is going on\n"
    if each(true, false) { close("ann") } else { wait(1m) }

    var cy = Caller { name: "cy", tree: "c=3" }
    expect cy.push() == "DONE 1 1\nadded c\n"
  })
}

test "a silent connection takes no turn, and is closed after 10 s with no reply" {
  with_server("", () => {
    connected = Clock.monotonic()
    expect not write_bytes("silent", "", 100ms).is_closed()

    var ann = Caller { tree: "d/" }
    expect ann.push() == "DONE 1 0\nadded d/\n"
    expect Clock.monotonic() - connected < 1s

    reply = write_bytes("silent", "", 1m)
    expect reply.is_closed() and reply.bytes().is_empty()
    expect 10s <= Clock.monotonic() - connected <= 10200ms  // A read here can take 100 ms more.
  })
}

test "callers who come at once take turns" {
  with_server("a=1 b=2", () => {
    trees: List<Text> = ["a=2 b=1 c=3", "d=1 e=4"]
    replies = simulate(only: [], () => tasks.map_index(2, i => {
      var caller = Caller { name: "caller-{i}", tree: trees[i] }
      caller.push()
    }))

    first_then_second: List<Text> = [
      "DONE 3 1\nmoved b a\nmoved a b\nadded c\n",
      "DONE 4 1\nremoved a\nremoved c\nmoved b d\nadded e\n",
    ]
    second_then_first: List<Text> = [
      "DONE 4 2\nremoved e\nmoved d b\nadded a\nadded c\n",
      "DONE 3 1\nremoved b\nmoved a d\nadded e\n",
    ]
    expect replies == if folder_now() == trees[0] { second_then_first } else { first_then_second }
    expect trees.has(folder_now())
  })
}

test "a caller isn't given the changes of someone else's unthanked run" {
  with_server("a=1", () => {
    var ann = Caller { tree: "b=1" }
    expect ann.push_without_thanks() == "DONE 1 0\nmoved a b\n"
    close("ann")

    var bo = Caller { name: "bo", tree: "c=1" }
    expect bo.push() == "DONE 1 0\nmoved b c\n"
  })
}

// ## Where the folder is

test "a path that leads out of the folder is refused" {
  with_server("", () => {
    expect send("ann", "MIRROR {token}\n") == "OK\n"
    reply = write_bytes("ann", "FOLDER a\nFOLDER ../b\nEND\n", 1s)
    expect reply.bytes()
      == "ERR bad expected FILE path size checksum, FOLDER path or END, at line 2\n"
    expect reply.is_closed()
  })
}

// Starts the server on `folder`, puts a file in place of one of its own folders, and begins a run.
fn reply_when_spoiled(folder: Str, own: Str, check: fn(Str, scenarios.Checkpoint)) {
  settings: [Str] = ["TOKENS=ann:{token}", "--listen", "0.0.0.0:8090", "--folder", folder]
  scenarios.run(mirror.main, settings: settings, () => {
    since = checkpoint()
    on_server(() => {
      root = io.Folder.open_to_edit(if folder == "." { "." } else { "srv/copy" })
      root.remove_tree(own)
      root.save(own, "")
    })

    check(Caller { tree: "new=1" }.begin(), since)
  })
}

test "ERR disk gives a path from the top of the folder, and the log has it in full" {
  reply_when_spoiled("srv/copy", ".mirror/incoming", (reply, since) => {
    expect reply == "ERR disk not_folder .mirror/incoming\n"
    expect since.was_logged("srv/copy/.mirror/incoming")
  })
}

test "ERR disk is the same however the folder is spelled" {
  folder = each("srv/copy", "srv/copy/", "./srv//copy", ".")
  own = each(".mirror/held", ".mirror/incoming")
  reply_when_spoiled(folder, own, (reply, _) => { expect reply == "ERR disk not_folder {own}\n" })
}
