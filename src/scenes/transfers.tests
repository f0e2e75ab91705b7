// Fetching new content in checked pieces.
import server/scenarios {
  close, power_loss, remove_file, start, stored_rows, write_bytes, write_file,
}
import ./support/callers { Caller, checksum_of, listing_of, piece, send, token }
import ./support/disk { folder_now, work_files }
import ./support/examples { long_text }
import ./support/server { Interruption, interrupt, with_server }

with scenarios

// ## Pieces

test "new content is asked for once, in pieces, and an empty file isn't asked for" {
  with_server("a=old", () => {
    expect send("ann", "MIRROR {token}\n") == "OK\n"
    expect send("ann", listing_of("a=hello b=hello c=old empty="))
      == "NEED 3\na 0 2\na 2 2\na 4 1\n"
    expect send("ann", piece("he") + piece("ll") + piece("o"))
      == "DONE 4 5\nmoved a c\nadded a\nadded b\nadded empty\n"
    expect folder_now() == "a=hello b=hello c=old empty="
    expect work_files().is_empty()
  })
}

test "a file may take several batches" {
  with_server("", () => {
    var ann = Caller { tree: "a={"0123456789".repeat(5)} b=end" }
    expect ann.push() == "DONE 2 53\nadded a\nadded b\n"
    expect folder_now() == ann.tree
  })
}

test "a damaged piece is asked for again, but not forever" {
  with_server("", () => {
    damaged = piece("cd").replace("\ncd", "\nxx")
    expect Caller { tree: "a=abcd" }.begin() == "NEED 2\na 0 2\na 2 2\n"
    expect send("ann", piece("ab") + damaged) == "NEED 1\na 2 2\n"
    for _ in 0..2 { expect send("ann", damaged) == "NEED 1\na 2 2\n" }
    if each(true, false) {
      expect send("ann", piece("cd")) == "DONE 1 10\nadded a\n"
      expect folder_now() == "a=abcd"
    } else {
      expect send("ann", damaged) == "ERR damaged pieces keep failing their checksums\n"
      expect folder_now() == ""
    }
  })
}

test "an intact piece doesn't take the place of a damaged one, and progress earns more tries" {
  with_server("", () => {
    damaged = piece("ok").replace("\nok", "\nxx")
    expect Caller { tree: "a=abcd" }.begin() == "NEED 2\na 0 2\na 2 2\n"
    for _ in 0..2 {
      expect send("ann", damaged + piece("cd")) == "NEED 2\na 0 2\na 2 2\n"
    }

    expect send("ann", piece("ab") + damaged) == "NEED 1\na 2 2\n"
    for _ in 0..2 { expect send("ann", damaged) == "NEED 1\na 2 2\n" }
    expect send("ann", piece("cd")) == "DONE 1 18\nadded a\n"
    expect folder_now() == "a=abcd"
  })
}

test "a file that isn't what was listed never reaches the folder" {
  with_server("a=old", () => {
    expect Caller { tree: "a=ab b=cd" }.begin() == "NEED 2\na 0 2\nb 0 2\n"
    expect send("ann", piece("xx") + piece("cd")) == "ERR mismatch a isn't what was listed\n"
    expect folder_now() == "a=old"

    var again = Caller { name: "again", tree: "a=ab b=cd" }
    expect again.push() == "DONE 2 2\nchanged a\nadded b\n"
  })
}

test "a caller who sends something else in place of a piece is refused" {
  with_server("a=old", piece_size: 3, () => {
    expect Caller { tree: "a=new" }.begin() == "NEED 1\na 0 3\n"
    reply = write_bytes("ann", "THANKS\n", 1s)
    expect reply.bytes() == "ERR bad expected PIECE checksum\n" and reply.is_closed()
    expect folder_now() == "a=old"
  })
}

// ## Resuming

// Sends the first batch of a long file, and part of the second.
fn send_part_of_long_file() {
  var ann = Caller { tree: "a={long_text}" }
  expect ann.answer(ann.begin()) == "NEED 2\na 16 2\na 18 1\n"
  expect send("ann", piece("XY")) == ""
}

test "an interrupted file goes on from its last confirmed piece, even under a new name" {
  with_server("", () => {
    send_part_of_long_file()
    interruption = each(Interruption.all)
    interrupt(interruption)
    if interruption is not :hang_up { start([]) }
    expect folder_now() == ""

    var again = Caller { name: "again", tree: "b={long_text}" }
    expect again.push() == "DONE 1 3\nadded b\n"
    expect folder_now() == again.tree
    expect stored_rows("progress").is_empty()
  })
}

test "a partial file that's lost or spoiled on the server is fetched afresh" {
  with_server("", () => {
    send_part_of_long_file()
    close("ann")
    partial = "copy/.mirror/incoming/{checksum_of(long_text)}-19"
    if each(true, false) {
      remove_file(partial)
    } else {
      write_file(partial, "?".repeat(18))
      var spoiled = Caller { name: "spoiled", tree: "a={long_text}" }
      expect spoiled.push() == "ERR mismatch a isn't what was listed\n"
    }

    var again = Caller { name: "again", tree: "a={long_text}" }
    expect again.push() == "DONE 1 19\nadded a\n"
    expect folder_now() == again.tree
  })
}

test "a partial file is cut back to what the journal confirms, or restarted if it's shorter" {
  with_server("", () => {
    send_part_of_long_file()
    close("ann")
    (left, bytes) = each(("0123456789abcdef and then junk", 3), ("0123456789abcde", 19))
    write_file("copy/.mirror/incoming/{checksum_of(long_text)}-19", left)

    var again = Caller { name: "again", tree: "a={long_text}" }
    expect again.push() == "DONE 1 {bytes}\nadded a\n"
    expect folder_now() == again.tree
  })
}

test "a different listing clears away what an abandoned run had fetched" {
  with_server("", () => {
    var ann = Caller { tree: "a=1 b={long_text}" }
    expect ann.answer(ann.begin()).starts_with("NEED ")
    close("ann")
    expect work_files().size == 2

    expect Caller { name: "bo", tree: "c=2" }.begin() == "NEED 1\nc 0 1\n"
    expect work_files().is_empty() and stored_rows("progress").is_empty()
  })
}

test "whatever fails, new content arrives whole, and a confirmed piece isn't asked for again" {
  set_time_limit(120s)
  with_server("a=old", () => {
    var ann = Caller { tree: "a={long_text} b=old" }
    _ = simulate(() => ann.push_without_thanks())
    first_batch_was_confirmed = ann.asked.has("a 16 2")
    close("ann")

    var again = Caller { name: "again", tree: ann.tree }
    expect again.push().ends_with("\nmoved a b\nadded a\n")
    if first_batch_was_confirmed { expect again.asked.all(line => line is "a 16 2" | "a 18 1") }
    power_loss()
    start([])
    expect folder_now() == ann.tree
  })
}
