// Starting the server. The scenes about what it then does are in scenes/, by subject.
import io
import json
import server/scenarios { close, run_command, start_command, wait }
import ./scenes/support/callers { send, token }
import ./scenes/support/disk { on_server }
import ./scenes/support/server { with_server }

with scenarios

// ## Options

test "a protected path that could never match stops the server from starting" {
  scenarios.run(main, autostart: false, () => {
    path = each("/copy/keep", "./keep", "a//b", ".mirror/held")
    expect run_command(
      "TOKENS=ann:{token} --listen 127.0.0.1:8090 --folder copy --protect {path}"
    ).exit_code == 2
  })
}

test "a limit that isn't a whole number from 0 stops the server from starting" {
  scenarios.run(main, autostart: false, () => {
    limit = each("-1", "1.5", "many")
    expect run_command(
      "TOKENS=ann:{token} --listen 127.0.0.1:8090 --folder copy --max-loss {limit}"
    ).exit_code == 2
  })
}

test "a piece size of 0 or over 16 MiB stops the server from starting" {
  scenarios.run(main, autostart: false, () => {
    size = each(0, 16_777_217)
    expect run_command(
      "TOKENS=ann:{token} --listen 127.0.0.1:8090 --folder copy --piece-size {size}"
    ).exit_code == 2
  })
}

test "a second server can't share the folder" {
  with_server("", () => {
    second = run_command("TOKENS=bo:{token} --listen 127.0.0.1:8091 --folder copy")
    expect second.exit_code == 3 and second.stderr.contains("another process is using the journal")
  })
}

// ## Tokens

test "a token that could never sign in stops the server before it creates anything" {
  good = "a-long-random-token"
  bad = each("correct horse battery staple", "x".repeat(1018))
  scenarios.run(main, autostart: false, settings: ["TOKENS=ann:{good},bob:{bad}"], () => {
    server = start_command("--listen 0.0.0.0:8090 --folder copy")
    wait(1s)
    expect server.exit_code() == 2
    expect not on_server(() => io.exists("copy"))

    printed = server.stdout() + server.stderr()
    expect printed.contains("at most 1,017 bytes") and printed.contains("no spaces")
    expect not printed.contains(good) and not printed.contains(bad)
  })
}

test "the longest token signs in" {
  longest = "x".repeat(1017)
  settings: [Str] = ["TOKENS=ann:{longest}", "--listen", "0.0.0.0:8090", "--folder", "copy"]
  scenarios.run(main, settings: settings, () => {
    expect send("ann", "MIRROR {longest}\n") == "OK\n"
  })
}

// A token is drawn around the largest size, with one awkward character, in either form of TOKENS.
type TokenSize = Int where 1014 <= it <= 1020
data TokenSketch { size: TokenSize?, awkward: u8 }

fn drawn_token(owner: Str, sketch: TokenSketch) -> Text {
  characters = " :\{}'\\%é\u{a0}-".char_list()
  start = "{owner}{characters[Int(sketch.awkward) % characters.size]}"
  start + "x".repeat((sketch.size else 20) - start.size)
}

test "the server starts just when each of its tokens can sign in" (
  sketches: [TokenSketch; 2],
  is_json: Bool,
) {
  (first, second) = (drawn_token("a", sketches[0]), drawn_token("b", sketches[1]))
  given = if is_json {
    json.encode(Map.of_pairs([(first, "ann lee"), (second, "bob")]))
  } else {
    "ann lee:{first},bob:{second}"
  }

  scenarios.run(main, autostart: false, settings: ["TOKENS={given}"], () => {
    server = start_command("--listen 0.0.0.0:8090 --folder copy")
    if server.wait_for_exit(1s) is some(code) {
      expect code == 2 and [first, second].any(drawn => drawn.has(' ') or drawn.size > 1017)
      return
    }

    for drawn in [first, second] {
      expect send("caller", "MIRROR {drawn}\n") == "OK\n"
      close("caller")
    }
  })
}
