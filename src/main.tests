// These tests run the real main on a simulated network, disk and clock.
import json
import tasks
import server/scenarios { checkpoint, power_loss, send_sigterm, start, write_bytes }

with scenarios

fn token_of(artist: Str) -> Text { "the-secret-token-of-{artist}" }

fn with_server(scenario: fn()) {
  tokens = ["ann", "bo"].map(artist => "{artist}:{token_of(artist)}").join(",")
  scenarios.run(main, settings: ["--listen", "127.0.0.1:8090", "TOKENS={tokens}"], scenario)
}

// Sends a request on the named connection, which stays open. Returns the reply, which is empty if
// there wasn't one.
fn send(connection: Str, request: Str) -> Text {
  write_bytes(connection, "{request}\n", 10s).bytes().utf8_lossy().trim_end()
}

// Returns "ok", the reply's error, or "" if there was no reply.
fn outcome(connection: Str, request: Str) -> Text {
  reply = json.parse(send(connection, request)) catch _ { return "" }
  reply.at("error").as_text() else "ok"
}

fn sign_in(connection: Str, artist: Str) {
  expect outcome(connection, `{"op":"hello","token":"` + token_of(artist) + `"}`) == "ok"
}

const open = `{"op":"open","session":"s"}`

test "nothing is run for a client that doesn't begin with a known token" {
  with_server(() => {
    for first in [open, `{"op":"hello","token":"a-guess-at-anns-token"}`, "hello", ""] {
      reply = write_bytes("stranger {first}", "{first}\n{open}\n", 1s)
      expect json.parse(reply.bytes()).at("error").text() == "denied"
      expect reply.is_closed()
    }
  })
}

test "a malformed request is refused, and the connection carries on" {
  with_server(() => {
    sign_in("a", "ann")
    for request in [
      "",
      "open s",
      `{"op":"fly"}`,
      `{"op":"open"}`,
      `{"op":"open","session":"two words"}`,
      `{"op":"open","session":"s","artist":"bo"}`,
    ] {
      expect outcome("a", request) == "invalid"
    }

    expect outcome("a", open) == "ok"
  })
}

test "a session belongs to its artist, and outlives a power failure" {
  with_server(() => {
    sign_in("before", "ann")
    expect outcome("before", open) == "ok"

    power_loss()
    start([])
    sign_in("a", "ann")
    sign_in("b", "bo")
    expect outcome("a", open) == "exists"
    expect outcome("b", open) == "ok"
  })
}

test "when two clients open the same session at once, only one does" {
  with_server(() => {
    for i in 0..2 { sign_in("client-{i}", "ann") }
    outcomes = simulate(only: [], () => tasks.map_index(2, i => outcome("client-{i}", open)))
    expect outcomes.sorted() == ["exists", "ok"]
  })
}

test "a shutdown doesn't wait for an idle client" {
  with_server(() => {
    sign_in("a", "ann")
    since = checkpoint()
    send_sigterm()
    expect since.exit_codes() == [0]
    elapsed_ms = checkpoint().at - since.at
    expect elapsed_ms < 1000
  })
}
