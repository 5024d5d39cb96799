// These tests run the real main on a simulated network, disk and clock.
import json
import random
import tasks
import server/scenarios {
  checkpoint, power_loss, send_sigterm, set_disk_fault, start, stored_rows, write_bytes,
}
import ./requests { adding, in_session, outcome_of, request, with_properties, writer }
import ./steps { Step }

with scenarios

fn token_of(artist: Str) -> Text { "the-secret-token-of-{artist}" }

fn with_server(scenario: fn()) {
  tokens = ["ann", "bo"].map(artist => "{artist}:{token_of(artist)}").join(",")
  scenarios.run(main, settings: ["--listen", "127.0.0.1:8090", "TOKENS={tokens}"], scenario)
}

// Sends a request on the named connection, which stays open. Returns the reply, which is empty if
// there wasn't one.
fn send(connection: Str, line: Str) -> Text {
  write_bytes(connection, "{line}\n", 10s).bytes().utf8_lossy().trim_end()
}

// Returns "ok", the reply's error, or "" if there was no reply.
fn outcome(connection: Str, line: Str) -> Text {
  reply = json.parse(send(connection, line)) catch _ { return "" }
  outcome_of(reply)
}

fn hello(artist: Str) -> Text { request("hello", writer().put("token", token_of(artist))) }

fn sign_in(connection: Str, artist: Str) { expect outcome(connection, hello(artist)) == "ok" }

const open = `{"op":"open","session":"s"}`

test "nothing is run for a client that doesn't begin with a known token" {
  with_server(() => {
    for first in [open, `{"op":"hello","token":"a-guess-at-anns-token"}`, "hello", ""] {
      reply = write_bytes("stranger {first}", "{first}\n{open}\n", 1s)
      expect json.parse(reply.bytes()).at("error").text() == "denied"
      expect reply.is_closed()
    }
  })
}

test "a malformed request is refused, and the connection carries on" {
  with_server(() => {
    sign_in("a", "ann")
    for line in [
      "",
      "open s",
      `{"op":"fly"}`,
      `{"op":"open"}`,
      `{"op":"open","session":"two words"}`,
      `{"op":"open","session":"s","artist":"bo"}`,
    ] {
      expect outcome("a", line) == "invalid"
    }

    expect send("a", `{"op":"gte"}`).contains("must be the name of a request")
    expect outcome("a", open) == "ok"
  })
}

test "a second hello is refused, and the connection carries on as the same artist" {
  with_server(() => {
    for artist in ["ann", "bo"] { sign_in(artist, artist) }
    for artist in ["ann", "bo"] { must(artist, [open]) }
    must("ann", [`{"op":"open","session":"anns"}`])
    expect outcome("ann", hello("bo")) == "invalid"
    expect items("ann", `{"op":"sessions"}`)
      == `[{"name":"anns","revision":0},{"name":"s","revision":0}]`
  })
}

test "a session belongs to its artist, and outlives a power failure" {
  with_server(() => {
    sign_in("before", "ann")
    expect outcome("before", open) == "ok"

    power_loss()
    start([])
    sign_in("a", "ann")
    sign_in("b", "bo")
    expect outcome("a", open) == "exists"
    expect outcome("b", open) == "ok"
  })
}

test "when two clients open the same session at once, only one does" {
  with_server(() => {
    for i in 0..2 { sign_in("client-{i}", "ann") }
    outcomes = simulate(only: [], () => tasks.map_index(2, i => outcome("client-{i}", open)))
    expect outcomes.sorted() == ["exists", "ok"]
  })
}

test "a shutdown doesn't wait for an idle client" {
  with_server(() => {
    sign_in("a", "ann")
    since = checkpoint()
    send_sigterm()
    expect since.exit_codes() == [0]
    elapsed_ms = checkpoint().at - since.at
    expect elapsed_ms < 1000
  })
}

// ## Commits and takes

const commit = `{"op":"commit","session":"s"}`
const record = `{"op":"record","session":"s","name":"1A"}`
const list_stage = `{"op":"list"}`
const list_session = `{"op":"list","session":"s"}`
const list_take = `{"op":"list","take":"1A"}`

const add_two = `{"op":"add","session":"s","objects":[{"name":"x","position":[0.1,2,3],`
  + `"rotation":[1,2,3,4],"properties":{"k":1.50,"note":"é\n"}},{"name":"y","position":[4,5,6]}]}`

fn must(connection: Str, lines: [Str]) {
  for line in lines { expect outcome(connection, line) == "ok" }
}

fn items(connection: Str, line: Str) -> Text {
  json.parse(send(connection, line)).at("items").json()
}

// Ann and Bo each have a connection of their own name, and a session on a stage that has x and y.
fn with_two_artists(scenario: fn()) {
  with_server(() => {
    for artist in ["ann", "bo"] { sign_in(artist, artist) }
    must("ann", [open, add_two, commit])
    must("bo", [open])
    scenario()
  })
}

test "a take, a layer and the stage are exactly the same after a power failure" {
  with_two_artists(() => {
    must("ann", [`{"op":"move","session":"s","name":"y","parent":"x"}`, record])
    must("ann", [`{"op":"set","session":"s","name":"x","properties":{"k":null}}`])
    before = [list_take, list_session, list_stage].map(line => items("ann", line))
    expect Set.of(before).size == 3

    power_loss()
    start([])
    sign_in("after", "ann")
    expect [list_take, list_session, list_stage].map(line => items("after", line)) == before
  })
}

test "when two artists commit opposite moves at once, only one is accepted" {
  with_two_artists(() => {
    must("ann", [`{"op":"move","session":"s","name":"x","parent":"y"}`])
    must("bo", [`{"op":"move","session":"s","name":"y","parent":"x"}`])
    outcomes = simulate(only: [], () => tasks.map(["ann", "bo"], artist => outcome(artist, commit)))
    expect outcomes.sorted() == ["cycle", "ok"]
  })
}

test "when two artists commit the same property at once, the one who is told ok has their way" {
  with_two_artists(() => {
    must("ann", [`{"op":"set","session":"s","name":"x","properties":{"k":"ann"}}`])
    must("bo", [`{"op":"set","session":"s","name":"x","properties":{"k":"bo"}}`])
    outcomes = simulate(only: [], () => tasks.map(["ann", "bo"], artist => outcome(artist, commit)))
    expect outcomes.sorted() == ["conflict", "ok"]
    winner = if outcomes[0] == "ok" { "ann" } else { "bo" }
    expect items("ann", list_stage) == items(winner, list_session)
  })
}

test "a take that's recorded during a commit has all of it or none" {
  with_two_artists(() => {
    before = items("bo", list_stage)
    must("ann", [
      `{"op":"remove","session":"s","name":"x"}`,
      `{"op":"remove","session":"s","name":"y"}`,
    ])
    _ = simulate(
      only: [],
      () => tasks.all(
        () => must("ann", [commit]),
        () => must("bo", [`{"op":"record","name":"1A"}`]),
      ),
    )
    expect [before, "[]"].has(items("bo", list_take))
  })
}

// This runs many times, each with a crash, a power loss or a disk fault at a different step.
test "whatever fails, a take or a commit is whole or absent, and its reply is true" {
  with_server(() => {
    sign_in("writer", "ann")
    must("writer", [open, add_two])
    scene = items("writer", list_session)
    (recorded, committed) = simulate(() => (outcome("writer", record), outcome("writer", commit)))

    sign_in("reader", "ann")
    expect items("reader", list_session) == scene

    has_take = outcome("reader", list_take) != "missing"
    if has_take { expect items("reader", list_take) == scene }
    if recorded != "" { expect has_take == (recorded == "ok") }

    has_commit = items("reader", list_stage) != "[]"
    if has_commit { expect items("reader", list_stage) == scene }
    if committed != "" { expect has_commit == (committed == "ok") }
    expect (items("reader", `{"op":"layer","session":"s"}`) == "[]") == has_commit
  })
}

test "whatever fails, a take that shares with the one before is whole or absent" {
  with_server(() => {
    sign_in("writer", "ann")
    must("writer", [open, add_two, record])
    first = items("writer", list_take)
    must("writer", [`{"op":"set","session":"s","name":"x","properties":{"k":2}}`])
    second = items("writer", list_session)
    recorded = simulate(() => outcome("writer", `{"op":"record","session":"s","name":"1B"}`))

    sign_in("reader", "ann")
    has_take = outcome("reader", `{"op":"list","take":"1B"}`) != "missing"
    if recorded != "" { expect has_take == (recorded == "ok") }
    must("reader", [`{"op":"record","session":"s","name":"1C"}`])
    if has_take {
      expect items("reader", `{"op":"list","take":"1B"}`) == second
    }

    expect items("reader", `{"op":"list","take":"1C"}`) == second
    expect items("reader", list_take) == first
  })
}

test "when two artists edit and record at once, each take has its own session's work" {
  with_two_artists(() => {
    artists = ["ann", "bo"]
    seen = simulate(only: [], () => tasks.map(artists, artist => List.filled_by(2, i => {
      must(artist, [
        in_session("set", with_properties(["x", "y"][i], writer().put("k", artist))),
        in_session("record", writer().put("name", "{artist}{i}")),
      ])
      items(artist, list_session)
    })))

    for at, artist in artists {
      for i, scene in seen[at] {
        expect items("ann", request("list", writer().put("take", "{artist}{i}"))) == scene
      }
    }
  })
}

test "whatever fails, a commit removes the whole of a group or none of it" {
  with_two_artists(() => {
    trees = List.filled_by(50, i => writer(`"parent":"x"`).put("name", "tree{i}"))
    must("ann", [in_session("add", adding(trees)), commit])
    must("ann", [`{"op":"remove","session":"s","name":"x"}`])
    (before, after) = (items("ann", list_stage), items("ann", list_session))
    committed = simulate(() => outcome("ann", commit))

    sign_in("reader", "ann")
    stage = items("reader", list_stage)
    expect [before, after].has(stage) and items("reader", list_session) == after
    if committed != "" { expect (stage == after) == (committed == "ok") }
  })
}

test "a full disk refuses a commit, and leaves the layer to be committed later" {
  with_server(() => {
    sign_in("a", "ann")
    must("a", [open, add_two])
    set_disk_fault(:full)
    expect outcome("a", commit) == "full"
    expect items("a", list_stage) == "[]"

    set_disk_fault(:ok)
    must("a", [commit])
    expect items("a", list_stage) == items("a", list_session)
  })
}

test "an edit that's refused partway is rolled back" {
  with_two_artists(() => {
    before = items("ann", list_session)
    expect outcome("ann", `{"op":"move","session":"s","name":"x","parent":"x"}`) == "cycle"
    expect items("ann", list_session) == before
  })
}

// ## Restores

const restore = `{"op":"restore","session":"s","from":{"take":"1A"}}`

// The take 1A has x and y. Since then, x has been changed, y removed and z added.
fn with_a_changed_set(scenario: fn()) {
  with_two_artists(() => {
    must("ann", [
      record,
      `{"op":"set","session":"s","name":"x","properties":{"k":1.5}}`,
      `{"op":"remove","session":"s","name":"y"}`,
      `{"op":"define","session":"s","name":"z"}`,
      commit,
    ])
    must("bo", [`{"op":"sync","session":"s"}`])
    scenario()
  })
}

test "whatever fails, a restore is whole or absent, and its reply is true" {
  with_a_changed_set(() => {
    (before, after) = (items("ann", list_session), items("ann", list_take))
    restored = simulate(() => outcome("ann", restore))

    sign_in("reader", "ann")
    sees = items("reader", list_session)
    expect [before, after].has(sees) and items("reader", list_stage) == before
    if restored != "" { expect (sees == after) == (restored == "ok") }
  })
}

test "when two artists restore and commit at once, the set is put back in one revision" {
  with_a_changed_set(() => {
    _ = simulate(only: [], () => tasks.map(["ann", "bo"], artist => must(artist, [
      restore,
      commit,
    ])))
    expect items("bo", list_stage) == items("bo", list_take)
    expect json.parse(send("bo", list_stage)).at("revision").int() == 3
  })
}

test "a restore that's refused partway is rolled back" {
  with_a_changed_set(() => {
    must("ann", [`{"op":"add","session":"s","objects":[{"name":"w","prop":"z"}]}`])
    before = items("ann", list_session)
    part = `{"op":"restore","session":"s","from":{"take":"1A"},"names":["x","y","z"]}`
    expect outcome("ann", part) == "in_use"
    expect items("ann", list_session) == before
  })
}

// ## What takes cost

fn stored_bytes() -> Int { stored_rows().sum(row => row.key.size + row.value.size) }

// Returns each override as JSON, by its name.
fn layer_of(connection: Str) -> Map<Text, Text> {
  reply = json.parse(send(connection, `{"op":"layer","session":"s","limit":1000}`))
  Map.of_pairs(reply.at("items").items().map(item => (item.at("name").text(), item.json())))
}

fn add_many(names: [Text], note: Str) -> Text {
  in_session("add", adding(names.map(name => with_properties(name, writer().put("note", note)))))
}

// A little more than the JSON of whatever differs.
fn allowance(was: Map<Text, Text>, now: Map<Text, Text>) -> Int {
  changed = Set.of(was.keys() + now.keys()).keys().filter(name => was.get(name) != now.get(name))
  400 + changed.sum(name => 200 + (now.get(name)?.size else 0))
}

// Most of each layer's bytes are in objects that seldom change, while many small ones come and go.
test "whatever two artists do, a take costs about what has changed since their last" {
  set_time_limit(120s)
  seed: u64 = each(1, 2, 3)
  with_two_artists(() => {
    var rng = random.new(seed), recorded = Map<Text, Map<Text, Text>>(), spare = 0
    for artist in ["ann", "bo"] {
      must(artist, [add_many(List.filled_by(20, i => "{artist}{i}"), "n".repeat(3_000))])
    }

    for i in 0..60 {
      if i % 20 == 0 {
        power_loss()
        start([])
        for artist in ["ann", "bo"] { sign_in("{artist} {i / 20}", artist) }
      }

      artist = if rng.below(2) == 0 { "ann" } else { "bo" }
      client = "{artist} {i / 20}"
      small = layer_of(client).keys().filter(name => name.starts_with("small"))
      step = steps.any_step(edit rng)
      match rng.below(6) {
        0 => must(client, [add_many(List.filled_by(rng.below(40), k => "small{i}.{k}"), "")])
        1 => must(client, [in_session("revert", writer().put("names", small))])
        2 => _ = outcome(client, Step { ..step, op: :set, name: "{artist}{rng.below(20)}" }.line())
        3 => must(client, [
          `{"op":"open","session":"t"}`,
          request("set", writer(`"session":"t"`, with_properties("x", writer().put("k", i)))),
          `{"op":"commit","session":"t"}`,
          `{"op":"close","session":"t"}`,
          `{"op":"sync","session":"s"}`,
        ])
        else => if step.op is not :close | :restore | :commit | :record {
          _ = outcome(client, step.line())
        }
      }

      (layer, before) = (layer_of(client), stored_bytes())
      must(client, [
        in_session("record", writer().put("name", "k{i}")),
        request("record", writer().put("take", "k{rng.below(i + 1)}").put("name", "copy{i}")),
      ])
      if recorded.get(artist) is some(was) {
        spare += allowance(was, layer) - (stored_bytes() - before)
        expect spare >= 0
      }

      recorded[artist] = layer
    }
  })
}

test "an edit that no take recorded isn't kept once it's replaced, or its session is closed" {
  with_two_artists(() => {
    for note in ["replaced", "recorded", "abandoned"] {
      must("ann", [in_session("set", with_properties("x", writer().put("k", note)))])
      must("ann", [add_many([note], "")])
      if note == "replaced" {
        must("ann", [`{"op":"remove","session":"s","name":"replaced"}`])
      }

      if note == "recorded" { must("ann", [record]) }
    }

    must("ann", [`{"op":"close","session":"s"}`])
    stored = stored_rows().map(row => row.key + row.value).join(" ")
    expect stored.contains("recorded\"")
    expect not stored.contains("replaced") and not stored.contains("abandoned")
  })
}

// ## Closing

const close = `{"op":"close","session":"s"}`

test "whatever fails, a closed session is whole or gone, and its take is unchanged" {
  set_time_limit(120s)
  with_two_artists(() => {
    must("bo", [add_many(["bos"], "")])
    must("ann", [add_many(["recorded"], ""), record])
    must("ann", [add_many(List.filled_by(300, i => "abandoned{i}"), "")])
    (layer, recorded, bos) = (layer_of("ann"), items("ann", list_take), layer_of("bo"))
    closed = simulate(() => outcome("ann", close))

    power_loss()
    start([])
    for artist in ["ann", "bo"] { sign_in("{artist} after", artist) }
    is_gone = outcome("ann after", list_session) == "missing"
    if closed != "" { expect is_gone == (closed == "ok") }
    if is_gone {
      expect not stored_rows().any(row => row.key.contains("abandoned"))
    } else {
      expect layer_of("ann after") == layer
    }

    expect items("ann after", list_take) == recorded and layer_of("bo after") == bos
  })
}

test "a session that's reopened while it's being closed has just its new work" {
  set_time_limit(120s)
  with_two_artists(() => {
    sign_in("again", "ann")
    must("ann", [add_many(List.filled_by(300, i => "o{i}"), "")])
    _ = simulate(
      only: [],
      () => tasks.all(
        () => must("ann", [close]),
        () => {
          while outcome("again", open) == "exists" { _ = tasks.sleep(1ms) }
          must("again", [add_many(["o99"], "new")])
        },
      ),
    )
    expect layer_of("again").keys() == ["o99"]
  })
}
