import json
import ./helpers { Server }
import ./requests {
  adding, Fields, latest, member, mine, next_page, outcome_of, summary, take_a, with_properties,
  writer,
}

const from_a = `"from":{"take":"A"}`

fn Server.layer(edit self) -> Text { @ask("bo", "layer").at("items").json() }

fn Server.overridden(edit self) -> Text { requests.names(@ask("bo", "layer")) }

test "a restore gives my session exactly a take's scene, and nobody else's" {
  var server = Server.after_a_take()
  server.must("bo", "restore", from_a)
  recorded = server.request("bo", "list", take_a)
  listed = server.ask("bo", "list")
  expect listed.at("items").json() == recorded.at("items").json()
  expect listed.at("revision").int() == 2
  expect summary(server.diff("bo", take_a, mine)) == ""
  expect server.overridden() == "cup jug lamp mug table vase"
  expect summary(server.diff("ann", `"revision":2`, each(mine, latest))) == ""
}

test "a restored instance follows its prop, unless it had a value of its own" {
  var server = Server.after_a_take()
  server.must("bo", "restore", from_a)
  first = server.diff("bo", latest, mine, `"limit":1`)
  server.must("bo", "set", `"name":"mug","properties":{"color":"green"}`)
  expect outcome_of(server.diff("bo", latest, mine, next_page(first))) == "stale"
  expect server.see("bo", "cup/properties/color") == `"green"`
  expect server.see("bo", "jug/properties/color") == `"white"`
}

test "a restore that names no scene of mine is refused" {
  var server = Server.after_a_take()
  _ = server.send("bo", `{"op":"open","session":"bos"}`)
  for (fields, error) in [
    (`"session":"bos","from":{}`, "missing"),
    (`"session":"s","from":{"session":"bos"}`, "missing"),
    (`"session":"s","from":{"take":"B"}`, "missing"),
    (`"session":"s","from":{"revision":3}`, "missing"),
    (`"session":"s"`, "invalid"),
    (`"session":"s","from":null`, "invalid"),
  ] {
    expect outcome_of(server.request("ann", "restore", fields)) == error
  }
}

test "a restore replaces my overrides with just what differs from the session's revision" {
  var server = Server.after_a_take()
  server.must("bo", "set", `"name":"mug","properties":{"color":"blue"}`)
  server.must("bo", "remove", `"name":"lamp"`)
  server.must("bo", "add", `"objects":[{"name":"lamp","properties":{"watts":60,"lit":true}}]`)
  server.must("bo", "restore", `"from":{"session":"s"}`)
  expect server.layer() == `[{"name":"lamp","override":{"changed":{"properties":{"lit":true}}}}]`
  server.must("bo", "restore", `"from":{}`)
  expect server.layer() == "[]"
}

test "a restore leaves an override that's already right, so the next take shares it" {
  var server = Server.after_a_take()
  server.must("bo", "set", `"name":"lamp","properties":{"z":1,"watts":null,"a":1}`)
  server.must("bo", "record", `"name":"B"`)
  server.must("bo", "restore", `"from":{"take":"B"}`)
  server.must("bo", "record", `"name":"C"`)
  expect server.state.takes.layers.size(server.state.takes.find("C").layer) == 0
}

test "a restore doesn't conflict with a commit to what it didn't have to change" {
  var server = Server.after_a_take()
  server.must("bo", "restore", from_a)
  server.must("ann", "add", `"objects":[{"name":"rug"}]`)
  server.must("ann", "set", `"name":"lamp","properties":{"color":"red"}`)
  for artist in ["ann", "bo"] { server.must(artist, "commit") }
  expect summary(server.diff("bo", take_a, latest)) == "lamp false [color], rug true []"
}

test "a restore conflicts as the same edits by hand would" {
  (op, fields) = each(
    ("set", `"name":"lamp","properties":{"watts":75}`),
    ("set", `"name":"vase","properties":{"full":true}`),
    ("place", `"name":"shelf","position":[0,0,0]`),  // The restore moves the cup off it.
  )
  var server = Server.after_a_take()
  server.must("bo", "restore", from_a)
  server.must("ann", op, fields)
  server.must("ann", "commit")
  expect server.outcome("bo", "commit") == "conflict"
}

// ## Parts of a scene

fn Server.restore(edit self, from: Str, names: List<Text>) -> Text {
  before = @layer()
  outcome = @outcome("bo", "restore", writer().object("from", writer(from)).put("names", names))
  if outcome != "ok" { expect @layer() == before }
  outcome
}

test "a restore with names covers what's under them in either scene, and nothing else" {
  var server = Server.after_a_take()
  expect server.restore(take_a, ["table"]) == "ok"
  expect summary(server.diff("bo", take_a, mine)) == "lamp false [watts], mug false [color]"
  expect server.see("bo", "cup/properties/color") == `"blue"`
  expect server.see("bo", "lamp/properties/watts") == "60"
}

test "a restored object goes with a parent that wasn't restored" {
  var server = Server.after_a_take()
  expect server.restore(take_a, ["shelf", "shelf"]) == "ok"
  expect server.overridden() == "cup" and server.see("bo", "cup/parent") == `"table"`
  expect server.see("bo", "cup/world/position") == "[5,1,-3]"
}

test "a restore finds the children that a take shares with earlier ones" {
  var server = Server.after_a_take()
  server.must(
    "bo",
    "add",
    `"objects":[{"name":"rose","parent":"vase"},{"name":"bee","parent":"rose"}]`,
  )
  for name in [`"name":"B"`, `"name":"C"`] { server.must("bo", "record", name) }
  server.must("bo", "remove", `"name":"table"`)
  expect server.restore(`"take":"C"`, ["table"]) == "ok"
  expect server.overridden() == "bee rose"
}

test "a restore of no names does nothing, even to a cursor" {
  var server = Server.after_a_take()
  second = next_page(server.ask("bo", "list", `"limit":1`))
  expect server.restore(take_a, []) == "ok" and server.layer() == "[]"
  server.must("bo", "list", second)
  expect server.restore(`"take":"B"`, []) == "missing"
}

test "a restore with names can't leave an object without its parent or its prop" {
  var server = Server.after_a_take()
  expect server.restore(take_a, ["nope"]) == "missing"
  expect server.restore(take_a, ["table", "nope"]) == "missing"
  expect server.restore(`"revision":0`, ["mug"]) == "in_use"
  for name in [`"name":"cup"`, `"name":"mug"`] { server.must("bo", "remove", name) }
  expect server.restore(take_a, ["cup"]) == "missing"
  expect server.restore(take_a, ["cup", "mug"]) == "ok"
  server.must("bo", "remove", `"name":"table"`)
  expect server.restore(take_a, ["cup"]) == "missing"
  expect server.restore(take_a, ["vase"]) == "missing"  // Only the session's revision has it.
}

test "a restore with names can't leave a cycle" {
  var server = Server.after_a_take()
  server.must(
    "bo",
    "add",
    `"objects":[{"name":"x"},{"name":"a","parent":"x"},{"name":"b","parent":"a"}]`,
  )
  server.must("bo", "record", `"name":"B"`)
  for fields in [
    `"name":"a","parent":null`,
    `"name":"b","parent":null`,
    `"name":"x","parent":"b"`,
  ] {
    server.must("bo", "move", fields)
  }

  expect server.restore(`"take":"B"`, ["a"]) == "cycle"
  expect server.restore(`"take":"B"`, ["a", "x"]) == "ok"
}

// ## Limits

fn Server.set_on_shelf(edit self, properties: any Fields) -> Text {
  @outcome("bo", "set", with_properties("shelf", properties))
}

fn numbered(prefix: Str, count: Int, value: Str) -> Text {
  List.filled_by(count, i => member("{prefix}{i}", value)).join(",")
}

// Bo's restore has to set the shelf's a0, a1 and so on to `value`, and clear as many others.
fn with_swapped_properties(count: Int, value: Str) -> Server {
  var server = Server.after_a_take()
  expect server.set_on_shelf(numbered("a", count, value)) == "ok"
  server.must("bo", "record", `"name":"B"`)
  server.must("bo", "revert", `"names":["shelf"]`)
  expect server.set_on_shelf(numbered("b", count, value)) == "ok"
  server.must("bo", "commit")
  server.must("bo", "restore", `"from":{"take":"B"}`)
  server
}

// Expects that Bo's layer, which restored the take B, can be synced, recorded, reopened and
// committed.
fn Server.carry_to_the_stage(edit self) {
  @must("ann", "add", `"objects":[{"name":"rug"}]`)
  @must("ann", "commit")
  for (op, fields) in [
    ("sync", ""),
    ("record", `"name":"D"`),
    ("close", ""),
    ("open", `"take":"D"`),
    ("commit", ""),
  ] {
    @must("bo", op, fields)
  }

  expect summary(@diff("bo", `"take":"B"`, latest)) == "rug true []"
}

test "a restore can change over 64 of a node's properties, and only an edit of one more is full" {
  var server = with_swapped_properties(64, "1")
  expect server.set_on_shelf(`"a0":null,"new":1`) == "full"
  expect server.set_on_shelf(`"a0":null,"b0":"longer"`) == "ok"
  expect server.set_on_shelf(`"a0":1,"b0":null`) == "ok"

  var edited = copy server
  edited.must("bo", "place", `"name":"shelf","position":[0,0,0]`)
  edited.must("bo", "revert", `"names":["shelf"],"only":{"properties":["a0"]}`)
  expect edited.set_on_shelf(`"a0":1`) == "full"
  server.carry_to_the_stage()
}

test "a restore's override can be over 4,096 bytes, and only an edit that adds to that is full" {
  (longest, shorter) = (json.encode("x".repeat(4_087)), json.encode("y".repeat(4_086)))
  var server = with_swapped_properties(1, longest)
  var edited = copy server
  for (value, outcome) in [(longest, "ok"), (shorter, "ok"), (longest, "full")] {
    expect edited.set_on_shelf(member("a0", value)) == outcome
  }

  server.carry_to_the_stage()
}

test "a restore can override over 10,000 objects, and only an edit of one more is full" {
  set_time_limit(120s)
  var server = Server.after_a_take()
  for row in 0..2 {
    trees = List.filled_by(5_001, i => writer(`"parent":"vase"`).put("name", "tree{row}.{i}"))
    server.must("bo", "add", adding(trees))
    server.must("bo", "commit")
  }

  server.must("bo", "record", `"name":"B"`)
  server.must("bo", "remove", `"name":"vase"`)
  server.must("bo", "commit")
  for (op, fields, outcome) in [
    ("restore", `"from":{"take":"B"}`, "ok"),
    ("add", `"objects":[{"name":"bush"}]`, "full"),
    ("set", `"name":"lamp","properties":{"color":"red"}`, "full"),
    ("set", `"name":"tree0.0","properties":{"color":"red"}`, "ok"),
    ("remove", `"name":"lamp"`, "ok"),
    ("remove", `"name":"tree0.1"`, "ok"),
    ("add", `"objects":[{"name":"tree0.1"}]`, "full"),
    ("restore", `"from":{"take":"B"}`, "ok"),
  ] {
    expect server.outcome("bo", op, fields) == outcome
  }

  server.carry_to_the_stage()
}
