import json
import random
import ./helpers { Server }
import ./requests { adding, member, outcome_of, with_properties, writer }
import ./steps

// Ann has a mug on a table, in her own layer.
fn with_an_uncommitted_cup() -> Server {
  var server = Server()
  server.must("ann", "define", `"name":"mug","properties":{"mesh":"mug.usd","color":"white"}`)
  server.must("ann", "add", `"objects":[{"name":"table","position":[10,0,0]}]`)
  server.must(
    "ann",
    "add",
    `"objects":[{"name":"cup","parent":"table","position":[0,1,0],"prop":"mug"}]`,
  )
  server
}

test "an instance has its prop's properties, until it sets its own" {
  var server = with_an_uncommitted_cup()
  expect server.see("ann", "cup/world") == `{"position":[10,1,0],"rotation":[0,0,0,1]}`
  expect server.see("ann", "cup/properties") == `{"color":"white","mesh":"mug.usd"}`

  server.must("ann", "set", `"name":"cup","properties":{"color":[1,0.50,0],"full":true}`)
  server.must("ann", "set", `"name":"mug","properties":{"color":"blue","mesh":"mug2.usd"}`)
  expect server.see("ann", "cup/properties") == `{"color":[1,0.5,0],"full":true,"mesh":"mug2.usd"}`

  server.must("ann", "set", `"name":"cup","properties":{"color":null,"full":null}`)
  expect server.see("ann", "cup/properties") == `{"color":"blue","mesh":"mug2.usd"}`
}

test "a layer is private, even from a session of the same name" {
  var server = with_an_uncommitted_cup()
  expect server.see("bo", "cup") == "missing"
  expect server.outcome("bo", "set", `"name":"cup","properties":{}`) == "missing"
  expect server.outcome("cy", "get", `"name":"cup"`) == "missing"
}

test "objects are added all together or not at all" {
  var server = with_an_uncommitted_cup()
  for (second, error) in [
    (`"name":"cup"`, "exists"),
    (`"name":"mug"`, "exists"),
    (`"name":"jug"`, "exists"),
    (`"name":"x","parent":"nowhere"`, "missing"),
    (`"name":"x","prop":"table"`, "missing"),
    (`"name":"x","parent":"x"`, "cycle"),
    (`"name":"x","position":[0,0,1000001]`, "invalid"),
    (`"name":"x","position":[0,0,"NaN"]`, "invalid"),
    (`"name":"x","position":[0,0]`, "invalid"),
    (`"name":"x","rotation":[0,0,0,0]`, "invalid"),
    (`"name":"x","properties":{"a b":1}`, "invalid"),
    (`"name":"x","properties":{"a":{}}`, "invalid"),
    (`"name":"x","properties":{"a":[1e999]}`, "invalid"),
    (`"name":"x","properties":{"a":["NaN"]}`, "invalid"),
  ] {
    expect server.outcome("ann", "add", adding([`"name":"jug"`, second])) == error
    expect server.see("ann", "jug") == "missing"
  }

  server.must("ann", "add", `"objects":[{"name":"lid","parent":"jug"},{"name":"jug"}]`)
  expect server.see("ann", "lid/parent") == `"jug"`
}

fn Server.world(edit self, name: Str) -> Pose { json.decode<Pose>(@see("ann", "{name}/world")) }

test "placing an object carries its children, and leaves what wasn't given" {
  var server = with_an_uncommitted_cup()
  server.must("ann", "place", `"name":"table","rotation":[0,0,2,0]`)
  expect server.world("cup") == Pose([10.0, -1.0, 0.0], [0.0, 0.0, 1.0, 0.0])
  server.must("ann", "place", `"name":"table","position":[0,5,0]`)
  expect server.world("cup") == Pose([0.0, 4.0, 0.0], [0.0, 0.0, 1.0, 0.0])
  expect server.outcome("ann", "place", `"name":"mug","position":[0,0,0]`) == "missing"
}

test "a moved object and its children stay where they were, and then follow the new parent" {
  var server = with_an_uncommitted_cup()
  server.must("ann", "add", `"objects":[{"name":"crane","position":[3,4,5],"rotation":[1,2,3,4]}]`)
  table = server.world("table")
  cup = server.world("cup")

  for parent in [`"crane"`, "null", `"crane"`] {
    server.must("ann", "move", writer(`"name":"table"`).raw("parent", parent))
    expect server.world("table").is_within_tolerance(table)
    expect server.world("cup").is_within_tolerance(cup)
  }

  server.must("ann", "place", `"name":"crane","position":[3,6,5]`)
  expect server.world("cup").is_within_tolerance(Pose([10.0, 3.0, 0.0], poses.unturned))
}

test "a move that can't be made changes nothing" {
  var server = with_an_uncommitted_cup()
  server.must("ann", "add", `"objects":[{"name":"moon","position":[-1000000,0,0]}]`)
  before = server.see("ann", "table")
  for (fields, error) in [
    (`"name":"table","parent":"table"`, "cycle"),
    (`"name":"table","parent":"cup"`, "cycle"),
    (`"name":"table","parent":"mug"`, "missing"),
    (`"name":"table","parent":"nowhere"`, "missing"),
    (`"name":"mug","parent":"table"`, "missing"),
    (`"name":"table","parent":"moon"`, "too_far"),
    (`"name":"table"`, "invalid"),
  ] {
    expect server.outcome("ann", "move", fields) == error
    expect server.see("ann", "table") == before
  }
}

test "an object is removed with everything under it, and a prop only once it has no instances" {
  var server = Server.furnished()
  server.must("ann", "add", `"objects":[{"name":"spoon","parent":"cup"}]`)
  expect server.outcome("ann", "remove", `"name":"mug"`) == "in_use"
  server.must("ann", "remove", `"name":"table"`)
  server.must("ann", "remove", `"name":"mug"`)
  for name in ["table", "cup", "spoon", "mug"] { expect server.see("ann", name) == "missing" }
  expect server.see("ann", "shelf/parent") == `"room"`
  expect server.see("bo", "cup/parent") == `"table"`

  expect server.outcome("ann", "revert", `"names":["cup"]`) == "missing"
  server.must("ann", "revert", `"names":["cup","table","mug"]`)
  expect server.see("ann", "cup") == server.see("bo", "cup")
}

test "reverting one of two moves can't make a cycle" {
  var server = Server.furnished()
  server.must("ann", "move", `"name":"cup","parent":"room"`)
  server.must("ann", "move", `"name":"table","parent":"cup"`)
  expect server.outcome("ann", "revert", `"names":["cup"]`) == "cycle"
  server.must("ann", "revert", `"names":["cup","table"],"only":{"placement":true}`)
  expect server.see("ann", "cup") == server.see("bo", "cup")
}

test "closing a session discards its layer" {
  var server = with_an_uncommitted_cup()
  expect server.outcome("ann", "revert", `"names":["cup"],"only":{"placement":true}`) == "invalid"
  server.must("ann", "close")
  expect server.outcome("ann", "commit") == "missing"
  server.must("ann", "open")
  expect server.see("ann", "cup") == "missing"
}

test "the properties that a layer clears count toward a quota too" {
  var server = Server.furnished()
  for i in 0..=64 {
    outcome = server.outcome("ann", "set", with_properties("cup", member("p{i}", "null")))
    expect outcome == if i < 64 { "ok" } else { "full" }
  }
}

// ## A layer's limit

fn Server.add_many(edit self, prefix: Str, count: Int, parent: Text? = none) {
  objects = List.filled_by(count, i => writer().put("name", "{prefix}{i}").put("parent", parent))
  @must("ann", "add", adding(objects))
}

fn Server.overrides_that_count(edit self) -> Int {
  @ask("ann", "layer")
    .at("items")
    .items()
    .list()
    .count(it => it.at("override").json() != `"removed"`)
}

// Two servers get the same random requests. On one, Ann's layer also has thousands of removals, and
// room for just a few more overrides. The other shows what her layer would become.
test "an edit is refused as full just when its layer would have over 10,000 that aren't removals" {
  set_time_limit(120s)
  spare = 2
  var start = Server()
  start.add_many("n", 6)
  start.must("ann", "add", `"objects":[{"name":"crowd"}]`)
  start.add_many("extra", 2_000, parent: "crowd")
  start.must("ann", "commit")

  var filled = copy start, outcomes = Set<Text>()
  filled.add_many("filler", 10_000 - spare)
  filled.must("ann", "remove", `"name":"crowd"`)
  for seed in 0..40 {
    var rng = random.new(u64(seed)), roomy = copy start, tight = copy filled
    for _ in 0..40 {
      step = steps.any_step(edit rng)
      if step.op is :open | :close | :restore | :sync | :commit | :record { continue }
      var after = copy roomy
      if outcome_of(after.reply("ann", step.line())) != "ok" { continue }

      outcome = outcome_of(tight.reply("ann", step.line()))
      expect outcome == if after.overrides_that_count() > spare { "full" } else { "ok" }
      outcomes.add("{step.op.name} {outcome}")
      if outcome == "ok" { roomy = after }
    }
  }

  // The stage has every name that's drawn, so each `add` is of one that the layer had removed.
  for outcome in ["add full", "add ok", "set full", "move full", "remove ok"] {
    expect outcomes.has(outcome)
  }
}

test "hidden can only be given as true or false" {
  var server = Server.with_a_wall()
  value = each(`"yes"`, `"true"`, "1", "0", "[1]", "[]", "null")
  given = member("hidden", value)
  expect server.outcome("ann", "define", with_properties("scrim", given)) == "invalid"
  expect server.outcome("ann", "add", adding([`"name":"a"`, with_properties("b", given)]))
    == "invalid"
  if value != "null" {
    expect server.outcome("ann", "set", with_properties("wall", given)) == "invalid"
  }

  expect server.ask("ann", "layer").at("items").json() == "[]"
}
