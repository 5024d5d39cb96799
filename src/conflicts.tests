import ./helpers { Server }
import ./requests { adding, latest, mine, summary, with_properties, writer }

// An op and its fields.
type Request = (Str, Str)

const paint_red: Request = ("set", `"name":"cup","properties":{"color":"red"}`)
const paint_blue: Request = ("set", `"name":"cup","properties":{"color":"blue"}`)
const fill: Request = ("set", `"name":"cup","properties":{"full":true}`)
const slide_cup: Request = ("place", `"name":"cup","position":[1,1,0]`)
const shelve_cup: Request = ("move", `"name":"cup","parent":"shelf"`)
const clear_table: Request = ("remove", `"name":"table"`)

// Ann commits her request while Bo has his in his layer.
fn after_both(ann: Request, bo: Request) -> Server {
  var server = Server.furnished()
  server.must("bo", bo.0, bo.1)
  server.must("ann", ann.0, ann.1)
  server.must("ann", "commit")
  server
}

fn merge(ann: Request, bo: Request) -> Text {
  var server = after_both(ann, bo)
  server.outcome("bo", each("sync", "commit"))
}

test "a session sees a commit only once it syncs, and keeps its own layer on top" {
  var server = after_both(paint_red, fill)
  expect server.see("bo", "cup/properties") == `{"color":"white","full":true,"mesh":"mug.usd"}`
  expect server.ask("bo", "sync").at("revision").int() == 2
  expect server.see("bo", "cup/properties") == `{"color":"red","full":true,"mesh":"mug.usd"}`

  server.must("ann", "sync")
  expect server.see("ann", "cup/properties") == `{"color":"red","mesh":"mug.usd"}`
  expect server.ask("bo", "commit").at("revision").int() == 3
  server.must("ann", "sync")
  expect server.see("ann", "cup") == server.see("bo", "cup")
}

test "a commit that changes nothing adds no revision, so it's safe to repeat" {
  var server = after_both(paint_red, paint_red)
  for artist in ["ann", "bo"] {
    expect server.ask(artist, "commit").at("revision").int() == 2
  }
}

test "a commit publishes exactly what its session saw, down to the sign of a zero" {
  var server = Server.furnished()
  server.must("ann", "set", `"name":"room","properties":{"tint":[0,1]}`)
  server.must("ann", "commit")
  match each("property", "position", "rotation") {
    "property" => server.must("ann", "set", `"name":"room","properties":{"tint":[-0.0,1]}`)
    "position" => server.must("ann", "place", `"name":"room","position":[-0.0,0,0]`)
    else => server.must("ann", "place", `"name":"room","rotation":[-0.0,0,0,1]`)
  }

  saw = server.see("ann", "room")
  server.must("ann", "commit")
  server.must("bo", "sync")
  expect saw.contains("-0.0") and server.see("bo", "room") == saw
}

expect merge(paint_red, paint_blue) == "conflict"
expect merge(slide_cup, shelve_cup) == "conflict"
expect merge(shelve_cup, slide_cup) == "conflict"
expect merge(("add", `"objects":[{"name":"x"}]`), ("define", `"name":"x"`)) == "conflict"
expect merge(clear_table, paint_red) == "conflict"
expect merge(paint_red, clear_table) == "conflict"
expect merge(clear_table, clear_table) == "ok"
expect merge(paint_red, slide_cup) == "ok"
expect merge(shelve_cup, shelve_cup) == "ok"

test "a conflict changes nothing, until it's forced" {
  var server = after_both(paint_red, paint_blue)
  reply = server.ask("bo", "commit")
  expect reply.at("message").text() == "cup: someone has changed its color since revision 1"
  expect server.state.stage.latest == 2

  server.must("bo", "commit", `"force":true`)
  server.must("ann", "sync")
  expect server.see("ann", "cup/properties/color") == `"blue"`
}

test "a committed move doesn't make its object jump because a parent has shifted meanwhile" {
  expect merge(("place", `"name":"shelf","position":[0,0,0]`), shelve_cup) == "conflict"
  expect merge(("place", `"name":"table","rotation":[0,1,0,1]`), shelve_cup) == "conflict"

  // Both parents are in the room, so the cup is still in the same place under either.
  expect merge(("place", `"name":"room","position":[1,2,3],"rotation":[0,1,0,1]`), shelve_cup)
    == "ok"
}

test "two moves that would make a cycle together can't be merged, even by force" {
  var server = after_both(
    ("move", `"name":"shelf","parent":"cup"`),
    ("move", `"name":"table","parent":"shelf"`),
  )
  expect server.outcome("bo", each("sync", "commit"), each("", `"force":true`)) == "cycle"
  expect server.see("bo", "cup/world/position") == "[10,1,0]"
}

test "two layers can't together take a node over its quota" {
  long = "x".repeat(3_000)
  var server = Server.furnished()
  server.must("bo", "set", with_properties("cup", writer().put("b", long)))
  server.must("ann", "set", with_properties("cup", writer().put("a", long)))
  server.must("ann", "commit")
  expect server.outcome("bo", each("sync", "commit")) == "full"
}

test "a conflict can be settled by reverting just that part" {
  var server = after_both(paint_red, paint_blue)
  server.must("bo", fill.0, fill.1)
  server.must("bo", "revert", `"names":["cup"],"only":{"properties":["color"]}`)
  server.must("bo", "commit")
  expect server.see("bo", "cup/properties") == `{"color":"red","full":true,"mesh":"mug.usd"}`
}

test "force doesn't bring back a removed object, or leave one without its parent" {
  var server = after_both(clear_table, paint_red)
  server.must("bo", "commit", `"force":true`)
  expect server.see("bo", "cup") == "missing"

  add_jug: Request = ("add", `"objects":[{"name":"jug","parent":"table"}]`)
  server = after_both(clear_table, add_jug)
  expect server.outcome("bo", "commit", `"force":true`) == "missing"
  server = after_both(add_jug, clear_table)
  expect server.outcome("bo", "commit", `"force":true`) == "in_use"
}

test "force drops a move of an object that has been replaced by a prop" {
  var server = after_both(("remove", `"name":"cup"`), shelve_cup)
  server.must("ann", "define", `"name":"cup"`)
  server.must("ann", "commit")
  expect server.outcome("bo", "sync") == "conflict"
  server.must("bo", "sync", `"force":true`)

  server.must("ann", "remove", `"name":"table"`)
  server.must("ann", "commit")
  server.must("bo", "commit")
  expect server.see("bo", "cup/kind") == `"prop"`
}

test "a reopened take doesn't quietly bring back what someone has since taken back" {
  var server = Server.furnished()
  (his, hers) = each(
    (("add", `"objects":[{"name":"lamp"}]`), ("remove", `"name":"lamp"`)),
    (
      ("remove", `"name":"shelf"`),
      ("add", `"objects":[{"name":"shelf","parent":"room","position":[-5,2,0]}]`),
    ),
    (paint_red, ("set", `"name":"cup","properties":{"color":null}`)),
    (slide_cup, ("place", `"name":"cup","position":[0,1,0]`)),
  )
  server.must("bo", his.0, his.1)
  server.must("bo", "record", `"name":"1A"`)
  for op in ["commit", "close"] { server.must("bo", op) }
  server.must("ann", "sync")
  server.must("ann", hers.0, hers.1)
  server.must("ann", "commit")

  server.must("bo", "open", `"take":"1A"`)
  expect server.outcome("bo", each("sync", "commit")) == "conflict"
  expect server.ask("bo", "commit", `"force":true`).at("revision").int() == 4
}

test "a change that was taken back conflicts only with a layer that sets the same thing" {
  (his, outcome) = each((paint_blue, "conflict"), (fill, "ok"), (slide_cup, "ok"))
  var server = after_both(paint_red, his)
  server.must("ann", "set", `"name":"cup","properties":{"color":null}`)
  server.must("ann", "commit")
  expect server.outcome("bo", "commit") == outcome
}

test "a change to an object that was removed doesn't quietly land on a new one of its name" {
  var server = after_both(("remove", `"name":"cup"`), paint_red)
  server.must("ann", "add", `"objects":[{"name":"cup","prop":"mug","position":[50,0,0]}]`)
  server.must("ann", "commit")
  expect server.outcome("bo", each("sync", "commit")) == "conflict"
}

const slide_table: Request = ("place", `"name":"table","position":[12,0,0]`)

test "a move doesn't conflict because both artists have placed its old parent alike" {
  var server = after_both(slide_table, slide_table)
  server.must("bo", shelve_cup.0, shelve_cup.1)
  server.must("bo", "commit")
  expect server.see("bo", "cup/world/position") == "[12,1,0]"
}

test "a move conflicts if its new parent has shifted, even as far as both have slid the old one" {
  var server = after_both(slide_table, slide_table)
  server.must("bo", shelve_cup.0, shelve_cup.1)
  server.must("ann", "place", `"name":"shelf","position":[-3,2,0]`)
  server.must("ann", "commit")
  expect server.outcome("bo", "commit") == "conflict"
}

test "a move out of a parent that the layer removes or replaces is judged by where that was" {
  (shift, outcome) = each(
    (`"name":"room","position":[1,0,0]`, "ok"),
    (`"name":"shelf","position":[1,0,0]`, "conflict"),
  )
  var server = after_both(("place", shift), shelve_cup)
  server.must("bo", clear_table.0, clear_table.1)
  match each("remove", "by an object", "by a prop") {
    "by an object" => server.must("bo", "add", `"objects":[{"name":"table"}]`)
    "by a prop" => server.must("bo", "define", `"name":"table"`)
    else => {}
  }

  expect server.outcome("bo", "commit") == outcome
}

test "a move doesn't conflict if its parents shift together, under an ancestor that it has turned" {
  var server = Server.furnished()
  server.must("ann", "add", `"objects":[{"name":"lot"}]`)
  server.must("ann", "move", `"name":"room","parent":"lot"`)
  server.must("ann", "commit")
  server.must("bo", "sync")
  server.must("bo", "place", `"name":"lot","rotation":[0,1,0,0]`)
  server.must("bo", shelve_cup.0, shelve_cup.1)
  if each(false, true) { server.must("bo", clear_table.0, clear_table.1) }
  server.must("ann", "place", `"name":"room","position":[1,0,0]`)
  server.must("ann", "commit")

  server.must("bo", "commit")
  expect server.see("bo", "cup/world/position") == "[-11,1,0]"
}

// ## What a conflict names

// Returns the count and the names of the conflict that Bo's sync and commit both get.
fn Server.conflict(edit self) -> (Int, List<Text>) {
  reply = @ask("bo", "sync")
  expect reply.at("error").text() == "conflict"
  expect @ask("bo", "commit").root().json() == reply.root().json()
  count = reply.at("count").int()
  if count > 1 {
    expect reply.at("message").text().contains("{count} objects and props")
  }

  (count, reply.at("names").decode<List<Text>>())
}

test "a conflict names everything that force would overwrite, once" {
  var server = Server.furnished_unevenly()
  server.paint("ann", "red", ["cup", "table"])
  server.paint("ann", "green", ["mug"])
  server.must("ann", "place", `"name":"table","position":[5,0,0]`)
  server.must("ann", "remove", `"name":"shelf"`)
  server.must("ann", "commit")
  server.paint("bo", "blue", ["cup", "shelf", "table"])
  server.paint("bo", "green", ["mug"])
  server.must("bo", "place", `"name":"table","position":[6,0,0]`)

  expect server.conflict() == (3, ["cup", "shelf", "table"])
  server.must("bo", "revert", `"names":["cup","shelf"]`)
  expect server.conflict() == (1, ["table"])
  server.must("bo", "revert", `"names":["table"]`)
  server.must("bo", "commit")
}

test "a conflict counts all of its names, and lists the first 1,000" {
  set_time_limit(120s)
  var server = Server()
  names = List.filled_by(1_500, i => "t{i.zero_pad(4)}")
  server.must("ann", "add", adding(names.map(name => writer().put("name", name))))
  server.must("ann", "commit")
  server.must("bo", "sync")
  server.paint("ann", "red", names)
  server.must("ann", "commit")
  server.paint("bo", "blue", names)
  (count, listed) = server.conflict()
  expect count == 1_500 and listed == names[..1_000]
}

test "a conflict names a move that would jump too, even if force would break the tree elsewhere" {
  var server = after_both(("place", `"name":"shelf","position":[0,0,0]`), shelve_cup)
  server.paint("ann", "red", ["table"])
  server.must("ann", "define", `"name":"tray"`)
  server.must("ann", "add", `"objects":[{"name":"trolley","prop":"tray"}]`)
  server.must("ann", "commit")
  server.paint("bo", "blue", ["table"])
  expect server.conflict() == (2, ["cup", "table"])

  server.must("bo", "add", `"objects":[{"name":"tray"}]`)
  expect server.conflict() == (3, ["cup", "table", "tray"])
  expect server.outcome("bo", "sync", `"force":true`) == "in_use"
}

test "a move onto what's gone, or into a cycle, doesn't hide a conflict" {
  var server = after_both(
    each(("remove", `"name":"shelf"`), ("move", `"name":"shelf","parent":"cup"`)),
    shelve_cup,
  )
  server.paint("ann", "red", ["table"])
  server.must("ann", "commit")
  server.paint("bo", "blue", ["table"])
  expect server.conflict() == (1, ["table"])
}

// ## Rounding

// Ann has committed a move of the cup as revision 2. Bo has made it too, from a table on a rug.
fn after_the_same_move() -> Server {
  var server = Server.furnished_unevenly()
  server.must("ann", shelve_cup.0, shelve_cup.1)
  server.must("ann", "commit")
  server.must("bo", "add", `"objects":[{"name":"rug","rotation":[0,1,0,3]}]`)
  server.must("bo", "move", `"name":"table","parent":"rug"`)
  server.must("bo", shelve_cup.0, shelve_cup.1)
  expect server.see("bo", "cup/local") != server.see("ann", "cup/local")
  server
}

test "the same move doesn't conflict over its rounding, and the committed digits stay" {
  var server = after_the_same_move()
  exact = server.diff("bo", latest, mine)
  expect summary(exact) == "cup true [], rug true [], table true []"

  force = each("", `"force":true`)
  if each(false, true) { server.must("bo", "sync", force) }
  server.must("bo", "commit", force)
  expect summary(server.diff("bo", `"revision":2`, latest)) == "rug true [], table true []"
}

test "two moves are the same only within a move's tolerance" {
  (pose, outcome) = each(
    (`"position":[-0.8,-0.1,0.90001]`, "conflict"),
    (`"position":[-0.8000008,-0.1,0.9000008]`, "conflict"),
    (`"position":[-0.8,-0.1,0.9000009]`, "ok"),
    (`"rotation":[0,6e-10,0,1]`, "conflict"),
    (`"rotation":[0,4e-10,0,1]`, "ok"),
    (`"rotation":[0,0,0,-1]`, "ok"),
  )
  var server = after_the_same_move()
  server.must("bo", "place", writer(`"name":"cup"`, pose))
  expect server.outcome("bo", "commit") == outcome
  if outcome == "conflict" { expect server.conflict() == (1, ["cup"]) }
}

test "the same move leaves the rest of its override to be merged as usual" {
  var server = after_the_same_move()
  server.paint("ann", "red", ["cup"])
  server.must("ann", "commit")
  server.paint("bo", "blue", ["cup"])
  expect server.conflict() == (1, ["cup"])
  server.must("bo", "commit", `"force":true`)
  expect server.see("bo", "cup/properties/color") == `"blue"`
  expect server.see("bo", "cup/local") == server.see("ann", "cup/local")
}

test "poses are compared exactly unless their object has a new parent" {
  expect merge(slide_cup, ("place", `"name":"cup","position":[1,1,1e-15]`)) == "conflict"
  expect merge(
    ("add", `"objects":[{"name":"jug","parent":"shelf"}]`),
    ("add", `"objects":[{"name":"jug","parent":"shelf","position":[0,0,1e-15]}]`),
  ) == "conflict"
}

test "in a turned room, neither a move to the same parent nor the same move adds a revision" {
  var server = Server.furnished_unevenly()
  server.must("ann", "place", `"name":"room","rotation":[0,1,0,3]`)
  server.must("ann", "commit")
  server.must("ann", "move", `"name":"table","parent":"room"`)
  expect server.ask("ann", "layer").at("items").json() == "[]"
  expect server.ask("ann", "commit").at("revision").int() == 2

  for artist in ["ann", "bo"] { server.must(artist, shelve_cup.0, shelve_cup.1) }
  for artist in ["ann", "bo"] {
    expect server.ask(artist, "commit").at("revision").int() == 3
  }
}

test "objects that two layers both add are compared exactly, even if both were then moved" {
  var server = Server.furnished_unevenly()
  add_jug = `"objects":[{"name":"jug","parent":"table","position":[0.1,0.9,0.2]}]`
  shelve_jug = `"name":"jug","parent":"shelf"`
  for artist in ["ann", "bo"] { server.must(artist, "add", add_jug) }
  server.must("ann", "move", shelve_jug)
  server.must("ann", "commit")
  server.must("bo", "add", `"objects":[{"name":"rug","rotation":[0,1,0,3]}]`)
  server.must("bo", "move", `"name":"table","parent":"rug"`)
  server.must("bo", "move", shelve_jug)
  expect server.conflict() == (1, ["jug"])

  server.must("bo", "revert", `"names":["jug"]`)
  expect server.ask("bo", "commit").at("revision").int() == 3
  expect server.see("bo", "jug/parent") == `"shelf"`
}

test "removing an object and adding it under another parent can be the same move" {
  var server = Server.furnished_unevenly()
  server.must("ann", shelve_cup.0, shelve_cup.1)
  server.must("ann", "commit")
  server.must("bo", "remove", `"name":"cup"`)
  server.must(
    "bo",
    "add",
    `"objects":[{"name":"cup","prop":"mug","parent":"shelf","position":[-0.8,-0.1,0.9000005]}]`,
  )

  server.must("bo", "sync")
  expect server.see("bo", "cup") == server.see("ann", "cup")
  expect requests.names(server.ask("bo", "layer")) == "cup"
  expect server.ask("bo", "commit").at("revision").int() == 2
}

test "a change from 0 to -0 is a revision, but no conflict" {
  var server = Server.furnished_unevenly()
  server.must("ann", "set", `"name":"room","properties":{"tint":[0,1]}`)
  server.must("ann", "commit")
  server.must("bo", "sync")
  server.must("ann", "set", `"name":"room","properties":{"tint":[-0.0,1]}`)
  expect server.ask("ann", "commit").at("revision").int() == 3
  server.must("bo", "set", `"name":"room","properties":{"tint":[5,1]}`)
  expect server.ask("bo", "commit").at("revision").int() == 4
}

// ## What README.md warns of

test "a forced removal deletes a replacement of the same name" {
  var server = Server.furnished_unevenly()
  for artist in ["bo", "ann"] { server.must(artist, "remove", `"name":"cup"`) }
  server.must("ann", "add", `"objects":[{"name":"cup"}]`)
  server.must("ann", "commit")
  expect server.conflict() == (1, ["cup"])

  expect server.ask("bo", "commit", `"force":true`).at("revision").int() == 3
  expect server.see("bo", "cup") == "missing"
  earlier = server.request("bo", "get", `"revision":2,"name":"cup"`)
  expect earlier.at("item").json() == server.see("ann", "cup")
}

test "a forced sync and then a revert keep an object that was moved off what I removed" {
  var server = Server.furnished_unevenly()
  server.must("bo", clear_table.0, clear_table.1)
  server.must("ann", shelve_cup.0, shelve_cup.1)
  server.must("ann", "commit")
  expect server.conflict() == (1, ["cup"])
  expect server.outcome("bo", "revert", `"names":["cup"]`) == "missing"

  server.must("bo", "sync", `"force":true`)
  server.must("bo", "revert", `"names":["cup"]`)
  server.must("bo", "commit")
  expect requests.names(server.request("bo", "list")) == "cup mug room shelf"
  expect server.see("bo", "cup/parent") == `"shelf"`
}
