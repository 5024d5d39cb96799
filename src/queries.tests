import ./helpers { Server }
import ./requests {
  adding, latest, member, mine, names, next_page, outcome_of, summary, take_a, with_properties,
  writer,
}

test "a session lists the stage's names and its own together, in order" {
  var server = Server.furnished()
  server.must("ann", "add", `"objects":[{"name":"arch"},{"name":"sofa"},{"name":"wall"}]`)
  server.must("ann", "remove", `"name":"shelf"`)
  server.must("ann", "place", `"name":"room","position":[0,0,1]`)

  first = server.ask("ann", "list", `"limit":4`)
  expect names(first) == "arch cup mug room"
  expect first.at("items").item(1).json() == server.see("ann", "cup")
  second = server.ask("ann", "list", next_page(first))
  expect names(second) == "sofa table wall" and second.at("next").json() == "null"
}

test "the stage's pages all come from one revision, whatever is committed between them" {
  var server = Server.furnished()
  first = server.request("bo", "list", `"limit":2`)
  server.must("ann", "remove", `"name":"shelf"`)
  server.must("ann", "commit")

  expect names(first) == "cup mug"
  expect names(server.request("bo", "list", next_page(first))) == "room shelf table"
  expect names(server.request("bo", "list")) == "cup mug room table"
  expect names(server.request("bo", "list", `"revision":1`)) == "cup mug room shelf table"
  expect names(server.request("bo", "list", `"revision":0`)) == ""
}

test "a session's cursor goes stale when its scene changes, and not before" {
  var server = Server.furnished()
  first = server.ask("bo", "list", `"limit":2`)
  server.must("ann", "remove", `"name":"shelf"`)
  server.must("ann", "commit")
  expect names(server.ask("bo", "list", next_page(first))) == "room shelf table"

  match each("edit", "sync", "reopen") {
    "edit" => server.must("bo", "remove", `"name":"cup"`)
    "sync" => server.must("bo", "sync")
    else => for op in ["close", "open"] { server.must("bo", op) }
  }

  expect server.outcome("bo", "list", next_page(first)) == "stale"
}

test "a cursor goes stale when a commit empties its layer, even if that adds no revision" {
  var server = Server.furnished()
  for name in ["cup", "mug"] { server.must("bo", "set", with_properties(name, "")) }

  first = server.ask("bo", "layer", `"limit":1`)
  expect server.ask("bo", "commit").at("revision").int() == 1
  expect server.outcome("bo", "layer", next_page(first)) == "stale"

  // With nothing left to commit, nothing changes.
  listed = server.ask("bo", "list", `"limit":2`)
  server.must("bo", "commit")
  expect names(server.ask("bo", "list", next_page(listed))) == "room shelf table"
}

test "a cursor from a closed session is stale in a new one of the same name" {
  var server = Server.furnished()
  first = server.ask("bo", "list", `"limit":2`)
  for op in ["close", "open"] { server.must("bo", op) }
  expect server.outcome("bo", "list", next_page(first)) == "stale"
}

test "a cursor doesn't tell how many sessions others have opened" {
  var quiet = Server.furnished(), busy = Server.furnished()
  for op in ["close", "open"] { busy.must("ann", op) }
  for op in ["close", "open"] {
    quiet.must("bo", op)
    busy.must("bo", op)
  }

  expect busy.ask("bo", "list", `"limit":2`).at("next").text()
    == quiet.ask("bo", "list", `"limit":2`).at("next").text()
}

test "a read that names no real scene or page is refused" {
  var server = Server.furnished()
  for (fields, error) in [
    (`"revision":2`, "missing"),
    (`"cursor":"2/cup"`, "missing"),
    (`"revision":0,"cursor":"1/cup"`, "stale"),
    (`"revision":-1`, "invalid"),
    (`"revision":1,"session":"s"`, "invalid"),
    (`"cursor":"cup"`, "invalid"),
    (`"limit":0`, "invalid"),
    (`"limit":1001`, "invalid"),
    (`"sesion":"s"`, "invalid"),
  ] {
    expect outcome_of(server.request("bo", "list", fields)) == error
  }
}

test "an artist can list their own sessions, and what's in a layer" {
  var server = Server.furnished()
  server.must("bo", "set", `"name":"mug","properties":{"color":null}`)
  server.must("bo", "remove", `"name":"shelf"`)
  expect server.ask("bo", "layer").at("items").json()
    == `[{"name":"mug","override":{"changed":{"properties":{"color":null}}}},`
      + `{"name":"shelf","override":"removed"}]`
  expect names(server.ask("ann", "layer")) == ""
  expect server.request("bo", "sessions").at("items").json() == `[{"name":"s","revision":1}]`
}

// A camera on a dolly faces a row of five crates that are 10 m away. It sees from x = -10 to 10.
fn crates() -> Server {
  var server = Server()
  server.must("ann", "define", `"name":"crate","properties":{"bounds":[-1,-1,0,1,1,0]}`)
  server.must("ann", "add", `"objects":[{"name":"row","position":[0,0,-10]},{"name":"dolly"}]`)
  server.must(
    "ann",
    "add",
    `"objects":[{"name":"cam","parent":"dolly","properties":{"lens":[90,1,0.1,50]}}]`,
  )
  for i, x in [-20, -10, 0, 10, 20] {
    crate = writer(`"parent":"row","prop":"crate"`).put("name", "c{i}").put("position", [x, 0, 0])
    server.must("ann", "add", adding([crate]))
  }

  server.must("ann", "commit")
  server
}

fn Server.in_view(edit self) -> Text { names(@ask("ann", "visible", `"camera":"cam"`)) }

test "what a camera sees follows its parent, and each object's bounds and scale" {
  var server = crates()
  expect server.in_view() == "c1 c2 c3"
  server.must("ann", "place", `"name":"dolly","position":[12,0,0]`)
  expect server.in_view() == "c3 c4"
  server.must("ann", "set", `"name":"c0","properties":{"scale":[23,1,1]}`)
  expect server.in_view() == "c0 c3 c4"
  server.must("ann", "set", `"name":"crate","properties":{"bounds":[0,0,0,3,1,0]}`)
  expect server.in_view() == "c0 c2 c3 c4"
  server.must("ann", "place", `"name":"dolly","rotation":[0,1,0,0]`)
  expect server.in_view() == ""
  expect names(server.request("bo", "visible", `"camera":"cam"`)) == "c1 c2 c3"
}

test "a free camera's view comes in pages" {
  var server = crates()
  fields = `"limit":2,"camera":{"position":[-10,0,0],"lens":[90,1,0.1,50]}`
  first = server.request("bo", "visible", fields)
  second = server.request("bo", "visible", next_page(first, fields))
  expect names(first) == "c0 c1" and names(second) == "c2"
  expect second.at("next").json() == "null"
}

test "a view's cursor is stale after an edit, even one that takes its camera away" {
  var server = crates()
  first = server.ask("ann", "visible", `"camera":"cam","limit":1`)
  match each("remove", "clear its lens") {
    "remove" => server.must("ann", "remove", `"name":"cam"`)
    else => server.must("ann", "set", `"name":"cam","properties":{"lens":null}`)
  }

  expect server.outcome("ann", "visible", next_page(first, `"camera":"cam"`)) == "stale"
}

test "a camera, bounds or a scale that can't be used is refused" {
  var server = crates()
  expect server.outcome("ann", "visible", `"camera":"nothing"`) == "missing"
  for camera in [`"dolly"`, `{"position":[0,0,0],"lens":[180,1,1,2]}`, `{"lens":[90,1,1,2]}`] {
    expect server.outcome("ann", "visible", member("camera", camera)) == "invalid"
  }

  for property in [
    `"bounds":[1,0,0,0,0,0]`,
    `"bounds":[0,0,0,1,1]`,
    `"bounds":[0,0,0,1,1,1e999]`,
    `"bounds":"large"`,
    `"scale":2`,
    `"scale":[1,1,1e7]`,
    `"lens":[90,1,2,2]`,
    `"lens":[90,0,1,2]`,
  ] {
    expect server.outcome("ann", "set", with_properties("crate", property)) == "invalid"
  }
}

test "a number that's too large is refused with a message that gives the limit" {
  var server = crates()
  for (op, fields) in [
    ("place", `"name":"cam","position":[0,0,2e6]`),
    ("place", `"name":"cam","rotation":[0,0,0,2e6]`),
    ("set", `"name":"cam","properties":{"bounds":[0,0,0,1,1,2e6]}`),
    ("set", `"name":"cam","properties":{"scale":[1,1,2e6]}`),
    ("set", `"name":"cam","properties":{"lens":[90,1,1,2e6]}`),
    ("set", `"name":"cam","properties":{"lens":[90,2e6,1,2]}`),
    ("visible", `"camera":{"position":[0,0,0],"lens":[90,1,1,2e6]}`),
  ] {
    expect server.ask("ann", op, fields).at("message").text().contains("1000000")
  }
}

// ## Hidden objects

fn Server.set_hidden(edit self, name: Str, value: Str, artist: Str = "ann") {
  @must(artist, "set", with_properties(name, member("hidden", value)))
}

// `source` names a scene as Bo would.
fn Server.view_of(edit self, source: Str) -> Text {
  names(@request("bo", "visible", writer(`"camera":"cam"`, source)))
}

test "hiding a wall takes all that's under it out of my view, and out of nothing else" {
  var server = Server.with_a_wall()
  before = ["clock", "panel", "wall/world"].map(path => server.see("ann", path))
  server.set_hidden("wall", "true")
  expect server.in_view() == "door"
  first = server.ask("ann", "visible", `"camera":"cam","limit":1`)
  second = server.ask("ann", "visible", next_page(first, `"camera":"cam","limit":1`))
  expect names(first) == "door" and names(second) == "" and second.at("next").json() == "null"
  expect ["clock", "panel", "wall/world"].map(path => server.see("ann", path)) == before

  server.set_hidden("clock", "false")
  expect server.in_view() == "door"
  expect names(server.ask("ann", "list")) == "cam clock door flat panel wall"
  expect server.see("ann", "panel/properties") == `{"bounds":[-1,-1,-1,1,1,1]}`
  expect server.view_of(mine) == "clock door panel"
  server.set_hidden("wall", "null")
  expect server.in_view() == "clock door panel"
}

test "an instance is hidden by its prop, unless it says otherwise" {
  var server = Server.with_a_wall()
  server.set_hidden("flat", "true")
  expect server.ask("ann", "visible", `"camera":"cam"`).at("items").json() == "[]"
  server.set_hidden("panel", "false")
  expect server.in_view() == "clock panel"
}

test "what's hidden follows a move, and a hidden camera still sees" {
  var server = Server.with_a_wall()
  server.set_hidden("wall", "true")
  server.must("ann", "move", `"name":"clock","parent":null`)
  expect server.in_view() == "clock door"
  expect server.see("ann", "clock/world/position") == "[0,1,-10]"
  server.must("ann", "move", `"name":"door","parent":"wall"`)
  server.must("ann", "move", `"name":"cam","parent":"wall"`)
  expect server.in_view() == "clock"
  server.set_hidden("cam", "true")
  expect server.in_view() == "clock"
}

test "hidden is recorded, committed and synced like any other property" {
  var server = Server.with_a_wall()
  server.set_hidden("wall", "true")
  server.must("ann", "record", `"name":"A"`)
  server.must("ann", "commit")
  expect summary(server.diff("bo", `"revision":1`, latest)) == "wall false [hidden]"
  expect server.view_of(mine) == "clock door panel"
  server.must("bo", "sync")
  expect server.view_of(mine) == "door"

  server.set_hidden("wall", "false", "bo")
  server.must("bo", "commit")
  for source in [take_a, `"revision":2`] { expect server.view_of(source) == "door" }
  for source in [`"revision":1`, `"revision":3`] {
    expect server.view_of(source) == "clock door panel"
  }
}

test "hiding an object doesn't conflict with a move onto it, and what was moved leaves the view" {
  var server = Server.furnished_unevenly()
  server.set_hidden("shelf", "true")
  server.must("bo", "set", `"name":"cup","properties":{"bounds":[-1,-1,-1,1,1,1]}`)
  server.must("bo", "move", `"name":"cup","parent":"shelf"`)
  expect server.ask("bo", "commit").at("revision").int() == 2
  expect server.ask("ann", "commit").at("revision").int() == 3

  camera = writer(`"camera":{"position":[0,0,10],"lens":[90,1,1,100]}`)
  expect names(server.request("bo", "visible", camera.put("revision", 2))) == "cup"
  expect server.request("bo", "visible", camera.put("revision", 3)).at("items").json() == "[]"
}

test "hidden counts toward an object's quota" {
  var server = Server.furnished_unevenly()
  values = Map.of(List.filled_by(64, i => "p{i}"), key => (key, 1))
  server.must("ann", "set", writer(`"name":"table"`).put("properties", values))
  expect server.outcome("ann", "set", `"name":"table","properties":{"hidden":true}`) == "full"
}

test "with scant room, the pages of a deep tree have the same items" {
  set_time_limit(120s)
  var server = Server()
  server.must("ann", "define", `"name":"box","properties":{"bounds":[-1,-1,-1,1,1,1]}`)
  links = List.filled_by(
    900,
    i => writer()
      .put("name", "link{i}")
      .put("parent", if i < 899 { some("link{min(i + 1 + i % 2, 899)}") } else { none })
      .put("prop", "box")
      .put("position", [0.001, 0.0, 0.0])
      .put("rotation", [1, 2, 3, 400]),
  )
  server.must("ann", "add", adding(links))
  server.must("ann", "set", `"name":"link601","properties":{"hidden":true}`)

  (op, fields, count) = each(
    ("list", mine, 901),
    ("visible", `"session":"s","camera":{"position":[0,0,9],"lens":[90,1,1,99]}`, 298),
    ("diff", `"from":{},"to":{"session":"s"}`, 901),
    ("layer", mine, 901),
  )
  answers = Room.all.map(room => {
    server.room = room
    server.pages("ann", op, writer(fields, `"limit":1000`))
      .flat_map(page => page.at("items").items().map(item => item.json()))
  })

  expect answers[0].size == count and answers[1] == answers[0]
}
