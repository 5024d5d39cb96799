import ./helpers { Server }

const list_take = `{"op":"list","take":"1A"}`

// Ann records a take with overrides that she hasn't committed.
fn after_take() -> Server {
  var server = Server.furnished()
  server.must("ann", "set", `"name":"mug","properties":{"color":"red","bounds":[0,0,0,1,1,1]}`)
  server.must("ann", "place", `"name":"table","rotation":[1,2,3,4]`)
  server.must("ann", "remove", `"name":"shelf"`)
  server.must("ann", "record", `"name":"1A"`)
  server
}

test "anyone can read a take, and it stays as it was whatever happens to its session or the stage" {
  var server = after_take()
  recorded = server.send("ann", `{"op":"list","session":"s"}`)
  for (artist, op, fields) in [
    ("bo", "set", `"name":"mug","properties":{"mesh":"new.usd"}`),
    ("bo", "place", `"name":"room","position":[1,1,1]`),
    ("bo", "add", `"objects":[{"name":"lamp"}]`),
    ("bo", "commit", ""),
    ("ann", "revert", `"names":["table"]`),
    ("ann", "record", `"name":"1B"`),
    ("ann", "remove", `"name":"table"`),
    ("ann", "commit", ""),
    ("ann", "close", ""),
  ] {
    server.must(artist, op, fields)
    expect server.send("bo", list_take) == recorded
  }

  expect server.outcome("bo", "record", `"name":"1A"`) == "exists"
  expect server.send("bo", list_take) == recorded
}

test "a take can be reopened as a session, whose edits leave the take alone" {
  var server = after_take()
  recorded = server.send("bo", list_take)
  server.must("bo", "remove", `"name":"table"`)
  server.must("bo", "commit")
  server.must("bo", "close")
  expect server.outcome("bo", "open", `"take":"9Z"`) == "missing"

  expect server.ask("bo", "open", `"take":"1A"`).at("revision").int() == 1
  expect server.send("bo", `{"op":"list","session":"s"}`) == recorded
  server.must("bo", "set", `"name":"mug","properties":{"color":"green"}`)
  expect server.send("bo", list_take) == recorded
}

test "a take of the stage has nobody's overrides, and takes are listed by name" {
  var server = after_take()
  expect server.send("bo", `{"op":"record","name":"0"}`) == `{"ok":true,"revision":1}`
  expect server.send("ann", `{"op":"list","take":"0"}`) == server.send("ann", `{"op":"list"}`)
  expect server.send("ann", `{"op":"takes","limit":1}`)
    == `{"ok":true,"revision":1,"items":[{"name":"0","revision":1,"artist":"bo",`
      + `"recorded_at":"1970-01-01T00:00:00.000Z"}],"next":"takes/0"}`
  expect server.send("ann", `{"op":"takes","cursor":"takes/0"}`).contains(`[{"name":"1A",`)
}

// If this fails, the change to the code would alter takes that crews have already recorded.
test "a take is resolved to the same digits as in earlier releases" {
  var server = after_take()
  expect server.send("bo", `{"op":"get","take":"1A","name":"cup"}`)
    == `{"ok":true,"revision":1,"item":{"name":"cup","kind":"object","parent":"table","prop":"mug",`
      + `"local":{"position":[0,1,0],"rotation":[0,0,0,1]},`
      + `"world":{"position":[9.333333333333334,0.33333333333333315,0.6666666666666667],"rotation":`
      + `[0.18257418583505539,0.36514837167011077,0.5477225575051662,0.7302967433402215]},`
      + `"properties":{"bounds":[0,0,0,1,1,1],"color":"red","mesh":"mug.usd"}}}`
}

test "the store's rule lets a take be added, but not edited" {
  before = after_take().state.takes
  var after = copy before
  match each("add", "replace", "remove", "add override", "remove override") {
    "add" => {
      after.record("1B", 1, [("cup", :removed)], "bo", Moment.epoch())
      expect after.keeps_all_of(before)
      return
    }
    "replace" => after.by_name.put("1A", Take { ..before.find("1A"), revision: 0 })
    "remove" => after.by_name.remove("1A")
    "add override" => after.layers.put(before.find("1A").layer, "cup", :removed)
    else => after.layers.put(before.find("1A").layer, "shelf", none)
  }

  expect not after.keeps_all_of(before)
}
