import codec
import json
import random
import sha256
import ./helpers { Server }
import ./requests { adding, Fields, mine, with_properties, writer }
import ./steps { Step }

const list_take = `{"op":"list","take":"1A"}`

// Ann records a take with overrides that she hasn't committed.
fn after_take() -> Server {
  var server = Server.furnished()
  server.must("ann", "set", `"name":"mug","properties":{"color":"red","bounds":[0,0,0,1,1,1]}`)
  server.must("ann", "place", `"name":"table","rotation":[1,2,3,4]`)
  server.must("ann", "remove", `"name":"shelf"`)
  server.must("ann", "record", `"name":"1A"`)
  server
}

test "anyone can read a take, and it stays as it was whatever happens to its session or the stage" {
  var server = after_take()
  recorded = server.send("ann", `{"op":"list","session":"s"}`)
  for (artist, op, fields) in [
    ("bo", "set", `"name":"mug","properties":{"mesh":"new.usd"}`),
    ("bo", "place", `"name":"room","position":[1,1,1]`),
    ("bo", "add", `"objects":[{"name":"lamp"}]`),
    ("bo", "commit", ""),
    ("ann", "revert", `"names":["table"]`),
    ("ann", "record", `"name":"1B"`),
    ("ann", "remove", `"name":"table"`),
    ("ann", "commit", ""),
    ("ann", "close", ""),
  ] {
    server.must(artist, op, fields)
    expect server.send("bo", list_take) == recorded
  }

  expect server.outcome("bo", "record", `"name":"1A"`) == "exists"
  expect server.send("bo", list_take) == recorded
}

test "a take can be reopened as a session, whose edits leave the take alone" {
  var server = after_take()
  recorded = server.send("bo", list_take)
  server.must("bo", "remove", `"name":"table"`)
  server.must("bo", "commit")
  server.must("bo", "close")
  expect server.outcome("bo", "open", `"take":"9Z"`) == "missing"

  expect server.ask("bo", "open", `"take":"1A"`).at("revision").int() == 1
  expect server.send("bo", `{"op":"list","session":"s"}`) == recorded
  server.must("bo", "set", `"name":"mug","properties":{"color":"green"}`)
  expect server.send("bo", list_take) == recorded
}

fn Server.cup_color(edit self, take_name: Str) -> Text {
  reply = @request("bo", "get", writer(`"name":"cup"`).put("take", take_name))
  reply.at("error").as_text() else reply.at("item").at("properties").at("color").text()
}

test "each of a session's takes has what its layer held at that moment" {
  var server = Server.furnished()
  server.paint("ann", "red", ["cup"])
  server.must("ann", "record", `"name":"A"`)
  server.paint("ann", "green", ["cup"])
  server.paint("ann", "blue", ["cup"])
  server.must("ann", "record", `"name":"B"`)
  server.must("ann", "revert", `"names":["cup"]`)
  server.must("ann", "record", `"name":"C"`)
  server.must("ann", "remove", `"name":"cup"`)
  server.must("ann", "record", `"name":"D"`)
  for op in ["commit", "close"] { server.must("ann", op) }
  expect ["A", "B", "C", "D"].map(it => server.cup_color(it)) == ["red", "blue", "white", "missing"]

  server.must("bo", "close")
  server.must("bo", "open", `"take":"A"`)
  server.paint("bo", "black", ["cup"])
  server.must("bo", "record", `"name":"E"`)
  server.must("bo", "close")
  expect ["E", "A"].map(it => server.cup_color(it)) == ["black", "red"]
}

// Returns each page's items, one at a time, and the name in its cursor.
fn Server.one_by_one(edit self, artist: Str, op: Str, scene: any Fields) -> List<Text> {
  @pages(artist, op, writer(scene, `"limit":1`)).map(page => {
    last_name = page.at("next").as_text().map(it => it.cut('/').1 else "") else ""
    "{page.at("items").json()} {last_name}"
  })
}

test "however much a take shares, it has just its own layer, and even its cursors show no more" {
  set_time_limit(120s)
  var shared = 0
  for seed in 0..30 {
    var rng = random.new(u64(seed)), server = Server(), layers = List<List<Text>>()
    for i in 0..100 {
      artist = if rng.below(3) == 0 { "bo" } else { "ann" }
      step = Step { ..steps.any_step(edit rng), name: "n{rng.below(12)}" }
      if step.op is not :close and (step.op is not :commit or rng.below(4) == 0) {
        _ = server.send(artist, step.line())
      }

      server.must(artist, "record", writer().put("name", "k{i}"))
      layers.push(server.one_by_one(artist, "layer", mine))
    }

    for i, layer in layers {
      its_take = writer().put("take", "k{i}")
      server.must("cy", "open", its_take)
      expect server.one_by_one("cy", "layer", mine) == layer
      expect server.one_by_one("cy", "list", its_take) == server.one_by_one("cy", "list", mine)
      server.must("cy", "close")

      recorded = server.state.takes.find("k{i}")
      if server.state.takes.layers.size(recorded.layer) < layer.size - 1 { shared += 1 }
    }
  }

  expect shared > 1_000
}

test "a take doesn't share an override that differs only in a zero's sign, digits or order" {
  (first, second) =
    each((`"a":[0]`, `"a":[-0.0]`), (`"a":1`, `"a":1.0`), (`"a":1,"b":2`, `"b":2,"a":1`))
  is_added = each(true, false)
  var server = Server.furnished(), layers = List<List<Text>>()
  for i, values in [first, second] {
    server.must("ann", "revert", `"names":["cup","lamp"]`)
    if is_added {
      server.must("ann", "add", adding([with_properties("lamp", values)]))
    } else {
      server.must("ann", "set", with_properties("cup", values))
    }

    server.must("ann", "record", writer().put("name", "k{i}"))
    layers.push(server.one_by_one("ann", "layer", mine))
  }

  server.must("cy", "open", `"take":"k1"`)
  expect server.one_by_one("cy", "layer", mine) == layers[1] and layers[0] != layers[1]
}

test "a take of the stage has nobody's overrides, and takes are listed by name" {
  var server = after_take()
  expect server.send("bo", `{"op":"record","name":"0"}`) == `{"ok":true,"revision":1}`
  expect server.send("ann", `{"op":"list","take":"0"}`) == server.send("ann", `{"op":"list"}`)
  expect server.send("ann", `{"op":"takes","limit":1}`)
    == `{"ok":true,"revision":1,"items":[{"name":"0","revision":1,"artist":"bo",`
      + `"recorded_at":"1970-01-01T00:00:00.000Z"}],"next":"takes/0"}`
  expect server.send("ann", `{"op":"takes","cursor":"takes/0"}`).contains(`[{"name":"1A",`)
}

// If this fails, the change to the code would alter takes that crews have already recorded.
test "a take is resolved to the same digits as in earlier releases" {
  var server = after_take()
  expect server.send("bo", `{"op":"get","take":"1A","name":"cup"}`)
    == `{"ok":true,"revision":1,"item":{"name":"cup","kind":"object","parent":"table","prop":"mug",`
      + `"local":{"position":[0,1,0],"rotation":[0,0,0,1]},`
      + `"world":{"position":[9.333333333333334,0.33333333333333315,0.6666666666666667],"rotation":`
      + `[0.18257418583505539,0.36514837167011077,0.5477225575051662,0.7302967433402215]},`
      + `"properties":{"bounds":[0,0,0,1,1,1],"color":"red","mesh":"mug.usd"}}}`
}

fn odd_pose(i: Int) -> json.Writer {
  x = "{i * 37 % 101 - 50}.{i * 7 % 10}e{i % 5 - 3}"
  writer()
    .raw("position", "[{x},{i * 53 % 89 - 44}.1,{i * 71 % 97 - 48}.3]")
    .put("rotation", [i % 7 - 3, i % 11 - 5, i % 13 - 6, i % 4 * 2 - 3])
}

// A take of 300 objects that are over 30 levels deep. Each is shifted and turned, and some have
// their poses from the layer.
fn after_take_of_rig() -> Server {
  var server = Server()
  for i in 0..300 {
    parent: Text? = if i == 0 { none } else { "p{i * 9 / 10}" }
    piece = writer(with_properties("p{i}", `"bounds":[-1,-2,-3,3,2,1]`), odd_pose(i))
    server.must("ann", "add", adding([piece.put("parent", parent)]))
  }

  server.must("ann", "commit")
  server.must("ann", "set", `"name":"p7","properties":{"lens":[70,1.78,0.1,300]}`)
  for i in 0..300 by 10 {
    server.must("ann", "place", odd_pose(i + 1_000).put("name", "p{i}"))
  }

  server.must("ann", "move", `"name":"p299","parent":"p298"`)
  server.must("ann", "record", `"name":"rig"`)
  server
}

fn digest(reply: Str) -> Text { codec.hex(sha256.sha256(reply)) }

// These came from the first release, so don't update them to match a change.
test "a deep take of turned objects has the same digits and the same view as in earlier releases" {
  var server = after_take_of_rig()
  expect server.request("bo", "get", `"take":"rig","name":"p299"`).at("item").at("world").json()
    == `{"position":[865.6643678136633,421.7146764872314,-18.107352211111376],"rotation":`
      + `[0.28497891576293316,0.37134233322608784,0.5093639470797837,-0.722108204177249]}`
  expect digest(server.send("bo", `{"op":"list","take":"rig","limit":1000}`))
    == "53c87a8d4c7d7829f3ad6f39abe5f1885ae4f3e272689564a1f7676c899f108b"
  expect digest(server.send("bo", `{"op":"visible","take":"rig","camera":"p7","limit":1000}`))
    == "14c77aeec0b18b0081e80a51ce6486f05b5cb9e2ad37a85de33f5bb1b2fa465e"
}

test "an object has the same digits whether it's read alone or on a page" {
  var server = after_take_of_rig()
  page = server.request("bo", "list", `"take":"rig","limit":1000`)
  for item in page.at("items").items() {
    fields = writer(`"take":"rig"`).put("name", item.at("name").text())
    expect server.request("bo", "get", fields).at("item").json() == item.json()
  }
}

test "the store's rule lets a take be added, but not edited" {
  before = after_take().state.takes
  Take { layer, catalog, .. } = before.find("1A")
  series = Series { catalog: catalog else panic("it's of a session"), fewest: 3 }
  var after = copy before
  match each("add", "replace", "remove", "add override", "remove override", "remove entry") {
    "add" => {
      overrides: List<(Name, Override)> = [("cup", :removed), ("shelf", :removed)]
      _ = after.record_layer("1B", 1, overrides, series, "bo", Moment.epoch())
      expect after.keeps_all_of(before)
      return
    }
    "replace" => after.by_name.put("1A", Take { ..before.find("1A"), revision: 0 })
    "remove" => after.by_name.remove("1A")
    "add override" => after.layers.put(layer, "cup", :removed)
    "remove override" => after.layers.put(layer, "shelf", none)
    else =>
      _ = after.catalogs.add_take(series, layer, Map.of_pairs([("mug", layer), ("table", layer)]))
  }

  expect not after.keeps_all_of(before)
}
