import json
import ./helpers { Server, summary }

const take_a = `{"take":"A"}`
const from_a = `"from":{"take":"A"}`
const latest = `{}`
const mine = `{"session":"s"}`

fn Server.layer(edit self) -> Text { @ask("bo", "layer").at("items").json() }

fn Server.overridden(edit self) -> Text {
  @ask("bo", "layer").at("items").items().map(item => item.at("name").text()).join(" ")
}

test "a restore gives my session exactly a take's scene, and nobody else's" {
  var server = Server.after_a_take()
  server.must("bo", "restore", from_a)
  recorded = json.parse(server.send("bo", `{"op":"list","take":"A"}`))
  listed = server.ask("bo", "list")
  expect listed.at("items").json() == recorded.at("items").json()
  expect listed.at("revision").int() == 2
  expect summary(server.diff("bo", take_a, mine)) == ""
  expect server.overridden() == "cup jug lamp mug table vase"
  expect summary(server.diff("ann", `{"revision":2}`, each(mine, latest))) == ""
}

test "a restored instance follows its prop, unless it had a value of its own" {
  var server = Server.after_a_take()
  server.must("bo", "restore", from_a)
  cursor = server.diff("bo", latest, mine, `,"limit":1`).at("next").json()
  server.must("bo", "set", `"name":"mug","properties":{"color":"green"}`)
  expect server.diff("bo", latest, mine, `,"cursor":` + cursor).at("error").text() == "stale"
  expect server.see("bo", "cup/properties/color") == `"green"`
  expect server.see("bo", "jug/properties/color") == `"white"`
}

test "a restore that names no scene of mine is refused" {
  var server = Server.after_a_take()
  _ = server.send("bo", `{"op":"open","session":"bos"}`)
  for (fields, error) in [
    (`"session":"bos","from":{}`, "missing"),
    (`"session":"s","from":{"session":"bos"}`, "missing"),
    (`"session":"s","from":{"take":"B"}`, "missing"),
    (`"session":"s","from":{"revision":3}`, "missing"),
    (`"session":"s"`, "invalid"),
    (`"session":"s","from":null`, "invalid"),
  ] {
    reply = json.parse(server.send("ann", "\{\"op\":\"restore\",{fields}}"))
    expect reply.at("error").text() == error
  }
}

test "a restore replaces my overrides with just what differs from the session's revision" {
  var server = Server.after_a_take()
  server.must("bo", "set", `"name":"mug","properties":{"color":"blue"}`)
  server.must("bo", "remove", `"name":"lamp"`)
  server.must("bo", "add", `"objects":[{"name":"lamp","properties":{"watts":60,"lit":true}}]`)
  server.must("bo", "restore", `"from":` + mine)
  expect server.layer() == `[{"name":"lamp","override":{"changed":{"properties":{"lit":true}}}}]`
  server.must("bo", "restore", `"from":` + latest)
  expect server.layer() == "[]"
}

test "a restore leaves an override that's already right, so the next take shares it" {
  var server = Server.after_a_take()
  server.must("bo", "set", `"name":"lamp","properties":{"z":1,"watts":null,"a":1}`)
  server.must("bo", "record", `"name":"B"`)
  server.must("bo", "restore", `"from":{"take":"B"}`)
  server.must("bo", "record", `"name":"C"`)
  expect server.state.takes.layers.size(server.state.takes.find("C").layer) == 0
}

test "a restore doesn't conflict with a commit to what it didn't have to change" {
  var server = Server.after_a_take()
  server.must("bo", "restore", from_a)
  server.must("ann", "add", `"objects":[{"name":"rug"}]`)
  server.must("ann", "set", `"name":"lamp","properties":{"color":"red"}`)
  for artist in ["ann", "bo"] { server.must(artist, "commit") }
  expect summary(server.diff("bo", take_a, latest)) == "lamp false [color], rug true []"
}

test "a restore conflicts as the same edits by hand would" {
  (op, fields) = each(
    ("set", `"name":"lamp","properties":{"watts":75}`),
    ("set", `"name":"vase","properties":{"full":true}`),
    ("place", `"name":"shelf","position":[0,0,0]`),  // The restore moves the cup off it.
  )
  var server = Server.after_a_take()
  server.must("bo", "restore", from_a)
  server.must("ann", op, fields)
  server.must("ann", "commit")
  expect server.outcome("bo", "commit") == "conflict"
}
