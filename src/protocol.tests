import ./helpers { Server }
import ./requests { outcome_of }

test "a null doesn't spoil a take, or discard a layer" {
  var server = Server.furnished_unevenly()
  server.must("ann", "set", `"name":"cup","properties":{"color":"red"}`)
  for line in [
    `{"op":"record","name":"A","session":null}`,
    `{"op":"open","session":"t","take":null}`,
    `{"op":"get","name":"cup","revision":null}`,
    `{"op":"diff","from":{},"to":{"session":null}}`,
    `{"op":"restore","session":"s","from":{"take":null}}`,
    `{"op":"restore","session":"s","from":{},"names":null}`,
    `{"op":"revert","session":"s","names":["cup"],"only":null}`,
  ] {
    expect outcome_of(server.reply("ann", line)) == "invalid"
  }

  expect server.send("ann", `{"op":"list","cursor":null}`) == server.send("ann", `{"op":"list"}`)
  server.must("ann", "record", `"name":"A"`)
  expect server.send("bo", `{"op":"get","take":"A","name":"cup"}`).contains(`"color":"red"`)
}

// Each ? is a place for another member. These are spliced as text, to reach nested objects too.
const templates = [
  `{?"op":"open","session":"t"}`,
  `{?"op":"close","session":"s"}`,
  `{?"op":"define","session":"s","name":"jug"}`,
  `{?"op":"add","session":"s","objects":[{?"name":"jug"}]}`,
  `{?"op":"set","session":"s","name":"cup","properties":{}}`,
  `{?"op":"place","session":"s","name":"cup"}`,
  `{?"op":"move","session":"s","name":"cup","parent":null}`,
  `{?"op":"remove","session":"s","name":"cup"}`,
  `{?"op":"revert","session":"s","names":["cup"]}`,
  `{?"op":"restore","session":"s","from":{?}}`,
  `{?"op":"sync","session":"s"}`,
  `{?"op":"commit","session":"s"}`,
  `{?"op":"record","name":"A"}`,
  `{?"op":"record","session":"s","name":"A"}`,
  `{?"op":"get","name":"cup"}`,
  `{?"op":"list"}`,
  `{?"op":"visible","camera":{"position":[0,0,0],"lens":[90,1,1,9]}}`,
  `{?"op":"diff","from":{?},"to":{?}}`,
  `{?"op":"layer","session":"s"}`,
  `{?"op":"takes"}`,
  `{?"op":"sessions"}`,
]

test "no request takes a null for what it's to work on" {
  (request, field) = (each(templates), each("session", "take", "revision", "names", "only"))
  var server = Server.furnished()
  var without: Text = request
  for value in [`"s"`, `"t"`, `["cup"]`] { without = without.replace(",\"{field}\":{value}", "") }
  parts = without.split('?').list()
  for at in 1..parts.size {
    line = "{parts[..at].join("")}\"{field}\":null,{parts[at..].join("")}".replace(",}", "}")
    _ = json.parse(line)  // So it isn't refused just for its syntax.
    expect outcome_of(server.reply("ann", line)) == "invalid"
  }

  expect outcome_of(server.reply("ann", request.replace("?", ""))) == "ok"
}

test "other optional fields can be null" {
  var server = Server.furnished()
  cup = server.see("ann", "cup")
  server.must("ann", "add", `"objects":[{"name":"jug","parent":null,"prop":null}]`)
  server.must("ann", "place", `"name":"cup","position":null,"rotation":null`)
  expect server.see("ann", "cup") == cup
}
