import ./helpers { Server }

fn Server.error_for(edit self, line: Str) -> Text {
  json.parse(@send("ann", line)).at("error").as_text() else "ok"
}

test "a null doesn't spoil a take, or discard a layer" {
  var server = Server.furnished_unevenly()
  server.must("ann", "set", `"name":"cup","properties":{"color":"red"}`)
  for line in [
    `{"op":"record","name":"A","session":null}`,
    `{"op":"open","session":"t","take":null}`,
    `{"op":"get","name":"cup","revision":null}`,
    `{"op":"diff","from":{},"to":{"session":null}}`,
    `{"op":"restore","session":"s","from":{"take":null}}`,
    `{"op":"restore","session":"s","from":{},"names":null}`,
    `{"op":"revert","session":"s","names":["cup"],"only":null}`,
  ] {
    expect server.error_for(line) == "invalid"
  }

  expect server.send("ann", `{"op":"list","cursor":null}`) == server.send("ann", `{"op":"list"}`)
  server.must("ann", "record", `"name":"A"`)
  expect server.send("bo", `{"op":"get","take":"A","name":"cup"}`).contains(`"color":"red"`)
}
