import ./helpers { Server }

// Ann has a mug on a table, in her own layer.
fn furnished() -> Server {
  var server = Server()
  server.must("ann", "define", `"name":"mug","properties":{"mesh":"mug.usd","color":"white"}`)
  server.must("ann", "add", `"objects":[{"name":"table","position":[10,0,0]}]`)
  server.must(
    "ann",
    "add",
    `"objects":[{"name":"cup","parent":"table","position":[0,1,0],"prop":"mug"}]`,
  )
  server
}

test "an instance has its prop's properties, until it sets its own" {
  var server = furnished()
  expect server.see("ann", "cup/world") == `{"position":[10,1,0],"rotation":[0,0,0,1]}`
  expect server.see("ann", "cup/properties") == `{"color":"white","mesh":"mug.usd"}`

  server.must("ann", "set", `"name":"cup","properties":{"color":[1,0.50,0],"full":true}`)
  server.must("ann", "set", `"name":"mug","properties":{"color":"blue","mesh":"mug2.usd"}`)
  expect server.see("ann", "cup/properties") == `{"color":[1,0.50,0],"full":true,"mesh":"mug2.usd"}`

  server.must("ann", "set", `"name":"cup","properties":{"color":null,"full":null}`)
  expect server.see("ann", "cup/properties") == `{"color":"blue","mesh":"mug2.usd"}`
}

test "a layer is private, even from a session of the same name" {
  var server = furnished()
  expect server.see("bo", "cup") == "missing"
  expect server.outcome("bo", "set", `"name":"cup","properties":{}`) == "missing"
  expect server.outcome("cy", "get", `"name":"cup"`) == "missing"
}

test "objects are added all together or not at all" {
  var server = furnished()
  for (second, error) in [
    (`{"name":"cup"}`, "exists"),
    (`{"name":"mug"}`, "exists"),
    (`{"name":"jug"}`, "exists"),
    (`{"name":"x","parent":"nowhere"}`, "missing"),
    (`{"name":"x","prop":"table"}`, "missing"),
    (`{"name":"x","parent":"x"}`, "cycle"),
    (`{"name":"x","position":[0,0,1000001]}`, "invalid"),
    (`{"name":"x","position":[0,0,"NaN"]}`, "invalid"),
    (`{"name":"x","position":[0,0]}`, "invalid"),
    (`{"name":"x","rotation":[0,0,0,0]}`, "invalid"),
    (`{"name":"x","properties":{"a b":1}}`, "invalid"),
    (`{"name":"x","properties":{"a":{}}}`, "invalid"),
  ] {
    expect server.outcome("ann", "add", `"objects":[{"name":"jug"},` + second + "]") == error
    expect server.see("ann", "jug") == "missing"
  }

  server.must("ann", "add", `"objects":[{"name":"lid","parent":"jug"},{"name":"jug"}]`)
  expect server.see("ann", "lid/parent") == `"jug"`
}
