import ./helpers { Server }
import ./requests { between, latest, mine, next_page, outcome_of, summary, take_a, writer }

const since_a = "cup true [], jug true [color], lamp false [watts], mug false [color], "
  + "table true [], vase true []"

const one_item = `"limit":1`

test "a diff lists what has changed since a take, as get returns it in each scene" {
  var server = Server.after_a_take()
  reply = server.diff("bo", take_a, latest)
  expect summary(reply) == since_a and reply.at("next").json() == "null"
  for item in reply.at("items").items() {
    for (side, scene) in [("before", take_a), ("after", latest)] {
      got = server.request("bo", "get", writer(scene).put("name", item.at("name").text()))
      expected: Text = if got.at("ok").bool() { got.at("item").json() } else { "null" }
      expect item.json().contains("\"{side}\":{expected},")
    }
  }

  cup = reply.at("items").item(0)
  expect cup.at("before").at("properties").json() == `{"color":"white"}`
  expect cup.at("after").at("properties").json() == `{"color":"blue"}`
  expect summary(server.diff("bo", take_a, `"revision":1`)) == ""
}

test "a diff gives causes, and not effects" {
  for (op, fields, expected) in [
    ("place", `"name":"table","position":[0,0,0]`, "table true []"),
    ("set", `"name":"mug","properties":{"color":"red"}`, "mug false [color]"),
    ("set", `"name":"cup","properties":{"color":"white"}`, "cup false [color]"),
    ("set", `"name":"mug","properties":{"z":1,"mesh":null,"a":1}`, "mug false [a,mesh,z]"),
    ("set", `"name":"mug","properties":{"color":"white","unset":null}`, ""),
    ("define", `"name":"bare"`, "bare false []"),
  ] {
    var server = Server.furnished()
    server.must("bo", op, fields)
    expect summary(server.diff("bo", latest, mine)) == expected
    expect summary(server.diff("bo", mine, latest)) == expected
  }
}

test "another kind, another prop or other digits are a difference" {
  for (op, fields, expected) in [
    ("add", `"objects":[{"name":"x","properties":{"b":[0],"a":0}}]`, ""),
    ("add", `"objects":[{"name":"x","properties":{"a":0.0,"b":[0]}}]`, "x false [a]"),
    ("add", `"objects":[{"name":"x","properties":{"a":-0,"b":[-0]}}]`, "x false [a,b]"),
    (
      "add",
      `"objects":[{"name":"x","properties":{"a":0,"b":[0]},"position":[-0,0,0]}]`,
      "x true []",
    ),
    ("add", `"objects":[{"name":"x","properties":{"a":0,"b":[0]},"parent":"room"}]`, "x true []"),
    ("add", `"objects":[{"name":"x","properties":{"a":0,"b":[0]},"prop":"mug"}]`, "x false []"),
    ("define", `"name":"x","properties":{"a":0,"b":[0]}`, "x true []"),
  ] {
    var server = Server.furnished()
    server.must("bo", "add", `"objects":[{"name":"x","properties":{"a":0,"b":[0]}}]`)
    server.must("bo", "commit")
    server.must("bo", "remove", `"name":"x"`)
    server.must("bo", op, fields)
    expect summary(server.diff("bo", latest, mine)) == expected
  }
}

test "on either side of a diff, the latest revision stays that of the first page" {
  (from, to) = each((take_a, latest), (latest, take_a))
  var server = Server.after_a_take()
  first = server.diff("bo", from, to, one_item)
  server.paint("bo", "oak", ["shelf"])
  server.must("bo", "commit")
  later = server.pages("bo", "diff", next_page(first, writer(between(from, to), one_item)))
  expect ([first] + later).map(page => summary(page)).join(", ") == since_a
}

test "either session makes a diff's cursor stale" {
  var server = Server.after_a_take()
  _ = server.send("bo", `{"op":"open","session":"t","take":"A"}`)
  (from, to) = each((mine, `"session":"t"`), (`"session":"t"`, mine))
  second = next_page(server.diff("bo", from, to, one_item), one_item)
  expect summary(server.diff("bo", from, to, second)) == "jug true [color]"
  server.must("bo", "remove", `"name":"lamp"`)
  expect outcome_of(server.diff("bo", from, to, second)) == "stale"
}

test "a diff that names no real scene or page is refused" {
  var server = Server.after_a_take()
  for (source, error) in [
    (`{"take":"B"}`, "missing"),
    (`{"revision":3}`, "missing"),
    (`{"session":"s"}`, "missing"),
    (`{"take":"A","revision":1}`, "invalid"),
    (`{"tkae":"A"}`, "invalid"),
    (`"A"`, "invalid"),
    ("[]", "invalid"),
    ("null", "invalid"),
  ] {
    for fields in [writer(`"to":{}`).raw("from", source), writer(`"from":{}`).raw("to", source)] {
      expect outcome_of(server.request("cy", "diff", fields)) == error
    }
  }

  for (fields, error) in [
    (`"from":{}`, "invalid"),
    (`"to":{}`, "invalid"),
    (`"from":{},"to":{},"limit":0`, "invalid"),
    (`"from":{},"to":{},"cursor":"cup"`, "invalid"),
    (`"from":{},"to":{},"cursor":"2/cup"`, "stale"),
    (`"from":{},"to":{"take":"A"},"cursor":"take:A,2/cup"`, "stale"),
  ] {
    expect outcome_of(server.request("bo", "diff", fields)) == error
  }
}
