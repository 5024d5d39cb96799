// A server with no network or disk, for the tests of what each request does.
import json
import ./commands
import ./protocol
import ./queries
import ./requests { adding, Fields, in_session, next_page, outcome_of, with_properties, writer }
import ./room { Room }
import ./state { State }

pub type Server { pub state: State = State(), pub room: Room = :ample }

// Ann and Bo each begin with a session named "s".
pub fn Server.new() -> Server {
  var server = Server {}
  for artist in ["ann", "bo"] { server.must(artist, "open") }
  server
}

// Both sessions begin on a stage that has a room, with a shelf and a table, and a mug on that.
pub fn Server.furnished() -> Server {
  var server = Server()
  server.must("ann", "define", `"name":"mug","properties":{"mesh":"mug.usd","color":"white"}`)
  for fields in [
    `"name":"room"`,
    `"name":"shelf","parent":"room","position":[-5,2,0]`,
    `"name":"table","parent":"room","position":[10,0,0]`,
    `"name":"cup","parent":"table","position":[0,1,0],"prop":"mug"`,
  ] {
    server.must("ann", "add", adding([fields]))
  }

  server.must("ann", "commit")
  server.must("bo", "sync")
  server
}

// The same, but with positions that moves have to round.
pub fn Server.furnished_unevenly() -> Server {
  var server = Server()
  server.must("ann", "define", `"name":"mug","properties":{"color":"white"}`)
  for fields in [
    `"name":"room","position":[0.3,0,0.7]`,
    `"name":"table","parent":"room","position":[1.1,0,-3.3]`,
    `"name":"shelf","parent":"room","position":[2,1,-4]`,
    `"name":"cup","parent":"table","position":[0.1,0.9,0.2],"prop":"mug"`,
  ] {
    server.must("ann", "add", adding([fields]))
  }

  server.must("ann", "commit")
  server.must("bo", "sync")
  server
}

// Revision 1 is recorded as the take A, and Ann has since changed something of every kind. Both
// sessions begin on revision 2.
pub fn Server.after_a_take() -> Server {
  var server = Server()
  for (op, fields) in [
    ("define", `"name":"mug","properties":{"color":"white"}`),
    ("add", `"objects":[{"name":"table","position":[0,0,-3]}]`),
    ("add", `"objects":[{"name":"shelf","position":[2,1,-4]}]`),
    ("add", `"objects":[{"name":"lamp","properties":{"watts":40}}]`),
    ("add", `"objects":[{"name":"cup","parent":"table","prop":"mug","position":[0,1,0]}]`),
    ("add", `"objects":[{"name":"jug","parent":"table","prop":"mug","position":[1,1,0]}]`),
    ("set", `"name":"jug","properties":{"color":"white"}`),
    ("commit", ""),
    ("record", `"name":"A"`),
    ("set", `"name":"mug","properties":{"color":"blue"}`),
    ("move", `"name":"cup","parent":"shelf"`),
    ("place", `"name":"table","position":[5,0,-3]`),
    ("remove", `"name":"jug"`),
    ("add", `"objects":[{"name":"vase","parent":"table"}]`),
    ("set", `"name":"lamp","properties":{"watts":60}`),
    ("commit", ""),
  ] {
    server.must("ann", op, fields)
  }

  server.must("bo", "sync")
  server
}

// Both sessions begin on a stage whose camera sees a door, and a wall's panel with a clock on it.
pub fn Server.with_a_wall() -> Server {
  var server = Server()
  server.must("ann", "define", `"name":"flat","properties":{"bounds":[-1,-1,-1,1,1,1]}`)
  for fields in [
    `"name":"cam","properties":{"lens":[90,1,1,100]}`,
    `"name":"wall","position":[0,0,-10]`,
    `"name":"panel","parent":"wall","prop":"flat"`,
    `"name":"clock","parent":"panel","position":[0,1,0],"properties":{"bounds":[-1,-1,-1,1,1,1]}`,
    `"name":"door","position":[3,0,-10],"prop":"flat"`,
  ] {
    server.must("ann", "add", adding([fields]))
  }

  server.must("ann", "commit")
  server.must("bo", "sync")
  server
}

// Handles a line as talk.stet does. A refused request's draft is discarded.
pub fn Server.send(edit self, artist: Str, line: Str) -> Text {
  var draft = copy @state
  reply = respond(edit draft, artist, line, @room) catch e { return protocol.refused(e) }
  @state = draft
  reply
}

fn respond(edit state: State, artist: Str, line: Str, room: Room) -> Text {
  match protocol.parse(line) {
    :query(query) => queries.run(state, artist, query, room)
    :command(command) => commands.run(edit state, artist, command, Moment.epoch())
  }
}

pub fn Server.reply(edit self, artist: Str, line: Str) -> json.Doc {
  json.parse(@send(artist, line))
}

// Sends a request that has just these fields.
pub fn Server.request(edit self, artist: Str, op: Str, fields: any Fields = "") -> json.Doc {
  @reply(artist, requests.request(op, fields))
}

// Sends a request in the artist's session "s".
pub fn Server.ask(edit self, artist: Str, op: Str, fields: any Fields = "") -> json.Doc {
  @reply(artist, in_session(op, fields))
}

pub fn Server.outcome(edit self, artist: Str, op: Str, fields: any Fields = "") -> Text {
  outcome_of(@ask(artist, op, fields))
}

pub fn Server.must(edit self, artist: Str, op: Str, fields: any Fields = "") {
  expect (@ask(artist, op, fields).at("message").as_text() else "") == ""
}

// Returns a part of what the artist sees, as JSON. A path is like "cup/world/position".
pub fn Server.see(edit self, artist: Str, path: Str) -> Text {
  steps = path.split('/').list()
  reply = @ask(artist, "get", writer().put("name", steps[0]))
  if reply.at("error").as_text() is some(error) { return error }
  var part = reply.at("item")
  for step in steps[1..] { part = part.at(step) }
  part.json()
}

pub fn Server.paint(edit self, artist: Str, color: Str, names: [Text]) {
  for name in names {
    @must(artist, "set", with_properties(name, writer().put("color", color)))
  }
}

pub fn Server.diff(
  edit self,
  artist: Str,
  from: any Fields,
  to: any Fields,
  fields: any Fields = "",
) -> json.Doc {
  @request(artist, "diff", requests.both(requests.between(from, to), fields))
}

// Returns each of a request's pages, up to the last. It begins with the first, or with the one that
// `fields` has a cursor for.
pub fn Server.pages(edit self, artist: Str, op: Str, fields: any Fields) -> List<json.Doc> {
  var pages = List<json.Doc>(), wanted = writer(fields)
  loop {
    page = @request(artist, op, wanted)
    expect outcome_of(page) == "ok"
    is_last = not page.at("next").has_value()
    wanted = next_page(page, fields)
    pages.push(page)
    if is_last { return pages }
  }
}
