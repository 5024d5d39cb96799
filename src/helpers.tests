// A server with no network or disk, for the tests of what each request does.
import json
import ./commands
import ./protocol
import ./queries
import ./state { State }

pub type Server { pub state: State = State() }

// Ann and Bo each begin with a session named "s".
pub fn Server.new() -> Server {
  var server = Server {}
  for artist in ["ann", "bo"] { server.must(artist, "open") }
  server
}

// Both sessions begin on a stage that has a room, with a shelf and a table, and a mug on that.
pub fn Server.furnished() -> Server {
  var server = Server()
  server.must("ann", "define", `"name":"mug","properties":{"mesh":"mug.usd","color":"white"}`)
  for object in [
    `{"name":"room"}`,
    `{"name":"shelf","parent":"room","position":[-5,2,0]}`,
    `{"name":"table","parent":"room","position":[10,0,0]}`,
    `{"name":"cup","parent":"table","position":[0,1,0],"prop":"mug"}`,
  ] {
    server.must("ann", "add", "\"objects\":[{object}]")
  }

  server.must("ann", "commit")
  server.must("bo", "sync")
  server
}

// Handles a line as talk.stet does. A refused request's draft is discarded.
pub fn Server.send(edit self, artist: Str, line: Str) -> Text {
  var draft = copy @state
  reply = respond(edit draft, artist, line) catch e { return protocol.refused(e) }
  @state = draft
  reply
}

fn respond(edit state: State, artist: Str, line: Str) -> Text {
  match protocol.parse(line) {
    :query(query) => queries.run(state, artist, query)
    :command(command) => commands.run(edit state, artist, command, Moment.epoch())
  }
}

// Sends a request in the artist's session "s". `fields` are its other members, as JSON.
pub fn Server.ask(edit self, artist: Str, op: Str, fields: Str = "") -> json.Doc {
  comma = if fields.is_empty() { "" } else { "," }
  json.parse(@send(artist, "\{\"op\":\"{op}\",\"session\":\"s\"{comma}{fields}}"))
}

// Returns "ok", or the reply's error.
pub fn Server.outcome(edit self, artist: Str, op: Str, fields: Str = "") -> Text {
  @ask(artist, op, fields).at("error").as_text() else "ok"
}

pub fn Server.must(edit self, artist: Str, op: Str, fields: Str = "") {
  expect (@ask(artist, op, fields).at("message").as_text() else "") == ""
}

// Returns a part of what the artist sees, as JSON. A path is like "cup/world/position".
pub fn Server.see(edit self, artist: Str, path: Str) -> Text {
  steps = path.split('/').list()
  reply = @ask(artist, "get", "\"name\":\"{steps[0]}\"")
  if reply.at("error").as_text() is some(error) { return error }
  var part = reply.at("item")
  for step in steps[1..] { part = part.at(step) }
  part.json()
}
