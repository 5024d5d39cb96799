// Writes requests and reads replies, for all of the tests.
import json

// The members of a JSON object. Write fixed ones as a raw string with no braces or outer commas, as
// in `"name":"cup"`. Give the JSON writer any that are worked out, as in
// `writer().put("name", name)`.
pub trait Fields { members(self) -> Text }

pub Str is Fields {
  fn members(self) -> Text { self }
}

pub Text is Fields {
  fn members(self) -> Text { self }
}

pub json.Writer is Fields {
  fn members(self) -> Text { @finish().trim_prefix(`{`).trim_suffix(`}`) }
}

// These three don't parse what they're given. So when `stet test --thorough` damages a test's fixed
// fields, it's the server that has to cope.

pub fn both(first: any Fields, second: any Fields) -> Text {
  [first.members(), second.members()].filter(it => not it.is_empty()).join(",")
}

fn braced(fields: any Fields) -> Text { "\{{fields.members()}}" }

// A field whose value is given as JSON.
pub fn member(name: Str, value: Str) -> Text { "{json.encode(name)}:{value}" }

// Returns a writer that begins with these fields, digit for digit. If both have one, the first
// wins.
pub fn writer(first: any Fields = "", second: any Fields = "") -> json.Writer {
  var written = json.object()
  for text in [braced(first), braced(second)] {
    add_members(edit written, text) catch _ { panic("a test's fields have to be JSON") }
  }

  written
}

fn add_members(edit written: json.Writer, text: Str) {
  parsed = json.parse(text)
  for it in parsed.root().entries() { written = written.raw(it.name, it.value.json()) }
}

expect writer(`"a":[-0,-0.0,1.50,1e999],"b":null`, `"b":2,"c":3`).finish()
  == `{"a":[-0,-0.0,1.50,1e999],"b":null,"c":3}`

// ## Requests

pub fn request(op: Str, fields: any Fields = "") -> Text {
  braced(both(json.object().put("op", op), fields))
}

pub fn in_session(op: Str, fields: any Fields = "") -> Text { request(op, both(mine, fields)) }

// The fields that name a scene.
pub const latest = ""
pub const mine = `"session":"s"`
pub const take_a = `"take":"A"`

// The fields of an `add`.
pub fn adding(objects: [any Fields]) -> Text {
  member("objects", "[{objects.map(it => braced(it)).join(",")}]")
}

// The fields of a `set` or a `define`, or of an object to add.
pub fn with_properties(name: Str, properties: any Fields) -> Text {
  both(json.object().put("name", name), member("properties", braced(properties)))
}

// The fields of a `diff`.
pub fn between(from: any Fields, to: any Fields) -> Text {
  both(member("from", braced(from)), member("to", braced(to)))
}

// The fields that ask for the page after this one.
pub fn next_page(page: json.Doc, fields: any Fields = "") -> json.Writer {
  writer(json.object().raw("cursor", page.at("next").json()), fields)
}

// ## Replies

// Returns "ok", or the reply's error.
pub fn outcome_of(reply: json.Doc) -> Text {
  if reply.at("ok").bool() { "ok" } else { reply.at("error").text() }
}

// Returns the names on a page, as in "cup mug".
pub fn names(page: json.Doc) -> Text {
  page.at("items")
    .items()
    .map(item => item.at("name").as_text() else panic("it has a name"))
    .join(" ")
}

// Sums up a page of a diff, as in "cup true [], lamp false [watts]".
pub fn summary(page: json.Doc) -> Text {
  lines = page.at("items").items().map(item => {
    ["name", "placement", "properties"].map(field => item.at(field).json()).join(" ")
  })

  lines.join(", ").replace("\"", "")
}
