// Two servers get the same requests from Ann and Bo. On one of them, other artists also work in
// private. Every reply to Ann or Bo has to be the same on both, byte for byte.
import json
import random
import ./helpers { Server }
import ./steps { Step }

// Their sessions are stored on either side of Bo's, and have the same name.
const hidden_artists = ["b", "bob"]

type Twins {
  quiet: Server,
  busy: Server,
  cursors: List<Text> = [],  // All that anyone has been sent, including the hidden artists.
}

fn Twins.new() -> Twins {
  Twins { quiet: Server.furnished(), busy: Server.furnished() }
}

fn Twins.openly(edit self, artist: Str, line: Str) -> json.Doc {
  reply = @quiet.send(artist, line)
  expect @busy.send(artist, line) == reply
  @keep_cursor(reply)
}

fn Twins.secretly(edit self, artist: Str, line: Str) -> json.Doc {
  @keep_cursor(@busy.send(artist, line))
}

fn Twins.keep_cursor(edit self, reply: Str) -> json.Doc {
  parsed = json.parse(reply)
  if parsed.at("next").as_text() is some(cursor) { @cursors.push(cursor) }
  parsed
}

fn is_ok(reply: json.Doc) -> Bool { reply.at("ok").json() == "true" }

// Only a hidden artist ever adds "x0" or "x1", which come after every other name.
fn any_name(edit rng: random.Rng) -> Text {
  if rng.below(4) == 0 { "x{rng.below(2)}" } else { "n{rng.below(6)}" }
}

fn any_hidden_step(edit rng: random.Rng) -> Step {
  step = Step { ..steps.any_step(edit rng), name: any_name(edit rng) }
  match step.op {
    :commit => Step { ..step, op: :sync }
    :record => Step { ..step, op: :open }
    else => step
  }
}

fn any_source(edit rng: random.Rng) -> Text {
  sources: List<Text> = [
    `,"session":"s"`,
    `,"session":"s"`,
    "",
    ",\"revision\":{rng.below(4)}",
    ",\"take\":\"t{rng.below(3)}\"",
  ]
  sources[rng.below(sources.size)]
}

fn any_query(edit rng: random.Rng, cursors: [Text]) -> Text {
  source = any_source(edit rng)
  cursor = if rng.below(2) == 0 { rng.choice(cursors.last_items(4)) } else { none }
  paging = ",\"limit\":{1 + rng.below(8)},\"cursor\":{json.encode(cursor)}"
  members: Text = match rng.below(10) {
    0 => "\"get\"{source},\"name\":\"{any_name(edit rng)}\""
    1 => "\"visible\"{source}{paging},\"camera\":\"{any_name(edit rng)}\""
    2 => "\"visible\"{source}{paging}" + `,"camera":{"position":[0,0,30],"lens":[90,1,1,99]}`
    3 => "\"layer\",\"session\":\"s\"{paging}"
    4 => `"sessions"`
    5 => "\"takes\"{paging}"
    6 | 7 => {
      other = any_source(edit rng)
      "\"diff\",\"from\":\{{source.trim_prefix(",")}},\"to\":\{{other.trim_prefix(",")}}{paging}"
    }
    else => "\"list\"{source}{paging}"
  }

  "\{\"op\":{members}}"
}

test "no reply, cursor or refusal depends on another artist's private work" {
  set_time_limit(120s)
  var secrets = 0, later_pages = 0, later_diffs = 0
  for seed in 0..40 {
    var rng = random.new(u64(seed)), twins = Twins()
    for _ in 0..150 {
      for hidden in hidden_artists {
        if is_ok(twins.secretly(hidden, any_hidden_step(edit rng).line())) { secrets += 1 }
        _ = twins.secretly(hidden, any_query(edit rng, twins.cursors))
      }

      artist = if rng.below(3) == 0 { "ann" } else { "bo" }
      var step = steps.any_step(edit rng)
      if step.op is not :add | :define { step.name = any_name(edit rng) }
      _ = twins.openly(artist, step.line())
      for _ in 0..5 {
        query = any_query(edit rng, twins.cursors)
        is_later = query.contains(`"session":"s"`) and query.contains(`"cursor":"`)
        reply = twins.openly(artist, query)
        if is_ok(reply) and is_later { later_pages += 1 }

        // A cursor that's drawn at random seldom fits both of a diff's scenes.
        if query.contains(`"diff"`) and reply.at("next").as_text() is some(next) {
          second = query.replace(`"cursor":null`, "\"cursor\":\"{next}\"")
          if is_ok(twins.openly(artist, second)) { later_diffs += 1 }
        }
      }
    }
  }

  expect secrets > 2_000 and later_pages > 100 and later_diffs > 100
}

test "another artist's sessions and overrides don't count toward my limits" {
  set_time_limit(120s)
  var twins = Twins()
  open = List.filled_by(32, i => "\{\"op\":\"open\",\"session\":\"s{i}\"}")
  objects = List.filled_by(10_000, i => "\{\"name\":\"x{i}\"}").join(",")
  fill = "\{\"op\":\"add\",\"session\":\"s1\",\"objects\":[{objects}]}"
  for line in open + [fill] { expect is_ok(twins.secretly("bob", line)) }

  // Bo already has one session.
  for line in open[..31] + [fill] { expect is_ok(twins.openly("bo", line)) }
  for line in [open[31], `{"op":"define","session":"s1","name":"one-more"}`] {
    expect twins.openly("bo", line).at("error").text() == "full"
  }
}
