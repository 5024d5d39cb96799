// Two servers get the same requests from Ann and Bo. On one of them, other artists also work in
// private. Every reply to Ann or Bo has to be the same on both, byte for byte.
import json
import random
import ./helpers { Server }
import ./requests { adding, between, mine, next_page, outcome_of, request, writer }
import ./steps { Source, Step }

// Their sessions are stored on either side of Bo's, and have the same name.
const secret_artists = ["b", "bob"]

type Twins {
  quiet: Server,
  busy: Server,
  cursors: List<Text> = [],  // All that anyone has been sent, including the secret artists.
}

fn Twins.new() -> Twins {
  Twins { quiet: Server.furnished(), busy: Server.furnished() }
}

fn Twins.openly(edit self, artist: Str, line: Str) -> json.Doc {
  reply = @quiet.send(artist, line)
  expect @busy.send(artist, line) == reply
  @keep_cursor(reply)
}

fn Twins.secretly(edit self, artist: Str, line: Str) -> json.Doc {
  @keep_cursor(@busy.send(artist, line))
}

fn Twins.keep_cursor(edit self, reply: Str) -> json.Doc {
  parsed = json.parse(reply)
  if parsed.at("next").as_text() is some(cursor) { @cursors.push(cursor) }
  parsed
}

fn is_ok(reply: json.Doc) -> Bool { outcome_of(reply) == "ok" }

// Only a secret artist ever adds "x0" or "x1", which come after every other name.
fn any_name(edit rng: random.Rng) -> Text {
  if rng.below(4) == 0 { "x{rng.below(2)}" } else { "n{rng.below(6)}" }
}

fn any_secret_step(edit rng: random.Rng) -> Step {
  step = Step { ..steps.any_step(edit rng), name: any_name(edit rng) }
  match step.op {
    :commit => Step { ..step, op: :sync }
    :record => Step { ..step, op: :open }
    else => step
  }
}

fn any_scene(edit rng: random.Rng) -> Source {
  scenes: List<Source> = [
    :own_session,
    :own_session,
    :latest,
    :revision(rng.below(4)),
    :recorded("t{rng.below(3)}"),
  ]
  scenes[rng.below(scenes.size)]
}

data Question { op: Text, fields: json.Writer }

fn Question.line(self) -> Text { request(@op, @fields) }

fn any_question(edit rng: random.Rng, cursors: [Text]) -> Question {
  scene = any_scene(edit rng)
  cursor = if rng.below(2) == 0 { rng.choice(cursors.last_items(4)) } else { none }
  paging = writer().put("limit", 1 + rng.below(8)).put("cursor", cursor)
  paged = writer(scene, paging)
  match rng.below(10) {
    0 => Question { op: "get", fields: writer(scene).put("name", any_name(edit rng)) }
    1 => Question { op: "visible", fields: paged.put("camera", any_name(edit rng)) }
    2 => Question {
      op: "visible",
      fields: writer(paged, `"camera":{"position":[0,0,30],"lens":[90,1,1,99]}`),
    }
    3 => Question { op: "layer", fields: writer(mine, paging) }
    4 => Question { op: "sessions", fields: writer() }
    5 => Question { op: "takes", fields: paging }
    6 | 7 => Question { op: "diff", fields: writer(between(scene, any_scene(edit rng)), paging) }
    else => Question { op: "list", fields: paged }
  }
}

test "no reply, cursor or refusal depends on another artist's private work" {
  set_time_limit(120s)
  var secrets = 0, later_pages = 0, later_diffs = 0
  for seed in 0..40 {
    var rng = random.new(u64(seed)), twins = Twins()
    for _ in 0..150 {
      for other in secret_artists {
        if is_ok(twins.secretly(other, any_secret_step(edit rng).line())) { secrets += 1 }
        _ = twins.secretly(other, any_question(edit rng, twins.cursors).line())
      }

      artist = if rng.below(3) == 0 { "ann" } else { "bo" }
      var step = steps.any_step(edit rng)
      if step.op is not :add | :define { step.name = any_name(edit rng) }
      _ = twins.openly(artist, step.line())
      for _ in 0..5 {
        question = any_question(edit rng, twins.cursors)
        line = question.line()
        is_later = line.contains(mine) and line.contains(`"cursor":"`)
        reply = twins.openly(artist, line)
        if is_ok(reply) and is_later { later_pages += 1 }

        // A cursor that's drawn at random seldom fits both of a diff's scenes.
        if question.op == "diff" and reply.at("next").has_value() {
          second = request("diff", next_page(reply, question.fields))
          if is_ok(twins.openly(artist, second)) { later_diffs += 1 }
        }
      }
    }
  }

  expect secrets > 2_000 and later_pages > 100 and later_diffs > 100
}

test "another artist's sessions and overrides don't count toward my limits" {
  set_time_limit(120s)
  var twins = Twins()
  open = List.filled_by(32, i => request("open", writer().put("session", "s{i}")))
  objects = List.filled_by(10_000, i => writer().put("name", "x{i}"))
  fill = request("add", writer(`"session":"s1"`, adding(objects)))
  for line in open + [fill] { expect is_ok(twins.secretly("bob", line)) }

  // Bo already has one session.
  for line in open[..31] + [fill] { expect is_ok(twins.openly("bo", line)) }
  for line in [open[31], `{"op":"define","session":"s1","name":"one-more"}`] {
    expect outcome_of(twins.openly("bo", line)) == "full"
  }
}
