// Two artists make random requests. After each one, every scene is read back as a client would, and
// is held to the rules in NOTES.md. None of the server's own types or arithmetic is used for that.
import json { Json }
import random
import ./helpers { Server }

data Spot { position: [F64; 3], rotation: [F64; 4] }

data Item {
  name: Text,
  parent: Text?,
  prop: Text?,
  local: Spot?,
  world: Spot?,
  properties: Map<Text, Int>,
}

Item is Json

type Listing = Map<Text, Item>

fn Server.listing(edit self, artist: Str, source: Str) -> Listing {
  reply = json.parse(@send(artist, "\{\"op\":\"list\"{source}}"))
  Map.of(reply.at("items").decode<List<Item>>(), item => (item.name, item))
}

// ## Geometry

// Takes a point from a spot's own space to the space around it, by the textbook matrix.
fn Spot.apply(self, point: [F64; 3]) -> [F64; 3] {
  [x, y, z, w] = @rotation
  [a, b, c] = point
  [
    @position[0] + a + 2.0 * (-(y * y + z * z) * a + (x * y - z * w) * b + (x * z + y * w) * c),
    @position[1] + b + 2.0 * ((x * y + z * w) * a - (x * x + z * z) * b + (y * z - x * w) * c),
    @position[2] + c + 2.0 * ((x * z - y * w) * a + (y * z + x * w) * b - (x * x + y * y) * c),
  ]
}

// These show both where an object is and which way it faces.
const probes = [[0.0, 0.0, 0.0], [1.0, 0.0, 0.0], [0.0, 1.0, 0.0]]

fn is_near(a: [F64; 3], b: [F64; 3]) -> Bool { [0, 1, 2].all(i => (a[i] - b[i]).abs() < 1e-9) }

// Returns the name and then its ancestors.
fn lineage(listing: Listing, name: Str) -> List<Text> {
  var line: List<Text> = [name]
  while listing[line[line.size - 1]].parent is some(parent) {
    expect listing.get(parent)?.world is not none and not line.has(parent)
    line.push(parent)
  }

  line
}

fn expect_sound(listing: Listing) {
  for name, item in listing {
    if item.prop is some(prop) { expect listing.has(prop) and listing[prop].world is none }
    world = item.world else continue
    for probe in probes {
      var point = probe
      for link in lineage(listing, name) {
        point = (listing[link].local else panic("an object has a pose")).apply(point)
      }

      expect is_near(point, world.apply(probe))
    }
  }
}

fn expect_unshifted(before: Listing, after: Listing) {
  expect before.keys() == after.keys()
  for name, item in before {
    if item.world is some(was) {
      expect after[name].world is some(now) and probes.all(p => is_near(was.apply(p), now.apply(p)))
    }
  }
}

// ## A model of the layers, for one property

type Artist {
  name: Text,
  sees: Listing = Map(),
  base: Listing = Map(),               // The stage, when they last synced.
  base_tints: Map<Text, Int> = Map(),  // The tint that each node had of its own there.
  tints: Map<Text, Int?> = Map(),      // The tints that their layer sets or clears.
  added: Set<Text> = Set(),
}

fn Artist.own_tint(self, name: Str) -> Int? {
  if @tints.has(name) { @tints[name] } else { @base_tints.get(name) }
}

fn Artist.drop_tints_of_replaced(edit self, stage: Listing) {
  for name, was in @base {
    now = stage.get(name) else continue
    is_replaced = was.prop != now.prop or (was.world is none) != (now.world is none)
    if is_replaced and not @added.has(name) { @tints.swap_remove(name) }
  }
}

fn Artist.expect_strongest_tints(self) {
  for name, item in @sees {
    from_prop = if item.prop is some(prop) { @own_tint(prop) } else { none }
    expect item.properties.get("tint") == (@own_tint(name) else from_prop)
  }
}

type Model {
  artists: List<Artist> = [Artist { name: "ann" }, Artist { name: "bo" }],
  stage: Listing = Map(),
  stage_tints: Map<Text, Int> = Map(),
  takes: List<Listing> = [],
  outcomes: Set<Text> = Set(),
}

// Whatever others committed since this artist's last sync is still there once they've merged.
fn Model.expect_no_lost_work(self, artist: Artist, merged: Listing) {
  for name, item in @stage {
    was = artist.base.get(name)
    if was?.parent != item.parent or was?.local != item.local {
      expect merged.get(name)?.parent == item.parent and merged.get(name)?.local == item.local
    }

    if @stage_tints.get(name) is some(tint) and artist.base_tints.get(name) != tint {
      expect merged.get(name)?.properties.get("tint") == tint
    }
  }
}

// ## Random requests

type Op = add | define | set | place | move | remove | revert | sync | commit | record

data Step { who: Int, op: Op, name: Text, other: Text?, tint: Int?, force: Bool, pose: Text }

fn any_step(edit rng: random.Rng) -> Step {
  likely: List<Op> = [:add, :add, :add, :set, :move, :move, :commit]
  ops = likely + Op.all
  n = List.filled_by(6, _ => rng.below(19) - 9)
  Step {
    who: rng.below(2),
    op: ops[rng.below(ops.size)],
    name: "n{rng.below(6)}",
    other: if rng.below(4) == 0 { none } else { "n{rng.below(6)}" },
    tint: if rng.below(4) == 0 { none } else { rng.below(100) },
    force: rng.below(3) == 0,
    pose: "\"position\":[{n[0]},{n[1]},{n[2]}],\"rotation\":[{n[3]},{n[4]},{n[5]},3]",
  }
}

fn Step.fields(self, sees: Listing, take_count: Int) -> Text {
  name = "\"name\":\"{@name}\""
  other = json.encode(@other)
  is_prop = @other is some(found) and sees.has(found) and sees[found].world is none
  match @op {
    :add => "\"objects\":[\{{name},{@pose},\"{if is_prop { "prop" } else { "parent" }}\":{other}}]"
    :define | :remove => name
    :set => "{name},\"properties\":\{\"tint\":{json.encode(@tint)}}"
    :place => "{name},{@pose}"
    :move => "{name},\"parent\":{other}"
    :revert => "\"names\":[\"{@name}\"]"
    :sync | :commit => "\"force\":{@force}"
    :record => "\"name\":\"{take_count}\""
  }
}

fn move_outcome(sees: Listing, step: Step) -> Str {
  if sees.get(step.name)?.world is none { return "missing" }
  parent = step.other else return "ok"
  if sees.get(parent)?.world is none { return "missing" }
  if lineage(sees, parent).has(step.name) { "cycle" } else { "ok" }
}

// Brings the model up to date with a step that was accepted.
fn Model.accept(edit self, step: Step, sees: Listing) {
  var artist = @artists[step.who]
  match step.op {
    :add | :define => {
      artist.tints[step.name] = none
      artist.added.add(step.name)
    }
    :set => artist.tints[step.name] = step.tint
    :revert => {
      artist.tints.swap_remove(step.name)
      artist.added.swap_remove(step.name)
    }
    :move => {
      expect sees[step.name].parent == step.other
      expect_unshifted(artist.sees, sees)
    }
    :remove =>
      expect sees == artist.sees.filter((name, _) => not lineage(artist.sees, name).has(step.name))
    :record => @takes.push(sees)
    :place | :sync | :commit => {}
  }

  artist.sees = sees
  if step.op is :sync | :commit {
    if not step.force { @expect_no_lost_work(artist, sees) }
    artist.drop_tints_of_replaced(@stage)
    artist.base_tints = @stage_tints
    if step.op is :commit {
      @stage = sees
      @stage_tints = Map.of_pairs(sees.keys().filter_map(name => (name, try artist.own_tint(name))))
      artist.base_tints = @stage_tints
      artist.tints.clear()
      artist.added.clear()
    }

    artist.base = @stage
  }

  artist.tints.retain((name, _) => sees.has(name))
  artist.added.retain(name => sees.has(name))
  @artists[step.who] = artist
}

fn Model.run(edit self, edit server: Server, step: Step) {
  artist = @artists[step.who]
  outcome = server.outcome(artist.name, step.op.name, step.fields(artist.sees, @takes.size))
  @outcomes.add("{step.op.name} {outcome}")
  if step.op is :move { expect outcome == move_outcome(artist.sees, step) }
  if outcome == "ok" { @accept(step, server.listing(artist.name, `,"session":"s"`)) }

  // So a refused request changes nothing, and nobody's step changes what anyone else sees.
  for each_artist in @artists {
    expect server.listing(each_artist.name, `,"session":"s"`) == each_artist.sees
    expect_sound(each_artist.sees)
    each_artist.expect_strongest_tints()
  }

  expect server.listing("bo", "") == @stage
}

// Without this, two artists seldom have enough in common to make a cycle between them.
fn Model.share_four_objects(edit self, edit server: Server, like: Step) {
  for i in 0..4 {
    @run(edit server, Step { ..like, who: 0, op: :add, name: "n{i}", other: none })
  }

  for who in 0..2 { @run(edit server, Step { ..like, who, op: :commit }) }
}

test "random work by two artists keeps every rule" {
  set_time_limit(120s)
  var outcomes = Set<Text>()
  for seed in 0..100 {
    var rng = random.new(u64(seed)), server = Server(), model = Model {}
    if seed % 2 == 0 { model.share_four_objects(edit server, any_step(edit rng)) }
    for _ in 0..150 { model.run(edit server, any_step(edit rng)) }
    for i, recorded in model.takes { expect server.listing("bo", ",\"take\":\"{i}\"") == recorded }
    outcomes.add_all(model.outcomes)
  }

  // The steps reach the hard cases.
  for outcome in [
    "commit conflict", "commit cycle", "commit missing", "commit in_use", "move cycle",
  ] {
    expect outcomes.has(outcome)
  }
}
