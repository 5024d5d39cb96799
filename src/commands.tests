// Two artists make random requests, of the server and of a plain model of it. After each one, every
// session and the stage are read back as a client would, and have to agree with the model. The
// artists also read pages between their requests.
import json { Json }
import random
import ./cameras { Bounds, Lens }
import ./helpers { Server }
import ./model { is_near, Model, Nodes, outward, probes }
import ./poses { Pose }
import ./renderer
import ./requests { outcome_of, writer }
import ./steps { Source, Spot, Step, Value }

const artists = ["ann", "bo"]

data Item {
  name: Text,
  kind: Text,
  parent: Text?,
  prop: Text?,
  local: Spot?,
  world: Spot?,
  properties: Map<Text, Value>,
}

Item is Json

type Listing = Map<Text, Item>

// Returns none if there's no such scene.
fn Server.listing(edit self, artist: Str, source: Source) -> Listing? {
  reply = @request(artist, "list", source)
  if outcome_of(reply) == "missing" { return none }
  Map.of(reply.at("items").decode<List<Item>>(), item => (item.name, item))
}

fn expect_agreement(listing: Listing, nodes: Nodes) {
  expect listing.keys() == nodes.keys().sorted()
  for name, node in nodes {
    item = listing[name]
    expect item.kind == if node.placement is none { "prop" } else { "object" }
    expect item.parent == node.placement?.parent and item.local == node.placement?.local
    expect item.prop == node.prop and (item.world is none) == (item.local is none)

    var strongest = if node.prop is some(prop) { copy nodes[prop].own } else { Map<Text, Value>() }
    for key, value in node.own { strongest[key] = value }
    expect item.properties == strongest

    if item.world is some(world) {
      expect probes.all(p => is_near(model.to_world(nodes, name, p), outward(world, p)))
    }
  }
}

// The layer overrides the same parts of the same nodes as the model's.
fn expect_same_layer(reply: json.Doc, scene: model.Scene) {
  items = reply.at("items").items().list()
  expect items.map(item => item.at("name").text()) == scene.layer.keys().sorted()
  for item in items {
    override = item.at("override")
    match scene.layer[item.at("name").text()] {
      :whole(none) => expect override.text() == "removed"
      :whole(some(_)) => expect override.at("added").has_value()
      :patch(patch) => {
        expect override.at("changed").at("placement").has_value() == (patch.placement is not none)
        expect override.at("changed").at("properties").decode<Map<Text, Value?>>() == patch.changes
      }
    }
  }
}

// ## The harm that mustn't happen, whatever the model says

fn expect_sound(listing: Listing) {
  for name, item in listing {
    if item.prop is some(prop) { expect listing.get(prop)?.kind == "prop" }
    var line: List<Text> = [name]
    while listing[line[line.size - 1]].parent is some(parent) {
      expect listing.get(parent)?.kind == "object" and not line.has(parent)
      line.push(parent)
    }
  }
}

fn is_same_spot(a: Spot, b: Spot) -> Bool { probes.all(p => is_near(outward(a, p), outward(b, p))) }

fn expect_unshifted(before: Listing, after: Listing) {
  expect before.keys() == after.keys()
  for name, item in before {
    if item.world is some(was) {
      expect after[name].world is some(now) and is_same_spot(was, now)
    }
  }
}

// Whether a forced sync would shift any object that the artist sees.
fn would_shift_something(server: Server, artist: Str) -> Bool {
  var trial = copy server
  before = trial.listing(artist, :own_session) else panic("the session is open")
  trial.must(artist, "sync", `"force":true`)
  after = trial.listing(artist, :own_session) else panic("the session is open")
  before.any((name, item) => {
    item.world is some(was) and after.get(name)?.world is some(now) and not is_same_spot(was, now)
  })
}

// Whatever others committed between `base` and `stage` is still there once a layer has been merged.
fn expect_no_lost_work(base: Nodes, stage: Nodes, merged: Nodes, apart_from: [Text]) {
  for name in Set.of(base.keys() + stage.keys()) {
    if apart_from.has(name) { continue }
    (was, theirs, now) = (base.get(name), stage.get(name), merged.get(name))
    if (was is none) != (theirs is none) { expect (now is none) == (theirs is none) }
    if was?.placement != theirs?.placement { expect now?.placement == theirs?.placement }
    for key in (was?.own.keys() else []) + (theirs?.own.keys() else []) {
      if was?.own.get(key) != theirs?.own.get(key) {
        expect now?.own.get(key) == theirs?.own.get(key)
      }
    }
  }
}

// ## Running the steps

type Run {
  server: Server = Server {},
  plain: Model = Model {},
  sees: Map<Text, Listing?> = Map(),     // By artist.
  frozen: Map<Source, Listing> = Map(),  // What each take and revision first listed.
  readers: Map<Text, Reader> = Map(),    // By artist.
  outcomes: Set<Text> = Set(),
}

fn normalized(spot: Spot) -> Spot {
  [x, y, z, w] = spot.rotation
  length = (x * x + y * y + z * z + w * w).sqrt()
  Spot { ..spot, rotation: [x / length, y / length, z / length, w / length] }
}

// Makes one request, of the server and then of the model.
fn Run.step(edit self, artist: Str, step: Step) {
  reply = @send(artist, step)
  outcome = outcome_of(reply)
  sees = @server.listing(artist, :own_session)
  @tally(step, reply)

  // The model takes the last digits of a new pose from the server, which `check_poses` judges.
  local = sees?.get(step.name)?.local else step.spot
  var after = copy @plain, allowed: List<Text> = ["ok"], conflicts = List<Text>()
  after.apply(artist, step, local) catch e { (allowed, conflicts) = (e.errors, e.conflicts) }
  expect allowed.has(outcome)

  if outcome == "conflict" { @check_conflict(artist, step, reply, conflicts) }
  if outcome == "ok" {
    @check_poses(artist, step, local, sees else Map())
    if step.op is :sync | :commit and not step.force { @check_merge(artist, after) }
    @tally_change(step, after)
    @mark_cursor_stale(artist, step, after)
    @remember(artist, step, after, sees)
  }

  @check_scenes()
}

// A restore without names has to give the session what its source listed beforehand.
fn Run.send(edit self, artist: Str, step: Step) -> json.Doc {
  is_whole_restore = step.op is :restore and step.names is none
  wanted = if is_whole_restore { @server.listing(artist, step.from) } else { none }
  reply = @server.reply(artist, step.line())
  if wanted is not none and @server.listing(artist, :own_session) is some(sees) {
    expect json.encode(sees) == json.encode(wanted)
  }

  reply
}

fn is_jump(reply: json.Doc) -> Bool {
  (reply.at("message").as_text() else "").contains("has shifted its old or new parent")
}

fn Run.tally(edit self, step: Step, reply: json.Doc) {
  @outcomes.add("{step.op.name} {outcome_of(reply)}")
  if is_jump(reply) { @outcomes.add("jump") }
  if reply.at("count").as_int() is some(count) and count > 1 { @outcomes.add("several conflicts") }
}

fn Run.tally_change(edit self, step: Step, after: Model) {
  if step.op is :open and step.recorded is not none { @outcomes.add("open take") }
  if step.op is :revert and step.only is not none and after != @plain {
    @outcomes.add("revert part")
  }
}

// If the step edited a session whose pages the artist is reading, the next one has to be refused.
fn Run.mark_cursor_stale(edit self, artist: Str, step: Step, after: Model) {
  is_edit = match step.op {
    :move | :record | :sync | :commit => after.sessions.get(artist) != @plain.sessions.get(artist)
    :restore => step.names is not some([])
    else => true
  }

  if is_edit and edit @readers.get(artist) is some(reader) {
    reader.is_stale = reader.source == :own_session
  }
}

// Keeps what an accepted step left, for later steps to be compared with.
fn Run.remember(edit self, artist: Str, step: Step, after: Model, sees: Listing?) {
  @plain = after
  @sees[artist] = sees
  if step.op is :record { @frozen[:recorded(step.new_take)] = sees else Map() }
}

// ## Checking a step

// A new pose is the one that was asked for, and a move or a set shifts nothing.
fn Run.check_poses(self, artist: Str, step: Step, local: Spot, sees: Listing) {
  if step.op is :add | :place { expect is_same_spot(local, normalized(step.spot)) }
  if step.op is :move | :set { expect_unshifted(@sees[artist] else Map(), sees) }
}

// The artist's session in `after` has all that others have committed since its revision.
fn Run.check_merge(self, artist: Str, after: Model, apart_from: [Text] = []) {
  (stage, merged) = (@plain.nodes(@plain.stage()), after.nodes(after.sessions[artist]))
  for base in @plain.revisions[@plain.sessions[artist].revision..] {
    expect_no_lost_work(base, stage, merged, apart_from)
  }
}

// A conflict names what the model does, and force would undo nobody's work on anything else.
fn Run.check_conflict(self, artist: Str, step: Step, reply: json.Doc, expected: [Text]) {
  names = reply.at("names").decode<List<Text>>()
  expect names == expected and reply.at("count").int() == names.size
  if is_jump(reply) { expect would_shift_something(@server, artist) }

  var forced = copy @plain
  forced.apply(artist, Step { ..step, op: :sync, force: true }, step.spot) catch _ { return }
  @check_merge(artist, forced, apart_from: names)
}

// So a refused request changes nothing, and nobody's step changes what anyone else sees.
fn Run.check_scenes(edit self) {
  for artist in artists {
    sees = @server.listing(artist, :own_session)
    expect sees == (@sees.get(artist) else none)
    expect (sees is not none) == @plain.sessions.has(artist)
    if sees is some(listing) {
      expect_sound(listing)
      expect_agreement(listing, @plain.nodes(@plain.sessions[artist]))
      expect_same_layer(@server.ask(artist, "layer"), @plain.sessions[artist])
    }
  }

  latest = @plain.stage()
  stage = @server.listing("bo", :latest) else panic("there's always a stage")
  expect @server.state.stage.latest == latest.revision
  expect_agreement(stage, @plain.nodes(latest))
  expect @frozen.get_or_insert(:revision(latest.revision), stage) == stage
}

// ## Reading pages between the steps

// Someone who is partway through the pages of a list.
data Reader {
  source: Source,
  op: Text,
  fields: json.Writer = writer(),  // Apart from the source, the limit and the cursor.
  owed: List<Item>,  // What was in the list at the first page, and hasn't been sent yet.
  cursor: Text? = none,
  is_stale: Bool = false,
}

fn Item.numbers(self, key: Str) -> List<F64>? {
  if @properties.get(key) is some(:numbers(numbers)) { numbers } else { none }
}

fn to_pose(spot: Spot) -> Pose { Pose { position: spot.position, rotation: spot.rotation } }

fn is_drawn(item: Item, eye: Spot, lens: [F64]) -> Bool {
  (some(world), some(b)) = (item.world, item.numbers("bounds")) else return false
  scale: List<F64> = item.numbers("scale") else [1.0, 1.0, 1.0]
  renderer.sees(
    to_pose(eye),
    Lens([lens[0], lens[1], lens[2], lens[3]]),
    to_pose(world),
    Bounds([b[0], b[1], b[2], b[3], b[4], b[5]]),
    poses.vector([scale[0], scale[1], scale[2]]),
  )
}

fn is_hidden(listing: Listing, item: Item) -> Bool {
  item.properties.get("hidden") == :flag(true)
    or (item.parent is some(parent) and is_hidden(listing, listing[parent]))
}

fn Run.any_reader(edit self, edit rng: random.Rng, artist: Str) -> Reader? {
  sources: List<Source> = [
    :own_session,
    :own_session,
    :latest,
    rng.choice(@frozen.keys()) else :latest,
  ]
  source = sources[rng.below(sources.size)]
  listing = try @server.listing(artist, source)
  items = listing.values()
  if rng.below(3) == 0 { return Reader { source, op: "list", owed: items } }

  var eye = normalized(steps.any_spot(edit rng)), lens: List<F64> = [120.0, 1.5, 0.13, 29.3]
  var camera =
    writer().put("position", eye.position).put("rotation", eye.rotation).put("lens", lens).finish()
  if rng.choice(items) is some(item)
      and item.world is some(world)
      and item.numbers("lens") is some(its_lens) {
    (eye, lens, camera) = (world, its_lens, json.encode(item.name))
    @outcomes.add("visible by an object")
  }

  Reader {
    source,
    op: "visible",
    fields: writer().raw("camera", camera),
    owed: items.filter(item => is_drawn(item, eye, lens) and not is_hidden(listing, item)),
  }
}

fn Run.read_page(edit self, edit rng: random.Rng, artist: Str) {
  var reader = @readers.swap_remove(artist) else @any_reader(edit rng, artist) else return
  limit = 1 + rng.below(2)
  fields = writer(reader.source, reader.fields).put("limit", limit).put("cursor", reader.cursor)
  reply = @server.request(artist, reader.op, fields)
  if reader.is_stale {
    expect outcome_of(reply) == if @plain.sessions.has(artist) { "stale" } else { "missing" }
    @outcomes.add("page stale")
    return
  }

  items = reply.at("items").decode<List<Item>>()
  expect items == reader.owed.first_items(limit)
  reader.owed.remove_range(0, items.size)
  if reader.cursor is not none and not items.is_empty() {
    @outcomes.add("later page of {if reader.op == "visible" { "a view" } else { "a list" }}")
  }

  reader.cursor = reply.at("next").as_text()
  if reader.cursor is none { expect reader.owed.is_empty() } else { @readers[artist] = reader }
}

// Reads every page of a diff between two scenes.
fn Run.compare_scenes(edit self, edit rng: random.Rng, artist: Str) {
  (from, to) = (steps.any_source(edit rng), steps.any_source(edit rng))
  (some(before), some(after)) = (@plain.find(artist, from), @plain.find(artist, to)) else {
    expect outcome_of(@server.diff(artist, from, to)) == "missing"
    return
  }

  listings = [from, to].map(it => @server.listing(artist, it) else panic("the model has it"))

  var listed = List<model.Difference>(), cursor: Text? = none
  loop {
    paging = writer().put("limit", 1 + rng.below(3)).put("cursor", cursor)
    reply = @server.diff(artist, from, to, paging)
    for item in reply.at("items").items() {
      listed.push(item.decode<model.Difference>())
      for at, side in ["before", "after"] {
        expect item.at(side).decode<Item?>() == listings[at].get(item.at("name").text())
      }
    }

    cursor = reply.at("next").as_text() else break
    @outcomes.add("later page of a diff")
  }

  expect listed == model.diff(before, after)
}

// ## The test

// Without `shared`, two artists seldom have enough in common to make a cycle between them.
fn Run.new(edit rng: random.Rng, shared: Int) -> Run {
  var run = Run {}
  for artist in artists {
    run.step(artist, Step { ..steps.any_step(edit rng), op: :open, recorded: none })
  }

  for i in 0..shared {
    like = steps.any_step(edit rng)
    run.step("ann", Step { ..like, op: :add, name: "n{i}", other: none, prop: none })
  }

  for artist in artists {
    run.step(artist, Step { ..steps.any_step(edit rng), op: :commit })
  }

  run
}

// Returns the kinds of outcome that there were.
fn work_at_random(seed: u64) -> Set<Text> {
  var rng = random.new(seed)
  var run = Run(edit rng, shared: if seed % 2 == 0 { 4 } else { 0 })
  for _ in 0..150 {
    artist = artists[rng.below(2)]
    var step = steps.any_step(edit rng)
    if not run.plain.sessions.has(artist) and rng.below(4) > 0 { step.op = :open }
    run.step(artist, step)
    run.read_page(edit rng, artists[rng.below(2)])
    run.compare_scenes(edit rng, artist)
  }

  for source, listing in run.frozen { expect run.server.listing("bo", source) == listing }
  run.outcomes
}

test "random work by two artists keeps every rule" {
  set_time_limit(120s)
  var outcomes = Set<Text>()
  for seed in 0..250 { outcomes.add_all(work_at_random(u64(seed))) }

  // The steps reach the hard cases.
  for outcome in [
    "commit conflict",
    "several conflicts",
    "commit cycle",
    "commit missing",
    "commit in_use",
    "move cycle",
    "revert part",
    "revert invalid",
    "revert missing",
    "revert in_use",
    "close ok",
    "open take",
    "visible by an object",
    "later page of a view",
    "later page of a list",
    "later page of a diff",
    "page stale",
  ] {
    expect outcomes.has(outcome)
  }
}

// The test above almost never has a move whose parents someone else has shifted, and no other
// conflict.
test "random moves by two artists conflict just when an object would jump" {
  set_time_limit(120s)
  ops: List<steps.Op> = [:move, :move, :place, :sync, :commit]
  var jumps = 0
  for seed in 0..200 {
    var rng = random.new(u64(seed))
    var run = Run(edit rng, shared: 6)
    for _ in 0..40 {
      run.step(artists[rng.below(2)], Step {
        ..steps.any_step(edit rng),
        op: ops[rng.below(ops.size)],
      })
    }

    if run.outcomes.has("jump") { jumps += 1 }
  }

  expect jumps >= 10
}

// Each round has a new tree, and gives each object at most one step, which both artists may make.
// Ann commits first.
test "random moves conflict just when an object would jump, whatever else is in their layer" {
  set_time_limit(120s)
  var jumps = 0, merges = 0
  for seed in 0..300 {
    var rng = random.new(u64(seed))
    var run = Run(edit rng, shared: 1)
    for i in 1..6 {
      parent = "n{max(i - 1 - rng.below(2), 0)}"
      run.step("bo", Step {
        ..steps.any_step(edit rng),
        op: :add,
        name: "n{i}",
        other: parent,
        prop: none,
      })
    }

    commit = Step { ..steps.any_step(edit rng), op: :commit, force: false }
    for artist in ["bo", "ann"] { run.step(artist, commit) }
    for i in reverse 0..6 {
      like = Step { ..steps.any_step(edit rng), name: "n{i}" }
      other: Text? = if i > 0 { "n{rng.below(i)}" } else { none }
      (place, move) = (Step { ..like, op: :place }, Step { ..like, op: :move, other })
      match rng.below(9) {
        0 => run.step("ann", place)
        1 => run.step("bo", place)
        2 => for artist in artists { run.step(artist, place) }
        3 => for artist in artists { run.step(artist, move) }
        4..=6 => run.step("bo", move)
        7 => run.step("bo", Step { ..like, op: :remove })
        else => {}
      }
    }

    for artist in artists { run.step(artist, commit) }
    if run.outcomes.has("jump") { jumps += 1 }
    if run.plain.stage().revision == 4 { merges += 1 }
  }

  expect jumps >= 10 and merges >= 100
}

// No move shifts anything, so only rounding can tell the two artists' work apart.
test "two artists who reach the same parents by random routes have made the same change" {
  set_time_limit(120s)
  var rounded_apart = 0
  for seed in 0..60 {
    var rng = random.new(u64(seed))
    var run = Run(edit rng, shared: 6)
    move = Step { ..steps.any_step(edit rng), op: :move }
    parents = List.filled_by(5, i => "n{rng.below(i + 1)}")
    for artist in artists {
      for _ in 0..4 {
        i = 1 + rng.below(5)
        run.step(artist, Step { ..move, name: "n{i}", other: "n{rng.below(i)}" })
      }

      for i, other in parents { run.step(artist, Step { ..move, name: "n{i + 1}", other }) }
    }

    if run.sees["ann"] != run.sees["bo"] { rounded_apart += 1 }
    for artist in artists { run.step(artist, Step { ..move, op: :commit }) }
    expect not run.outcomes.has("commit conflict")
    expect run.server.state.stage.latest == 2 and run.sees["bo"] == run.sees["ann"]
  }

  expect rounded_apart >= 40
}

// With few values, and Bo seldom syncing, Ann often puts a node back as it was at his revision.
test "random changes that are taken back are kept like any others" {
  set_time_limit(120s)
  ops: List<steps.Op> = [:add, :add, :remove, :set, :set, :place, :revert, :commit]
  for seed in 0..50 {
    var rng = random.new(u64(seed))
    var run = Run(edit rng, shared: 0)
    spots = List.filled_by(2, _ => steps.any_spot(edit rng))
    for _ in 0..60 {
      like = steps.any_step(edit rng)
      step = Step {
        ..like,
        op: ops[rng.below(ops.size)],
        name: "n0",
        other: none,
        prop: none,
        spot: spots[rng.below(2)],
        changes: like.changes.filter((key, _) => key == "scale"),
      }

      artist = if rng.below(3) == 0 { "bo" } else { "ann" }
      run.step(artist, step)
      if artist == "ann" { run.step(artist, Step { ..step, op: :commit }) }
    }
  }
}

// The first test seldom restores a part of a scene that no longer fits the rest.
test "random restores cover just what they name, and leave a sound tree" {
  set_time_limit(120s)
  ops: List<steps.Op> = [:restore, :restore, :move, :move, :move, :move, :move, :record]
  var outcomes = Set<Text>()
  for seed in 0..200 {
    var rng = random.new(u64(seed))
    var run = Run(edit rng, shared: if seed % 2 == 0 { 4 } else { 6 })
    like = Step { ..steps.any_step(edit rng), other: none, prop: "n5" }
    run.step("bo", Step { ..like, op: :define, name: "n5" })
    run.step("bo", Step { ..like, op: :add, name: "n4" })
    for _ in 0..150 {
      var step = steps.any_step(edit rng)
      if step.op is :close or rng.below(3) > 0 { step.op = ops[rng.below(ops.size)] }
      run.step(artists[rng.below(2)], step)
    }

    outcomes.add_all(run.outcomes)
  }

  for outcome in ["ok", "cycle", "missing", "in_use"] { expect outcomes.has("restore {outcome}") }
}

// The first test's trees are shallow, and few of their objects are in view.
test "random hiding takes just what's hidden, or under it, out of a view" {
  set_time_limit(120s)
  ops: List<steps.Op> = [:set, :set, :set, :set, :move, :commit, :record]
  values: List<Value?> = [:flag(true), :flag(false), none]
  everywhere: Value? = :numbers([-99.0, -99.0, -99.0, 99.0, 99.0, 99.0])
  for seed in 0..40 {
    var rng = random.new(u64(seed))
    var run = Run(edit rng, shared: 0)
    large = Step { ..steps.any_step(edit rng), changes: Map.of_pairs([("bounds", everywhere)]) }
    var names = List.filled_by(9, i => "n{i}")
    rng.shuffle(edit names)
    for name in names[..2] { run.step("ann", Step { ..large, op: :define, name }) }
    for i in 2..9 {
      other: Text? = if i > 2 { names[max(i - 1 - rng.below(2), 2)] } else { none }
      prop: Text? = names[..2].get(rng.below(3))
      run.step("ann", Step { ..large, op: :add, name: names[i], other, prop })
    }

    for artist in artists { run.step(artist, Step { ..large, op: :commit }) }
    for _ in 0..60 {
      artist = artists[rng.below(2)]
      run.step(artist, Step {
        ..steps.any_step(edit rng),
        op: ops[rng.below(ops.size)],
        name: names[rng.below(names.size)],
        changes: Map.of_pairs([("hidden", values[rng.below(values.size)])]),
      })

      for _ in 0..4 { run.read_page(edit rng, artist) }
    }
  }
}
