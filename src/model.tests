// A slow, plain version of the server, written from README.md and NOTES.md. It keeps a whole copy
// of each revision, and uses none of the server's own types or arithmetic.
import json { Json }
import ./steps { Source, Spot, Step, Value }

pub data Placement is Json { parent: Text?, local: Spot }
pub data Node { placement: Placement?, prop: Text?, own: Map<Text, Value> }
pub type Nodes = Map<Text, Node>

pub data Patch { placement: Placement? = none, changes: Map<Text, Value?> = Map() }
pub type Override = whole(Node?) | patch(Patch)

// A session or a take.
pub data Scene { revision: Int, layer: Map<Text, Override> = Map() }

pub data Model {
  revisions: List<Nodes> = [Map()],
  sessions: Map<Text, Scene> = Map(),  // By artist.
  takes: Map<Text, Scene> = Map(),
}

// If a request has several faults, the server may name any of them.
pub data Refused { errors: List<Text>, conflicts: List<Text> = [] }

fn refused(error: Str) -> Refused { Refused { errors: [error] } }

// ## Geometry

// Takes a point from a spot's own space to the space around it, by the textbook matrix.
pub fn outward(spot: Spot, point: [F64; 3]) -> [F64; 3] {
  [x, y, z, w] = spot.rotation
  [a, b, c] = point
  [
    spot.position[0] + a + 2.0 * (-(y * y + z * z) * a + (x * y - z * w) * b + (x * z + y * w) * c),
    spot.position[1] + b + 2.0 * ((x * y + z * w) * a - (x * x + z * z) * b + (y * z - x * w) * c),
    spot.position[2] + c + 2.0 * ((x * z - y * w) * a + (y * z + x * w) * b - (x * x + y * y) * c),
  ]
}

fn inward(spot: Spot, point: [F64; 3]) -> [F64; 3] {
  [x, y, z, w] = spot.rotation
  [a, b, c] = spot.position
  unturn = Spot { position: [0.0, 0.0, 0.0], rotation: [-x, -y, -z, w] }
  outward(unturn, [point[0] - a, point[1] - b, point[2] - c])
}

// These show both where an object is and which way it faces.
pub const probes = [[0.0, 0.0, 0.0], [1.0, 0.0, 0.0], [0.0, 1.0, 0.0]]

pub fn is_near(a: [F64; 3], b: [F64; 3]) -> Bool { [0, 1, 2].all(i => (a[i] - b[i]).abs() < 1e-9) }

// Returns the name and then its ancestors, up to the first that's missing or repeated.
fn lineage(nodes: Nodes, name: Str) -> List<Text> {
  var line: List<Text> = [name]
  while nodes.get(line[line.size - 1])?.placement?.parent is some(parent) and not line.has(parent) {
    line.push(parent)
  }

  line
}

fn spots_above(nodes: Nodes, name: Str) -> List<Spot> {
  lineage(nodes, name).map(link => (nodes[link].placement else panic("it's an object")).local)
}

pub fn to_world(nodes: Nodes, name: Str, probe: [F64; 3]) -> [F64; 3] {
  var point = probe
  for spot in spots_above(nodes, name) { point = outward(spot, point) }
  point
}

// ## Scenes

fn patched(node: Node, patch: Patch) -> Node {
  var own = copy node.own
  for key, change in patch.changes {
    if change is some(value) { own[key] = value } else { own.swap_remove(key) }
  }

  Node { placement: patch.placement else node.placement, prop: node.prop, own }
}

pub fn Model.nodes(self, scene: Scene) -> Nodes {
  var nodes = copy @revisions[scene.revision]
  for name, override in scene.layer {
    match override {
      :whole(some(node)) => nodes[name] = node
      :whole(none) => _ = nodes.swap_remove(name)
      :patch(patch) => nodes[name] = patched(nodes[name], patch)
    }
  }

  nodes
}

pub fn Model.stage(self) -> Scene { Scene { revision: @revisions.size - 1 } }

pub fn Model.find(self, artist: Str, source: Source) -> Nodes? {
  match source {
    :latest => @nodes(@stage())
    :own_session => @nodes(try @sessions.get(artist))
    :revision(revision) => @revisions.get(revision)
    :recorded(name) => @nodes(try @takes.get(name))
  }
}

fn is_object(nodes: Nodes, name: Str) -> Bool { nodes.get(name)?.placement is not none }

// Looks at every node, and not just the `changed` ones, which only decide what a fault is called.
fn check_tree(nodes: Nodes, changed: [Text]) {
  var errors = List<Text>()
  for name, node in nodes {
    var lost = List<Text>()
    if node.placement?.parent is some(parent) {
      if not is_object(nodes, parent) { lost.push(parent) }
      if lineage(nodes, parent).has(name) { errors.push("cycle") }
    }

    if node.prop is some(prop) and (not nodes.has(prop) or is_object(nodes, prop)) {
      lost.push(prop)
    }

    for link in lost {
      if changed.has(name) { errors.push("missing") }
      if changed.has(link) or not changed.has(name) { errors.push("in_use") }
    }
  }

  if not errors.is_empty() { fail Refused { errors } }
}

// ## Differences

pub data Difference is Json { name: Text, placement: Bool, properties: List<Text> }

// Unlike `!=`, this tells 0 from -0.
fn is_spelled_otherwise<T: Json + Owned>(a: T?, b: T?) -> Bool { json.encode(a) != json.encode(b) }

fn is_other_kind(a: Node?, b: Node?) -> Bool {
  (a is none) != (b is none)
    or (a?.placement is none) != (b?.placement is none)
    or a?.prop != b?.prop
}

pub fn diff(before: Nodes, after: Nodes) -> List<Difference> {
  Set.of(before.keys() + after.keys()).keys().sorted().filter_map(name => {
    (was, now) = (before.get(name), after.get(name))
    placement = is_spelled_otherwise<Placement>(was?.placement, now?.placement)
    keys = Set.of((was?.own.keys() else []) + (now?.own.keys() else [])).keys().sorted()
    properties =
      keys.filter(key => is_spelled_otherwise<Value>(was?.own.get(key), now?.own.get(key)))
    if not (is_other_kind(was, now) or placement or properties != []) { return none }
    Difference { name, placement, properties }
  })
}

// ## Edits

fn Scene.amend(edit self, name: Str, patch: Patch) {
  @layer[name] = match @layer.get(name) {
    none => :patch(patch)
    some(:whole(node)) => :whole(patched(node else panic("it's in the scene"), patch))
    some(:patch(first)) => :patch(Patch {
      placement: patch.placement else first.placement,
      changes: Map.of_pairs(
        (first.changes.entry_list() + patch.changes.entry_list()).map(it => (it.key, it.value))
      ),
    })
  }
}

fn Scene.revert(edit self, name: Str, step: Step) {
  if step.only is some(parts) and @layer.get(name) is some(override) {
    :patch(patch) = override else fail refused("invalid")
    kept = Patch {
      placement: if parts.placement { none } else { patch.placement },
      changes: patch.changes.filter((key, _) => not parts.properties.has(key)),
    }

    if kept != Patch {} {
      @layer[name] = :patch(kept)
      return
    }
  }

  @layer.swap_remove(name)
}

fn Model.edited(self, was: Scene, step: Step, local: Spot) -> Scene {
  var scene = copy was, changed: List<Text> = [step.name]
  (nodes, name) = (@nodes(was), step.name)
  if step.op is :add | :define and nodes.has(name) { fail refused("exists") }
  if step.op is :set | :remove and not nodes.has(name) { fail refused("missing") }
  if step.op is :place | :move and not is_object(nodes, name) { fail refused("missing") }

  placement = Placement { parent: step.other, local }
  match step.op {
    :add => scene.layer[name] = :whole(Node { placement, prop: step.prop, own: step.values() })
    :define => scene.layer[name] = :whole(Node { placement: none, prop: none, own: step.values() })
    :set => scene.amend(name, Patch { changes: step.changes })
    :place => scene.amend(name, Patch {
      placement: Placement { parent: nodes[name].placement?.parent, local },
    })
    :move => if step.other != nodes[name].placement?.parent {
      scene.amend(name, Patch { placement })
    }
    :remove => for gone in nodes.keys().filter(it => lineage(nodes, it).has(name)) {
      scene.layer[gone] = :whole(none)
      if not @revisions[scene.revision].has(gone) { scene.layer.swap_remove(gone) }
    }
    :revert => {
      changed = step.reverted_names()
      for reverted in changed { scene.revert(reverted, step) }
    }
    :open | :close | :restore | :sync | :commit | :record => panic("that isn't an edit")
  }

  check_tree(@nodes(scene), changed)
  scene
}

// ## Restoring

pub fn is_covered(name: Str, names: List<Text>?, mine: Nodes, from: Nodes) -> Bool {
  roots = names else return mine.has(name) or from.has(name)
  (lineage(mine, name) + lineage(from, name)).any(it => roots.has(it))
}

fn Model.restored(self, was: Scene, from: Nodes, names: List<Text>?) -> Scene {
  (mine, base) = (@nodes(was), @revisions[was.revision])
  if (names else []).any(name => not mine.has(name) and not from.has(name)) {
    fail refused("missing")
  }

  covered = (mine.keys() + from.keys()).filter(name => is_covered(name, names, mine, from))
  var scene = Scene { ..was, layer: was.layer.filter((name, _) => not covered.has(name)) }
  for it in diff(base, from).filter(it => covered.has(it.name)) {
    wanted = from.get(it.name)
    scene.layer[it.name] = if is_other_kind(base.get(it.name), wanted) {
      :whole(wanted)
    } else {
      :patch(Patch {
        placement: if it.placement { wanted?.placement } else { none },
        changes: Map.of(it.properties, key => (key, wanted?.own.get(key))),
      })
    }
  }

  check_tree(@nodes(scene), covered)
  scene
}

// ## Merging

fn is_replaced(was: Node, now: Node?) -> Bool {
  theirs = now else return true
  (was.placement is none) != (theirs.placement is none) or was.prop != theirs.prop
}

fn undoes(override: Override, was: Node?, now: Node?) -> Bool {
  match override {
    :whole(mine) => now != was and now != mine
    :patch(patch) => {
      (some(base), some(theirs)) = (was, now) else return true
      mine = patched(theirs, patch)
      is_replaced(base, theirs)
        or (theirs.placement != base.placement and mine.placement != theirs.placement)
        or patch.changes.any((key, change) => {
          theirs.own.get(key) != base.own.get(key) and change != theirs.own.get(key)
        })
    }
  }
}

// Where a point of a moved object is, as its old parent sees it in the artist's own scene. The
// stage's nodes stand in for any that the layer has removed or replaced.
fn Model.seen_from_old_parent(self, scene: Scene, name: Str, probe: [F64; 3]) -> [F64; 3] {
  (stage, nodes) = (@revisions[scene.revision], @nodes(scene))
  var spots = List<Spot>()
  for ancestor in lineage(stage, name)[1..] {
    if scene.layer.get(ancestor) is not some(:whole(_)) {
      spots.append(spots_above(nodes, ancestor))
      break
    }

    spots.push(spots_above(stage, ancestor)[0])
  }

  var point = to_world(nodes, name, probe)
  for spot in reverse spots { point = inward(spot, point) }
  point
}

fn Model.moves(self, scene: Scene, name: Str) -> Bool {
  scene.layer.get(name) is some(:patch(Patch { placement: some(placement), .. }))
    and placement.parent != @revisions[scene.revision][name].placement?.parent
}

// Whether it and its ancestors are all objects, and come to an end.
fn has_a_place(nodes: Nodes, name: Str) -> Bool {
  line = lineage(nodes, name)
  nodes.get(line[line.size - 1])?.placement is some(top) and top.parent is none
}

fn Model.jumps(self, was: Scene, now: Scene, name: Str) -> Bool {
  if not (@moves(was, name) and @moves(now, name)) { return false }
  kept =
    lineage(@revisions[now.revision], name).filter(it => now.layer.get(it) is not some(:whole(_)))
  kept.first_items(2).all(it => has_a_place(@nodes(now), it)) and probes.any(probe => {
    not is_near(@seen_from_old_parent(was, name, probe), @seen_from_old_parent(now, name, probe))
  })
}

// Gives each move that others have made too the digits that they committed.
fn Model.with_their_digits(self, was: Scene) -> Scene {
  var scene = copy was
  for name, node in @nodes(was) {
    if node.placement is some(mine)
        and @revisions[was.revision].get(name)?.placement is some(first)
        and @revisions[@stage().revision].get(name)?.placement is some(theirs)
        and mine.parent != first.parent
        and mine.parent == theirs.parent
        and probes.all(p => is_near(outward(mine.local, p), outward(theirs.local, p))) {
      scene.amend(name, Patch { placement: theirs })
    }
  }

  scene
}

fn Model.synced(self, session: Scene, force: Bool) -> Scene {
  was = @with_their_digits(session)
  (base, latest) = (@revisions[was.revision], @revisions[@stage().revision])
  layer =
    was.layer.filter((name, it) => it is :whole(_) or not is_replaced(base[name], latest.get(name)))
  scene = Scene { ..@stage(), layer }
  clashes = was.layer.keys().filter(name => @revisions[was.revision..].any(earlier => {
    undoes(was.layer[name], earlier.get(name), latest.get(name))
  }))

  if force or clashes.is_empty() { check_tree(@nodes(scene), was.layer.keys()) }
  conflicts = was.layer.keys().sorted().filter(it => clashes.has(it) or @jumps(was, scene, it))
  if not force and not conflicts.is_empty() { fail Refused { errors: ["conflict"], conflicts } }
  scene
}

// `local` is the pose that the step gives its object, if it gives one.
pub fn Model.apply(edit self, artist: Str, step: Step, local: Spot) {
  if step.op is :open {
    if @sessions.has(artist) { fail refused("exists") }
    @sessions[artist] = if step.recorded is some(name) {
      @takes.get(name) else fail refused("missing")
    } else {
      @stage()
    }

    return
  }

  scene = @sessions.get(artist) else fail refused("missing")
  match step.op {
    :close => _ = @sessions.swap_remove(artist)
    :record => {
      if @takes.has(step.new_take) { fail refused("exists") }
      @takes[step.new_take] = scene
    }
    :restore => {
      from = @find(artist, step.from) else fail refused("missing")
      @sessions[artist] = @restored(scene, from, step.names)
    }
    :sync => @sessions[artist] = @synced(scene, step.force)
    :commit => {
      merged = @nodes(@synced(scene, step.force))
      if merged != @nodes(@stage()) { @revisions.push(merged) }
      @sessions[artist] = @stage()
    }
    else => @sessions[artist] = @edited(scene, step, local)
  }
}
